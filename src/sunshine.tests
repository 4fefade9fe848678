import ./model { AnyShade, AnyWall, spot }
import ./shade { Patch, Shade }

type DeclinationTenths = Int where -234 <= it <= 234

// Half of the day is acos(-tan 51.5 tan 23.436) = 123.022 degrees, and the sun is due east or west
// 69.830 degrees from noon.
test "a level plate is lit all day, and a north wall at both ends of it" {
  level = Wall { latitude: 51.5, facing: 0.0, tilt: 90.0 }
  expect sunlit_hours(level, 23.436).to_fixed(3) == "16.403"
  expect sunlit_hours(Wall { ..level, tilt: 0.0 }, 23.436).to_fixed(3) == "7.092"
  expect sunlit_hours(Wall { ..level, latitude: 80.0 }, 20.0).to_fixed(3) == "24.000"
  expect sunlit_hours(Wall { ..level, latitude: 80.0 }, -20.0) == 0.0
}

// At the pole, the sun passes one slat a minute, and is behind it at each whole minute or at none.
test "slats that fall between the steps of a curve are counted" {
  start = each(0.1, 359.95)
  patches = List.filled_by(1440, slat => {
    from = (start + F64(slat) / 4.0).floor_mod(360.0)
    Patch { from, to: (from + 0.1).floor_mod(360.0), high: 30.0 }
  })

  fenced = Wall { latitude: 90.0, facing: 0.0, tilt: 90.0, shade: Shade { patches } }
  expect sunlit_hours(fenced, 20.0).to_fixed(3) == "14.400"
}

test "a sun that just touches the shade at noon loses no time" {
  patch = each(
    Patch { from: 0.0, to: 360.0, low: 40.0, high: 90.0 },
    Patch { from: 0.0, to: 360.0, low: 40.000000001, high: 90.0 },
  )

  wall = Wall { latitude: 50.0, facing: 180.0, tilt: 90.0, shade: Shade { patches: [patch] } }
  expect sunlit_hours(wall, 0.0).to_fixed(3) == "12.000"
}

// The model looks every five seconds, so it's out by half of that at each of 30 edges at most.
fn compare_with_model(wall: Wall, declination: F64) {
  looks = List.filled_by(24 * 720, look => (F64(look) + 0.5) / 720.0)
  lit = looks.count(hour => spot(wall, hour, declination) is not none)
  expect (sunlit_hours(wall, declination) - F64(lit) / 720.0).abs() < 0.021
}

test "the hours of sun are the model's" (
  any_wall: AnyWall,
  shade: AnyShade,
  tenths: DeclinationTenths,
) {
  compare_with_model(shade.on(any_wall.wall()), F64(tenths) / 10.0)
}

test "the hours of sun are the model's when it lingers on the horizon, or in the wall's plane" {
  (latitude, tilt) = each((89.0, 0.0), (45.0, 44.0))
  compare_with_model(Wall { latitude, facing: 0.0, tilt }, 1.0)
}
