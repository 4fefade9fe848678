import ./model { AnyWall, hours_apart, sight, sighting }

type Minute = Int where 0 <= it < 1440
type Declination = Int where -23 <= it <= 23

const south_wall = Wall { latitude: 45.0, facing: 180.0, tilt: 0.0 }

fn offset_at(wall: Wall, hour: F64, declination: F64) -> Offset? {
  wall.cast(Sun { hour, declination })?.offset
}

test "at noon on the equinox, at 45 degrees, the shadow is as long as the pointer" {
  expect offset_at(south_wall, 12.0, 0.0) == Offset { x: 0, y: -1_000_000 }
  expect offset_at(Wall { ..south_wall, tilt: 90.0 }, 12.0, 0.0) == Offset { x: 0, y: 1_000_000 }
  expect offset_at(Wall { ..south_wall, tilt: 45.0 }, 12.0, 0.0) == Offset { x: 0, y: 0 }
}

test "morning is on the left of a south wall, and on the right of a north wall in the south" {
  expect offset_at(south_wall, 9.0, 0.0) == Offset { x: -1_414_214, y: -1_000_000 }
  expect offset_at(Wall { latitude: -45.0, facing: 0.0, tilt: 0.0 }, 9.0, 0.0)
    == Offset { x: 1_414_214, y: -1_000_000 }
}

test "there's no shadow before sunrise, though the sun is in front of the wall" {
  expect offset_at(south_wall, 7.0, -23.0) is none
}

test "there's no shadow from behind the wall, though the sun is up" {
  expect offset_at(south_wall, 6.0, 23.0) is none
}

test "there's no shadow when the sun is exactly in the wall's plane" {
  expect offset_at(Wall { ..south_wall, facing: each(90.0, 270.0) }, 12.0, 0.0) is none
}

test "a shadow leads back to its sun" (
  any_wall: AnyWall,
  minute: Minute,
  declination: Declination,
) {
  sun = Sun { hour: F64(minute) / 60.0, declination: F64(declination) }
  shadow = any_wall.wall().cast(sun) else return
  seen = sighting(any_wall.wall(), shadow)
  expect seen.altitude > 0.0
  expect hours_apart(seen.hour, sun.hour) < 1e-4
  expect seen.declination.is_near(sun.declination, 1e-3)
}

// x and y are in sixteenths of the pointer's height. A sun within a rounding of the horizon is
// dark.
fn check_place(wall: Wall, x: i8, y: i8) {
  seen = sight(wall, F64(x) / 16.0, F64(y) / 16.0)
  is_up = seen.altitude.to_radians().sin() > 2e-6
  expect offset_at(wall, seen.hour, seen.declination)
    == if is_up { Offset { x: Int(x) * 62_500, y: Int(y) * 62_500 } } else { none }
}

test "every place on the plate that sees the sky gets its shadow" (
  any_wall: AnyWall,
  x: i8,
  y: i8,
) {
  check_place(any_wall.wall(), x, y)
}

test "a place gets its shadow from a sun that's less than a thousandth of a degree high" {
  check_place(Wall { latitude: 0.0, facing: 0.0, tilt: -32.0 }, 100, -10)
}
