import ./model { AnyWall, Sighting, garden, hours_apart, sight }
import ./wall { Sun }

type Side = Int where 100 <= it <= 1000

fn request_for(wall: Wall, width: Side = 400, height: Side = 300) -> Request {
  Request {
    wall,
    plate: Plate { width, height },
    sizes: Sizes { shortest: 1, tallest: 10_000 },
    min_angle: 20.0,
  }
}

fn hours_on(wall: Wall) -> List<Int> {
  lay_out(request_for(wall)).hour_lines.map(line => Int(line.hour))
}

fn sighting(wall: Wall, shadow: Shadow) -> Sighting {
  sight(wall, F64(shadow.offset.x) / 1e6, F64(shadow.offset.y) / 1e6)
}

test "a wall has only the hours when the sun can reach it" {
  expect hours_on(Wall { ..garden, facing: 90.0, tilt: 0.0 }) == [4, 5, 6, 7, 8, 9, 10]
  expect hours_on(garden) == [12, 13, 14, 15, 16, 17, 18, 19, 20]
}

// At 6 and 18, the sun is never more than 14.3 degrees off this wall.
test "a lower angle brings in the hours that have long shadows" {
  north = request_for(Wall { ..garden, facing: 0.0, tilt: 0.0 })
  expect lay_out(north).hour_lines.map(line => Int(line.hour)) == [4, 5, 19, 20]
  expect lay_out(Request { ..north, min_angle: 14.0 }).hour_lines.map(line => Int(line.hour))
    == [4, 5, 6, 18, 19, 20]
}

test "under the midnight sun, a level plate has every hour" {
  expect hours_on(Wall { latitude: 90.0, facing: 180.0, tilt: 90.0 }).size == 24
}

// At the pole, the shadow goes round at 1 / tan 15 = 3.732 heights, in a field of 257.14 mm.
test "the pointer is as tall as the marks allow" {
  pole = request_for(Wall { latitude: 90.0, facing: 0.0, tilt: 90.0 })
  expect lay_out(Request { ..pole, min_angle: 15.0 }).pointer.height == 34
}

test "a wall that the sun only grazes still gets a dial" {
  expect not hours_on(Wall { ..garden, facing: 180.0, tilt: -80.0 }).is_empty()
}

test "refusals" {
  expect lay_out(request_for(Wall { ..garden, tilt: -90.0 })) fails :no_sun
  expect lay_out(Request {
    ..request_for(garden),
    sizes: Sizes { shortest: 200, tallest: 300 },
  }) fails :no_room
}

test "every line is sunlit, true and on the plate" (any_wall: AnyWall, width: Side, height: Side) {
  wall = any_wall.wall()
  dial = lay_out(request_for(wall, width, height)) catch _ { return }
  var shadows = List<Shadow>()
  for line in dial.hour_lines {
    for end in [line.inner, line.outer] {
      expect hours_apart(sighting(wall, end).hour, F64(line.hour)) < 1e-4
      expect sighting(wall, end).declination.abs() < 23.44
      shadows.push(end)
    }
  }

  for curve in dial.curves {
    for shadow in curve.runs.join([]) {
      expect sighting(wall, shadow).declination.is_near(curve.season.declination, 1e-3)
      shadows.push(shadow)
    }
  }

  for shadow in shadows {
    point = dial.point(shadow.offset)
    expect sighting(wall, shadow).altitude > 0.0
    expect 0.0 < point.x < F64(width) and 0.0 < point.y < F64(height)
  }
}

test "no hour that the sun shines well on is left off" (
  any_wall: AnyWall,
  width: Side,
  height: Side,
) {
  wall = any_wall.wall()
  outcome: Dial? = lay_out(request_for(wall, width, height)) catch _ { none }
  for hour in 0..24 {
    for declination in -23..=23 {
      shadow = wall.cast(Sun { hour: F64(hour), declination: F64(declination) }) else continue
      if shadow.above_plate < 0.343 { continue }  // That's the sine of 20 degrees.

      dial = outcome else panic("a well-lit wall was refused")
      line = dial.hour_lines.first_where(line => line.hour == hour) else panic("no line at {hour}")
      ends = [sighting(wall, line.inner).declination, sighting(wall, line.outer).declination]
      expect min(ends[0], ends[1]) - 1e-3 <= F64(declination) <= max(ends[0], ends[1]) + 1e-3
    }
  }
}
