import time { Hour }
import ./model { AnyWall, sighting }

const level = Wall { latitude: 51.5, facing: 180.0, tilt: 90.0 }

// The hours at which each of a day's runs starts and ends.
fn sunlit_hours(wall: Wall, declination: F64) -> List<Text> {
  through_day(declination, 0, 24).follow(wall, _ => true).map(run => {
    from = sighting(wall, run[0]).hour
    to = sighting(wall, run[run.size - 1]).hour
    "{from.to_fixed(3)} to {to.to_fixed(3)}"
  })
}

// Half of the day is acos(-tan 51.5 tan 23.436) = 123.022 degrees, or 8.201 hours.
test "a level plate is lit from sunrise to sunset" {
  expect sunlit_hours(level, obliquity) == ["3.799 to 20.201"]
}

// The sun is due east or west acos(tan 23.436 / tan 51.5) = 69.830 degrees from noon.
test "a north wall is lit twice on a summer's day, and not at all in winter" {
  north = Wall { ..level, facing: 0.0, tilt: 0.0 }
  expect sunlit_hours(north, obliquity) == ["3.799 to 7.345", "16.655 to 20.201"]
  expect sunlit_hours(north, -obliquity).is_empty()
}

test "a run ends just where its shadows stop being wanted" {
  runs = through_day(0.0, 0, 24).follow(level, shadow => shadow.offset.x.abs() <= 2_000_000)
  expect runs.size == 1
  expect runs[0].all(shadow => shadow.offset.x.abs() <= 2_000_000)
  expect runs[0][0].offset.x <= -1_999_999
  expect runs[0][runs[0].size - 1].offset.x >= 1_999_999
}

test "an hour's track is never broken" (any_wall: AnyWall, hour: Hour) {
  expect through_year(F64(hour)).follow(any_wall.wall(), _ => true).size <= 1
}
