import ./model { AnyShade, AnyWall, spot }
import ./wall { Latitude, Sun, Wall }

fn level(latitude: Latitude, take shade: Shade) -> Wall {
  Wall { latitude, facing: 180.0, tilt: 90.0, shade }
}

fn behind(latitude: Latitude, patch: Patch) -> Wall { level(latitude, Shade { patches: [patch] }) }

fn is_lit(wall: Wall, hour: F64, declination: F64) -> Bool {
  wall.cast(Sun { hour, declination }) is not none
}

test "a patch is read from text" {
  expect Patch.read("350-20=50") == Patch { from: 350.0, to: 20.0, high: 50.0 }
  expect Patch.read("0-360=0-90") == Patch { from: 0.0, to: 360.0, high: 90.0 }
  expect Patch.read("360-0.5=45.5-85") == Patch { from: 360.0, to: 0.5, low: 45.5, high: 85.0 }
}

test "a wrong form or range isn't a patch" {
  expect Patch.read(each("", "10-20", "10-20=", "10=30", "10-=30", "1-2-3=30", "1-2=3=4")) is none
  expect Patch.read(each("1-2=3-4-5", "1-2=3-", "a-b=c", "nan-20=30", "1-2=inf", "1 -2=3")) is none
  expect Patch.read(each("-10-20=30", "10-361=30", "361-10=30", "1-2=-5-30", "1-2=90.1")) is none
  expect Patch.read(each("10-10.0=30", "360-0=30", "1-2=0", "1-2=25-25", "1-2=40-25")) is none
}

// At the north pole, the sun's bearing is 15 degrees for each hour, and its height its declination.
fn shaded_hours(patch: Patch) -> List<Int> {
  List.filled_by(24, hour => hour).filter(hour => not is_lit(behind(90.0, patch), F64(hour), 20.0))
}

test "a patch runs clockwise, and takes in both of its sides" {
  expect shaded_hours(Patch { from: 30.0, to: 75.0, high: 25.0 }) == [2, 3, 4, 5]
  expect shaded_hours(Patch { from: 30.000001, to: 74.999999, high: 25.0 }) == [3, 4]
  expect shaded_hours(Patch { from: 330.0, to: 15.0, high: 25.0 }) == [0, 1, 22, 23]
  expect shaded_hours(Patch { from: 0.0, to: 360.0, high: 25.0 }).size == 24
}

test "north is both 0 and 360" {
  (from, to) = each((0.0, 10.0), (360.0, 10.0), (350.0, 360.0), (350.0, 0.0))
  patch = Patch { from, to, high: 80.0 }
  expect shaded_hours(patch) == [0]
  expect not is_lit(behind(80.0, patch), each(0.0, 24.0), 20.0)
  expect not is_lit(behind(-34.0, patch), 12.0, 0.0)
}

test "the sun shines under a tree's crown and over it, but not on its edges" {
  tree = behind(50.0, Patch { from: 170.0, to: 190.0, low: 25.0, high: 45.5 })
  expect is_lit(tree, 12.0, each(-15.000001, 5.500001))
  expect not is_lit(tree, 12.0, each(-15.0, 0.0, 5.5))
}

test "straight overhead is in any patch that reaches 90" {
  (latitude, from) = (each(0.0, 10.0, -23.436), each(10.0, 100.0, 200.0, 300.0))
  patch = Patch { from, to: from + 5.0, low: 80.0, high: 90.0 }
  expect not is_lit(behind(latitude, patch), 12.0, latitude)
  expect is_lit(behind(latitude, Patch { from: 0.0, to: 360.0, high: 89.9999 }), 12.0, latitude)
}

// All through an equinox, the sun keeps to a plane that leans south by the latitude.
test "the eaves run on to left and right, and their edge is shaded" {
  hour = F64(each(25..72)) / 4.0
  expect not is_lit(level(51.45, Shade { eaves: 38.55 }), hour, 0.0)
  expect is_lit(level(51.45, Shade { eaves: 38.550001 }), hour, 0.0)
}

test "the eaves hide the sky behind them, however low" {
  expect is_lit(level(51.45, Shade {}), 5.0, 23.0)
  expect not is_lit(level(51.45, Shade { eaves: 89.0 }), 5.0, 23.0)
}

test "there's a shadow just when the model has one" (any_wall: AnyWall, any_shade: AnyShade) {
  wall = any_shade.on(any_wall.wall())
  for quarter in 0..=96 {
    for degrees in -23..=23 {
      (hour, declination) = (F64(quarter) / 4.0, F64(degrees))
      expect is_lit(wall, hour, declination) == (spot(wall, hour, declination) is not none)
    }
  }
}
