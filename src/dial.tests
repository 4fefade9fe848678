import ./marks { requested }
import ./model { AnyShade, AnyWall, garden, hours_apart, sighting, spot }
import ./pointer { Sizes }
import ./request { Anniversary, Hours }
import ./samples { AnyRequest, Side, dial_for, request_for }
import ./shade { Patch, Shade }
import ./sun { MonthDay, declination_on }
import ./wall { Sun, Wall }

// Most of the figures in this file are worked out for a --min-angle of 20, and not the usual 15.
fn at_20_degrees(wall: Wall, width: Side = 400, height: Side = 300) -> Request {
  Request { ..request_for(wall, 10_000), plate: Plate { width, height }, min_angle: 20.0 }
}

fn hours_of(request: Request) -> List<Int> {
  dial = dial_for(request) else panic("there's no dial")
  dial.hour_lines.map(line => Int(line.hour))
}

fn hours_on(wall: Wall) -> List<Int> { hours_of(at_20_degrees(wall)) }

fn HourLine.unbroken(self) -> Piece {
  [piece] = @pieces else panic("only shade breaks a line")
  piece
}

test "a wall has only the hours when the sun can reach it" {
  expect hours_on(Wall { ..garden, facing: 90.0, tilt: 0.0 }) == [4, 5, 6, 7, 8, 9, 10, 11]
  expect hours_on(garden) == [12, 13, 14, 15, 16, 17, 18, 19, 20]
}

// At 6 and 18, the sun is never more than 14.3 degrees off this wall.
test "a lower angle brings in the hours that have long shadows" {
  north = at_20_degrees(Wall { ..garden, facing: 0.0, tilt: 0.0 })
  expect hours_of(north) == [4, 5, 19, 20]
  expect hours_of(Request { ..north, min_angle: 14.0 }) == [4, 5, 6, 18, 19, 20]
}

test "under the midnight sun, a level plate has every hour" {
  expect hours_on(Wall { latitude: 90.0, facing: 180.0, tilt: 90.0 }).size == 24
}

// At the pole, the shadow goes round at 1 / tan 15 = 3.732 heights, in a field of 257.14 mm.
test "the pointer is as tall as the marks allow" {
  pole = at_20_degrees(Wall { latitude: 90.0, facing: 0.0, tilt: 90.0 })
  expect dial_for(Request { ..pole, min_angle: 15.0 })?.pointer.height == 34
}

test "an hour line's outer end is where the lines have fanned out" {
  wall = Wall { latitude: each(51.5, -34.0), facing: 180.0, tilt: each(70.0, 90.0) }
  dial = dial_for(at_20_degrees(wall)) else panic("there's no dial")
  [noon, one] = dial.hour_lines
      .filter(line => line.hour is 12 | 13)
      .map(line => dial.segment(line.unbroken()))
    else panic("both are sunlit")
  expect (noon.end - one.end).length() > (noon.start - one.start).length()
}

test "an hour line's heading is from its inner end to its outer one" (any_wall: AnyWall) {
  dial = dial_for(at_20_degrees(any_wall.wall())) else return
  for line in dial.hour_lines {
    piece = line.unbroken()
    Segment { start, end } = dial.segment(piece)
    way = dial.outward(line, Piece { ..piece, outer: piece.inner })
    miss = start + way.scale((end - start).length()) - end
    expect miss.length() < 1e-5 * F64(dial.pointer.height)
  }
}

test "a quarter line of no length is left out" {
  wall = Wall { latitude: 52.0369681, facing: 60.0, tilt: 0.0 }
  dial = dial_for(at_20_degrees(wall)) else panic("there's no dial")
  expect through_year(3.75).best_height(wall) is not none
  expect dial.quarter_lines[0].hour == 4
}

test "a wall that the sun only grazes still gets a dial" {
  expect not hours_on(Wall { ..garden, facing: 180.0, tilt: -80.0 }).is_empty()
}

test "hours that are named are all kept, however long their shadows" {
  north = at_20_degrees(Wall { ..garden, facing: 0.0, tilt: 0.0 })
  expect hours_of(Request { ..north, hours: Hours { first: 0, last: 23 } })
    == [4, 5, 6, 7, 17, 18, 19, 20]
}

test "hours may run through midnight" {
  pole = at_20_degrees(Wall { latitude: 90.0, facing: 0.0, tilt: 90.0 })
  expect hours_of(Request { ..pole, hours: Hours { first: 22, last: 1 } }) == [0, 1, 22, 23]
}

test "fewer hours allow a taller pointer, and the other lines keep to them" {
  whole = dial_for(at_20_degrees(garden)) else panic("there's no dial")
  short = dial_for(Request { ..at_20_degrees(garden), hours: Hours { first: 15, last: 18 } })
    else panic("there's no dial")
  expect short.pointer.height > whole.pointer.height
  expect short.quarter_lines.map(line => Int(line.hour)) == [15, 15, 15, 16, 16, 16, 17, 17, 17]
  expect short.curves.size == 3
  for curve in short.curves {
    expect curve.runs.join([]).all(shadow => 14.999 < sighting(garden, shadow).hour < 18.001)
  }
}

test "an anniversary with long shadows gets a shorter pointer" {
  level = at_20_degrees(Wall { latitude: 58.0, facing: 180.0, tilt: 90.0 })
  yule = Anniversary { date: MonthDay { month: 12, day: 25 }, name: "Yule" }
  plain = dial_for(level) else panic("there's no dial")
  marked = dial_for(Request { ..level, anniversaries: [yule] }) else panic("there's no dial")
  expect not plain.shows(:season(:december))
  expect marked.shows(:anniversary(yule))
  expect marked.pointer.height < plain.pointer.height
}

test "an anniversary is drawn just when the sun reaches the plate that day" (
  any_wall: AnyWall,
  date: MonthDay,
) {
  wall = any_wall.wall()
  anniversary = Anniversary { date, name: "" }
  dial = dial_for(Request { ..at_20_degrees(wall), anniversaries: [anniversary] }) else return
  declination = declination_on(date, 0.0)
  is_lit = List
    .filled_by(1440, minute => Sun { hour: F64(minute) / 60.0, declination })
    .any(sun => wall.cast(sun) is not none)
  expect dial.shows(:anniversary(anniversary)) == is_lit
  curve = dial.curves.first_where(each => each.subject is :anniversary(_)) else return
  for shadow in curve.runs.join([]) {
    expect sighting(wall, shadow).altitude > 0.0
    expect sighting(wall, shadow).declination.is_near(declination, 1e-3)
  }
}

test "an anniversary that has the sun for just a minute is drawn" {
  eaves = at_20_degrees(Wall { latitude: 15.0, facing: 151.0, tilt: -88.0 })
  anniversary = Anniversary { date: MonthDay { month: 4, day: 3 }, name: "" }
  dial = dial_for(Request {
    ..eaves,
    plate: Plate { width: 9000, height: 9000 },
    anniversaries: [anniversary],
  })

  expect dial?.shows(:anniversary(anniversary)) == true
}

test "the base is on the plate, and is told from what's around it" (any_wall: AnyWall) {
  dial = dial_for(at_20_degrees(any_wall.wall())) else return
  [foot, left, right] = dial.base.corners().map(corner => dial.point(corner)) else panic("three")
  expect [foot, left, right].all(corner => 0.0 < corner.x < 400.0 and 0.0 < corner.y < 300.0)
  expect dial.is_near_base((foot + left + right).scale(1.0 / 3.0), 0.0)
  expect not dial.is_near_base(left + right - foot, 0.0)
  expect not dial.is_near_base(foot.scale(2.0) - left, 0.0)
}

test "there's no dial for a wall with no sun, or for a pointer that's too tall" {
  expect requested(at_20_degrees(Wall { ..garden, tilt: -90.0 })) is none
  expect dial_for(Request { ..at_20_degrees(garden), sizes: Sizes { shortest: 200, tallest: 300 } })
    is none
}

test "every line is sunlit, true and on the plate" (any_wall: AnyWall, width: Side, height: Side) {
  wall = any_wall.wall()
  dial = dial_for(at_20_degrees(wall, width, height)) else return
  var shadows = List<Shadow>()
  for line in dial.hour_lines {
    for end in [line.unbroken().inner, line.unbroken().outer] {
      expect hours_apart(sighting(wall, end).hour, F64(line.hour)) < 1e-4
      expect sighting(wall, end).declination.abs() < 23.44
      shadows.push(end)
    }
  }

  for line in dial.quarter_lines {
    for end in [line.piece.inner, line.piece.outer] {
      expect hours_apart(sighting(wall, end).hour, F64(line.hour) + F64(line.minute) / 60.0) < 1e-4
      shadows.push(end)
    }
  }

  for curve in dial.curves {
    :season(season) = curve.subject else panic("only seasons were asked for")
    for shadow in curve.runs.join([]) {
      expect sighting(wall, shadow).declination.is_near(season.declination, 1e-3)
      shadows.push(shadow)
    }
  }

  for shadow in shadows {
    point = dial.point(shadow.offset)
    expect sighting(wall, shadow).altitude > 0.0
    expect 0.0 < point.x < F64(width) and 0.0 < point.y < F64(height)
  }
}

test "no hour that the sun shines well on is left off" (
  any_wall: AnyWall,
  width: Side,
  height: Side,
) {
  wall = any_wall.wall()
  outcome = dial_for(at_20_degrees(wall, width, height))
  for hour in 0..24 {
    for declination in -23..=23 {
      shadow = wall.cast(Sun { hour: F64(hour), declination: F64(declination) }) else continue
      if shadow.above_plate < 0.343 { continue }  // That's the sine of 20 degrees.

      dial = outcome else panic("a well-lit wall was refused")
      line = dial.hour_lines.first_where(line => line.hour == hour) else panic("no line at {hour}")
      Piece { inner, outer } = line.unbroken()
      ends = [sighting(wall, inner).declination, sighting(wall, outer).declination]
      expect min(ends[0], ends[1]) - 1e-3 <= F64(declination) <= max(ends[0], ends[1]) + 1e-3
    }
  }
}

// At noon here, the sun's height is 40 degrees more than its declination.
test "a tree's crown breaks the lines that pass behind it" {
  tree = Shade { patches: [Patch { from: 170.0, to: 190.0, low: 30.0, high: 45.0 }] }
  (tilt, ends) = each((0.0, "-23.436 -10.000 5.000 23.436"), (90.0, "23.436 5.000 -10.000 -23.436"))
  wall = Wall { latitude: 50.0, facing: 180.0, tilt, shade: tree }
  dial = dial_for(Request { ..at_20_degrees(wall), min_angle: 15.0 }) else panic("there's no dial")
  [noon] = dial.hour_lines.filter(line => line.pieces.size > 1) else panic("one hour is broken")
  shadows = noon.pieces.flat_map(piece => [piece.inner, piece.outer])
  expect shadows.map(end => sighting(wall, end).declination.to_fixed(3)).join(" ") == ends
  expect dial.quarter_lines.filter(line => line.hour == 12).map(line => line.minute)
    == [15, 15, 30, 30, 45]
  expect dial.curves.map(curve => curve.runs.size) == [1, 2, 1]
}

// A piece is drawn across each of the steps that's sunlit and on the plate, and across no other.
fn check_pieces(dial: Dial, wall: Wall, hour: F64, pieces: [Piece]) {
  spans = pieces.map(piece => {
    [piece.inner, piece.outer].map(end => sighting(wall, end).declination).sorted_by(each => each)
  })

  for step in 0..=1440 {
    declination = 23.436 * F64(step - 720) / 720.0
    if spot(wall, hour, declination) is some(lit) {
      offset = Offset { x: millionths(lit.x), y: millionths(lit.y) }
      expect not dial.plate.field().holds(dial.pointer, offset)
        or spans.any(span => span[0] - 1e-3 <= declination <= span[1] + 1e-3)
    } else {
      expect not spans.any(span => span[0] + 1e-3 < declination < span[1] - 1e-3)
    }
  }
}

fn millionths(heights: F64) -> Int { (heights * 1e6).round().to_int() else panic("it's finite") }

test "an hour line stops at the shade, and goes on beyond it" (drawn: AnyRequest, shade: AnyShade) {
  request = drawn.under(shade)
  dial = dial_for(request) else return
  for hour in 0..24 {
    if not request.has_hour(hour) { continue }
    pieces = dial.hour_lines.filter(line => line.hour == hour).flat_map(line => line.pieces)
    check_pieces(dial, request.wall, F64(hour), pieces)
  }
}
