import time { Hour }
import vectors { Vec2, vec2 }
import ./dial { Dial, lay_out }
import ./marks { requested }
import ./model { AnyShade, AnyWall, Turn }
import ./plate { Plate }
import ./pointer { tallest }
import ./request { Anniversary, Hours, Request }
import ./samples { AnyRequest, Dates, dial_for, facing_sunrise, request_for }
import ./shade { Patch, Shade }
import ./sun { MonthDay }
import ./wall { Wall }

// None of the lines is a dot at the foot.
fn sides_for(lines: [Line]) -> List<Base> { best_sides(lines, []) }

fn side_for(marks: List<Offset>) -> Base { sides_for([Line { subject: :hour(12), marks }])[0] }

test "the base keeps out of the marks' way" {
  (below, above) = (Offset { x: 0, y: -500_000 }, Offset { x: 0, y: 500_000 })
  expect side_for([below]).corners().all(corner => corner.y >= 0)
  expect side_for([above]).corners().all(corner => corner.y <= 0)
  expect side_for([above, below, Offset { x: -9, y: 0 }]).corners().all(corner => corner.x >= 0)
}

fn hour_line(hour: Hour, marks: [(Int, Int)]) -> Line {
  Line { subject: :hour(hour), marks: marks.map(((x, y)) => Offset { x, y }) }
}

// It's long, and has a mark on each of the four sides.
const all_round: [(Int, Int)] = [
  (0, 100_000),
  (0, -100_000),
  (100_000, 0),
  (-100_000, 0),
  (0, 900_000),
]

// The base above the foot covers the first mark of each line.
test "a line is in view if it gets over a fortieth of the height from an edge or a corner" {
  (end, is_in_view) = each(
    ((0, 275_000), false),
    ((0, 275_001), true),
    ((265_000, 270_000), false),
    ((265_000, 270_001), true),
    ((135_355, 100_000), false),
    ((135_356, 100_000), true),
    ((0, -25_000), false),
    ((0, -25_001), true),
  )

  lines = [hour_line(11, all_round), hour_line(12, [(0, 200_000), end])]
  expect sides_for(lines).has(choices[0]) == is_in_view
}

test "a line that the base touches is hidden, and one that's just beside it isn't" {
  (start, is_in_view) = each((250_000, false), (251_000, true))
  lines = [hour_line(11, all_round), hour_line(12, [(0, start), (0, 260_000)])]
  expect sides_for(lines).has(choices[0]) == is_in_view
}

test "a line that only meets every side at the foot is no excuse for hiding another" {
  lines = [
    hour_line(11, all_round),
    hour_line(12, [(0, 0), (0, -20_000)]),
    hour_line(13, [(200_000, 0)]),
  ]
  expect Set.of(sides_for(lines)) == Set.of([choices[0], choices[2]])
}

test "a side that only touches a line is passed over, unless the others would cover a mark" {
  touched = hour_line(12, [(0, 250_000), (0, 260_000)])
  expect Set.of(sides_for([touched])) == Set.of(choices[1..])
  expect sides_for([hour_line(11, all_round[1..]), touched]) == [choices[0]]
}

// Places and directions here are in pointer heights from the foot.
type Place = Vec2<F64>

fn place(offset: Offset) -> Place { vec2(F64(offset.x), F64(offset.y)).scale(1e-6) }

fn Base.side(self) -> Place { (place(@left) + place(@right)).scale(2.0) }

// Returns places all along each date curve and hour line that's drawn.
fn drawn_lines(dial: Dial) -> List<List<Place>> {
  dial.curves.map(curve => curve.runs.join([]).map(each => place(each.offset)))
    + dial.hour_lines.map(line => line.pieces.flat_map(piece => {
      (inner, outer) = (place(piece.inner.offset), place(piece.outer.offset))
      steps = 1 + ((outer - inner).length() / 0.001).to_int_clamped(0, 20_000)
      List.filled_by(steps + 1, step => inner.mix(outer, F64(step) / F64(steps)))
    }))
}

fn drawn_places(dial: Dial) -> List<Place> { drawn_lines(dial).join([]) }

// Whether a base on that side of the foot would have one of the places at least `inset` inside it.
fn would_cover(side: Place, places: [Place], inset: F64) -> Bool {
  places.any(each => each.cross(side).abs() + inset < each.dot(side) < 0.25 - inset)
}

// Returns how far a place is outside it.
fn gap(side: Place, spot: Place) -> F64 {
  (ahead, aside) = (spot.dot(side), spot.cross(side).abs())
  if aside <= ahead <= 0.25 { return 0.0 }
  on_wing = ((ahead + aside) / 2.0).clamp(0.0, 0.25)
  min((ahead - on_wing).hypot(aside - on_wing), (ahead - 0.25).hypot(max(aside - 0.25, 0.0)))
}

// Whether it would cover one of the lines by `inset`, and leave none of that line over a fortieth
// of the height away, less `inset`.
fn would_hide(side: Place, lines: [List<Place>], inset: F64) -> Bool {
  lines.any(line => {
    would_cover(side, line, inset) and line.all(each => gap(side, each) <= 0.025 - inset)
  })
}

// A line can clip the base by 0.005 between two of its marks.
fn check_side(dial: Dial) {
  places = drawn_places(dial)
  sides = [vec2(0.0, 1.0), vec2(0.0, -1.0), vec2(1.0, 0.0), vec2(-1.0, 0.0)]
  expect sides.has(dial.base.side())
  expect not would_cover(dial.base.side(), places, 0.005)
    or sides.all(side => would_cover(side, places, -0.002))

  all_lines = drawn_lines(dial)
  hours = all_lines[dial.curves.size..].filter(line => not is_seen_at_foot(dial, line))
  lines = all_lines[..dial.curves.size] + hours
  expect not would_hide(dial.base.side(), lines, 1e-5)
    or sides.all(side => would_hide(side, lines, -0.001))

  // No four hours are close enough together for each side to hide one.
  expect not would_hide(dial.base.side(), hours, 1e-5)
}

// Whether an hour is a dot within the foot's dot, with some of its line out from under the base.
fn is_seen_at_foot(dial: Dial, line: [Place]) -> Bool {
  width = min(dial.plate.border() / 30.0 / F64(dial.pointer.height), 0.02)
  (start, end) = (line[0], line[line.size - 1])
  (end - start).length() < 2.0 * width
    and start.mix(end, 0.5).length() <= 1.5 * width
    and not line.all(each => would_cover(dial.base.side(), [each], 1e-5))
}

test "the base covers a drawn line, or hides one, only if it would on every side" (
  drawn: AnyRequest,
) {
  check_side(dial_for(drawn.request()) else return)
}

test "in shade, the base covers or hides a line only if it would on every side" (
  drawn: AnyRequest,
  shade: AnyShade,
) {
  check_side(dial_for(drawn.under(shade)) else return)
}

// The sun comes close to facing these squarely, so their lines pass close to the foot.
test "on a wall that leans toward the sun, the base covers or hides a line only if it must" {
  wall = AnyWall {
    latitude: each(26, 51),
    facing: each(60, 180, 233, 270, 300),
    tilt: each(0, 5, 13, 25, 60),
  }

  check_side(dial_for(AnyRequest { wall }.request()) else panic("there's no dial"))
}

test "a side that's clear is taken, even if more marks lie that way" {
  drawn = each(
    AnyRequest { wall: AnyWall { latitude: 87, facing: 0, tilt: 5 } },
    AnyRequest {
      wall: AnyWall { latitude: 26, facing: 233, tilt: 13 },
      dates: [MonthDay { month: 3, day: 12 }],
    },
    AnyRequest {
      wall: AnyWall { latitude: -8, facing: 211, tilt: 75 },
      hours: Hours { first: 13, last: 11 },
    },
  )

  dial = dial_for(drawn.request()) else panic("there's no dial")
  expect not would_cover(dial.base.side(), drawn_places(dial), 0.001)
}

test "the base keeps off the marks, even if that takes a shorter pointer" {
  plain = AnyRequest { wall: AnyWall { latitude: 51, facing: 270, tilt: 0 } }.request()
  request = Request { ..plain, wall: Wall { ..plain.wall, latitude: 51.45 } }
  marks = requested(request) else panic("it has the afternoon sun")
  dial = lay_out(request, marks) else panic("there's no dial")
  expect dial.pointer.height == 72
  expect not would_cover(dial.base.side(), drawn_places(dial), 0.0)

  below = choices[1]
  expect tallest(marks.kept() + below.corners(), [], request.plate.field(), request.sizes)?.height
    == 77
  expect would_cover(below.side(), drawn_places(dial), 0.005)
}

test "Christmas by the Arctic Circle isn't hidden under the base" {
  request = Request {
    ..request_for(Wall { latitude: 66.3, facing: 180.0, tilt: 10.0 }),
    anniversaries: [Anniversary { date: MonthDay { month: 12, day: 25 }, name: "" }],
  }

  dial = dial_for(request) else panic("there's no dial")
  expect dial.curves.size == 4
  expect not would_hide(dial.base.side(), drawn_lines(dial), 0.0)
}

test "an hour that the sun is only up for at midsummer isn't hidden under the base" {
  wall = Wall { latitude: -52.12, facing: 114.0, tilt: 10.0 }
  dial = dial_for(request_for(wall, 50)) else panic("there's no dial")
  expect dial.shows(:hour(4))
  expect not would_hide(dial.base.side(), drawn_lines(dial), 0.0)
}

type Daytime = Int where 1 <= it <= 23
type BeyondHundredths = Int where 1 <= it <= 50
type Aside = Int where -5 <= it <= 5
type Lean = Int where 3 <= it <= 14

// A wall that faces the sun as it just clears the horizon at a solstice, on the hour. That hour has
// a short line by the foot, and at noon so has the solstice.
data SunriseWall {
  hour: Daytime,
  is_june: Bool,
  beyond: BeyondHundredths,
  aside: Aside,
  lean: Lean,
}

fn SunriseWall.wall(self) -> Wall {
  facing_sunrise(@hour, @is_june, F64(@beyond) / 100.0, @aside, @lean)
}

test "no short line by the foot is hidden if another side would leave some of each in view" (
  drawn: SunriseWall,
  is_small: Bool,
) {
  request = request_for(drawn.wall(), if is_small { 20 } else { 1000 })
  check_side(dial_for(request) else panic("there's no dial"))
}

type Temperate = Int where 30 <= it <= 60
type NearSolstice = Int where 8 <= it <= 22
type EdgeTenths = Int where -20 <= it <= 20
type OffSouth = Int where -2 <= it <= 2

// A wall that faces the noon sun when it's `declination` degrees toward one solstice. A patch hides
// the rest of the year's noons, and ends `edge` tenths of a degree past the sun that faces the
// wall.
data ShadeAtFoot {
  latitude: Temperate,
  declination: NearSolstice,
  is_june: Bool,
  edge: EdgeTenths,
  askew: OffSouth,
}

fn ShadeAtFoot.wall(self) -> Wall {
  tilt = F64(90 - @latitude + if @is_june { @declination } else { -@declination })
  edge = tilt + F64(@edge) / 10.0
  (low, high) = if @is_june { (0.0, edge) } else { (edge, 90.0) }
  shade = Shade { patches: [Patch { from: 170.0, to: 190.0, low, high }] }
  Wall { latitude: F64(@latitude), facing: F64(180 + @askew), tilt, shade }
}

test "a line that the shade cuts off by the foot is hidden only if it must be" (
  drawn: ShadeAtFoot,
) {
  check_side(dial_for(request_for(drawn.wall())) else panic("there's no dial"))
}

type Tropical = Int where -23 <= it <= 23
type RimHeight = Int where 70 <= it <= 82

// Every line is short, and ends near one of the base's edges or corners.
test "a line on a level plate in a deep courtyard is hidden only if it must be" (
  latitude: Tropical,
  facing: Turn,
  rim: RimHeight,
  dates: Dates,
) {
  level = AnyRequest { wall: AnyWall { latitude, facing, tilt: 90 }, dates }
  walls = Patch { from: 0.0, to: 360.0, high: F64(rim) }
  check_side(dial_for(level.behind([walls])) else panic("it fits"))
}

// Two hours and two dates make a small square round the foot, so each side would hide one of them.
test "at the bottom of a well, the base hides a date and not a numbered hour" {
  patches: List<Patch> = [
    Patch { from: 0.0, to: 360.0, high: 74.0 },
    Patch { from: 359.0, to: 1.0, high: 83.0 },
    Patch { from: 179.0, to: 181.0, high: 83.0 },
  ]
  wall = Wall { latitude: 0.0, facing: 90.0, tilt: 82.5, shade: Shade { patches } }
  request = Request {
    ..request_for(wall),
    plate: Plate { width: each(200, 400), height: 300 },
    hours: Hours { first: 11, last: 12 },
    anniversaries: [4, 10].map(month => Anniversary {
      date: MonthDay { month, day: 17 },
      name: "",
    }),
  }

  dial = dial_for(request) else panic("there's no dial")
  expect dial.hour_lines.size == 2
  expect choices.all(base => would_hide(base.side(), drawn_lines(dial), 1e-5))
  check_side(dial)
}

test "noon may lie along a wing, where every side that doesn't touch it would cover a mark" {
  patches: List<Patch> = [
    Patch { from: 0.0, to: 360.0, high: 79.0 },
    Patch { from: 113.0, to: 186.0, high: 90.0 },
  ]
  wall = Wall { latitude: 3.0, facing: 45.0, tilt: 90.0, shade: Shade { patches } }
  dial = dial_for(Request {
    ..request_for(wall),
    anniversaries: [Anniversary { date: MonthDay { month: 1, day: 12 }, name: "" }],
  }) else panic("there's no dial")

  expect would_hide(dial.base.side(), drawn_lines(dial), -1e-5)
  expect not would_cover(dial.base.side(), drawn_places(dial), 1e-5)
  check_side(dial)
}

// The two short lines each cross a wing that two sides share, so their dots can still be seen.
test "if every side leaves only a sliver of some hour, the base doesn't cover all of one" {
  lines = [
    hour_line(11, [(-200_000, -195_000), (-195_000, -200_000)]),
    hour_line(12, [(-5_000, 10_000), (-10_000, 15_000)]),
    hour_line(13, [(200_000, 195_000), (195_000, 200_000)]),
  ]
  expect Set.of(sides_for(lines)) == Set.of(choices[1..])
}
