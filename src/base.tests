import vectors { Vec2, vec2 }
import ./dial { Dial, lay_out }
import ./marks { requested }
import ./model { AnyWall }
import ./pointer { tallest }
import ./request { Hours, Request }
import ./samples { AnyRequest }
import ./sun { MonthDay }
import ./wall { Wall }

test "the base keeps out of the marks' way" {
  (below, above) = (Offset { x: 0, y: -500_000 }, Offset { x: 0, y: 500_000 })
  expect best_sides([below])[0].corners().all(corner => corner.y >= 0)
  expect best_sides([above])[0].corners().all(corner => corner.y <= 0)
  expect best_sides([above, below, Offset { x: -9, y: 0 }])[0]
    .corners()
    .all(corner => corner.x >= 0)
}

// Places and directions here are in pointer heights from the foot.
type Place = Vec2<F64>

fn place(offset: Offset) -> Place { vec2(F64(offset.x), F64(offset.y)).scale(1e-6) }

fn Base.side(self) -> Place { (place(@left) + place(@right)).scale(2.0) }

fn dial_for(request: Request) -> Dial? { lay_out(request, try requested(request)) }

// Returns places all along the hour lines and date curves that are drawn.
fn drawn_places(dial: Dial) -> List<Place> {
  var places = dial.curves.flat_map(curve => curve.runs.join([]).map(each => place(each.offset)))
  for line in dial.hour_lines {
    (inner, outer) = (place(line.inner.offset), place(line.outer.offset))
    steps = 1 + ((outer - inner).length() / 0.001).to_int_clamped(0, 20_000)
    for step in 0..=steps { places.push(inner.mix(outer, F64(step) / F64(steps))) }
  }

  places
}

// Whether a base on that side of the foot would have one of the places at least `inset` inside it.
fn would_cover(side: Place, places: [Place], inset: F64) -> Bool {
  places.any(each => each.cross(side).abs() + inset < each.dot(side) < 0.25 - inset)
}

// A line can clip the base by 0.005 between two of its marks.
fn check_side(dial: Dial) {
  places = drawn_places(dial)
  sides = [vec2(0.0, 1.0), vec2(0.0, -1.0), vec2(1.0, 0.0), vec2(-1.0, 0.0)]
  expect sides.has(dial.base.side())
  expect not would_cover(dial.base.side(), places, 0.005)
    or sides.all(side => would_cover(side, places, -0.002))
}

test "the base covers a drawn line only if it would on every side" (drawn: AnyRequest) {
  check_side(dial_for(drawn.request()) else return)
}

// The sun comes close to facing these squarely, so their lines pass close to the foot.
test "so it is on walls that lean back toward the sun" {
  wall = AnyWall {
    latitude: each(26, 51),
    facing: each(60, 180, 233, 270, 300),
    tilt: each(0, 5, 13, 25, 60),
  }

  check_side(dial_for(AnyRequest { wall }.request()) else panic("there's no dial"))
}

test "a side that's clear is taken, even if more marks lie that way" {
  drawn = each(
    AnyRequest { wall: AnyWall { latitude: 87, facing: 0, tilt: 5 } },
    AnyRequest {
      wall: AnyWall { latitude: 26, facing: 233, tilt: 13 },
      dates: [MonthDay { month: 3, day: 12 }],
    },
    AnyRequest {
      wall: AnyWall { latitude: -8, facing: 211, tilt: 75 },
      hours: Hours { first: 13, last: 11 },
    },
  )

  dial = dial_for(drawn.request()) else panic("there's no dial")
  expect not would_cover(dial.base.side(), drawn_places(dial), 0.001)
}

test "the base keeps off the marks, even if that takes a shorter pointer" {
  plain = AnyRequest { wall: AnyWall { latitude: 51, facing: 270, tilt: 0 } }.request()
  request = Request { ..plain, wall: Wall { ..plain.wall, latitude: 51.45 } }
  marks = requested(request) else panic("it has the afternoon sun")
  dial = lay_out(request, marks) else panic("there's no dial")
  expect dial.pointer.height == 72
  expect not would_cover(dial.base.side(), drawn_places(dial), 0.0)

  below = choices[1]
  expect tallest(marks.kept + below.corners(), [], request.plate.field(), request.sizes)?.height
    == 77
  expect would_cover(below.side(), drawn_places(dial), 0.005)
}
