// Compares the pointer with one that's sized from the rules in NOTES.md alone. The model borrows
// only the dates' declinations and the sides that the base may take, which have their own tests.
import ./base { Base, best_sides }
import ./dial { lay_out }
import ./foot { dots_at_foot }
import ./model { AnyShade, AnyWall, Spot, spot }
import ./request { Hours }
import ./samples { AnyRequest }
import ./sun { MonthDay, declination_on }
import ./wall { Wall }

// An hour line or a date curve. Each pair is its start and its end.
data Track { subject: Subject, is_named: Bool, hours: (F64, F64), declinations: (F64, F64) }

fn tracks(request: Request) -> List<Track> {
  first = Int(request.hours?.first else 0)
  last = request.hours.map(hours => hours.last + if hours.last < first { 24 } else { 0 }) else 24
  var found = List<Track>()
  for hour in first..=min(last, first + 23) {
    found.push(Track {
      subject: :hour(hour % 24),
      is_named: request.hours is not none,
      hours: (F64(hour), F64(hour)),
      declinations: (-23.436, 23.436),
    })
  }

  var days: List<(Subject, F64)> = [
    (:season(:june), 23.436),
    (:season(:equinox), 0.0),
    (:season(:december), -23.436),
  ]
  for each in request.anniversaries {
    days.push((:anniversary(each), declination_on(each.date, request.utc_offset)))
  }

  found + days.map(((subject, declination)) => Track {
    subject,
    is_named: subject is :anniversary(_),
    hours: (F64(first), F64(last)),
    declinations: (declination, declination),
  })
}

fn Track.at(self, wall: Wall, step: F64) -> Spot? {
  hour = @hours.0 + (@hours.1 - @hours.0) * step / 1440.0
  spot(wall, hour, @declinations.0 + (@declinations.1 - @declinations.0) * step / 1440.0)
}

// Returns the spots at each step, and at a thousand more wherever they start or stop counting.
fn Track.marks(self, wall: Wall, at_steps: [Spot?], lowest: F64) -> List<Spot> {
  counts = at_steps.map(each => each is some(lit) and lit.above_plate >= lowest)
  var spots = at_steps.filter_map(each => each)
  for step in 0..1440 {
    if counts[step] == counts[step + 1] { continue }
    for part in 1..1000 {
      if @at(wall, F64(step) + F64(part) / 1000.0) is some(lit) { spots.push(lit) }
    }
  }

  spots.filter(lit => lit.above_plate >= lowest)
}

// Returns the subjects that have marks, with those marks, or none if no hour has any sun.
fn model_marks(request: Request) -> List<(Subject, List<Spot>)>? {
  wall = request.wall
  lit = tracks(request).filter_map(track => {
    at_steps = List.filled_by(1441, step => track.at(wall, F64(step)))
    best = try at_steps.filter_map(each => each?.above_plate).max()
    (track, at_steps, best)
  })

  best_hour = try lit.filter(each => each.0.subject is :hour(_)).map(each => each.2).max()
  usual = min(request.min_angle.to_radians().sin(), 0.8 * best_hour)
  lit.filter_map(((track, at_steps, best)) => {
    marks = track.marks(wall, at_steps, if track.is_named { min(usual, 0.8 * best) } else { usual })
    if marks.is_empty() { none } else { (track.subject, marks) }
  })
}

// Returns the height at which `reaches` would just fill one side of the plate, inside the border.
fn fit(request: Request, side: Int, reaches: [F64]) -> F64 {
  room = F64(side) - F64(min(request.plate.width, request.plate.height)) / 7.0
  room
    / ((reaches.max() else panic("there's a base")) - (reaches.min() else panic("there's a base")))
}

// Returns the height at which the marks and the base would just fit.
fn most_with(request: Request, marks: [Spot], base: Base) -> F64 {
  places = marks.map(mark => (mark.x, mark.y))
    + base.corners().map(corner => (F64(corner.x) / 1e6, F64(corner.y) / 1e6))
  min(
    fit(request, request.plate.width, places.map(place => place.0)),
    fit(request, request.plate.height, places.map(place => place.1)),
  )
}

// The model can stop short of a mark's end by a thousandth of a step, which is less than this.
const slack_millimetres = 0.02

fn compare_with_model(request: Request) {
  (found, expected) = (requested(request), model_marks(request))
  expect (found is none) == (expected is none)
  (some(marks), some(wanted)) = (found, expected) else return

  spots = wanted.flat_map(each => each.1)
  sides = best_sides(marks.lines, dots_at_foot(request, marks))
  most = sides.map(base => most_with(request, spots, base)).max() else panic("some side is best")

  dial = lay_out(request, marks) else {
    expect most < F64(request.sizes.shortest) + slack_millimetres
    return
  }

  height = dial.pointer.height
  expect request.sizes.shortest <= height <= request.sizes.tallest
  expect F64(height) < most_with(request, spots, dial.base) + slack_millimetres
  expect height == request.sizes.tallest or F64(height + 1) > most - slack_millimetres
  for (subject, _) in wanted { expect dial.shows(subject) }
}

test "the pointer is as tall as the model's, and each subject with marks is drawn" (
  drawn: AnyRequest,
) {
  compare_with_model(drawn.request())
}

test "in shade, the pointer is as tall as the model's, and each subject with marks is drawn" (
  drawn: AnyRequest,
  shade: AnyShade,
) {
  compare_with_model(drawn.under(shade))
}

// Generated walls lean toward the ends of their ranges.
test "the pointer is the model's on everyday walls, with and without named hours and dates" {
  wall = each(
    AnyWall { latitude: 51, facing: 255, tilt: 10 },
    AnyWall { latitude: 51, facing: 0, tilt: 10 },
    AnyWall { latitude: 58, facing: 180, tilt: 90 },
    AnyWall { latitude: -34, facing: 110, tilt: -20 },
  )
  hours: Hours? = each(none, Hours { first: 5, last: 13 }, Hours { first: 16, last: 7 })
  dates: List<MonthDay> = each([], [MonthDay { month: 12, day: 25 }, MonthDay { month: 4, day: 3 }])
  compare_with_model(AnyRequest { wall, width: 900, height: 700, hours, dates }.request())
}
