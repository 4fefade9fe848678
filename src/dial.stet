// Lays out a dial: decides which marks have to fit, sizes the pointer and finds the lines.
import time { Hour }
import ./course { Course, Run, through_day, through_year }
import ./plate { Plate, Point }
import ./pointer { Pointer, Sizes, tallest }
import ./sun { obliquity }
import ./wall { Offset, Shadow, Wall }

pub type MinAngle = F64 where 0.0 < it < 90.0, "has to be above 0 and below 90"

pub data Request {
  wall: Wall,
  plate: Plate,
  sizes: Sizes,
  min_angle: MinAngle,  // marks have to fit while the sun is this many degrees off the plate
}

pub table Season | title: Str          | declination: F64 {
  june           | "June solstice"     | obliquity
  equinox        | "Equinoxes"         | 0.0
  december       | "December solstice" | -obliquity
}

// An hour line is straight. `outer` is the end where it's farther from its neighbours.
pub data HourLine { hour: Hour, inner: Shadow, outer: Shadow }

pub data DateCurve { season: Season, runs: List<Run> }

pub type Dial {
  pub readonly plate: Plate,
  pub readonly pointer: Pointer,
  pub readonly hour_lines: List<HourLine>,
  pub readonly curves: List<DateCurve>,
}
  // No hour has two lines.
  claim every line in @hour_lines { @hour_lines.count(other => other.hour == line.hour) == 1 }

pub type Refusal = no_sun | no_room

// The sun may barely get to `min_angle`, or never. So marks also have to fit while its height over
// the plate is at least this share of the best that it does get to.
const best_share = 0.8

pub fn lay_out(request: Request) -> Dial {
  Request { wall, plate, .. } = request
  hours = List.filled_by(24, hour => through_year(hour))
  days = Season.all.map(season => through_day(season.declination, 0, 24))
  best = highest_sun(wall, hours) else fail Refusal.no_sun
  lowest = min(request.min_angle.to_radians().sin(), best_share * best)
  marks = offsets_above(wall, hours + days, lowest)

  // The lines run on past the marks, so spare room is best spent on the side where they go.
  scene = offsets_above(wall, hours + days, lowest / 2.0)
  pointer = tallest(marks, scene, plate.field(), request.sizes) else fail Refusal.no_room

  curves = Season.all.map(season => DateCurve {
    season,
    runs: runs_on_plate(request, pointer, through_day(season.declination, 0, 24)),
  })

  Dial { plate, pointer, hour_lines: hour_lines(request, pointer), curves }
}

pub fn Dial.point(self, offset: Offset) -> Point { @plate.point(@pointer, offset) }

// Returns the most that the sun rises over the plate, or none if it never shines on it.
fn highest_sun(wall: Wall, courses: [Course]) -> F64? {
  shadows_above(wall, courses, 0.0).max_by(shadow => shadow.above_plate)?.above_plate
}

fn offsets_above(wall: Wall, courses: [Course], lowest: F64) -> List<Offset> {
  shadows_above(wall, courses, lowest).map(shadow => shadow.offset)
}

fn shadows_above(wall: Wall, courses: [Course], lowest: F64) -> List<Shadow> {
  var shadows = List<Shadow>()
  for course in courses {
    for run in course.follow(wall, shadow => shadow.above_plate >= lowest) { shadows.extend(run) }
  }

  shadows
}

fn runs_on_plate(request: Request, pointer: Pointer, course: Course) -> List<Run> {
  field = request.plate.field()
  course.follow(request.wall, shadow => field.holds(pointer, shadow.offset))
}

fn hour_lines(request: Request, pointer: Pointer) -> List<HourLine> {
  claim every line in result { result.count(other => other.hour == line.hour) == 1 }

  var lines = List<HourLine>()
  for hour in 0..24 {
    invariant every line in lines {
      line.hour < hour and lines.count(other => other.hour == line.hour) == 1
    }

    if hour_line(request, pointer, hour) is some(line) { lines.push(line) }
  }

  lines
}

fn hour_line(request: Request, pointer: Pointer, hour: Hour) -> HourLine? {
  claim if result is some(line) { line.hour == hour }

  // The sunlit part of the field is convex, so all that's between the two ends is in it too.
  runs = runs_on_plate(request, pointer, through_year(hour))
  southmost = try runs.first()?.first()
  northmost = try runs.last()?.last()
  if southmost.offset == northmost.offset { return none }

  // The lines fan out from the shadow of the pole that's in front of the plate.
  if request.wall.sees_north_pole() {
    HourLine { hour, inner: northmost, outer: southmost }
  } else {
    HourLine { hour, inner: southmost, outer: northmost }
  }
}
