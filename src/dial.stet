// Lays out a dial: sizes the pointer for the requested marks, and finds the lines.
import time { Hour }
import ./course { Course, Run, through_year }
import ./marks { Marks }
import ./plate { Plate, Point }
import ./pointer { Pointer, tallest }
import ./request { Request, Subject }
import ./wall { Offset, Shadow }

// An hour line is straight. `outer` is the end where it's farther from its neighbours.
pub data HourLine { hour: Hour, inner: Shadow, outer: Shadow }

pub data DateCurve { subject: Subject, runs: List<Run> }

pub type Dial {
  pub readonly plate: Plate,
  pub readonly pointer: Pointer,
  pub readonly hour_lines: List<HourLine>,
  pub readonly curves: List<DateCurve>,
}
  // No hour has two lines.
  claim every line in @hour_lines { @hour_lines.count(other => other.hour == line.hour) == 1 }

// Returns none if no allowed pointer keeps the marks on the plate.
pub fn lay_out(request: Request, marks: Marks) -> Dial? {
  pointer = try tallest(marks.kept, marks.scene, request.plate.field(), request.sizes)
  Dial {
    plate: request.plate,
    pointer,
    hour_lines: hour_lines(request, pointer),
    curves: date_curves(request, pointer),
  }
}

pub fn Dial.point(self, offset: Offset) -> Point { @plate.point(@pointer, offset) }

pub fn Dial.shows(self, subject: Subject) -> Bool {
  if subject is :hour(hour) { return @hour_lines.any(line => line.hour == hour) }
  @curves.any(curve => curve.subject == subject)
}

fn date_curves(request: Request, pointer: Pointer) -> List<DateCurve> {
  request.date_subjects().filter_map(subject => {
    runs = runs_on_plate(request, pointer, request.course(subject))
    if runs.is_empty() { none } else { DateCurve { subject, runs } }
  })
}

fn runs_on_plate(request: Request, pointer: Pointer, course: Course) -> List<Run> {
  field = request.plate.field()
  course.follow(request.wall, shadow => field.holds(pointer, shadow.offset))
}

fn hour_lines(request: Request, pointer: Pointer) -> List<HourLine> {
  claim every line in result { result.count(other => other.hour == line.hour) == 1 }

  var lines = List<HourLine>()
  for hour in 0..24 {
    invariant every line in lines {
      line.hour < hour and lines.count(other => other.hour == line.hour) == 1
    }

    if request.has_hour(hour) and hour_line(request, pointer, hour) is some(line) {
      lines.push(line)
    }
  }

  lines
}

fn hour_line(request: Request, pointer: Pointer, hour: Hour) -> HourLine? {
  claim if result is some(line) { line.hour == hour }

  // The sunlit part of the field is convex, so all that's between the two ends is in it too.
  runs = runs_on_plate(request, pointer, through_year(hour))
  southmost = try runs.first()?.first()
  northmost = try runs.last()?.last()
  if southmost.offset == northmost.offset { return none }

  // The lines fan out from the shadow of the pole that's in front of the plate.
  if request.wall.sees_north_pole() {
    HourLine { hour, inner: northmost, outer: southmost }
  } else {
    HourLine { hour, inner: southmost, outer: northmost }
  }
}
