// Lays out a dial: sizes the pointer for the requested marks, and finds the lines.
part dial_page, dial_terms

import time { Hour }
import vectors { Vec2 }
import ./base { Base, best_sides, is_best_side }
import ./course {
  Course, Run, is_between, is_on, is_within, passes_through, steps, takes_in, through_year,
}
import ./foot { dots_at_foot }
import ./marks { Marks, an_hour_is_requested, is_mark, is_requested, is_sunlit, requested }
import ./numbering { Numbering }
import ./plate { Plate }
import ./pointer { Pointer, lands_on, tallest, will_do }
import ./request { Request, Subject, asks_for }
import ./wall { Offset, Shadow }

// An unbroken stretch of the line for one time of day. It's straight, and may have no length.
pub data Piece {
  inner: Shadow,
  outer: Shadow,  // the end where it's farther from its neighbours
}

// Only shade breaks a line into several pieces.
pub data HourLine {
  hour: Hour,
  pieces: List<Piece>,  // from the innermost to the outermost
  heading: Vec2<F64>,   // the way from inner to outer, even if the line has no length
}

// A piece of a faint line between two hour lines, which has no numeral.
pub data QuarterLine { hour: Hour, minute: Int, piece: Piece }

// A curve's unbroken stretches are runs of points, where a straight line's are pieces.
pub data DateCurve { subject: Subject, runs: List<Run> }

pub type Dial {
  pub readonly plate: Plate,
  pub readonly pointer: Pointer,
  pub readonly base: Base,
  pub readonly numbering: Numbering,
  pub readonly hour_lines: List<HourLine>,
  pub readonly quarter_lines: List<QuarterLine>,
  pub readonly curves: List<DateCurve>,
}
  // No hour has two lines.
  claim every line in @hour_lines { @hour_lines.count(other => other.hour == line.hour) == 1 }

pub fn Dial.shows(self, subject: Subject) -> Bool {
  if subject is :hour(hour) { return @hour_lines.any(line => line.hour == hour) }
  @curves.any(curve => curve.subject == subject)
}

// Returns none if no allowed pointer keeps the marks and its own base on the plate.
pub fn lay_out(request: Request, marks: Marks) -> Dial? {
  proved require requested(request)?.lines == marks.lines

  claim if result is some(dial) {
    dial.plate == request.plate
      and dial.numbering == request.numbering
      and is_best_side(dial.base, marks.lines, dots_at_foot(request, marks))
      and stands(request, dial.pointer, dial.base)
      and keeps_marks(request, dial.pointer, marks)
  }

  // She's never given a dial with no hour.
  claim if result is some(dial) { dial.hour_lines.size > 0 }

  // Each requested shadow is on the plate, and its line or curve is drawn.
  claim if result is some(dial) {
    every subject: Subject {
      every step in 0..=steps {
        if request.course(subject).at_step(request.wall, step) is some(shadow)
            and is_requested(request, subject, shadow) {
          lands_on(request.plate.field(), dial.pointer, shadow.offset)
            and is_drawn(dial, subject, shadow)
        }
      }
    }
  }

  // No taller pointer keeps the requested shadows on the plate, wherever it stands and on whichever
  // of the best sides its base lies.
  claim every side: Base {
    every rival: Pointer {
      if is_best_side(side, marks.lines, dots_at_foot(request, marks))
          and stands(request, rival, side)
          and every mark: Offset {
            if is_mark(request, mark) { lands_on(request.plate.field(), rival, mark) }
          } {
        result is some(dial) and rival.height <= dial.pointer.height
      }
    }
  }

  // Each line and curve was asked for, and is made of its own hour's or date's shadows.
  claim if result is some(dial) {
    every line in dial.hour_lines { is_true_line(request, dial.pointer, line) }
      and every curve in dial.curves { is_true_curve(request, dial.pointer, curve) }
  }

  // Nor does a quarter line cross the shade, or any other gap.
  claim if result is some(dial) {
    every line in dial.quarter_lines { is_true_quarter(request, dial.pointer, line) }
  }

  // Nothing is drawn for an hour or a date that has no sun.
  claim if result is some(dial) {
    every line in dial.hour_lines { is_sunlit(request, :hour(line.hour)) }
      and every curve in dial.curves { is_sunlit(request, curve.subject) }
  }

  (base, pointer) = try tallest_on_any_side(request, marks)

  // A requested shadow is a mark, so it's on the plate, and the lines take in all that's there.
  prove every subject: Subject {
    every step in 0..=steps {
      if request.course(subject).at_step(request.wall, step) is some(shadow)
          and is_requested(request, subject, shadow) {
        lands_on(request.plate.field(), pointer, shadow.offset)
          and shadow_on_plate(request, pointer, request.course(subject), step) is some(kept)
          and kept.offset == shadow.offset
      }
    }
  }

  proof an_hour_is_requested(request)

  Dial {
    plate: request.plate,
    pointer,
    base,
    numbering: request.numbering,
    hour_lines: hour_lines(request, pointer),
    quarter_lines: quarter_lines(request, pointer),
    curves: date_curves(request, pointer),
  }
}

// The base takes room on the plate, so its side can decide how tall the pointer is.
fn tallest_on_any_side(request: Request, marks: Marks) -> (Base, Pointer)? {
  claim if result is some((base, pointer)) {
    is_best_side(base, marks.lines, dots_at_foot(request, marks))
      and stands(request, pointer, base)
      and keeps_marks(request, pointer, marks)
  }

  claim every side: Base {
    every rival: Pointer {
      if is_best_side(side, marks.lines, dots_at_foot(request, marks))
          and stands(request, rival, side)
          and keeps_marks(request, rival, marks) {
        result is some((_, pointer)) and rival.height <= pointer.height
      }
    }
  }

  best_sides(marks.lines, dots_at_foot(request, marks))
    .filter_map(base => (base, try tallest_on(request, marks, base)))
    .max_by(((_, pointer)) => pointer.height)
}

fn tallest_on(request: Request, marks: Marks, base: Base) -> Pointer? {
  claim if result is some(pointer) {
    stands(request, pointer, base) and keeps_marks(request, pointer, marks)
  }

  claim every rival: Pointer {
    if stands(request, rival, base) and keeps_marks(request, rival, marks) {
      result is some(pointer) and rival.height <= pointer.height
    }
  }

  tallest(marks.kept() + base.corners(), marks.scene, request.plate.field(), request.sizes)
}

fn date_curves(request: Request, pointer: Pointer) -> List<DateCurve> {
  claim every curve in result { is_true_curve(request, pointer, curve) }
  claim every curve in result { is_sunlit(request, curve.subject) }
  claim every subject in request.date_subjects() {
    every step in 0..=steps {
      if shadow_on_plate(request, pointer, request.course(subject), step) is some(shadow) {
        any curve in result {
          curve.subject == subject and passes_through(curve.runs, shadow.offset)
        }
      }
    }
  }

  request.date_subjects().filter_map(subject => {
    runs = runs_on_plate(request, pointer, request.course(subject))
    if runs.is_empty() { none } else { DateCurve { subject, runs } }
  })
}

fn runs_on_plate(request: Request, pointer: Pointer, course: Course) -> List<Run> {
  claim every run in result {
    run.size > 0 and every shadow in run { belongs(request, pointer, course, shadow) }
  }

  claim every step in 0..=steps {
    if shadow_on_plate(request, pointer, course, step) is some(shadow) {
      passes_through(result, shadow.offset)
        and any run in result { takes_in(course, request.wall, run, step) }
    }
  }

  claim result.size == 0 or any step in 0..=steps { course.at_step(request.wall, step) is not none }
  claim keeps_gaps(request, pointer, course, result)

  field = request.plate.field()
  course.follow(request.wall, shadow => field.holds(pointer, shadow.offset))
}

fn hour_lines(request: Request, pointer: Pointer) -> List<HourLine> {
  claim every line in result { result.count(other => other.hour == line.hour) == 1 }
  claim every line in result { is_true_line(request, pointer, line) }
  claim every line in result { is_sunlit(request, :hour(line.hour)) }
  claim every subject: Subject {
    if subject is :hour(hour) and asks_for(request, subject) {
      misses_plate(request, pointer, request.course(subject))
        or any line in result { line.hour == hour }
    }
  }

  var lines = List<HourLine>()
  for hour in 0..24 {
    invariant every line in lines { is_true_line(request, pointer, line) }
    invariant every earlier: Hour {
      if earlier < hour and asks_for(request, :hour(earlier)) {
        misses_plate(request, pointer, request.course(:hour(earlier)))
          or any line in lines { line.hour == earlier }
      }
    }

    invariant every line in lines {
      line.hour < hour and lines.count(other => other.hour == line.hour) == 1
    }

    if request.has_hour(hour) and hour_line(request, pointer, hour) is some(line) {
      lines.push(line)
    }
  }

  lines
}

fn hour_line(request: Request, pointer: Pointer, hour: Hour) -> HourLine? {
  claim if result is some(line) { line.hour == hour and is_sunlit(request, :hour(hour)) }
  claim if result is some(line) and request.has_hour(hour) { is_true_line(request, pointer, line) }
  claim if result is none { misses_plate(request, pointer, request.course(:hour(hour))) }

  pieces = pieces_on_plate(request, pointer, request.course(:hour(hour)))
  if pieces.is_empty() { return none }
  HourLine { hour, pieces, heading: request.wall.heading(F64(hour)) }
}

fn quarter_lines(request: Request, pointer: Pointer) -> List<QuarterLine> {
  claim every line in result { is_true_quarter(request, pointer, line) }

  var lines = List<QuarterLine>()
  for hour in 0..24 {
    invariant every line in lines { is_true_quarter(request, pointer, line) }

    if not request.has_hour_after(hour) { continue }
    for minute in [15, 30, 45] {
      invariant every line in lines { is_true_quarter(request, pointer, line) }

      course = through_year(F64(hour) + F64(minute) / 60.0)
      for piece in pieces_on_plate(request, pointer, course) {
        if piece.inner.offset != piece.outer.offset {
          lines.push(QuarterLine { hour, minute, piece })
        }
      }
    }
  }

  lines
}

// Returns the line for one time of day, followed through the year, from its inner end outward.
fn pieces_on_plate(request: Request, pointer: Pointer, course: Course) -> List<Piece> {
  claim every piece in result { is_true_piece(request, pointer, course, piece) }
  claim misses_no_step(request, pointer, course, result)
  claim result.size == 0 or any step in 0..=steps { course.at_step(request.wall, step) is not none }

  runs = runs_on_plate(request, pointer, course)
  var pieces = List<Piece>()
  for at, run in runs {
    invariant every piece in pieces { is_true_piece(request, pointer, course, piece) }
    invariant every step in 0..=steps {
      if any done in runs[..at] { takes_in(course, request.wall, done, step) } {
        any piece in pieces { crosses(request, course, piece, step) }
      }
    }

    // The lines fan out from the shadow of the pole that's in front of the plate.
    (southmost, northmost) = (run[0], run[run.size - 1])
    if request.wall.sees_north_pole() {
      pieces.insert(0, Piece { inner: northmost, outer: southmost })
    } else {
      pieces.push(Piece { inner: southmost, outer: northmost })
    }
  }

  pieces
}
