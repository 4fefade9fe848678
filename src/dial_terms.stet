// The terms that dial.stet's claims use to join the requested marks to the lines that are drawn.
part of dial

// The pointer is of an allowed size, and its foot and the ends of its wings are inside the border.
spec fn stands(request: Request, pointer: Pointer, base: Base) -> Bool {
  will_do(pointer, [base.left, base.right], request.plate.field(), request.sizes)
}

spec fn keeps_marks(request: Request, pointer: Pointer, marks: Marks) -> Bool {
  every line in marks.lines {
    every mark in line.marks { lands_on(request.plate.field(), pointer, mark) }
  }
}

// It's a shadow from the course, and falls inside the plate's border.
spec fn belongs(request: Request, pointer: Pointer, course: Course, shadow: Shadow) -> Bool {
  is_on(course, request.wall, shadow) and lands_on(request.plate.field(), pointer, shadow.offset)
}

// The shadow at that step, if it falls inside the border.
spec fn shadow_on_plate(request: Request, pointer: Pointer, course: Course, step: Int) -> Shadow? {
  if not 0 <= step <= steps { return none }
  shadow = try course.at_step(request.wall, step)
  if lands_on(request.plate.field(), pointer, shadow.offset) { shadow } else { none }
}

// Both of its ends are cast at moments from one step to another.
spec fn lies_within(request: Request, course: Course, piece: Piece, first: Int, last: Int) -> Bool {
  is_between(course, request.wall, piece.inner, first, last)
    and is_between(course, request.wall, piece.outer, first, last)
}

// Its ends are the course's shadows on the plate, and it crosses no step whose shadow is missing or
// off the plate.
spec fn is_true_piece(request: Request, pointer: Pointer, course: Course, piece: Piece) -> Bool {
  belongs(request, pointer, course, piece.inner)
    and belongs(request, pointer, course, piece.outer)
    and every step in 0..=steps {
      if shadow_on_plate(request, pointer, course, step) is none {
        lies_within(request, course, piece, 0, step)
          or lies_within(request, course, piece, step, steps)
      }
    }
}

// One of its ends is cast no later than that step, and the other no earlier.
spec fn crosses(request: Request, course: Course, piece: Piece, step: Int) -> Bool {
  (is_between(course, request.wall, piece.inner, 0, step)
      and is_between(course, request.wall, piece.outer, step, steps))
    or (is_between(course, request.wall, piece.outer, 0, step)
      and is_between(course, request.wall, piece.inner, step, steps))
}

// Each step that has a shadow on the plate is between the ends of some piece.
spec fn misses_no_step(
  request: Request,
  pointer: Pointer,
  course: Course,
  pieces: [Piece],
) -> Bool {
  every step in 0..=steps {
    if shadow_on_plate(request, pointer, course, step) is not none {
      any piece in pieces { crosses(request, course, piece, step) }
    }
  }
}

spec fn misses_plate(request: Request, pointer: Pointer, course: Course) -> Bool {
  every step in 0..=steps { shadow_on_plate(request, pointer, course, step) is none }
}

// It was asked for, and its pieces take in the hour's shadows on the plate and bridge no gap.
spec fn is_true_line(request: Request, pointer: Pointer, line: HourLine) -> Bool {
  course = request.course(:hour(line.hour))
  asks_for(request, :hour(line.hour))
    and line.pieces.size > 0
    and misses_no_step(request, pointer, course, line.pieces)
    and every piece in line.pieces { is_true_piece(request, pointer, course, piece) }
}

spec fn is_true_quarter(request: Request, pointer: Pointer, line: QuarterLine) -> Bool {
  course = through_year(F64(line.hour) + F64(line.minute) / 60.0)
  is_true_piece(request, pointer, course, line.piece)
}

// No run crosses a step whose shadow is missing or off the plate.
spec fn keeps_gaps(request: Request, pointer: Pointer, course: Course, runs: [Run]) -> Bool {
  every step in 0..=steps {
    if shadow_on_plate(request, pointer, course, step) is none {
      every run in runs {
        is_within(course, request.wall, run, 0, step)
          or is_within(course, request.wall, run, step, steps)
      }
    }
  }
}

// It was asked for, its points are that day's shadows on the plate, and it bridges no gap in them.
spec fn is_true_curve(request: Request, pointer: Pointer, curve: DateCurve) -> Bool {
  asks_for(request, curve.subject)
    and keeps_gaps(request, pointer, request.course(curve.subject), curve.runs)
    and every run in curve.runs {
      every shadow in run {
        belongs(request, pointer, request.course(curve.subject), shadow)
      }
    }
}

// A date's curve has the shadow as a point. An hour has a line, whose pieces `is_true_line` gives.
spec fn is_drawn(dial: Dial, subject: Subject, shadow: Shadow) -> Bool {
  if subject is :hour(hour) {
    any line in dial.hour_lines { line.hour == hour }
  } else {
    any curve in dial.curves {
      curve.subject == subject and passes_through(curve.runs, shadow.offset)
    }
  }
}
