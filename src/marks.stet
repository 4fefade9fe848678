// Decides which shadows are the requested marks, which the pointer has to keep on the plate.
import time { Hour }
import ./course { is_on, steps }
import ./request { Request, Subject, asks_for }
import ./wall { Offset, Shadow }

// The marks of one hour line or date curve. It may have none.
pub data Line { subject: Subject, marks: List<Offset> }

pub data Marks {
  lines: List<Line> = [],
  scene: List<Offset> = [],    // the way that the lines run on, where spare room is best spent
  unlit: List<Subject> = [],   // the sun never shines on the plate then
  shaded: List<Subject> = [],  // the unlit ones that would have sun but for the shade
  grazed: List<Subject> = [],  // named, and so kept, although the sun is always low over the plate
}

// Returns the marks of all the lines.
pub fn Marks.kept(self) -> List<Offset> {
  claim every mark: Offset {
    result.has(mark) == any line in @lines { line.marks.has(mark) }
  }

  @lines.flat_map(line => line.marks)
}

// The sun may barely get to `min_angle`, or never. So marks also have to fit while its height over
// the plate is at least this share of the best that it does get to. That goes for the dial as a
// whole, and for each subject that's named.
const best_share = 0.8

spec fn is_by_name(request: Request, subject: Subject) -> Bool {
  subject is :anniversary(_) or (subject is :hour(_) and request.hours is not none)
}

// The rule in NOTES.md for which of a subject's shadows have to fit.
pub spec fn is_requested(request: Request, subject: Subject, shadow: Shadow) -> Bool {
  height = shadow.above_plate
  asks_for(request, subject)
    and (height >= request.min_angle.to_radians().sin()
      or (best_of_hours(request) is some(best) and height >= 0.8 * best)
      or (is_by_name(request, subject)
        and request.course(subject).best_height(request.wall) is some(own)
        and height >= 0.8 * own))
}

pub spec fn is_sunlit(request: Request, subject: Subject) -> Bool {
  any step in 0..=steps {
    request.course(subject).at_step(request.wall, step) is not none
  }
}

// It has no sun, but would have some without the shade.
spec fn is_shaded(request: Request, subject: Subject) -> Bool {
  not is_sunlit(request, subject) and any step in 0..=steps {
    request.course(subject).at_step(request.wall.without_shade(), step) is not none
  }
}

// Whether a subject that has no sun would have some without the shade.
pub fn is_lost_to_shade(request: Request, unlit: Subject) -> Bool {
  claim if not is_sunlit(request, unlit) { result == is_shaded(request, unlit) }

  not request.wall.shade.is_empty()
    and request.course(unlit).best_height(request.wall.without_shade()) is not none
}

// It has some sun, but would have no requested mark if it weren't named.
spec fn is_grazed(request: Request, subject: Subject) -> Bool {
  is_by_name(request, subject)
    and request.course(subject).best_height(request.wall) is some(own)
    and not (own >= request.min_angle.to_radians().sin()
      or (best_of_hours(request) is some(best) and own >= 0.8 * best))
}

// Returns none if the sun doesn't shine on the plate at any of the hours.
pub fn requested(request: Request) -> Marks? {
  claim (result is none) == (best_of_hours(request) is none)

  // Each subject with any sun has a line, so no requested shadow at a step is left out.
  claim if result is some(found) {
    every subject: Subject {
      if asks_for(request, subject) { has_line_if_lit(request, subject, found.lines) }
    }
  }

  // Nothing else is kept, which could only make the pointer shorter.
  claim if result is some(found) {
    every line in found.lines { has_just_its_marks(request, line) }
  }

  // The lists for the remarks leave out no hour or date, and have no others.
  claim if result is some(found) {
    every subject: Subject {
      found.unlit.has(subject) == (asks_for(request, subject) and not is_sunlit(request, subject))
        and found.shaded.has(subject)
          == (asks_for(request, subject) and is_shaded(request, subject))
        and found.grazed.has(subject)
          == (asks_for(request, subject) and is_grazed(request, subject))
    }
  }

  best = try best_of_hours(request)

  // The sine is never NaN, but the prover doesn't know that.
  usual_lowest = request.min_angle.to_radians().sin().min_ignoring_nan(best_share * best)

  var marks = Marks {}
  subjects = request.hour_subjects() + request.date_subjects()
  for at, subject in subjects {
    invariant every line in marks.lines { has_just_its_marks(request, line) }
    invariant every done in subjects[..at] { has_line_if_lit(request, done, marks.lines) }
    invariant every each: Subject {
      marks.unlit.has(each) == (subjects[..at].has(each) and not is_sunlit(request, each))
        and marks.shaded.has(each) == (subjects[..at].has(each) and is_shaded(request, each))
        and marks.grazed.has(each) == (subjects[..at].has(each) and is_grazed(request, each))
    }

    own_best = request.course(subject).best_height(request.wall) else {
      marks.unlit.push(subject)
      if is_lost_to_shade(request, subject) { marks.shaded.push(subject) }
      continue
    }

    is_named = request.names(subject)
    if is_named and own_best < usual_lowest { marks.grazed.push(subject) }
    lowest = if is_named { min(usual_lowest, best_share * own_best) } else { usual_lowest }
    prove every shadow: Shadow {
      is_requested(request, subject, shadow) == (shadow.above_plate >= lowest)
    }

    marks.lines.push(Line { subject, marks: offsets(request, subject, lowest) })
    marks.scene.append(offsets(request, subject, lowest / 2.0))
  }

  marks
}

// If any of the hours has sun, the best of it is requested.
pub proof fn an_hour_is_requested(request: Request) {
  claim if best_of_hours(request) is not none {
    any hour: Hour {
      any step in 0..=steps {
        request.course(:hour(hour)).at_step(request.wall, step) is some(shadow)
          and is_requested(request, :hour(hour), shadow)
      }
    }
  } by {
    if best_of_hours(request) is some(best) {
      prove best > 0.0
      prove best >= 0.8 * best
    }
  }
}

// It's where a requested shadow falls.
pub spec fn is_mark(request: Request, mark: Offset) -> Bool {
  any subject: Subject { is_mark_of(request, subject, mark) }
}

spec fn is_mark_of(request: Request, subject: Subject, mark: Offset) -> Bool {
  any shadow: Shadow {
    shadow.offset == mark
      and is_on(request.course(subject), request.wall, shadow)
      and is_requested(request, subject, shadow)
  }
}

// It has its subject's requested shadow at each step, and nothing but that subject's marks.
spec fn has_just_its_marks(request: Request, line: Line) -> Bool {
  (every mark in line.marks { is_mark_of(request, line.subject, mark) })
    and every step in 0..=steps {
      if request.course(line.subject).at_step(request.wall, step) is some(shadow)
          and is_requested(request, line.subject, shadow) {
        line.marks.has(shadow.offset)
      }
    }
}

spec fn has_line_if_lit(request: Request, subject: Subject, lines: [Line]) -> Bool {
  not is_sunlit(request, subject) or any line in lines { line.subject == subject }
}

// Returns the most that the sun rises over the plate at any of the hours.
fn best_of_hours(request: Request) -> F64? {
  claim if result is some(best) {
    any hour: Hour {
      request.has_hour(hour) and request.course(:hour(hour)).best_height(request.wall) == best
    }
  }

  claim every hour: Hour {
    if request.has_hour(hour)
        and request.course(:hour(hour)).best_height(request.wall) is some(own) {
      result is some(best) and own <= best
    }
  }

  request.hour_subjects().filter_map(hour => request.course(hour).best_height(request.wall)).max()
}

fn offsets(request: Request, subject: Subject, lowest: F64) -> List<Offset> {
  claim every step in 0..=steps {
    if request.course(subject).at_step(request.wall, step) is some(shadow)
        and shadow.above_plate >= lowest {
      result.has(shadow.offset)
    }
  }

  claim every offset in result {
    any shadow: Shadow {
      shadow.offset == offset
        and is_on(request.course(subject), request.wall, shadow)
        and shadow.above_plate >= lowest
    }
  }

  runs = request.course(subject).follow(request.wall, shadow => shadow.above_plate >= lowest)
  runs.flat_map(run => run.map(shadow => shadow.offset))
}
