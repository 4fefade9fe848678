// The rule in NOTES.md on the base's side, as the terms that base.stet's claims use.
part of base

// It's on one of the four sides, and no other has lesser faults.
pub spec fn is_best_side(base: Base, lines: [Line], dots_at_foot: [Subject]) -> Bool {
  choices.has(base) and every side in choices {
    faults(base, lines, dots_at_foot) <= faults(side, lines, dots_at_foot)
  }
}

// Two sides are compared by the first of these in which they differ.
spec fn faults(base: Base, lines: [Line], dots_at_foot: [Subject]) -> (Bool, Bool, Bool, Bool) {
  (
    covers_a_mark(base, lines),
    covers_a_whole_hour(base, lines),
    hides_an_hour(base, lines, dots_at_foot),
    hides_a_line(base, lines, dots_at_foot),
  )
}

spec fn covers_a_mark(base: Base, lines: [Line]) -> Bool {
  opaque
  any line in lines {
    any mark in line.marks { is_covered(base, mark) }
  }
}

spec fn covers_a_whole_hour(base: Base, lines: [Line]) -> Bool {
  opaque
  any line in lines {
    line.subject is :hour(_)
      and line.marks.size > 0
      and every mark in line.marks { is_covered(base, mark) }
  }
}

spec fn hides_an_hour(base: Base, lines: [Line], dots_at_foot: [Subject]) -> Bool {
  opaque
  any line in lines {
    line.subject is :hour(_) and is_hidden(base, line, dots_at_foot)
  }
}

// A date's curve is a line too.
spec fn hides_a_line(base: Base, lines: [Line], dots_at_foot: [Subject]) -> Bool {
  opaque
  any line in lines { is_hidden(base, line, dots_at_foot) }
}

// The base covers or touches the line, and none of it is over a fortieth of the height away. All
// four sides meet at the foot, so for a line that keeps that close to the foot, only covering
// counts. An hour's dot within the foot's dot is hidden only if all of it is covered.
spec fn is_hidden(base: Base, line: Line, dots_at_foot: [Subject]) -> Bool {
  if dots_at_foot.has(line.subject) {
    return every mark in line.marks { is_covered(base, mark) }
  }

  // These are the rule's own figures, in millionths of the height. They aren't taken from the
  // code's constants, so that a slip in one of those breaks the proof.
  (touch, fortieth) = (300.0, 25_000.0)

  is_partly_covered = any mark in line.marks { is_covered(base, mark) }
  is_touched = any mark in line.marks { base.distance_to(mark) <= touch }
  leaves_foot = any mark in line.marks { point(mark).length() > fortieth }
  (is_partly_covered or (is_touched and leaves_foot))
    and every mark in line.marks { is_covered(base, mark) or base.distance_to(mark) <= fortieth }
}

// The mark is inside the base's triangle, whose corners go round clockwise.
spec fn is_covered(base: Base, mark: Offset) -> Bool {
  foot = Offset { x: 0, y: 0 }
  turns_right(foot, base.left, mark)
    and turns_right(base.left, base.right, mark)
    and turns_right(base.right, foot, mark)
}

spec fn turns_right(from: Offset, via: Offset, to: Offset) -> Bool {
  (via.x - from.x) * (to.y - from.y) < (via.y - from.y) * (to.x - from.x)
}
