// The pointer is folded into two wings that meet at a right angle over its foot. The base is the
// triangle between them, which is glued to the plate.
import vectors { vec2 }
import ./marks { Line }
import ./plate { Point, Segment }
import ./request { Subject }
import ./wall { Offset, parts_per_height }

// The ends of the two wings. The third corner is the foot.
pub data Base { left: Offset, right: Offset }

// How far the base reaches back from the foot, and to each side.
const depth = 250_000

// A mark this close touches the base. It's just over half the gap between an hour's marks at the
// foot, so that a line can't slip through the foot between two of them.
const touching = 300.0

// A line that gets no farther than this from the base is as good as hidden by it.
const sliver = F64(parts_per_height) / 40.0

// The base can lie above the foot, below it or to either side. A tie goes to the first.
const choices: List<Base> = [
  Base { left: Offset { x: -depth, y: depth }, right: Offset { x: depth, y: depth } },
  Base { left: Offset { x: depth, y: -depth }, right: Offset { x: -depth, y: -depth } },
  Base { left: Offset { x: -depth, y: -depth }, right: Offset { x: -depth, y: depth } },
  Base { left: Offset { x: depth, y: depth }, right: Offset { x: depth, y: -depth } },
]

// The mark is inside the base's triangle, whose corners go round clockwise.
pub spec fn is_under(base: Base, mark: Offset) -> Bool {
  foot = Offset { x: 0, y: 0 }
  turns_right(foot, base.left, mark)
    and turns_right(base.left, base.right, mark)
    and turns_right(base.right, foot, mark)
}

spec fn turns_right(from: Offset, via: Offset, to: Offset) -> Bool {
  (via.x - from.x) * (to.y - from.y) < (via.y - from.y) * (to.x - from.x)
}

spec fn covers_a_mark(base: Base, lines: [Line]) -> Bool {
  opaque
  any line in lines {
    any mark in line.marks { is_under(base, mark) }
  }
}

// The base covers or touches the line, and none of it is over a fortieth of the height away. All
// four sides meet at the foot, so for a line that keeps that close to the foot, only covering
// counts. An hour's dot within the foot's dot is in view, unless all of it is under the base.
spec fn is_hidden(base: Base, line: Line, dots_at_foot: [Subject]) -> Bool {
  if dots_at_foot.has(line.subject) {
    return every mark in line.marks { is_under(base, mark) }
  }

  is_covered = any mark in line.marks { is_under(base, mark) }
  is_touched = any mark in line.marks { base.distance_to(mark) <= touching }
  leaves_foot = any mark in line.marks { point(mark).length() > 25_000.0 }
  (is_covered or (is_touched and leaves_foot))
    and every mark in line.marks { is_under(base, mark) or base.distance_to(mark) <= 25_000.0 }
}

spec fn hides_a_line(base: Base, lines: [Line], dots_at_foot: [Subject]) -> Bool {
  opaque
  any line in lines { is_hidden(base, line, dots_at_foot) }
}

spec fn hides_an_hour(base: Base, lines: [Line], dots_at_foot: [Subject]) -> Bool {
  opaque
  any line in lines {
    line.subject is :hour(_) and is_hidden(base, line, dots_at_foot)
  }
}

spec fn buries_an_hour(base: Base, lines: [Line]) -> Bool {
  opaque
  any line in lines {
    line.subject is :hour(_)
      and line.marks.size > 0
      and every mark in line.marks { is_under(base, mark) }
  }
}

// It's on one of the four sides, and covers a mark only if it would on every side.
spec fn is_clearest(base: Base, lines: [Line]) -> Bool {
  choices.has(base)
    and (not covers_a_mark(base, lines) or every side in choices { covers_a_mark(side, lines) })
}

// It's one of the clearest sides, and hides a line only if each of them would. The same goes for
// hiding an hour's, and for covering every mark of an hour's.
pub spec fn is_out_of_the_way(base: Base, lines: [Line], dots_at_foot: [Subject]) -> Bool {
  is_clearest(base, lines)
    and (not hides_a_line(base, lines, dots_at_foot) or every side in choices {
      not is_clearest(side, lines) or hides_a_line(side, lines, dots_at_foot)
    })
    and (not hides_an_hour(base, lines, dots_at_foot) or every side in choices {
      not is_clearest(side, lines) or hides_an_hour(side, lines, dots_at_foot)
    })
    and (not buries_an_hour(base, lines) or every side in choices { buries_an_hour(side, lines) })
}

// Returns the sides where the base is out of the way. Those with the fewest marks near the foot
// come first.
pub fn best_sides(lines: [Line], dots_at_foot: [Subject]) -> List<Base> {
  claim every base: Base {
    result.has(base) == is_out_of_the_way(base, lines, dots_at_foot)
  }

  sides = sides_out_of_the_way(lines, dots_at_foot)
  near = lines
    .flat_map(line => line.marks)
    .filter(mark => max(mark.x.abs(), mark.y.abs()) <= parts_per_height)
  sides.sorted_by(base => near.count(mark => base.opens_toward(mark)))
}

// Each fault is avoided if it can be, on the sides that the earlier ones leave.
fn sides_out_of_the_way(lines: [Line], dots_at_foot: [Subject]) -> List<Base> {
  claim every base: Base {
    result.has(base) == is_out_of_the_way(base, lines, dots_at_foot)
  }

  prove every base: Base {
    if hides_an_hour(base, lines, dots_at_foot) { hides_a_line(base, lines, dots_at_foot) }
  }

  prove every base: Base {
    if buries_an_hour(base, lines) {
      hides_an_hour(base, lines, dots_at_foot) and covers_a_mark(base, lines)
    }
  }

  clearest = avoiding(choices, base => base.covers_any(lines))
  prove every base: Base { clearest.has(base) == is_clearest(base, lines) }

  unburied = avoiding(clearest, base => base.buries_any_hour(lines))
  prove every base: Base {
    unburied.has(base)
      == (is_clearest(base, lines)
        and (not buries_an_hour(base, lines)
          or every side in choices { buries_an_hour(side, lines) }))
  }

  hours_in_view = avoiding(unburied, base => base.hides_any_hour(lines, dots_at_foot))
  prove every base: Base {
    hours_in_view.has(base)
      == (unburied.has(base)
        and (not hides_an_hour(base, lines, dots_at_foot)
          or every side in clearest { hides_an_hour(side, lines, dots_at_foot) }))
  }

  in_view = avoiding(hours_in_view, base => base.hides_any(lines, dots_at_foot))
  prove every base: Base {
    in_view.has(base)
      == (hours_in_view.has(base)
        and (not hides_a_line(base, lines, dots_at_foot)
          or every side in clearest { hides_a_line(side, lines, dots_at_foot) }))
  }

  in_view
}

// Returns the sides that don't have the fault, or all of them if they all do.
fn avoiding(sides: [Base], has_fault: fn(Base) -> Bool) -> List<Base> {
  claim every base: Base {
    result.has(base)
      == (sides.has(base) and (not has_fault(base) or every side in sides { has_fault(side) }))
  }

  faultless = sides.filter(base => not has_fault(base))
  if faultless.is_empty() { sides } else { faultless }
}

pub fn Base.corners(self) -> List<Offset> { [Offset { x: 0, y: 0 }, @left, @right] }

// Returns the length of a wing's lower edge, in pointer heights.
pub fn Base.wing(self) -> F64 { F64(@left.x).hypot(F64(@left.y)) / F64(parts_per_height) }

fn Base.opens_toward(self, mark: Offset) -> Bool {
  [@left, @right].all(end => end.x * mark.x + end.y * mark.y >= 0)
}

fn Base.covers_any(self, lines: [Line]) -> Bool {
  claim if choices.has(self) { result == covers_a_mark(self, lines) }

  lines.any(line => line.marks.any(mark => @covers(mark)))
}

fn Base.hides_any(self, lines: [Line], dots_at_foot: [Subject]) -> Bool {
  claim if choices.has(self) { result == hides_a_line(self, lines, dots_at_foot) }

  lines.any(line => @hides(line, dots_at_foot))
}

fn Base.hides_any_hour(self, lines: [Line], dots_at_foot: [Subject]) -> Bool {
  claim if choices.has(self) { result == hides_an_hour(self, lines, dots_at_foot) }

  lines.any(line => line.subject is :hour(_) and @hides(line, dots_at_foot))
}

fn Base.buries_any_hour(self, lines: [Line]) -> Bool {
  claim if choices.has(self) { result == buries_an_hour(self, lines) }

  lines.any(line => {
    line.subject is :hour(_) and not line.marks.is_empty() and line.marks.all(mark => @covers(mark))
  })
}

fn Base.hides(self, line: Line, dots_at_foot: [Subject]) -> Bool {
  if dots_at_foot.has(line.subject) { return line.marks.all(mark => @covers(mark)) }
  if not line.marks.all(mark => @covers(mark) or @distance_to(mark) <= sliver) { return false }
  if line.marks.any(mark => @covers(mark)) { return true }

  // A line that's only at the foot would touch every side, and so excuse hiding any other line.
  line.marks.any(mark => @distance_to(mark) <= touching)
    and line.marks.any(mark => point(mark).length() > sliver)
}

// Returns how far a mark is from the nearest of the base's edges.
fn Base.distance_to(self, mark: Offset) -> F64 {
  (foot, left, right) = (point(Offset { x: 0, y: 0 }), point(@left), point(@right))
  [(foot, left), (left, right), (right, foot)]
      .map(((start, end)) => Segment { start, end }.distance_to(point(mark)))
      .min()
    else panic("a base has edges")
}

fn point(offset: Offset) -> Point { vec2(F64(offset.x), F64(offset.y)) }

fn Base.covers(self, mark: Offset) -> Bool {
  claim if choices.has(self) { result == is_under(self, mark) }

  // How far it is along each wing, where a whole wing is 2 * depth * depth.
  (left, right) = (@left.x * mark.x + @left.y * mark.y, @right.x * mark.x + @right.y * mark.y)
  left > 0 and right > 0 and left + right < 2 * depth * depth
}
