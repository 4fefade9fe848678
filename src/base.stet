// The pointer is folded into two wings that meet at a right angle over its foot. The base is the
// triangle between them, which is glued to the plate. This module chooses its side of the foot.
//
// The base *covers* a mark that's under it. It *hides* a line if it covers or touches it, and
// leaves no more than a sliver in view. `Faults` says which of these outranks which.
part base_terms

import vectors { vec2 }
import ./marks { Line }
import ./plate { Point, Segment }
import ./request { Subject }
import ./wall { Offset, parts_per_height }

// The ends of the two wings. The third corner is the foot.
pub data Base { left: Offset, right: Offset }

// How far the base reaches back from the foot, and to each side.
const depth = 250_000

// A mark this close touches the base. It's just over half the gap between an hour's marks at the
// foot, so that a line can't slip through the foot between two of them.
const touching = 300.0

// A line that gets no farther than this from the base shows only a sliver.
const sliver = F64(parts_per_height) / 40.0

// The base can lie above the foot, below it or to either side. A tie goes to the first.
const choices: List<Base> = [
  Base { left: Offset { x: -depth, y: depth }, right: Offset { x: depth, y: depth } },
  Base { left: Offset { x: depth, y: -depth }, right: Offset { x: -depth, y: -depth } },
  Base { left: Offset { x: -depth, y: -depth }, right: Offset { x: -depth, y: depth } },
  Base { left: Offset { x: depth, y: depth }, right: Offset { x: depth, y: -depth } },
]

// What's wrong with a side. Two sides are compared by the first of these in which they differ. So
// one that covers no mark always wins, even if a short line then lies along a wing.
data Faults {
  covers_a_mark: Bool,
  covers_a_whole_hour: Bool,
  hides_an_hour: Bool,
  hides_a_line: Bool,  // an hour's or a date's
}

Faults is Ordered

// Returns the sides that have the least faults. Those with the fewest marks near the foot come
// first.
pub fn best_sides(lines: [Line], dots_at_foot: [Subject]) -> List<Base> {
  claim every base: Base { result.has(base) == is_best_side(base, lines, dots_at_foot) }

  // She never loses a mark, or all of an hour, that another side would have spared her.
  claim every base in result {
    if covers_a_mark(base, lines) {
      every side in choices { covers_a_mark(side, lines) }
    }
  }

  claim every base in result {
    if covers_a_whole_hour(base, lines) {
      every side in choices { covers_a_whole_hour(side, lines) }
    }
  }

  sides = sides_with_least_faults(lines, dots_at_foot)
  near = lines
    .flat_map(line => line.marks)
    .filter(mark => max(mark.x.abs(), mark.y.abs()) <= parts_per_height)
  sides.sorted_by(base => near.count(mark => base.opens_toward(mark)))
}

fn sides_with_least_faults(lines: [Line], dots_at_foot: [Subject]) -> List<Base> {
  claim every base: Base { result.has(base) == is_best_side(base, lines, dots_at_foot) }

  rated = choices.map(base => (base, base.faults(lines, dots_at_foot)))
  rated.filter(((_, own)) => rated.all(((_, other)) => own <= other)).map(((base, _)) => base)
}

fn Base.faults(self, lines: [Line], dots_at_foot: [Subject]) -> Faults {
  claim if choices.has(self) {
    result.covers_a_mark == covers_a_mark(self, lines)
      and result.covers_a_whole_hour == covers_a_whole_hour(self, lines)
      and result.hides_an_hour == hides_an_hour(self, lines, dots_at_foot)
      and result.hides_a_line == hides_a_line(self, lines, dots_at_foot)
  }

  Faults {
    covers_a_mark: lines.any(line => line.marks.any(mark => @covers(mark))),
    covers_a_whole_hour: lines.any(line => line.subject is :hour(_) and @covers_all(line)),
    hides_an_hour: lines.any(line => line.subject is :hour(_) and @hides(line, dots_at_foot)),
    hides_a_line: lines.any(line => @hides(line, dots_at_foot)),
  }
}

fn Base.covers_all(self, line: Line) -> Bool {
  not line.marks.is_empty() and line.marks.all(mark => @covers(mark))
}

fn Base.hides(self, line: Line, dots_at_foot: [Subject]) -> Bool {
  // Such a dot is only a sliver on any side, but it can be seen unless all of it is covered.
  if dots_at_foot.has(line.subject) { return line.marks.all(mark => @covers(mark)) }

  if not line.marks.all(mark => @covers(mark) or @distance_to(mark) <= sliver) { return false }
  if line.marks.any(mark => @covers(mark)) { return true }

  // A line that's only at the foot would touch every side, and so excuse hiding any other line.
  line.marks.any(mark => @distance_to(mark) <= touching)
    and line.marks.any(mark => point(mark).length() > sliver)
}

pub fn Base.corners(self) -> List<Offset> { [Offset { x: 0, y: 0 }, @left, @right] }

// Returns the length of a wing's lower edge, in pointer heights.
pub fn Base.wing(self) -> F64 { F64(@left.x).hypot(F64(@left.y)) / F64(parts_per_height) }

fn Base.covers(self, mark: Offset) -> Bool {
  claim if choices.has(self) { result == is_covered(self, mark) }

  // How far it is along each wing, where a whole wing is 2 * depth * depth.
  (left, right) = (@left.x * mark.x + @left.y * mark.y, @right.x * mark.x + @right.y * mark.y)
  left > 0 and right > 0 and left + right < 2 * depth * depth
}

fn Base.opens_toward(self, mark: Offset) -> Bool {
  [@left, @right].all(end => end.x * mark.x + end.y * mark.y >= 0)
}

// Returns how far a mark is from the nearest of the base's edges.
fn Base.distance_to(self, mark: Offset) -> F64 {
  (foot, left, right) = (point(Offset { x: 0, y: 0 }), point(@left), point(@right))
  [(foot, left), (left, right), (right, foot)]
      .map(((start, end)) => Segment { start, end }.distance_to(point(mark)))
      .min()
    else panic("a base has edges")
}

fn point(offset: Offset) -> Point { vec2(F64(offset.x), F64(offset.y)) }
