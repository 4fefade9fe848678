// The pointer is folded into two wings that meet at a right angle over its foot. The base is the
// triangle between them, which is glued to the plate.
import ./wall { Offset, parts_per_height }

// The ends of the two wings. The third corner is the foot.
pub data Base { left: Offset, right: Offset }

// How far the base reaches back from the foot, and to each side.
const depth = 250_000

// The base can lie above the foot, below it or to either side. A tie goes to the first.
const choices: List<Base> = [
  Base { left: Offset { x: -depth, y: depth }, right: Offset { x: depth, y: depth } },
  Base { left: Offset { x: depth, y: -depth }, right: Offset { x: -depth, y: -depth } },
  Base { left: Offset { x: -depth, y: -depth }, right: Offset { x: -depth, y: depth } },
  Base { left: Offset { x: depth, y: depth }, right: Offset { x: depth, y: -depth } },
]

// Turns the base to the side where the fewest marks are near the foot.
pub fn away_from(marks: [Offset]) -> Base {
  near = marks.filter(mark => max(mark.x.abs(), mark.y.abs()) <= parts_per_height)
  choices.min_by(base => near.count(mark => base.opens_toward(mark))) else panic("there are four")
}

pub fn Base.corners(self) -> List<Offset> { [Offset { x: 0, y: 0 }, @left, @right] }

// Returns the length of a wing's lower edge, in pointer heights.
pub fn Base.wing(self) -> F64 { F64(@left.x).hypot(F64(@left.y)) / F64(parts_per_height) }

fn Base.opens_toward(self, mark: Offset) -> Bool {
  [@left, @right].all(end => end.x * mark.x + end.y * mark.y >= 0)
}

test "the base keeps out of the marks' way" {
  (below, above) = (Offset { x: 0, y: -500_000 }, Offset { x: 0, y: 500_000 })
  expect away_from([below]).corners().all(corner => corner.y >= 0)
  expect away_from([above]).corners().all(corner => corner.y <= 0)
  expect away_from([above, below, Offset { x: -9, y: 0 }]).corners().all(corner => corner.x >= 0)
}
