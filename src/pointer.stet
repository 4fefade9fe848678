// Chooses the pointer's height and where it stands.
import ./wall { Offset, Reach }

// A kilometre is the most that keeps the arithmetic here exact.
pub const max_millimetres = 1_000_000

pub type Millimetres = Int
  where 1 <= it <= max_millimetres, "has to be from 1 to 1000000 millimetres"

// An Offset times a height in millimetres is in nanometres.
pub type Nanometres = Int where 0 <= it <= 1_000_000_000_000

// The part of the plate that marks may use.
pub data Field { width: Nanometres, height: Nanometres }

// The heights that are allowed.
pub data Sizes { shortest: Millimetres, tallest: Millimetres }

// The foot is right under the tip, and is measured from the field's lower left corner.
pub data Pointer { height: Millimetres, foot_x: Nanometres, foot_y: Nanometres }

// Returns where an offset falls, in nanometres from the field's lower left corner.
pub fn Pointer.place(self, offset: Offset) -> (Int, Int) {
  (@foot_x + @height * offset.x, @foot_y + @height * offset.y)
}

pub fn Field.holds(self, pointer: Pointer, offset: Offset) -> Bool {
  claim result == lands_on(self, pointer, offset)

  (x, y) = pointer.place(offset)
  0 <= x <= @width and 0 <= y <= @height
}

pub spec fn lands_on(field: Field, pointer: Pointer, offset: Offset) -> Bool {
  0 <= pointer.foot_x + pointer.height * offset.x <= field.width
    and 0 <= pointer.foot_y + pointer.height * offset.y <= field.height
}

// The pointer is of an allowed size, stands on the field and keeps every mark on it.
pub spec fn will_do(pointer: Pointer, marks: [Offset], field: Field, sizes: Sizes) -> Bool {
  sizes.shortest <= pointer.height <= sizes.tallest
    and pointer.foot_x <= field.width
    and pointer.foot_y <= field.height
    and every mark in marks { lands_on(field, pointer, mark) }
}

// Returns the tallest pointer that keeps `marks` on the field. If there's room to choose where it
// stands, the `scene` is centred as nearly as it can be.
pub fn tallest(marks: [Offset], scene: [Offset], field: Field, sizes: Sizes) -> Pointer? {
  claim if result is some(chosen) { will_do(chosen, marks, field, sizes) }

  // No pointer that would do is taller, wherever it stands, and none is overlooked.
  claim every rival: Pointer {
    if will_do(rival, marks, field, sizes) {
      result is some(chosen) and rival.height <= chosen.height
    }
  }

  across = span(marks.map(mark => mark.x))
  upward = span(marks.map(mark => mark.y))
  height = upward.limit(field.height, across.limit(field.width, sizes.tallest))
  prove every rival: Pointer {
    if will_do(rival, marks, field, sizes) { rival.height <= height }
  } by {
    if will_do(rival, marks, field, sizes) {
      // Each end of a span is a mark or the foot, so the rival has both ends on the field. The
      // prover only needs to be shown the low ones.
      prove 0 <= rival.foot_x + rival.height * across.low

      // The same goes for the other side of the field.
      prove 0 <= rival.foot_y + rival.height * upward.low
    }
  }

  if height < sizes.shortest { return none }

  Pointer {
    height,
    foot_x: across.foot(field.width, height, span(scene.map(mark => mark.x))),
    foot_y: upward.foot(field.height, height, span(scene.map(mark => mark.y))),
  }
}

// How far marks reach from the foot along one side of the field.
data Span { low: Reach, high: Reach } where low <= 0 <= high

fn span(reaches: [Reach]) -> Span {
  claim every reach in reaches { result.low <= reach <= result.high }
  claim result.low == 0 or reaches.has(result.low)
  claim result.high == 0 or reaches.has(result.high)

  Span { low: min(reaches.min() else 0, 0), high: max(reaches.max() else 0, 0) }
}

// Returns the greatest height, up to `at_most`, at which the span fits in `room`. It may be 0.
fn Span.limit(self, room: Nanometres, at_most: Int) -> Int {
  length = @high - @low
  if length == 0 { at_most } else { min(at_most, room / length) }
}

fn Span.foot(self, room: Nanometres, height: Millimetres, scene: Span) -> Nanometres {
  require height * (@high - @low) <= room
  claim 0 <= result + height * @low and result + height * @high <= room

  centred = (room - height * (scene.low + scene.high)) / 2
  centred.clamp(-height * @low, room - height * @high)
}
