// The plate, and places on it as they're drawn.
import vectors { Vec2, vec2 }
import ./pointer { Field, Millimetres, Pointer }
import ./wall { Offset }

const nanometres_per_millimetre = 1_000_000

// The border, which is for the numerals, takes this part of the plate's shorter side.
const borders_per_side = 14

pub data Plate { width: Millimetres, height: Millimetres }

// Millimetres to the right of the plate's top left corner, and down from it.
pub type Point = Vec2<F64>

pub data Segment { start: Point, end: Point }

pub fn Segment.distance_to(self, point: Point) -> F64 {
  along = @end - @start
  if along.length_squared() == 0.0 { return (point - @start).length() }
  part = ((point - @start).dot(along) / along.length_squared()).clamp(0.0, 1.0)
  (point - @start.mix(@end, part)).length()
}

// Returns the part of the plate that's inside its border.
pub fn Plate.field(self) -> Field {
  Field {
    width: @width * nanometres_per_millimetre - 2 * @border_nanometres(),
    height: @height * nanometres_per_millimetre - 2 * @border_nanometres(),
  }
}

// Returns the width of the border, in millimetres.
pub fn Plate.border(self) -> F64 { millimetres(@border_nanometres()) }

pub fn Plate.middle(self) -> Point { vec2(F64(@width), F64(@height)).scale(0.5) }

pub fn Plate.point(self, pointer: Pointer, offset: Offset) -> Point {
  (x, y) = pointer.place(offset)
  vec2(@border() + millimetres(x), F64(@height) - @border() - millimetres(y))
}

fn Plate.border_nanometres(self) -> Int {
  min(@width, @height) * nanometres_per_millimetre / borders_per_side
}

fn millimetres(nanometres: Int) -> F64 { F64(nanometres) / F64(nanometres_per_millimetre) }

test "points are measured from the plate's top left corner" {
  plate = Plate { width: 280, height: 140 }
  pointer = Pointer { height: 20, foot_x: 30_000_000, foot_y: 100_000_000 }
  expect plate.field() == Field { width: 260_000_000, height: 120_000_000 }
  expect plate.point(pointer, Offset { x: 1_000_000, y: -2_000_000 }) == vec2(60.0, 70.0)
}

test "the distance to a segment is to its nearest point" {
  segment = Segment { start: vec2(0.0, 0.0), end: vec2(8.0, 0.0) }
  expect segment.distance_to(each(vec2(2.0, 5.0), vec2(-3.0, 4.0), vec2(12.0, -3.0))) == 5.0
}
