// Numbers the hour lines.
import time { Hour }
import ./dial { Dial, HourLine }
import ./plate { Point }

// `size` is the font's, in millimetres.
pub data Numeral { hour: Hour, center: Point, size: F64 }

// In font sizes: a circle that holds two digits, and how far its center is from the line's end.
const radius_per_size = 0.75
const distance_per_size = 0.85

// At this size, the numeral of a line that runs to the field's edge fits in the border.
const largest_per_border = 0.55

pub fn Numeral.radius(self) -> F64 { radius_per_size * @size }

// Returns the numerals, at one size that's small enough to keep them apart.
pub fn number(dial: Dial) -> List<Numeral> {
  // Each hour line is numbered exactly once, and nothing else is numbered.
  claim every line in dial.hour_lines { result.count(numeral => numeral.hour == line.hour) == 1 }
  claim result.size == dial.hour_lines.size

  // Hour lines are a fifth of the pointer's height apart or more, so a small size isn't crowded.
  var size = largest_per_border * dial.plate.border()
  while needs_shrinking(dial, size) { size *= 0.95 }
  number_at_size(dial, size)
}

fn number_at_size(dial: Dial, size: F64) -> List<Numeral> {
  dial.hour_lines.map(line => Numeral { hour: line.hour, center: center(dial, line, size), size })
}

// There's more room at a line's outer end, unless the pointer stands there.
fn center(dial: Dial, line: HourLine, size: F64) -> Point {
  (inner, outer) = (dial.point(line.inner.offset), dial.point(line.outer.offset))
  spot = beyond(inner, outer, size)
  if dial.is_near_base(spot, radius_per_size * size) { beyond(outer, inner, size) } else { spot }
}

fn beyond(start: Point, end: Point, size: F64) -> Point {
  onward = (end - start).normalize() else panic("an hour line has two different ends")
  end + onward.scale(distance_per_size * size)
}

fn needs_shrinking(dial: Dial, size: F64) -> Bool {
  numerals = number_at_size(dial, size)
  is_crowded = numerals.any(numeral => numeral.is_crowded(dial, numerals))
  is_covered = numerals.any(numeral => dial.is_near_base(numeral.center, numeral.radius()))

  // No size would free a line that has both ends under the pointer.
  is_crowded or (is_covered and size > F64(dial.pointer.height) / 12.0)
}

// Whether it touches another numeral, or could be taken for another line's.
fn Numeral.is_crowded(self, dial: Dial, numerals: [Numeral]) -> Bool {
  touches = numerals.any(other => {
    other.hour != @hour and (other.center - @center).length() < other.radius() + @radius()
  })

  touches or dial.hour_lines.any(line => {
    line.hour != @hour and dial.segment(line).distance_to(@center) <= distance_per_size * @size
  })
}
