// Numbers the hour lines.
import time { Hour }
import ./dial { Dial, HourLine }
import ./plate { Point }

// `size` is the font's, in millimetres.
pub data Numeral { hour: Hour, center: Point, size: F64 }

// In font sizes: a circle that holds two digits, and how far its center is from the line's end.
const radius_per_size = 0.75
const distance_per_size = 0.85

// At this size, the numeral of a line that runs to the field's edge fits in the border.
const largest_per_border = 0.55

pub fn Numeral.radius(self) -> F64 { radius_per_size * @size }

// Returns the numerals, at one size that's small enough to keep them apart.
pub fn number(dial: Dial) -> List<Numeral> {
  // Each hour line is numbered exactly once, and nothing else is numbered.
  claim every line in dial.hour_lines { result.count(numeral => numeral.hour == line.hour) == 1 }
  claim result.size == dial.hour_lines.size

  // This ends, since hour lines are at least a fifth of the pointer's height apart.
  var size = largest_per_border * dial.plate.border()
  while is_crowded(number_at_size(dial, size)) { size *= 0.95 }
  number_at_size(dial, size)
}

fn number_at_size(dial: Dial, size: F64) -> List<Numeral> {
  dial.hour_lines.map(line => Numeral { hour: line.hour, center: center(dial, line, size), size })
}

fn center(dial: Dial, line: HourLine, size: F64) -> Point {
  beyond(dial.point(line.inner.offset), dial.point(line.outer.offset), size)
}

fn beyond(start: Point, end: Point, size: F64) -> Point {
  onward = (end - start).normalize() else panic("an hour line has two different ends")
  end + onward.scale(distance_per_size * size)
}

fn is_crowded(numerals: [Numeral]) -> Bool {
  numerals.any(a => numerals.any(b => {
    a.hour != b.hour and (a.center - b.center).length() < a.radius() + b.radius()
  }))
}
