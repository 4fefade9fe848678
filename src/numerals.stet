// Numbers the hour lines.
import time { Hour }
import ./dial { Dial, HourLine, Piece }
import ./plate { Point, Segment }

pub data Numeral {
  hour: Hour,    // the sun time on its line
  number: Hour,  // what it says
  center: Point,
  size: F64,  // the font's, in millimetres
}

// In font sizes: a circle that holds two digits, and how far its center is from the line's end.
const radius_per_size = 0.75
const distance_per_size = 0.85

// At this size, the numeral of a line that runs to the field's edge fits in the border.
const largest_per_border = 0.55

pub fn Numeral.radius(self) -> F64 { radius_per_size * @size }

// Returns the numerals, at one size that's small enough to keep them apart.
pub fn number(dial: Dial) -> List<Numeral> {
  // Each hour line is numbered exactly once, and nothing else is numbered.
  claim every line in dial.hour_lines { result.count(numeral => numeral.hour == line.hour) == 1 }
  claim result.size == dial.hour_lines.size

  // In summer time each is an hour ahead of the sun time on its line, and otherwise it's that time.
  claim every numeral in result {
    (numeral.number - numeral.hour).floor_mod(24)
      == if dial.numbering is :summer_time { 1 } else { 0 }
  }

  // She never finds the same number on two lines.
  claim every numeral in result {
    every other in result {
      if other.hour != numeral.hour { other.number != numeral.number }
    }
  }

  // No numeral is hidden by the pointer or by another numeral.
  claim every numeral in result { not dial.is_near_base(numeral.center, numeral.radius()) }
  claim every numeral in result {
    every other in result {
      if other.hour != numeral.hour { not numeral.touches(other) }
    }
  }

  // Hour lines are a fifth of the pointer's height apart or more, so a small size isn't crowded.
  var size = largest_per_border * dial.plate.border()
  while needs_shrinking(dial, size) { size *= 0.95 }
  number_at_size(dial, size)
}

fn number_at_size(dial: Dial, size: F64) -> List<Numeral> {
  dial.hour_lines.map(line => Numeral {
    hour: line.hour,
    number: dial.numbering.number(line.hour),
    center: center(dial, line, size),
    size,
  })
}

// There's more room at a line's outer end, unless the pointer stands there.
fn center(dial: Dial, line: HourLine, size: F64) -> Point {
  span = span_in_view(dial, line)
  Segment { start: inner, end: outer } = dial.segment(span)
  onward = dial.outward(line, span).scale(distance_per_size * size)
  spots = [outer + onward, inner - onward]
  clear = spots.first_where(spot => not dial.is_near_base(spot, radius_per_size * size))
  if clear is some(spot) { return spot }

  // Shrinking is tried first, but it may never free a short line that's right by the base.
  is_small = size <= F64(dial.pointer.height) / 12.0
  if is_small { beside_base(dial, [inner, outer], size) } else { spots[1] }
}

// Returns the line from end to end, without any piece at either end that the base covers.
fn span_in_view(dial: Dial, line: HourLine) -> Piece {
  in_view = line.pieces.filter(piece => not dial.is_under_base(piece))
  pieces = if in_view.is_empty() { line.pieces } else { in_view }
  Piece { inner: pieces[0].inner, outer: pieces[pieces.size - 1].outer }
}

// Steps straight out from an edge of the base, starting at the end that's farthest outside one.
fn beside_base(dial: Dial, ends: [Point], size: F64) -> Point {
  ways = dial.base_edges().flat_map(edge => {
    outward = (edge.start - edge.end).perpendicular().normalize() else panic("a base has some size")
    ends.map(end => (end, outward, (edge.start - end).dot(outward)))
  })

  (end, outward, depth) = ways.min_by(way => way.2) else panic("a base has edges")
  end + outward.scale(max(depth, 0.0) + distance_per_size * size)
}

fn needs_shrinking(dial: Dial, size: F64) -> Bool {
  numerals = number_at_size(dial, size)
  numerals.any(numeral => {
    numeral.is_crowded(dial, numerals) or dial.is_near_base(numeral.center, numeral.radius())
  })
}

fn Numeral.touches(self, other: Numeral) -> Bool {
  (other.center - @center).length() < other.radius() + @radius()
}

// Whether it touches another numeral, or could be taken for another line's.
fn Numeral.is_crowded(self, dial: Dial, numerals: [Numeral]) -> Bool {
  touches = numerals.any(other => other.hour != @hour and @touches(other))
  touches or dial.hour_lines.any(line => {
    line.hour != @hour and dial.distance(line, @center) <= distance_per_size * @size
  })
}
