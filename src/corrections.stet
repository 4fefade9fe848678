// Draws the monthly table of corrections to clock time.
import markup
import time
import vectors { vec2 }
import ./sun { Longitude, MonthDay, UtcOffset, clock_correction, month_title }
import ./svg { Block, Font, Pen, ink, stone }

// The correction can change by a quarter of an hour in a month, so each has three.
const days: [time.Day; 3] = [5, 15, 25]

// Returns the rows, the first of which is the heading.
fn cells(longitude: Longitude, utc_offset: UtcOffset) -> List<List<Text>> {
  months = List.filled_by(12, index => time.Month(index + 1))
  var rows: List<List<Text>> = [["Day"] + months.map(month_title)]
  for day in days {
    minutes = months.map(month => clock_correction(MonthDay { month, day }, longitude, utc_offset))
    rows.push(["{day}th"] + minutes.map(signed))
  }

  rows
}

fn signed(minutes: F64) -> Text {
  whole = minutes.round().to_int() else panic("a correction is less than a day")
  if whole > 0 { "+{whole}" } else if whole < 0 { "−{-whole}" } else { "0" }
}

pub fn draw(longitude: Longitude, utc_offset: UtcOffset, unit: F64) -> Block {
  rows = cells(longitude, utc_offset)
  cell = vec2(13.0 * unit, 6.0 * unit)
  (width, height) = (F64(rows[0].size) * cell.x, F64(rows.size) * cell.y)
  pen = Pen { color: ink, width: 0.15 * unit }
  font = Font { size: 3.6 * unit, anchor: :middle }

  var parts: List<Html> = [
    svg.rectangle(width, height, stone, pen),
    svg.line([vec2(0.0, cell.y), vec2(width, cell.y)], pen),
    svg.line([vec2(cell.x, 0.0), vec2(cell.x, height)], pen),
  ]
  for down, row in rows {
    for across, words in row {
      parts.push(svg.text(words, cell.times(vec2(F64(across) + 0.5, F64(down) + 0.5)), font))
    }
  }

  Block { width, height, drawing: svg.group("corrections", parts) }
}

// The middle row is the almanac's equation of time, with its sign turned round.
test "the table for Greenwich" {
  rows = cells(0.0, 0.0).map(row => row.join(" "))
  expect rows.size == 4
  expect rows[0] == "Day Jan Feb Mar Apr May Jun Jul Aug Sep Oct Nov Dec"
  expect rows[2] == "15th +9 +14 +9 0 −4 +1 +6 +4 −5 −14 −15 −5"
}
