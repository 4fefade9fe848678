// Draws the monthly table of corrections to clock time.
import time
import ./monthly
import ./sun { Longitude, MonthDay, UtcOffset, clock_correction }
import ./svg { Block }

// The correction can change by a quarter of an hour in a month, so each has three.
const days: [time.Day; 3] = [5, 15, 25]

// Returns the rows, the first of which is the heading.
fn cells(longitude: Longitude, utc_offset: UtcOffset) -> List<List<Text>> {
  var rows: List<List<Text>> = [monthly.heading("Day")]
  for day in days {
    rows.push(monthly.row("{day}th", month => {
      signed(clock_correction(MonthDay { month, day }, longitude, utc_offset))
    }))
  }

  rows
}

fn signed(minutes: F64) -> Text {
  whole = minutes.round().to_int() else panic("a correction is less than a day")
  if whole > 0 { "+{whole}" } else if whole < 0 { "−{-whole}" } else { "0" }
}

pub fn draw(longitude: Longitude, utc_offset: UtcOffset, unit: F64) -> Block {
  monthly.draw("corrections", cells(longitude, utc_offset), unit)
}

// The middle row is the almanac's equation of time, with its sign turned round.
test "the table for Greenwich" {
  rows = cells(0.0, 0.0).map(row => row.join(" "))
  expect rows.size == 4
  expect rows[0] == "Day Jan Feb Mar Apr May Jun Jul Aug Sep Oct Nov Dec"
  expect rows[2] == "15th +9 +14 +9 0 −4 +1 +6 +4 −5 −14 −15 −5"
}
