// Works out the table of how long the plate is sunlit in each month.
import math { tau }
import ./monthly
import ./sun { MonthDay, UtcOffset, declination_on }
import ./svg { Block }
import ./wall { Rim, Sun, Wall }

pub fn draw(wall: Wall, utc_offset: UtcOffset, unit: F64) -> Block {
  hours = monthly.row("Hours", month => {
    sunlit_hours(wall, declination_on(MonthDay { month, day: 15 }, utc_offset)).to_fixed(1)
  })

  monthly.draw("sunshine", [monthly.heading("Month"), hours], unit)
}

// The sun only comes or goes as it crosses a rim, so one look settles each stretch between two
// crossings. Counting steps would be simpler, but a fence's many thin slats could fool it.
fn sunlit_hours(wall: Wall, declination: F64) -> F64 {
  var times: List<F64> = [0.0, 24.0]
  for rim in wall.rims() { times.extend(crossings(wall, rim, declination)) }
  times.sort_by(time => time)
  times.dedup()

  var total = 0.0
  for index in 1..times.size {
    (start, end) = (times[index - 1], times[index])
    if wall.cast(Sun { hour: (start + end) / 2.0, declination }) is not none {
      total += end - start
    }
  }

  total
}

// Returns the hours when the sun crosses the rim, or if it never does, when it comes closest. A sun
// that just touches an edge is then never the one that's looked at.
fn crossings(wall: Wall, rim: Rim, declination: F64) -> List<F64> {
  // How far it is inside the rim goes through the day as a sine wave, so three values give it.
  [midnight, morning, noon] = [0.0, 6.0, 12.0].map(hour => wall.depth_inside(rim, Sun {
    hour,
    declination,
  })) else panic("there are three")

  mean = (midnight + noon) / 2.0
  swing = (midnight - mean).hypot(morning - mean)
  if swing == 0.0 { return [] }

  peak = (morning - mean).atan2(midnight - mean)
  reach = (-mean / swing).clamp(-1.0, 1.0).acos()
  [peak - reach, peak + reach].map(angle => (24.0 * angle / tau).floor_mod(24.0))
}
