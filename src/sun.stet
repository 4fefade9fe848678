// Where the sun is on each day of the year. Angles are in degrees.
import time

// A dial lasts for years, so its dates are averaged over the leap cycle that starts in this year.
const first_year = 2028

const unix_seconds_at_j2000 = 946_728_000
const days_per_century = 36_525.0
const minutes_per_degree = 4.0

// The declination at the June solstice.
pub const obliquity = 23.436

pub type Longitude = F64 where -180.0 <= it <= 180.0, "has to be from -180 to 180"
pub type UtcOffset = F64 where -12.0 <= it <= 14.0, "has to be from -12 to 14"

// A day that comes round every year, or every leap year.
pub data MonthDay { month: time.Month, day: time.Day }
  where month != 2 or day <= 29, day <= 30 or month is not 4 | 6 | 9 | 11

// Reads MM-DD.
pub fn MonthDay.parse(text: Str) -> MonthDay? {
  (month, day) = text.cut('-')
  date = try time.Date.of(first_year, try month.parse_digits(10), try (try day).parse_digits(10))
  MonthDay { month: date.month, day: date.day }
}

// Returns a text such as "12 Jun".
pub fn MonthDay.title(self) -> Text { "{@day} {month_title(@month)}" }

pub fn month_title(month: time.Month) -> Text { time.month_names[month - 1].first_bytes(3) }

data Position {
  declination: F64,
  minutes_fast: F64,  // the equation of time: how far the real sun is ahead of the mean sun
}

// Meeus, Astronomical Algorithms, chapters 25 and 28. It's good to about 0.01 degrees.
fn position(days_since_j2000: F64) -> Position {
  centuries = days_since_j2000 / days_per_century
  mean_longitude = 280.46646 + 36_000.76983 * centuries
  anomaly = (357.52911 + 35_999.05029 * centuries).to_radians()
  center = (1.914602 - 0.004817 * centuries) * anomaly.sin()
    + 0.019993 * (2.0 * anomaly).sin()
    + 0.000289 * (3.0 * anomaly).sin()
  aberration = 0.00569
  longitude = (mean_longitude + center - aberration).to_radians()
  tilt = (23.439291 - 0.0130042 * centuries).to_radians()
  right_ascension = (tilt.cos() * longitude.sin()).atan2(longitude.cos()).to_degrees()

  Position {
    declination: (tilt.sin() * longitude.sin()).asin().to_degrees(),
    minutes_fast: minutes_per_degree * nearest_turn(mean_longitude - aberration - right_ascension),
  }
}

// Returns the same direction as an angle from -180 to 180.
fn nearest_turn(degrees: F64) -> F64 { (degrees + 180.0).floor_mod(360.0) - 180.0 }

// Returns the sun's position at noon by the clock, in an average year.
fn position_on(date: MonthDay, utc_offset: UtcOffset) -> Position {
  var positions = List<Position>()
  for year in first_year..first_year + 4 {
    day = time.Date.of(year, date.month, date.day) else continue  // 29 February comes only once.
    midnight = F64(day.start_of_day().seconds() - unix_seconds_at_j2000) / 86_400.0
    positions.push(position(midnight + (12.0 - utc_offset) / 24.0))
  }

  years = F64(positions.size)
  Position {
    declination: positions.sum(each => each.declination) / years,
    minutes_fast: positions.sum(each => each.minutes_fast) / years,
  }
}

// Returns how far north of the celestial equator the sun is.
pub fn declination_on(date: MonthDay, utc_offset: UtcOffset) -> F64 {
  position_on(date, utc_offset).declination
}

// Returns the minutes to add to the time that a sundial shows, to get the time on a clock.
pub fn clock_correction(date: MonthDay, longitude: Longitude, utc_offset: UtcOffset) -> F64 {
  minutes_per_degree * west_of_zone(longitude, utc_offset)
    - position_on(date, utc_offset).minutes_fast
}

// Returns how far a place is west of its zone's meridian, the short way round the globe. Near the
// date line, a zone can be a whole day away from its longitude.
pub fn west_of_zone(longitude: Longitude, utc_offset: UtcOffset) -> F64 {
  nearest_turn(15.0 * utc_offset - longitude)
}
