// What the gardener asks for.
import time { Hour }
import unicode
import ./course { Course, through_day, through_year }
import ./numbering { Numbering }
import ./plate { Plate }
import ./pointer { Sizes }
import ./sun { Longitude, MonthDay, UtcOffset, declination_on, obliquity }
import ./wall { Wall }

pub type MinAngle = F64 where 0.0 < it < 90.0, "has to be above 0 and below 90"

pub data Request {
  wall: Wall,
  plate: Plate,
  sizes: Sizes,
  min_angle: MinAngle,  // marks have to fit while the sun is this many degrees off the plate
  numbering: Numbering = :sun_time,
  hours: Hours? = none,  // in sun time, and none is the whole day
  anniversaries: List<Anniversary> = [],
  longitude: Longitude = 0.0,
  utc_offset: UtcOffset = 0.0,
}

// If `last` is the earlier, they run through midnight.
pub data Hours { first: Hour, last: Hour } where first != last

Hours is Shown {
  fn text(self) -> Text { "{@first}-{@last}" }
}

pub Hours is FromText {
  misfit = "has to be two different hours from 0 to 23, such as 9-17"

  fn read(text: Str) -> Hours? {
    (from, to) = text.cut('-')
    first = try Hour.of(try from.parse_digits(10))
    last = try Hour.of(try (try to).parse_digits(10))
    if first == last { none } else { Hours { first, last } }
  }
}

// Turns the numbers that she gave into the hours that they stand for.
pub fn Hours.in_sun_time(self, numbering: Numbering) -> Hours {
  Hours { first: numbering.hour(@first), last: numbering.hour(@last) }
}

fn Hours.length(self) -> Int { (@last - @first).floor_mod(24) }

// The name may be empty.
pub data Anniversary { date: MonthDay, name: Text }

Anniversary is Shown {
  fn text(self) -> Text { "{@date.month.zero_pad(2)}-{@date.day.zero_pad(2)}={@name}" }
}

pub Anniversary is FromText {
  misfit = "has to be a month, a day and perhaps a name, such as 06-12=Wedding"

  fn read(text: Str) -> Anniversary? {
    (date, name) = text.cut('=')
    Anniversary { date: try MonthDay.parse(date), name: unicode.trim(name else "") }
  }
}

pub table Season | title: Str          | declination: F64 {
  june           | "June solstice"     | obliquity
  equinox        | "Equinoxes"         | 0.0
  december       | "December solstice" | -obliquity
}

// What an hour line or a date curve stands for.
pub type Subject = hour(Hour) | season(Season) | anniversary(Anniversary)

pub fn Subject.title(self, numbering: Numbering) -> Text {
  match self {
    :hour(hour) => "{numbering.number(hour)}:00"
    :season(season) => season.title
    :anniversary(Anniversary { date, name }) => {
      if name.is_empty() { date.title() } else { "{name} ({date.title()})" }
    }
  }
}

pub spec fn spans(hours: Hours?, hour: Int) -> Bool {
  match hours {
    none => true
    some(Hours { first, last }) => {
      if first < last { first <= hour <= last } else { hour >= first or hour <= last }
    }
  }
}

pub spec fn asks_for(request: Request, subject: Subject) -> Bool {
  match subject {
    :hour(hour) => spans(request.hours, hour)
    :season(_) => true
    :anniversary(anniversary) => request.anniversaries.has(anniversary)
  }
}

pub fn Request.has_hour(self, hour: Hour) -> Bool {
  claim result == asks_for(self, :hour(hour))

  hours = @hours else return true
  (hour - hours.first).floor_mod(24) <= hours.length()
}

// Whether the time between this hour and the next is wanted.
pub fn Request.has_hour_after(self, hour: Hour) -> Bool { @has_hour(hour) and @hours?.last != hour }

pub fn Request.hour_subjects(self) -> List<Subject> {
  claim every subject: Subject {
    result.has(subject) == (subject is :hour(_) and asks_for(self, subject))
  }

  var subjects = List<Subject>()
  for hour in 0..24 {
    invariant every subject: Subject {
      subjects.has(subject)
        == (subject is :hour(earlier) and earlier < hour and asks_for(self, subject))
    }

    if @has_hour(hour) { subjects.push(:hour(hour)) }
  }

  subjects
}

pub fn Request.date_subjects(self) -> List<Subject> {
  claim every subject: Subject {
    result.has(subject) == (subject is not :hour(_) and asks_for(self, subject))
  }

  Season.all.map(season => Subject.season(season))
    + @anniversaries.map(anniversary => Subject.anniversary(anniversary))
}

// Whether she asked for this in so many words.
pub fn Request.names(self, subject: Subject) -> Bool {
  match subject {
    :hour(_) => @hours is not none
    :season(_) => false
    :anniversary(_) => true
  }
}

pub fn Request.course(self, subject: Subject) -> Course {
  claim if subject is :hour(hour) { identical(result, through_year(F64(hour))) }

  match subject {
    :hour(hour) => through_year(F64(hour))
    :season(season) => @day_course(season.declination)
    :anniversary(anniversary) => @day_course(declination_on(anniversary.date, @utc_offset))
  }
}

fn Request.day_course(self, declination: F64) -> Course {
  hours = @hours else return through_day(declination, 0, 24)
  through_day(declination, hours.first, hours.first + hours.length())
}

test "hours are read from text" {
  expect Hours.read("9-17") == Hours { first: 9, last: 17 }
  expect Hours.read("20-04") == Hours { first: 20, last: 4 }
  expect Hours.read(each("", "9", "9-", "-9", "9-9", "9-24", "9-10-11", "9.5-12")) is none
}

test "an anniversary is read from text" {
  expect Anniversary.read("06-12= a=b ")
    == Anniversary { date: MonthDay { month: 6, day: 12 }, name: "a=b" }
  expect Anniversary.read("06-12")?.name == ""
  expect Anniversary.read(each("Wedding", "=Wedding", "06-31=Wedding")) is none
}
