fn on(month: time.Month, day: time.Day) -> MonthDay { MonthDay { month, day } }

test "matches Meeus's worked examples for 13 October 1992" {
  found = position(2_448_908.5 - 2_451_545.0)
  expect found.declination.is_near(-7.78507, 0.005)
  expect found.minutes_fast.is_near(13.0 + 42.6 / 60.0, 0.05)
}

test "the solstices and equinoxes fall on their dates" {
  expect declination_on(on(6, 21), 0.0).is_near(obliquity, 0.01)
  expect declination_on(on(12, 21), 0.0).is_near(-obliquity, 0.01)
  expect declination_on(on(3, 20), 0.0).is_near(0.0, 0.2)
  expect declination_on(on(9, 23), 0.0).is_near(0.0, 0.3)
}

test "29 February lies between its neighbours" {
  expect declination_on(on(2, 28), 0.0)
    < declination_on(on(2, 29), 0.0)
    < declination_on(on(3, 1), 0.0)
}

test "at Greenwich, the correction has the almanac's four turning points" {
  expect clock_correction(on(2, 11), 0.0, 0.0).is_near(14.2, 0.1)
  expect clock_correction(on(5, 14), 0.0, 0.0).is_near(-3.65, 0.1)
  expect clock_correction(on(7, 26), 0.0, 0.0).is_near(6.55, 0.1)
  expect clock_correction(on(11, 3), 0.0, 0.0).is_near(-16.45, 0.1)
}

// The equation of time is zero on 15 April.
test "the correction allows for the longitude and the zone" {
  expect clock_correction(on(4, 15), -3.7, 1.0).is_near(74.8, 0.3)      // Madrid
  expect clock_correction(on(4, 15), -71.06, -5.0).is_near(-15.8, 0.3)  // Boston
  expect clock_correction(on(4, 15), 88.36, 5.5).is_near(-23.4, 0.3)    // Kolkata
  expect clock_correction(on(4, 15), -157.4, 14.0).is_near(29.6, 0.3)   // Kiritimati
}

test "every date has a sun between the tropics" (date: MonthDay, utc_offset: UtcOffset) {
  expect declination_on(date, utc_offset).abs() <= obliquity
}

test "a date is read if some year has it" {
  expect MonthDay.parse("06-12")?.title() == "12 Jun"
  expect MonthDay.parse("2-29") == on(2, 29)
  expect MonthDay.parse(each("", "06", "02-30", "04-31", "13-01", "00-10", "1990-06-12")) is none
}
