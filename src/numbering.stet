// Gives each hour line its number. A dial is laid out in sun time, however it's numbered.
import time { Hour }

pub type Numbering = sun_time | summer_time

// Returns the number that the gardener sees for an hour of sun time.
pub fn Numbering.number(self, hour: Hour) -> Hour {
  match self {
    :sun_time => hour
    :summer_time => (hour + 1) % 24
  }
}

// Returns the hour of sun time that has that number.
pub fn Numbering.hour(self, number: Hour) -> Hour {
  match self {
    :sun_time => number
    :summer_time => (number + 23) % 24
  }
}

expect [0, 12, 23].map(hour => Numbering.sun_time.number(hour)) == [0, 12, 23]
expect [0, 12, 23].map(hour => Numbering.summer_time.number(hour)) == [1, 13, 0]

test "a number leads back to its hour" {
  (numbering, hour) = (each(Numbering.all), each(0..24))
  expect numbering.hour(numbering.number(hour)) == hour
}
