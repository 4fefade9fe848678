// Runs main, and checks its remarks on hours and dates, and then its warnings.
import server/scenarios { CommandResult, read_file, run_command }
import ./commands {
  bristol, command_line, far_zone, grazed, hard_to_read, london, odd_offset, off_plate, on_meridian,
  saved, shaded, sydney, under_eaves, unlit, usual_plate,
}
import ./drawings { numbered_lines, numeral_size }
import ./main { with_tool }
import ./samples { AnyRequest }

test "she's told what's left off, and what has cost her a shorter pointer" with scenarios {
  north = "{london} --facing 0 {usual_plate}"
  with_tool(() => {
    expect run_command(north).stderr == "{off_plate}: 6:00, 7:00, 17:00, 18:00\n"
    expect run_command("{north} --hours 5-9").stderr.lines()
      == ["{unlit}: 8:00, 9:00", "{grazed}: 6:00, 7:00"]
  })
}

test "an anniversary that the sun misses is reported, and the dial is still made" with scenarios {
  with_tool(() => {
    outcome = run_command("{london} --facing 0 {usual_plate} --min-angle 5 --mark 12-25=Yule")
    expect outcome.exit_code == 0
    expect outcome.stderr.lines()[0] == "{unlit}: Yule (25 Dec)"
  })
}

test "a season that's left off gets a remark" with scenarios {
  with_tool(() => {
    (sheet, said) = saved("--latitude 60 --facing 180 --tilt 90")
    expect said == "{off_plate}: 3:00, 4:00, 5:00, 19:00, 20:00, 21:00, December solstice\n"
    expect not sheet.contains("December solstice")
  })
}

test "an anniversary that's kept in a grazing sun gets a remark" with scenarios {
  with_tool(() => {
    (sheet, said) = saved("--latitude 57 --facing 180 --tilt 90 --mark 12-25=Christmas")
    expect said == "{grazed}: Christmas (25 Dec)\n{off_plate}: 4:00, 5:00, 19:00, 20:00\n"
    expect sheet.contains("Pointer, 31 mm tall") and sheet.contains("Christmas (25 Dec)")
  })
}

test "what the shade takes is named first, and in no other remark" with scenarios {
  with_tool(() => {
    outcome = run_command(under_eaves)
    expect outcome.exit_code == 0 and not outcome.stdout.contains("Wedding")
    expect outcome.stderr.lines()
      == ["{shaded}: June solstice, Wedding (12 Jun)", "{unlit}: 5:00, 6:00"]
  })
}

test "noon is shaded by a patch that starts due south, or that runs through north" with scenarios {
  arguments: Text = each(
    "{bristol} {usual_plate} --facing 180 --shade 180-200=90",
    "{sydney} {usual_plate} --facing 0 --shade 350-20=50 --shade 350-20=45.5-85",
    "{sydney} {usual_plate} --facing 0 --shade 350-20=45.5-85 --shade 350-20=50",
  )

  with_tool(() => {
    outcome = run_command(arguments)
    expect outcome.exit_code == 0 and outcome.stderr.lines()[0] == "{shaded}: 12:00"
    expect numbered_lines(outcome.stdout).contains("11 13")
  })
}

test "a mistyped zone gets a warning, and the dial is still made" with scenarios {
  (place, warning) = each(
    ("--latitude 27.7 --longitude 85.3 --utc-offset 5.45", odd_offset),
    ("--latitude 40.7 --longitude 74 --utc-offset -5", far_zone),
  )

  with_tool(() => {
    outcome = run_command("{place} --facing 180 {usual_plate} --out dial.svg")
    expect outcome.exit_code == 0 and outcome.stdout == "" and read_file("dial.svg") is not none
    expect outcome.stderr.ends_with("{warning}\n")
  })
}

test "Nepal, Kiritimati and exactly 60 degrees get no warning" with scenarios {
  (longitude, offset) = each(("85.3", "5.75"), ("-157.4", "14"), ("60", "0"), ("-120", "12"))
  wall = "--latitude 51.45 --facing 255 --tilt 10 {usual_plate}"
  with_tool(() => {
    expect run_command("{wall} --longitude {longitude} --utc-offset {offset}").stderr
      == "{off_plate}: 11:00\n"
  })
}

// The offset is in hundredths of an hour. The longitude is so many hundredths of a degree past 60
// degrees from the zone's meridian, so that small numbers land by the limit.
data AnyZone { offset: OffsetHundredths, is_west: Bool, past_limit: PastLimit }
type OffsetHundredths = Int where -1200 <= it <= 1400
type PastLimit = Int where -6000 <= it <= 12_000

test "she's warned of just the unlikely zones, between the other remarks" (
  zone: AnyZone,
  is_summer: Bool,
) with scenarios {
  away = (6000 + zone.past_limit) * if zone.is_west { -1 } else { 1 }
  longitude = (15 * zone.offset + away + 18_000).floor_mod(36_000) - 18_000
  place = "--longitude {F64(longitude) / 100.0} --utc-offset {F64(zone.offset) / 100.0}"
  wall = "--latitude 51.45 --facing 255 --tilt 10 {usual_plate} --max-pointer 15"

  var expected: List<Text> = ["{off_plate}: {if is_summer { 12 } else { 11 }}:00"]
  if zone.offset % 25 != 0 { expected.push(odd_offset) }
  if zone.past_limit > 0 { expected.push(far_zone) }
  expected.push(hard_to_read)
  with_tool(() => {
    outcome = run_command("{place} {wall}{if is_summer { " --summer-time" } else { "" }}")
    expect outcome.exit_code == 0 and outcome.stderr == "{expected.join("\n")}\n"
  })
}

test "she's warned of small numerals, after the other remarks" with scenarios {
  (tallest, size, is_warned) = each((5, 0.86, true), (15, 2.66, true), (20, 3.44, false))
  with_tool(() => {
    (sheet, said) = saved("--latitude 51.45 --facing 255 --tilt 10 --max-pointer {tallest}")
    expect (numeral_size(sheet) - size).abs() < 0.005
    others: Text = if tallest == 5 { "" } else { "{off_plate}: 11:00\n" }
    expect said == if is_warned { "{others}{hard_to_read}\n" } else { others }
  })
}

// The last is 2.99966 mm before it's rounded for the SVG.
test "the warning of small numerals starts just under 3 mm" with scenarios {
  (options, size) = each(("76", 2.986), ("77", 3.025), ("305 --max-pointer 17", 3.0))
  wall = "--latitude 51.45 {on_meridian} --facing 255 --tilt 10"
  with_tool(() => {
    outcome = run_command("{wall} --width 400 --height {options}")
    expect numeral_size(outcome.stdout) == size
    expect outcome.stderr.contains(hard_to_read) == (size < 3.0)
  })
}

test "she's warned once, and last, just when the SVG's numerals are under 3 mm" (drawn: AnyRequest)
    with scenarios {
  with_tool(() => {
    outcome = run_command(command_line(drawn.request()))
    if outcome.exit_code == 0 and numeral_size(outcome.stdout) < 3.0 {
      expect outcome.stderr.count("numerals") == 1 and outcome.stderr.ends_with("{hard_to_read}\n")
    } else {
      expect outcome.exit_code <= 1 and not outcome.stderr.contains("numerals")
    }
  })
}

test "the warnings come in order: the offset, the longitude and the numerals" with scenarios {
  wall = "--latitude 51.45 --facing 255 --tilt 10 {usual_plate} --max-pointer 15"
  with_tool(() => {
    expect run_command("{wall} --longitude 74 --utc-offset -5.45 --out dial.svg")
      == CommandResult { stderr: "{off_plate}: 11:00\n{odd_offset}\n{far_zone}\n{hard_to_read}\n" }
  })
}
