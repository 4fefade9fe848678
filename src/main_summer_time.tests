// Runs main with --summer-time.
import server/scenarios { read_file, run_command }
import ./commands {
  adelaide, bristol, command_line, grazed, london, never_shines, off_plate, refused, saved, shaded,
  tromso, unlit, usual_plate,
}
import ./drawings { base_corners, groups, lettering, measure, numbered_lines, texts }
import ./main { with_tool }
import ./model { AnyShade }
import ./request { Hours, Request }
import ./samples { AnyRequest }

// Returns what the numeral that's straight below the pointer's foot says.
fn numeral_below_pointer(sheet: Str) -> Text? {
  foot = base_corners(sheet).0
  texts(groups(sheet, "numerals")[0])
    .first_where(((shape, _)) => measure(shape, "x") == foot.x and measure(shape, "y") > foot.y)
    .map(((_, words)) => words)
}

fn next_hour(hour: Int) -> Int {
  if hour == 23 { 0 } else { hour + 1 }
}

// Rewrites a sheet in sun time as one in summer time.
fn sheet_moved_on(sheet: Str, utc_offset: Int) -> Text {
  if sheet.is_empty() { return "" }

  numerals = groups(sheet, "numerals")[0]
  renumbered = texts(numerals).map(((shape, words)) => {
    hour = words.to_int() else panic("a numeral is a number")
    "{shape.trim_suffix(words)}{next_hour(hour)}</text>"
  })

  sentence = lettering(sheet).first_where(words => words.starts_with("This gives standard time, "))
    else panic("there's no sentence")
  zone = if utc_offset < -1 { "UTC−{-utc_offset - 1}" } else { "UTC+{utc_offset + 1}" }
  sheet
    .replace(numerals, renumbered.join(""))
    .replace(
      sentence,
      "This gives summer time, {zone}. While the clocks are back for winter, take off an hour.",
    )
}

// Does the same for a remark.
fn remark_moved_on(said: Str) -> Text {
  [tool, words, list] = said.split_text(": ").list() else return said
  titles = list.split_text(", ").list()
  hours = titles.filter_map(title => next_hour(try (try title.strip_suffix(":00")).to_int()))
  dates = titles.filter(title => not title.ends_with(":00")).map(title => "{title}")
  "{tool}: {words}: {(hours.sorted().map(hour => "{hour}:00") + dates).join(", ")}"
}

test "in summer time, the noon line is 13 and July's correction stays" with scenarios {
  with_tool(() => {
    outcome = run_command(
      "{bristol} {usual_plate} --facing 180 --min-pointer 48 --summer-time --out dial.svg"
    )
    expect outcome.exit_code == 0 and outcome.stdout == ""
    sheet = read_file("dial.svg") else panic("nothing was saved")
    expect numbered_lines(sheet) == "8 9 10 11 12 13 14 15 16 17 18"
    expect numeral_below_pointer(sheet) == "13"
    expect sheet.contains("Pointer, 48 mm tall") and sheet.contains("summer time, UTC+1.")

    cells = lettering(groups(sheet, "corrections")[0])
    expect (cells[2 * 13], cells[7], cells[2 * 13 + 7]) == ("15th", "Jul", "+16")
  })
}

test "the sentence over the corrections says which time they give" with scenarios {
  (offset, standard, summer) = each(
    ("-5", "−5", "−4"),
    ("-1", "−1", "+0"),
    ("-0.5", "−0.5", "+0.5"),
    ("5.75", "+5.75", "+6.75"),
    ("14", "+14", "+15"),
  )

  wall = "--latitude 40.71 --longitude -74.01 --facing 180 {usual_plate}"
  with_tool(() => {
    expect run_command("{wall} --utc-offset {offset}").stdout.contains(
      ">This gives standard time, UTC{standard}. While the clocks are forward for summer, add that too.<"
    )
    expect run_command("{wall} --utc-offset {offset} --summer-time").stdout.contains(
      ">This gives summer time, UTC{summer}. While the clocks are back for winter, take off an hour.<"
    )
  })
}

test "in summer time, --hours goes by the new numbers" with scenarios {
  west = "{bristol} {usual_plate} --facing 255 --tilt 10 --hours 13-18 --summer-time"
  with_tool(() => {
    outcome = run_command("{west} --min-pointer 78")
    expect outcome.exit_code == 0 and numbered_lines(outcome.stdout) == "13 14 15 16 17 18"
    expect outcome.stdout.contains("Pointer, 78 mm tall")

    too_tall = run_command("{west} --min-pointer 79")
    expect too_tall.exit_code == 1 and too_tall.stderr.contains("even a pointer of 79 mm")
    expect run_command("{bristol} {usual_plate} --facing 270 --hours 12-13 --summer-time")
      == refused(1, never_shines)
  })
}

test "in summer time, the midnight sun's line is 1, and the one before it is 0" with scenarios {
  with_tool(() => {
    outcome =
      run_command("{tromso} {usual_plate} --facing 0 --hours 23-3 --min-pointer 329 --summer-time")
    expect outcome.exit_code == 0 and numbered_lines(outcome.stdout) == "1 2 3 23 0"
    expect numeral_below_pointer(outcome.stdout) == "1"
  })
}

test "summer time in the south, in a zone with a half hour" with scenarios {
  with_tool(() => {
    outcome = run_command("{adelaide} {usual_plate} --facing 0 --hours 10-16 --summer-time")
    expect outcome.exit_code == 0 and outcome.stderr == "{off_plate}: December solstice\n"
    expect numbered_lines(outcome.stdout) == "10 11 12 13 14 15 16"
    expect outcome.stdout.contains("Pointer, 66 mm tall") and outcome.stdout.contains("UTC+10.5.")
  })
}

test "in summer time, each remark goes by the new numbers" with scenarios {
  north = "{london} --facing 0 {usual_plate} --summer-time"
  with_tool(() => {
    expect run_command(north).stderr == "{off_plate}: 7:00, 8:00, 18:00, 19:00\n"
    expect run_command("{north} --hours 6-10").stderr.lines()
      == ["{unlit}: 9:00, 10:00", "{grazed}: 7:00, 8:00"]
    expect run_command("{north} --hours 20-2").stderr == "{unlit}: 0:00, 1:00, 2:00, 22:00, 23:00\n"
    expect run_command(
      "{bristol} {usual_plate} --facing 180 --shade 180-200=90 --summer-time"
    ).stderr.lines()[0] == "{shaded}: 13:00"
  })
}

test "summer time changes the numbers and the sentence, and nothing else" (
  drawn: AnyRequest,
  shade: AnyShade?,
) with scenarios {
  request = if shade is some(given) { drawn.under(given) } else { drawn.request() }
  hours =
    request.hours.map(each => Hours { first: next_hour(each.first), last: next_hour(each.last) })
  with_tool(() => {
    standard = run_command(command_line(request))
    summer = run_command("{command_line(Request { ..request, hours })} --summer-time")
    expect standard.exit_code <= 1 and summer.exit_code == standard.exit_code
    expect summer.stdout == sheet_moved_on(standard.stdout, drawn.zone)
    expect summer.stderr == standard.stderr.split('\n').map(remark_moved_on).join("\n")
  })
}
