// These tests run the real main on a simulated machine.
import server/scenarios { CommandResult, read_file, run_command }
import ./commands {
  adelaide, boston, bristol, command_line, complaint, garden, grazed, london, never_shines,
  off_plate, on_meridian, pointer_height, refused, saved, shaded, sydney, tromso, under_eaves,
  unlit, usual_plate,
}
import ./drawings {
  base_corners, groups, lettering, lettering_after, measure, numbered_lines, points, texts,
}
import ./model { AnyShade }
import ./plate { Segment }
import ./request { Hours }
import ./samples { AnyRequest }

pub fn with_tool(scene: fn()) { scenarios.run(main, autostart: false, scene) }

test "the dial is printed or saved" with scenarios {
  with_tool(() => {
    printed = run_command(garden)
    expect printed.exit_code == 0
    expect printed.stdout.starts_with("<svg ") and printed.stdout.ends_with("</svg>\n")
    expect run_command("{garden} --out dial.svg") == CommandResult { stderr: printed.stderr }
    expect read_file("dial.svg") == printed.stdout
  })
}

test "a dial that can't be saved is reported" with scenarios {
  with_tool(() => {
    outcome = run_command("{garden} --out missing/dial.svg")
    expect outcome.exit_code == 3
    expect outcome.stderr.ends_with("sundial: \"missing/dial.svg\": no such file or folder\n")
  })
}

test "numbers are checked as they come in" with scenarios {
  with_tool(() => {
    expect complaint(garden.replace("51.5", "91")) == "--latitude: has to be from -90 to 90"
    expect complaint(garden.replace("255", "-1")) == "--facing: has to be from 0 to 360"
    expect complaint(garden.replace("255", "nan")).starts_with("--facing")
    expect complaint(garden.replace("400", "0"))
      == "--width: has to be from 1 to 1000000 millimetres"
    expect complaint("{garden} --min-angle 0") == "--min-angle: has to be above 0 and below 90"
    expect complaint("{garden} --max-pointer 4") == "--min-pointer is above --max-pointer"
  })
}

test "a wrong date or wrong hours are refused" with scenarios {
  with_tool(() => {
    expect complaint("{garden} --mark 02-30").ends_with("such as 06-12=Wedding")
    expect complaint("{garden} --hours 9").ends_with("such as 9-17")
  })
}

// Boston is 3.94 degrees east of its zone's meridian, and the sun is 14.1 minutes slow on 15
// February.
test "the table is for her own longitude and zone" with scenarios {
  with_tool(() => {
    sheet = run_command("{boston} --facing 180 {usual_plate}").stdout
    expect lettering_after(sheet, "15th")[1] == "−2"
    expect sheet.contains("UTC−5.") and sheet.contains("42.36° N, 71.06° W, facing 180°")
  })
}

test "the sheet says which wall it's for" with scenarios {
  with_tool(() => {
    sheet = run_command("{sydney} {usual_plate} --facing 20 --tilt -5").stdout
    expect sheet.contains("33.87° S, 151.21° E, facing 20° from true north, leaning 5° forward")
    expect sheet.contains("UTC+10.")
    expect run_command(garden).stdout.contains("leaning 10° back")
  })
}

// The sun is only 15.06 degrees high there at noon on the shortest day.
test "by default, a level dial in London has its winter" with scenarios {
  with_tool(() => {
    sheet = run_command("{london} --facing 180 --tilt 90 {usual_plate}").stdout
    expect sheet.contains("December solstice")
  })
}

test "the pointer keeps to the sizes that she allows" with scenarios {
  with_tool(() => {
    free = pointer_height(garden) else panic("there's no dial")
    expect pointer_height("{garden} --max-pointer 20") == 20
    expect pointer_height("{garden} --min-pointer 1 --max-pointer 1") == 1
    expect pointer_height("{garden} --max-pointer {free - 1}") == free - 1
    expect pointer_height("{garden} --max-pointer {free + 1}") == free
    expect pointer_height("{garden} --min-pointer {free}") == free
    expect run_command("{garden} --min-pointer {free + 1}").exit_code == 1
  })
}

// The base is clear of every line both above the foot and beside it, where it takes less height.
test "a wide plate on a south wall gets the tallest pointer, and isn't refused it" with scenarios {
  south = "--latitude 51.45 {on_meridian} --facing 180 --width 600 --height 200"
  with_tool(() => {
    expect pointer_height(south) == 62
    expect pointer_height("{south} --min-pointer 62") == 62
    expect run_command("{south} --min-pointer 63").exit_code == 1
  })
}

test "a wall with no clear side for the base gets the tallest pointer too" with scenarios {
  west = "--latitude 41.69 {on_meridian} --facing 293 --tilt 4"
  with_tool(() => { expect pointer_height("{west} {usual_plate}") == 73 })
}

// The hour lines on this plate are 0.714 mm wide.
fn check_dot_at_four(sheet: Str) {
  hours = groups(sheet, "hour")
  expect hours[0].starts_with("<circle ") and hours[0].ends_with(` r="0.714" fill="#2b2622"/>`)
  expect hours[1..].all(hour => hour.starts_with("<polyline "))

  numerals = groups(sheet, "numerals")[0]
  expect numerals.count(">4<") == 1 and numerals.count("<text ") == hours.size
}

test "an hour line that's too short to see is a numbered dot" with scenarios {
  with_tool(() => {
    (sheet, said) = saved("--latitude {each("49.1", "49.0759030")} --facing 60")
    expect said == "{off_plate}: 10:00, 11:00\n"
    expect sheet.contains("Pointer, 76 mm tall")
    check_dot_at_four(sheet)
  })
}

test "a dial whose only hour has no length still shows that hour" with scenarios {
  with_tool(() => {
    (sheet, said) = saved("--latitude 49.0759030 --facing 60 --hours 3-4")
    expect said == "{unlit}: 3:00\n"
    expect sheet.contains("Pointer, 714 mm tall")
    check_dot_at_four(sheet)
  })
}

test "the house next door takes the evening hours, and breaks another" with scenarios {
  with_tool(() => {
    outcome = run_command("{bristol} {usual_plate} --facing 255 --tilt 10 --shade 240-310=25")
    expect numbered_lines(outcome.stdout) == "12 13 14 15 16×2 17"
    expect outcome.stderr == "{shaded}: 18:00, 19:00, 20:00\n{off_plate}: 11:00\n"
  })
}

test "a tree breaks two hours, and leaves the pointer as it was" with scenarios {
  with_tool(() => {
    outcome = run_command(
      "{bristol} {usual_plate} --facing 255 --tilt 10 --shade 215-245=25-40 --min-pointer 70"
    )
    expect outcome.exit_code == 0 and outcome.stderr == "{off_plate}: 11:00\n"
    expect numbered_lines(outcome.stdout) == "12 13 14×2 15×2 16 17 18 19 20"
    expect outcome.stdout.contains("Pointer, 70 mm tall")
  })
}

test "marks that a hedge hides cost no pointer height" with scenarios {
  level = "{bristol} {usual_plate} --facing 180 --tilt 90"
  with_tool(() => {
    expect pointer_height(level) == 48
    expect pointer_height("{level} --shade 0-360=25") == 83
    expect run_command("{level} --shade 0-360=25 --min-pointer 83").stderr
      == "{shaded}: 4:00, 5:00, 6:00, 18:00, 19:00, 20:00, December solstice\n"
  })
}

test "wrong shade is refused, and its option is named" with scenarios {
  with_tool(() => {
    expect complaint("{garden} --shade {each("215-245=40-25", "360-0=5", "9-9=5", "9", "-5-9=5")}")
      .starts_with("--shade has to be FROM-TO=HIGH or FROM-TO=LOW-HIGH")
    expect complaint("{garden} --eaves {each("0", "90", "-5")}")
      == "--eaves: has to be above 0 and below 90"
    expect complaint("{garden} --eaves nan").starts_with("--eaves")
  })
}

test "the sheet lists each patch and the eaves under Wall" with scenarios {
  with_tool(() => {
    sheet = run_command("{garden} --shade 350-20=50 --eaves 62.5 --shade 215.25-245=25-40").stdout
    expect lettering_after(sheet, "Wall")[1..] == [
      "Shade from bearing 350° to 20°, from the horizon up to 50°",
      "Shade from bearing 215.25° to 245°, from 25° up to 40°",
      "Eaves overhead, with their edge 62.5° high",
    ]
  })
}

test "with shade, the sheet has the hours of sun, whatever --hours says" with scenarios {
  arguments: Text = each("{under_eaves}", "{bristol} {usual_plate} --facing 180 --eaves 55")
  with_tool(() => {
    sheet = run_command(arguments).stdout
    expect sheet.count(">Hours of sun<") == 1
    cells = lettering(groups(sheet, "sunshine")[0])
    expect [2, 6, 10].map(month => "{cells[month]} {cells[13 + month]}")
      == ["Feb 9.8", "Jun 0.0", "Oct 10.5"]
  })
}

test "either option brings that table, even if it shades nothing" with scenarios {
  with_tool(() => {
    expect run_command("{garden} --shade 0-1=1").stdout.contains("Hours of sun")
    expect not run_command(garden).stdout.contains("Hours of sun")
  })
}

// Returns what the numeral that's straight below the pointer's foot says.
fn numeral_below_pointer(sheet: Str) -> Text? {
  foot = base_corners(sheet).0
  texts(groups(sheet, "numerals")[0])
    .first_where(((shape, _)) => measure(shape, "x") == foot.x and measure(shape, "y") > foot.y)
    .map(((_, words)) => words)
}

test "in summer time, the noon line is 13 and July's correction stays" with scenarios {
  with_tool(() => {
    outcome = run_command(
      "{bristol} {usual_plate} --facing 180 --min-pointer 48 --summer-time --out dial.svg"
    )
    expect outcome.exit_code == 0 and outcome.stdout == ""
    sheet = read_file("dial.svg") else panic("nothing was saved")
    expect numbered_lines(sheet) == "8 9 10 11 12 13 14 15 16 17 18"
    expect numeral_below_pointer(sheet) == "13"
    expect sheet.contains("Pointer, 48 mm tall") and sheet.contains("summer time, UTC+1.")

    cells = lettering(groups(sheet, "corrections")[0])
    expect (cells[2 * 13], cells[7], cells[2 * 13 + 7]) == ("15th", "Jul", "+16")
  })
}

test "the sentence over the corrections says which time they give" with scenarios {
  (offset, standard, summer) = each(
    ("-5", "−5", "−4"),
    ("-1", "−1", "+0"),
    ("-0.5", "−0.5", "+0.5"),
    ("5.75", "+5.75", "+6.75"),
    ("14", "+14", "+15"),
  )

  wall = "--latitude 40.71 --longitude -74.01 --facing 180 {usual_plate}"
  with_tool(() => {
    expect run_command("{wall} --utc-offset {offset}").stdout.contains(
      ">This gives standard time, UTC{standard}. While the clocks are forward for summer, add that too.<"
    )
    expect run_command("{wall} --utc-offset {offset} --summer-time").stdout.contains(
      ">This gives summer time, UTC{summer}. While the clocks are back for winter, take off an hour.<"
    )
  })
}

test "--summer-time takes no value" with scenarios {
  with_tool(() => {
    expect complaint("{garden} --summer-time=2") == "--summer-time doesn't take a value"
    expect complaint("{garden} --summer-time 2") == "it doesn't take any operands"
  })
}

test "in summer time, --hours goes by the new numbers" with scenarios {
  west = "{bristol} {usual_plate} --facing 255 --tilt 10 --hours 13-18 --summer-time"
  with_tool(() => {
    outcome = run_command("{west} --min-pointer 78")
    expect outcome.exit_code == 0 and numbered_lines(outcome.stdout) == "13 14 15 16 17 18"
    expect outcome.stdout.contains("Pointer, 78 mm tall")

    too_tall = run_command("{west} --min-pointer 79")
    expect too_tall.exit_code == 1 and too_tall.stderr.contains("even a pointer of 79 mm")
    expect run_command("{bristol} {usual_plate} --facing 270 --hours 12-13 --summer-time")
      == refused(1, never_shines)
  })
}

test "in summer time, the midnight sun's line is 1, and the one before it is 0" with scenarios {
  with_tool(() => {
    outcome =
      run_command("{tromso} {usual_plate} --facing 0 --hours 23-3 --min-pointer 329 --summer-time")
    expect outcome.exit_code == 0 and numbered_lines(outcome.stdout) == "1 2 3 23 0"
    expect numeral_below_pointer(outcome.stdout) == "1"
  })
}

test "summer time in the south, in a zone with a half hour" with scenarios {
  with_tool(() => {
    outcome = run_command("{adelaide} {usual_plate} --facing 0 --hours 10-16 --summer-time")
    expect outcome.exit_code == 0 and outcome.stderr == "{off_plate}: December solstice\n"
    expect numbered_lines(outcome.stdout) == "10 11 12 13 14 15 16"
    expect outcome.stdout.contains("Pointer, 66 mm tall") and outcome.stdout.contains("UTC+10.5.")
  })
}

test "in summer time, each remark goes by the new numbers" with scenarios {
  north = "{london} --facing 0 {usual_plate} --summer-time"
  with_tool(() => {
    expect run_command(north).stderr == "{off_plate}: 7:00, 8:00, 18:00, 19:00\n"
    expect run_command("{north} --hours 6-10").stderr.lines()
      == ["{unlit}: 9:00, 10:00", "{grazed}: 7:00, 8:00"]
    expect run_command("{north} --hours 20-2").stderr == "{unlit}: 0:00, 1:00, 2:00, 22:00, 23:00\n"
    expect run_command(
      "{bristol} {usual_plate} --facing 180 --shade 180-200=90 --summer-time"
    ).stderr.lines()[0] == "{shaded}: 13:00"
  })
}

fn next_hour(hour: Int) -> Int {
  if hour == 23 { 0 } else { hour + 1 }
}

// Rewrites a sheet in sun time as one in summer time.
fn sheet_moved_on(sheet: Str, utc_offset: Int) -> Text {
  if sheet.is_empty() { return "" }

  numerals = groups(sheet, "numerals")[0]
  renumbered = texts(numerals).map(((shape, words)) => {
    hour = words.to_int() else panic("a numeral is a number")
    "{shape.trim_suffix(words)}{next_hour(hour)}</text>"
  })

  sentence = lettering(sheet).first_where(words => words.starts_with("This gives standard time, "))
    else panic("there's no sentence")
  zone = if utc_offset < -1 { "UTC−{-utc_offset - 1}" } else { "UTC+{utc_offset + 1}" }
  sheet
    .replace(numerals, renumbered.join(""))
    .replace(
      sentence,
      "This gives summer time, {zone}. While the clocks are back for winter, take off an hour.",
    )
}

// Does the same for a remark.
fn remark_moved_on(said: Str) -> Text {
  [tool, words, list] = said.split_text(": ").list() else return said
  titles = list.split_text(", ").list()
  hours = titles.filter_map(title => next_hour(try (try title.strip_suffix(":00")).to_int()))
  dates = titles.filter(title => not title.ends_with(":00")).map(title => "{title}")
  "{tool}: {words}: {(hours.sorted().map(hour => "{hour}:00") + dates).join(", ")}"
}

test "summer time changes the numbers and the sentence, and nothing else" (
  drawn: AnyRequest,
  shade: AnyShade?,
) with scenarios {
  request = if shade is some(given) { drawn.under(given) } else { drawn.request() }
  hours =
    request.hours.map(each => Hours { first: next_hour(each.first), last: next_hour(each.last) })
  with_tool(() => {
    standard = run_command(command_line(request))
    summer = run_command("{command_line(Request { ..request, hours })} --summer-time")
    expect standard.exit_code <= 1 and summer.exit_code == standard.exit_code
    expect summer.stdout == sheet_moved_on(standard.stdout, drawn.zone)
    expect summer.stderr == standard.stderr.split('\n').map(remark_moved_on).join("\n")
  })
}

test "the base doesn't hide the noon line, or all but a sliver of it" with scenarios {
  (wall, pointer) = each(
    ("--latitude 51.45 --facing 180 --tilt 50 --shade 170-190=50 --min-pointer 47", 47),
    ("--latitude 51.45 --facing 180 --tilt 50 --shade 170-190=49.9", 47),
    ("--latitude 12 --facing 0 --tilt 90 --shade 150-210=90", 47),
  )

  with_tool(() => {
    (sheet, _) = saved(wall)
    expect sheet.contains("Pointer, {pointer} mm tall")

    at = lettering(groups(sheet, "numerals")[0]).find_where(words => words == "12")
    noon = points(groups(sheet, "hour")[at else panic("there's no noon")])
    (foot, left, right) = base_corners(sheet)
    toward_base = (left.mix(right, 0.5) - foot).normalize() else panic("it has some size")
    expect (noon[0].mix(noon[1], 0.5) - foot).dot(toward_base) < 0.01
  })
}

// The taller pointers, of 87 and 603 mm, hide nearly all of 16:00 and all of 28 February.
test "the pointer is shorter if that keeps more than a sliver of each line in view" with scenarios {
  (wall, marks, pointer) = each(
    (
      "--latitude 25 --facing 240 --tilt 10 --eaves 80 --shade 250-330=0-45",
      ["01-14", "03-30"],
      85,
    ),
    (
      "--latitude 1 --facing 335 --tilt 90 --shade 200-240=85 --shade 0-360=79",
      ["02-28", "09-09"],
      583,
    ),
  )

  arguments = "{wall} --mark {marks[0]} --mark {marks[1]} {on_meridian} {usual_plate}"
  with_tool(() => {
    expect pointer_height(arguments) == pointer
    too_tall = run_command("{arguments} --min-pointer {pointer + 1} --out dial.svg")
    expect too_tall.exit_code == 1 and too_tall.stdout == ""
    expect too_tall.stderr.contains("even a pointer of {pointer + 1} mm")
  })
}

// A chink lets in about a degree of noon's sun, whose shadow is at the foot. That's a dot with a
// pointer of 47 mm, and a line of 6 mm with the taller one that fewer hours allow.
test "the base stays by an hour's dot within the foot's dot, but not over a line" with scenarios {
  (chink, is_dot) = each(("50.5-90", true), ("51.3-90", true), ("51.3-90 --hours 10-14", false))
  wall = "--latitude 51.45 --facing 180 --tilt 50 --shade 170-190=49.9 --shade 170-190={chink}"
  with_tool(() => {
    (sheet, _) = saved(wall)
    expect groups(sheet, "hour").any(line => line.contains("<circle ")) == is_dot
    (foot, left, right) = base_corners(sheet)
    expect (left.y > foot.y and right.y > foot.y) == is_dot
  })
}

test "a second --hours is refused, and doesn't drop the first" with scenarios {
  north = "--latitude 51.45 --facing 0 {on_meridian} {usual_plate} --out dial.svg"
  with_tool(() => {
    expect complaint("{north} --hours 4-7 --hours 17-20") == "--hours can only be given once"
    expect read_file("dial.svg") is none
  })
}

data GivenHours { hours: Hours, is_joined: Bool }

fn GivenHours.option(self) -> Text { "--hours{if @is_joined { "=" } else { " " }}{@hours}" }

test "so is any second --hours, wherever it is and however it's written" (
  first: GivenHours,
  second: GivenHours,
) with scenarios {
  with_tool(() => {
    for arguments in [
      "{first.option()} {garden} {second.option()}",
      "{garden} {first.option()} {first.option()}",
      "{garden} {first.option()} {second.option()} {first.option()}",
      "{garden} --width 500 --hours dawn {second.option()}",
      "{garden} {first.option()} --hours dusk",
    ] {
      expect complaint(arguments) == "--hours can only be given once"
    }
  })
}

test "a name isn't taken for a second --hours, and other options can be given again"
    with scenarios {
  with_tool(() => {
    outcome = run_command("{garden} --hours 13-18 --mark 05-02=--hours=1 --width 500")
    expect outcome.exit_code == 0 and outcome.stdout.contains("measures 500 × 300 mm")
    expect run_command("{garden} --hours 13-18 --out=--hours").exit_code == 0
  })
}

test "the sheet says which way to lay Sydney's level plate" with scenarios {
  with_tool(() => {
    outcome = run_command(
      "{sydney} --facing 0 --tilt 90 --width 180 --height 120 --hours 9-15 --max-pointer 40"
    )
    expect outcome.exit_code == 0
    expect lettering_after(outcome.stdout, "Wall") == [
      "33.87° S, 151.21° E, facing 0° from true north, leaning 90° back",
      "Lay it level, with its top edge toward 180° from true north.",
    ]
  })
}

type TenthsOfTurn = Int where 0 <= it <= 3600

// At noon the shadow points to the nearer pole, in London and in Sydney.
test "a level plate that's laid as the sheet says has its noon line toward the pole" (
  facing: TenthsOfTurn,
  is_south: Bool,
) with scenarios {
  (latitude, pole) = if is_south { (-33.87, 180.0) } else { (51.5, 0.0) }
  with_tool(() => {
    (sheet, _) =
      saved("--latitude {latitude} --facing {F64(facing) / 10.0} --tilt 90 --hours 12-13")
    words =
      lettering_after(sheet, "Wall").last()?.strip_prefix("Lay it level, with its top edge toward ")
    top = words?.strip_suffix("° from true north.")?.to_float() else panic("it doesn't say")
    expect 0.0 <= top < 360.0

    noon = points(groups(sheet, "hour")[0])[1] - base_corners(sheet).0
    bearing = top + noon.x.atan2(-noon.y).to_degrees()
    expect ((bearing - pole + 180.0).floor_mod(360.0) - 180.0).abs() < 0.01
  })
}

test "that bearing is never written as 360, and comes before the shade" with scenarios {
  (facing, top) = each(("180", "0"), ("179.9999", "0"), ("200.5", "20.5"), ("360", "180"))
  with_tool(() => {
    (sheet, _) = saved("--latitude 51.5 --facing {facing} --tilt 90 --eaves 80")
    expect lettering_after(sheet, "Wall")[1..] == [
      "Lay it level, with its top edge toward {top}° from true north.",
      "Eaves overhead, with their edge 80° high",
    ]
  })
}

test "a plate that's nearly level isn't said to be" with scenarios {
  with_tool(() => {
    (sheet, _) = saved("--latitude 51.5 --facing 180 --tilt 89.9999")
    expect lettering_after(sheet, "Wall").size == 1
  })
}

// Her curve is 0.1 mm long, and the lines on this plate are 0.714 mm wide.
test "Ann is a dot on the face, in her colour" with scenarios {
  with_tool(() => {
    (sheet, said) =
      saved("--latitude 51.45 --facing 75 --tilt 45 --shade 115-210=0-50 --mark 02-07=Ann")
    expect said.starts_with("{shaded}: December solstice\n") and sheet.contains(">Ann (7 Feb)<")
    [june, equinoxes, ann] = groups(sheet, "date") else panic("there are three dates")
    expect not june.contains("<circle ") and not equinoxes.contains("<circle ")
    expect ann.count("<") == 1 and ann.ends_with(` r="0.714" fill="#b3263e"/>`)
  })
}

test "a side that covers no mark wins, though noon then lies along its wing" with scenarios {
  well = "--latitude 3 --facing 45 --tilt 90 --shade 0-360=79 --shade 113-186=90 --mark 01-12"
  with_tool(() => {
    too_tall = run_command("{well} --min-pointer 614 {on_meridian} {usual_plate} --out dial.svg")
    expect too_tall.exit_code == 1 and too_tall.stdout == "" and read_file("dial.svg") is none
    expect too_tall.stderr.contains("even a pointer of 614 mm")

    (sheet, said) = saved("{well} --min-pointer 613")
    expect said.starts_with(shaded) and said.ends_with("June solstice, December solstice, 12 Jan\n")
    (foot, left, right) = base_corners(sheet)
    expect left.y < foot.y and right.y < foot.y and left.x < foot.x

    [noon] = groups(sheet, "hour") else panic("only noon has any sun")
    expect points(noon).all(end => Segment { start: foot, end: left }.distance_to(end) < 0.002)
  })
}

test "noon can be a dot within the foot's dot, with the base below it" with scenarios {
  chink = "--shade 170-190=49.9 --shade 170-190=50.5-90"
  with_tool(() => {
    (sheet, said) = saved("--latitude 51.45 --facing 180 --tilt 50 {chink} --min-pointer 47")
    expect said == "{off_plate}: 6:00, 18:00\n" and sheet.contains("Pointer, 47 mm tall")
    (foot, left, right) = base_corners(sheet)
    expect left.y > foot.y and right.y > foot.y

    noon = groups(sheet, "hour")[5]
    expect numbered_lines(sheet) == "7 8 9 10 11 12 13 14 15 16 17" and noon.starts_with("<circle ")
    expect (measure(noon, "cx") - foot.x).hypot(measure(noon, "cy") - foot.y)
      <= measure(groups(sheet, "base")[0], "r")
  })
}

test "hours through midnight give a north wall its dusk and its dawn" with scenarios {
  with_tool(() => {
    (sheet, said) = saved("--latitude 51.45 --facing 0 --hours 17-7")
    expect said.lines() == [
      "{unlit}: 0:00, 1:00, 2:00, 3:00, 21:00, 22:00, 23:00",
      "{grazed}: 6:00, 7:00, 17:00, 18:00",
    ]
    expect numbered_lines(sheet) == "4 5 6 7 17 18 19 20" and sheet.contains("Pointer, 9 mm tall")
  })
}

test "29 February is left off a north wall, whose width is the last one given" with scenarios {
  with_tool(() => {
    (sheet, said) =
      saved("--latitude 51.45 --facing 0 --mark 02-29=Leap --width 40 --min-pointer 50")
    expect said.starts_with("{unlit}: Leap (29 Feb)\n") and not sheet.contains("29 Feb")
    expect sheet.contains("measures 400 × 300 mm")
  })
}

test "a --max-pointer under the usual --min-pointer saves nothing" with scenarios {
  with_tool(() => {
    expect complaint(
      "--latitude 51.45 --facing 180 --max-pointer 4 {on_meridian} {usual_plate} --out dial.svg"
    ) == "--min-pointer is above --max-pointer"
    expect read_file("dial.svg") is none
  })
}

test "a missing folder isn't made for --out, and the dial isn't printed instead" with scenarios {
  with_tool(() => {
    expect run_command(
      "--latitude 51.45 --facing 180 {on_meridian} {usual_plate} --out missing/dial.svg"
    ) == refused(3, "\"missing/dial.svg\": no such file or folder")
    expect read_file("missing/dial.svg") is none
  })
}
