// Runs main, and checks the face: its lines, its dots, the pointer's height and the base's side.
import server/scenarios { read_file, run_command }
import ./commands {
  bristol, garden, grazed, london, off_plate, on_meridian, pointer_height, saved, shaded, unlit,
  usual_plate,
}
import ./drawings { base_corners, groups, lettering, measure, numbered_lines, points }
import ./main { with_tool }
import ./plate { Segment }

// The hour lines on this plate are 0.714 mm wide.
fn check_dot_at_four(sheet: Str) {
  hours = groups(sheet, "hour")
  expect hours[0].starts_with("<circle ") and hours[0].ends_with(` r="0.714" fill="#2b2622"/>`)
  expect hours[1..].all(hour => hour.starts_with("<polyline "))

  numerals = groups(sheet, "numerals")[0]
  expect numerals.count(">4<") == 1 and numerals.count("<text ") == hours.size
}

// The sun is only 15.06 degrees high there at noon on the shortest day.
test "by default, a level dial in London has its winter" with scenarios {
  with_tool(() => {
    sheet = run_command("{london} --facing 180 --tilt 90 {usual_plate}").stdout
    expect sheet.contains("December solstice")
  })
}

test "hours through midnight give a north wall its dusk and its dawn" with scenarios {
  with_tool(() => {
    (sheet, said) = saved("--latitude 51.45 --facing 0 --hours 17-7")
    expect said.lines() == [
      "{unlit}: 0:00, 1:00, 2:00, 3:00, 21:00, 22:00, 23:00",
      "{grazed}: 6:00, 7:00, 17:00, 18:00",
    ]
    expect numbered_lines(sheet) == "4 5 6 7 17 18 19 20" and sheet.contains("Pointer, 9 mm tall")
  })
}

test "the house next door takes the evening hours, and breaks another" with scenarios {
  with_tool(() => {
    outcome = run_command("{bristol} {usual_plate} --facing 255 --tilt 10 --shade 240-310=25")
    expect numbered_lines(outcome.stdout) == "12 13 14 15 16×2 17"
    expect outcome.stderr == "{shaded}: 18:00, 19:00, 20:00\n{off_plate}: 11:00\n"
  })
}

test "a tree breaks two hours, and leaves the pointer as it was" with scenarios {
  with_tool(() => {
    outcome = run_command(
      "{bristol} {usual_plate} --facing 255 --tilt 10 --shade 215-245=25-40 --min-pointer 70"
    )
    expect outcome.exit_code == 0 and outcome.stderr == "{off_plate}: 11:00\n"
    expect numbered_lines(outcome.stdout) == "12 13 14×2 15×2 16 17 18 19 20"
    expect outcome.stdout.contains("Pointer, 70 mm tall")
  })
}

test "an hour line that's too short to see is a numbered dot" with scenarios {
  with_tool(() => {
    (sheet, said) = saved("--latitude {each("49.1", "49.0759030")} --facing 60")
    expect said == "{off_plate}: 10:00, 11:00\n"
    expect sheet.contains("Pointer, 76 mm tall")
    check_dot_at_four(sheet)
  })
}

test "a dial whose only hour has no length still shows that hour" with scenarios {
  with_tool(() => {
    (sheet, said) = saved("--latitude 49.0759030 --facing 60 --hours 3-4")
    expect said == "{unlit}: 3:00\n"
    expect sheet.contains("Pointer, 714 mm tall")
    check_dot_at_four(sheet)
  })
}

// Her curve is 0.1 mm long, and the lines on this plate are 0.714 mm wide.
test "Ann is a dot on the face, in her colour" with scenarios {
  with_tool(() => {
    (sheet, said) =
      saved("--latitude 51.45 --facing 75 --tilt 45 --shade 115-210=0-50 --mark 02-07=Ann")
    expect said.starts_with("{shaded}: December solstice\n") and sheet.contains(">Ann (7 Feb)<")
    [june, equinoxes, ann] = groups(sheet, "date") else panic("there are three dates")
    expect not june.contains("<circle ") and not equinoxes.contains("<circle ")
    expect ann.count("<") == 1 and ann.ends_with(` r="0.714" fill="#b3263e"/>`)
  })
}

test "the pointer keeps to the sizes that she allows" with scenarios {
  with_tool(() => {
    free = pointer_height(garden) else panic("there's no dial")
    expect pointer_height("{garden} --max-pointer 20") == 20
    expect pointer_height("{garden} --min-pointer 1 --max-pointer 1") == 1
    expect pointer_height("{garden} --max-pointer {free - 1}") == free - 1
    expect pointer_height("{garden} --max-pointer {free + 1}") == free
    expect pointer_height("{garden} --min-pointer {free}") == free
    expect run_command("{garden} --min-pointer {free + 1}").exit_code == 1
  })
}

// The base is clear of every line both above the foot and beside it, where it takes less height.
test "a wide plate on a south wall gets the tallest pointer, and isn't refused it" with scenarios {
  south = "--latitude 51.45 {on_meridian} --facing 180 --width 600 --height 200"
  with_tool(() => {
    expect pointer_height(south) == 62
    expect pointer_height("{south} --min-pointer 62") == 62
    expect run_command("{south} --min-pointer 63").exit_code == 1
  })
}

test "a wall with no clear side for the base gets the tallest pointer" with scenarios {
  west = "--latitude 41.69 {on_meridian} --facing 293 --tilt 4"
  with_tool(() => { expect pointer_height("{west} {usual_plate}") == 73 })
}

test "marks that a hedge hides cost no pointer height" with scenarios {
  level = "{bristol} {usual_plate} --facing 180 --tilt 90"
  with_tool(() => {
    expect pointer_height(level) == 48
    expect pointer_height("{level} --shade 0-360=25") == 83
    expect run_command("{level} --shade 0-360=25 --min-pointer 83").stderr
      == "{shaded}: 4:00, 5:00, 6:00, 18:00, 19:00, 20:00, December solstice\n"
  })
}

test "the base doesn't hide the noon line, or all but a sliver of it" with scenarios {
  (wall, pointer) = each(
    ("--latitude 51.45 --facing 180 --tilt 50 --shade 170-190=50 --min-pointer 47", 47),
    ("--latitude 51.45 --facing 180 --tilt 50 --shade 170-190=49.9", 47),
    ("--latitude 12 --facing 0 --tilt 90 --shade 150-210=90", 47),
  )

  with_tool(() => {
    (sheet, _) = saved(wall)
    expect sheet.contains("Pointer, {pointer} mm tall")

    at = lettering(groups(sheet, "numerals")[0]).find_where(words => words == "12")
    noon = points(groups(sheet, "hour")[at else panic("there's no noon")])
    (foot, left, right) = base_corners(sheet)
    toward_base = (left.mix(right, 0.5) - foot).normalize() else panic("it has some size")
    expect (noon[0].mix(noon[1], 0.5) - foot).dot(toward_base) < 0.01
  })
}

// The taller pointers, of 87 and 603 mm, hide nearly all of 16:00 and all of 28 February.
test "the pointer is shorter if that keeps more than a sliver of each line in view" with scenarios {
  (wall, marks, pointer) = each(
    (
      "--latitude 25 --facing 240 --tilt 10 --eaves 80 --shade 250-330=0-45",
      ["01-14", "03-30"],
      85,
    ),
    (
      "--latitude 1 --facing 335 --tilt 90 --shade 200-240=85 --shade 0-360=79",
      ["02-28", "09-09"],
      583,
    ),
  )

  arguments = "{wall} --mark {marks[0]} --mark {marks[1]} {on_meridian} {usual_plate}"
  with_tool(() => {
    expect pointer_height(arguments) == pointer
    too_tall = run_command("{arguments} --min-pointer {pointer + 1} --out dial.svg")
    expect too_tall.exit_code == 1 and too_tall.stdout == ""
    expect too_tall.stderr.contains("even a pointer of {pointer + 1} mm")
  })
}

test "a side that covers no mark wins, though noon then lies along its wing" with scenarios {
  well = "--latitude 3 --facing 45 --tilt 90 --shade 0-360=79 --shade 113-186=90 --mark 01-12"
  with_tool(() => {
    too_tall = run_command("{well} --min-pointer 614 {on_meridian} {usual_plate} --out dial.svg")
    expect too_tall.exit_code == 1 and too_tall.stdout == "" and read_file("dial.svg") is none
    expect too_tall.stderr.contains("even a pointer of 614 mm")

    (sheet, said) = saved("{well} --min-pointer 613")
    expect said.starts_with(shaded) and said.ends_with("June solstice, December solstice, 12 Jan\n")
    (foot, left, right) = base_corners(sheet)
    expect left.y < foot.y and right.y < foot.y and left.x < foot.x

    [noon] = groups(sheet, "hour") else panic("only noon has any sun")
    expect points(noon).all(end => Segment { start: foot, end: left }.distance_to(end) < 0.002)
  })
}

// A chink lets in about a degree of noon's sun, whose shadow is at the foot. That's a dot with a
// pointer of 47 mm, and a line of 6 mm with the taller one that fewer hours allow.
test "the base stays by an hour's dot within the foot's dot, but not over a line" with scenarios {
  (chink, is_dot) = each(("50.5-90", true), ("51.3-90", true), ("51.3-90 --hours 10-14", false))
  wall = "--latitude 51.45 --facing 180 --tilt 50 --shade 170-190=49.9 --shade 170-190={chink}"
  with_tool(() => {
    (sheet, _) = saved(wall)
    expect groups(sheet, "hour").any(line => line.contains("<circle ")) == is_dot
    (foot, left, right) = base_corners(sheet)
    expect (left.y > foot.y and right.y > foot.y) == is_dot
  })
}

test "noon can be a dot within the foot's dot, with the base below it" with scenarios {
  chink = "--shade 170-190=49.9 --shade 170-190=50.5-90"
  with_tool(() => {
    (sheet, said) = saved("--latitude 51.45 --facing 180 --tilt 50 {chink} --min-pointer 47")
    expect said == "{off_plate}: 6:00, 18:00\n" and sheet.contains("Pointer, 47 mm tall")
    (foot, left, right) = base_corners(sheet)
    expect left.y > foot.y and right.y > foot.y

    noon = groups(sheet, "hour")[5]
    expect numbered_lines(sheet) == "7 8 9 10 11 12 13 14 15 16 17" and noon.starts_with("<circle ")
    expect (measure(noon, "cx") - foot.x).hypot(measure(noon, "cy") - foot.y)
      <= measure(groups(sheet, "base")[0], "r")
  })
}
