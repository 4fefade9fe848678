// Runs main on requests that no dial can meet.
import server/scenarios { CommandResult, read_file, run_command }
import ./commands {
  bristol, garden, grazed, london, never_shines, on_meridian, pointer_height, refused, usual_plate,
}
import ./main { with_tool }

test "an impossible dial is refused, and nothing is saved" with scenarios {
  with_tool(() => {
    expect run_command("{london} --facing 0 --tilt -90 --width 99 --height 99 -o dial.svg")
      == refused(1, never_shines)
    expect run_command("{garden} --min-pointer 200 -o dial.svg") == refused(
      1,
      "even a pointer of 200 mm leaves no room for both the marks and its own base. "
        + "Try a larger plate, fewer marks, a higher --min-angle or a lower --min-pointer",
    )
    expect read_file("dial.svg") is none
  })
}

test "a refusal blames the shade just when it takes the last hour" with scenarios {
  south = "{bristol} {usual_plate} --facing 180 --out dial.svg"
  in_shade = refused(1, "the plate is in shade at every whole hour that was asked for")
  with_tool(() => {
    expect run_command("{south} --shade 0-360=40 --eaves 35") == in_shade
    expect run_command("{south} --shade 0-150=90 --hours 3-9 --mark 06-12=Wedding") == in_shade
    expect run_command("{south} --shade 0-360=90 --hours 22-2") == refused(1, never_shines)
    expect read_file("dial.svg") is none
  })
}

// The marks alone fit with a pointer of 77 mm, but the base's clear side only allows 72 mm.
test "a refusal doesn't blame the marks alone when it's the base that has no room" with scenarios {
  west = "--latitude 51.45 {on_meridian} --facing 270 {usual_plate}"
  with_tool(() => {
    outcome = run_command("{west} --min-pointer 75")
    expect outcome.exit_code == 1 and outcome.stderr.contains("the marks and its own base")
  })
}

test "a refusal advises fewer --hours if she gave them, and only then" with scenarios {
  level = "--latitude 4 --facing 180 --tilt 90"
  no_room = "mm leaves no room for both the marks and its own base. Try a larger plate, fewer marks"
  options = "a higher --min-angle or a lower --min-pointer"
  with_tool(() => {
    expect run_command("{level} --hours 6-18 {on_meridian} {usual_plate} --out dial.svg")
      == CommandResult {
        exit_code: 1,
        stderr: "{grazed}: 6:00, 18:00\nsundial: even a pointer of 5 {no_room}, fewer --hours, {options}\n",
      }

    expect run_command(
      "--latitude 51.45 --facing 270 --min-pointer 75 {on_meridian} {usual_plate} --out dial.svg"
    ) == refused(1, "even a pointer of 75 {no_room}, {options}")
    expect read_file("dial.svg") is none
    expect pointer_height("{level} --hours 7-17 {on_meridian} {usual_plate}") == 42
  })
}

test "a refusal says nothing of the zone" with scenarios {
  place = "--latitude 51.45 --longitude 74 --utc-offset -5.45 {usual_plate}"
  with_tool(() => {
    outcome = run_command("{place} --facing 180 {each("--tilt -90", "--min-pointer 200")}")
    expect outcome.exit_code == 1 and not outcome.stderr.contains("--utc-offset")
  })
}
