// Runs the real main on a simulated machine, and checks how it saves the dial and reads its
// options. The files main_*.tests check the rest, and commands.tests has what they all share.
import server/scenarios { CommandResult, read_file, run_command }
import ./commands {
  bristol, complaint, garden, off_plate, on_meridian, refused, saved, unlit, usual_plate,
}
import ./drawings { lettering_after, numbered_lines }
import ./request { Hours }

pub fn with_tool(scene: fn()) { scenarios.run(main, autostart: false, scene) }

test "the dial is printed or saved" with scenarios {
  with_tool(() => {
    printed = run_command(garden)
    expect printed.exit_code == 0
    expect printed.stdout.starts_with("<svg ") and printed.stdout.ends_with("</svg>\n")
    expect run_command("{garden} --out dial.svg") == CommandResult { stderr: printed.stderr }
    expect read_file("dial.svg") == printed.stdout
  })
}

test "README.md's first example does what it says" with scenarios {
  wall = "{bristol} --facing 255 --tilt 10 {usual_plate}"
  with_tool(() => {
    expect run_command("{wall} --mark '05-02=Ann & Tom' --mark 10-20=Grandpa --out dial.svg")
      == CommandResult { stderr: "{off_plate}: 11:00\n" }
    sheet = read_file("dial.svg") else panic("nothing was saved")
    expect numbered_lines(sheet) == "12 13 14 15 16 17 18 19 20"
    expect sheet.contains("Pointer, 70 mm tall") and lettering_after(sheet, "15th")[6] == "+16"
    expect sheet.contains(`width="433.136mm" height="596.805mm"`)
  })
}

test "a dial that can't be saved is reported" with scenarios {
  with_tool(() => {
    outcome = run_command("{garden} --out missing/dial.svg")
    expect outcome.exit_code == 3
    expect outcome.stderr.ends_with("sundial: \"missing/dial.svg\": no such file or folder\n")
  })
}

test "a missing folder isn't made for --out, and the dial isn't printed instead" with scenarios {
  with_tool(() => {
    expect run_command(
      "--latitude 51.45 --facing 180 {on_meridian} {usual_plate} --out missing/dial.svg"
    ) == refused(3, "\"missing/dial.svg\": no such file or folder")
    expect read_file("missing/dial.svg") is none
  })
}

test "numbers are checked as they come in" with scenarios {
  with_tool(() => {
    expect complaint(garden.replace("51.5", "91")) == "--latitude: has to be from -90 to 90"
    expect complaint(garden.replace("255", "-1")) == "--facing: has to be from 0 to 360"
    expect complaint(garden.replace("255", "nan")).starts_with("--facing")
    expect complaint(garden.replace("400", "0"))
      == "--width: has to be from 1 to 1000000 millimetres"
    expect complaint("{garden} --min-angle 0") == "--min-angle: has to be above 0 and below 90"
    expect complaint("{garden} --max-pointer 4") == "--min-pointer is above --max-pointer"
  })
}

test "a --max-pointer under the usual --min-pointer saves nothing" with scenarios {
  with_tool(() => {
    expect complaint(
      "--latitude 51.45 --facing 180 --max-pointer 4 {on_meridian} {usual_plate} --out dial.svg"
    ) == "--min-pointer is above --max-pointer"
    expect read_file("dial.svg") is none
  })
}

test "a wrong date or wrong hours are refused" with scenarios {
  with_tool(() => {
    expect complaint("{garden} --mark 02-30").ends_with("such as 06-12=Wedding")
    expect complaint("{garden} --hours 9").ends_with("such as 9-17")
  })
}

test "wrong shade is refused, and its option is named" with scenarios {
  with_tool(() => {
    expect complaint("{garden} --shade {each("215-245=40-25", "360-0=5", "9-9=5", "9", "-5-9=5")}")
      .starts_with("--shade has to be FROM-TO=HIGH or FROM-TO=LOW-HIGH")
    expect complaint("{garden} --eaves {each("0", "90", "-5")}")
      == "--eaves: has to be above 0 and below 90"
    expect complaint("{garden} --eaves nan").starts_with("--eaves")
  })
}

test "--summer-time takes no value" with scenarios {
  with_tool(() => {
    expect complaint("{garden} --summer-time=2") == "--summer-time doesn't take a value"
    expect complaint("{garden} --summer-time 2") == "it doesn't take any operands"
  })
}

test "a second --hours is refused, and doesn't drop the first" with scenarios {
  north = "--latitude 51.45 --facing 0 {on_meridian} {usual_plate} --out dial.svg"
  with_tool(() => {
    expect complaint("{north} --hours 4-7 --hours 17-20") == "--hours can only be given once"
    expect read_file("dial.svg") is none
  })
}

data GivenHours { hours: Hours, is_joined: Bool }

fn GivenHours.option(self) -> Text { "--hours{if @is_joined { "=" } else { " " }}{@hours}" }

test "any second --hours is refused, wherever it is and however it's written" (
  first: GivenHours,
  second: GivenHours,
) with scenarios {
  with_tool(() => {
    for arguments in [
      "{first.option()} {garden} {second.option()}",
      "{garden} {first.option()} {first.option()}",
      "{garden} {first.option()} {second.option()} {first.option()}",
      "{garden} --width 500 --hours dawn {second.option()}",
      "{garden} {first.option()} --hours dusk",
    ] {
      expect complaint(arguments) == "--hours can only be given once"
    }
  })
}

test "a name isn't taken for a second --hours, and other options can be given again"
    with scenarios {
  with_tool(() => {
    outcome = run_command("{garden} --hours 13-18 --mark 05-02=--hours=1 --width 500")
    expect outcome.exit_code == 0 and outcome.stdout.contains("measures 500 × 300 mm")
    expect run_command("{garden} --hours 13-18 --out=--hours").exit_code == 0
  })
}

test "29 February is left off a north wall, whose width is the last one given" with scenarios {
  with_tool(() => {
    (sheet, said) =
      saved("--latitude 51.45 --facing 0 --mark 02-29=Leap --width 40 --min-pointer 50")
    expect said.starts_with("{unlit}: Leap (29 Feb)\n") and not sheet.contains("29 Feb")
    expect sheet.contains("measures 400 × 300 mm")
  })
}
