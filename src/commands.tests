// What the tests that run main have in common: parts of command lines, what the program says, and
// ways to run it.
import server/scenarios { CommandResult, read_file, run_command }
import ./drawings { lettering }
import ./request { Anniversary, Request }

// Each place is a latitude, a longitude and a zone.
pub const adelaide = "--latitude -34.93 --longitude 138.6 --utc-offset 9.5"
pub const boston = "--latitude 42.36 --longitude -71.06 --utc-offset -5"
pub const bristol = "--latitude 51.45 --longitude -2.59 --utc-offset 0"
pub const london = "--latitude 51.5 --longitude -0.13 --utc-offset 0"
pub const sydney = "--latitude -33.87 --longitude 151.21 --utc-offset 10"
pub const tromso = "--latitude 69.65 --longitude 18.96 --utc-offset 1"

// This is for a test that gives its own latitude, and doesn't care about the clock.
pub const on_meridian = "--longitude 0 --utc-offset 0"

pub const usual_plate = "--width 400 --height 300"

// These are whole command lines. The first is the wall in SPEC.md.
pub const garden = "{london} {usual_plate} --facing 255 --tilt 10"

pub const under_eaves =
  "{bristol} {usual_plate} --facing 180 --eaves 55 --mark 06-12=Wedding --hours 5-14"

// Each of these remarks goes on to list hours and dates.
pub const shaded = "sundial: left off, since it's always in shade"
pub const unlit = "sundial: left off, since the sun isn't on the plate then"

pub const grazed =
  "sundial: kept, but the sun only grazes the plate then, which takes a short pointer"

pub const off_plate = "sundial: sunlit, but the shadow misses the plate unless --min-angle is lower"

// These are the warnings.
pub const odd_offset =
  "sundial: --utc-offset isn't a whole number of quarter hours: write 5:45 as 5.75"

pub const far_zone = "sundial: --longitude is over 4 hours from --utc-offset: check their signs"
pub const hard_to_read = "sundial: the numerals are under 3 mm, and will be hard to read"

// This is the reason for a refusal.
pub const never_shines = "the sun never shines on this plate at a whole hour that was asked for"

pub fn refused(exit_code: Int, message: Str) -> CommandResult {
  CommandResult { exit_code, stderr: "sundial: {message}\n" }
}

// Returns what's said about a wrong command line.
pub fn complaint(arguments: Str) -> Text {
  outcome = run_command(arguments)
  expect outcome.exit_code == 2 and outcome.stdout == ""
  outcome.stderr.trim_prefix("sundial: ").trim_suffix(" (see --help)\n")
}

// Returns the dial that's saved for the usual plate on the meridian, and the remarks on it.
pub fn saved(arguments: Str) -> (Text, Text) {
  outcome = run_command("{arguments} {on_meridian} {usual_plate} --out dial.svg")
  expect outcome.exit_code == 0 and outcome.stdout == ""
  (read_file("dial.svg") else panic("nothing was saved"), outcome.stderr)
}

// Returns the height that the sheet gives for its pointer.
pub fn pointer_height(arguments: Str) -> Int? {
  heading = try lettering(run_command(arguments).stdout)
    .first_where(words => words.starts_with("Pointer, "))
  heading.trim_prefix("Pointer, ").trim_suffix(" mm tall").to_int()
}

pub fn command_line(request: Request) -> Text {
  Request { wall, plate, sizes, .. } = request
  var line = "--latitude {wall.latitude} --facing {wall.facing} --tilt {wall.tilt}"
  line += " --longitude {request.longitude} --utc-offset {request.utc_offset}"
  line += " --width {plate.width} --height {plate.height} --min-angle {request.min_angle}"
  line += " --min-pointer {sizes.shortest} --max-pointer {sizes.tallest}"
  if request.hours is some(hours) { line += " --hours {hours.first}-{hours.last}" }
  for Anniversary { date, name } in request.anniversaries {
    line += " --mark {date.month}-{date.day}={name}"
  }

  for patch in wall.shade.patches {
    line += " --shade {patch.from}-{patch.to}={patch.low}-{patch.high}"
  }

  if wall.shade.eaves is some(eaves) { line += " --eaves {eaves}" }
  line
}
