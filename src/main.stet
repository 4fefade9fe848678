// Reads the command line, and prints or saves the sundial as an SVG.
import cli
import io
import system
import time { Hour }
import ./dial { lay_out }
import ./marks { requested }
import ./numbering { Numbering }
import ./numerals
import ./plate { Plate }
import ./pointer { Millimetres, Sizes, max_millimetres }
import ./remarks
import ./request { Anniversary, Hours, MinAngle, Request, asks_for, spans }
import ./shade { Eaves, Patch, Shade }
import ./sheet
import ./sun { Longitude, UtcOffset }
import ./wall { Bearing, Latitude, Tilt, Wall }

// Lays out a sundial for any wall, as an SVG. Angles are in degrees, and sizes in millimetres.
data Options {
  latitude: Latitude,  // north is positive
  longitude: Longitude,  // east is positive
  utc_offset: UtcOffset,  // how far standard time is ahead of UTC, such as -5 or 5.5
  summer_time: Bool,  // number each hour line one hour ahead, all year round
  facing: Bearing,  // where the wall looks, from true north: 90 is east, 180 south, 270 west
  tilt: Tilt = 0.0,  // how far it leans back: 90 is level, and below 0 it overhangs
  patches: List<Patch>,  // hide the sky between two bearings, as in 240-310=25 or 215-245=25-40
  eaves: Eaves?,  // the height of a level edge overhead, looking along --facing
  width: Millimetres,  // of the plate
  height: Millimetres,  // of the plate
  anniversaries: List<Anniversary>,  // draw the curve of an anniversary, such as 06-12=Wedding
  hours: Hours?,  // draw just these hours, such as 9-17, and keep each that's ever sunlit
  min_angle: MinAngle = 15.0,  // marks have to fit while the sun is this far off the plate
  min_pointer: Millimetres = 5,  // the shortest pointer allowed
  max_pointer: Millimetres?,  // the tallest pointer allowed
  out: cli.File?,  // save the SVG here, and don't print it
} where min_pointer <= (max_pointer else max_millimetres), "--min-pointer is above --max-pointer"

Options is cli.Cli {
  latitude as "--latitude DEGREES",
  longitude as "--longitude DEGREES",
  utc_offset as "--utc-offset HOURS",
  summer_time as "--summer-time",
  facing as "--facing DEGREES",
  tilt as "--tilt DEGREES",
  patches as "--shade FROM-TO=[LOW-]HIGH",
  eaves as "--eaves DEGREES",
  width as "--width MM",
  height as "--height MM",
  anniversaries as "--mark MM-DD=NAME",
  hours as "--hours FIRST-LAST",
  min_angle as "--min-angle DEGREES",
  min_pointer as "--min-pointer MM",
  max_pointer as "--max-pointer MM",
  out as "-o --out FILE"
}

fn Options.request(self) -> Request {
  shade = Shade { patches: @patches, eaves: @eaves }
  numbering: Numbering = if @summer_time { :summer_time } else { :sun_time }
  Request {
    wall: Wall { latitude: @latitude, facing: @facing, tilt: @tilt, shade },
    plate: Plate { width: @width, height: @height },
    sizes: Sizes { shortest: @min_pointer, tallest: @max_pointer else max_millimetres },
    min_angle: @min_angle,
    numbering,
    hours: @hours?.in_sun_time(numbering),
    anniversaries: @anniversaries,
    longitude: @longitude,
    utc_offset: @utc_offset,
  }
}

// `cli.read` would keep just the last, and it can only refuse repeats of all options or of none. A
// value that looks like an option has to be joined to its own, so it can't be counted here.
fn has_second_hours() -> Bool {
  Env.args().count(argument => argument == "--hours" or argument.starts_with("--hours=")) > 1
}

fn say(message: Str) { Log.line("sundial: {system.unquoted_line(message)}") }

fn give_up(exit_code: u8, message: Str) -> u8 {
  say(message)
  exit_code
}

fn main() -> u8 {
  // The dial that's drawn is for her plate, and has a pointer of a size that she allowed.
  claim before sheet.draw(_, drawn) {
    any cli.read<Options>(_, _, _, _, _) returned given {
      drawn.plate == Plate { width: given.width, height: given.height }
        and given.min_pointer <= drawn.pointer.height
        and if given.max_pointer is some(most) { drawn.pointer.height <= most }
    }
  }

  // It's laid out for the shade that she gave.
  claim before lay_out(asked, _) {
    any cli.read<Options>(_, _, _, _, _) returned given {
      identical(asked.wall.shade, Shade { patches: given.patches, eaves: given.eaves })
    }
  }

  // It's numbered for summer time just if she said so.
  claim before sheet.draw(_, drawn) {
    any cli.read<Options>(_, _, _, _, _) returned given {
      (drawn.numbering is :summer_time) == given.summer_time
    }
  }

  // It's laid out for just the hours whose numbers are in her --hours.
  claim before lay_out(asked, _) {
    any cli.read<Options>(_, _, _, _, _) returned given {
      every hour: Hour {
        asks_for(asked, :hour(hour))
          == spans(given.hours, (hour + if given.summer_time { 1 } else { 0 }) % 24)
      }
    }
  }

  if has_second_hours() {
    return cli.report(cli.invalid("sundial", "--hours can only be given once"))
  }

  options = cli.read<Options>("sundial") catch e { return cli.report(e) }
  request = options.request()
  marks = requested(request) else return give_up(1, remarks.no_sun(request))
  for remark in remarks.on_marks(request, marks) { say(remark) }
  dial = lay_out(request, marks) else return give_up(1, remarks.no_room(request))
  for remark in remarks.on_dial(request, marks, dial) { say(remark) }
  for remark in remarks.on_zone(request.longitude, request.utc_offset) { say(remark) }
  for remark in remarks.on_numerals(numerals.number(dial)) { say(remark) }

  picture = sheet.draw(request, dial)
  io.save_or_print(options.out?.path(), add => add(picture)) catch e { return give_up(3, "{e}") }

  0
}
