// Puts the face and all that goes with it on one sheet, at their true sizes.
import vectors { vec2 }
import ./corrections
import ./cutout
import ./dial { Dial }
import ./face
import ./request { Request }
import ./sunshine
import ./svg { Block, Font, Pen }
import ./wall { Bearing }

// Lettering and gaps are in units, which are millimetres unless the plate is wider than this many.
// The table is as wide.
const units_across = 169.0

pub fn draw(request: Request, dial: Dial) -> Text {
  unit = max(F64(dial.plate.width) / units_across, 1.0)
  gap = 7.0 * unit
  notes = svg.column([instructions(dial, unit), key(dial, unit), site(request, unit)], 0.6 * gap)
  pointer = svg.row([cutout.draw(dial), notes], gap)
  var blocks: List<Block> = [face.draw(dial), clock_table(request, unit)]
  if not request.wall.shade.is_empty() { blocks.push(sun_table(request, unit)) }
  blocks.push(pointer)
  svg.page(svg.column(blocks, gap), gap)
}

fn clock_table(request: Request, unit: F64) -> Block {
  advice = clock_advice(request)
  heading = section("Minutes to add to the dial for clock time", [sentence(advice, unit)], unit)
  svg.column([heading, corrections.draw(request.longitude, request.utc_offset, unit)], 2.0 * unit)
}

fn clock_advice(request: Request) -> Text {
  match request.numbering {
    :sun_time => "This gives standard time, {zone(request.utc_offset)}. "
      + "While the clocks are forward for summer, add that too."
    :summer_time => "This gives summer time, {zone(request.utc_offset + 1.0)}. "
      + "While the clocks are back for winter, take off an hour."
  }
}

fn zone(offset: F64) -> Text {
  sign = if offset < 0.0 { "−" } else { "+" }
  "UTC{sign}{svg.number(offset.abs())}"
}

fn sun_table(request: Request, unit: F64) -> Block {
  meaning = "How long the plate is sunlit on the 15th of each month, if the sky is clear."
  heading = section("Hours of sun", [sentence(meaning, unit)], unit)
  svg.column([heading, sunshine.draw(request.wall, request.utc_offset, unit)], 2.0 * unit)
}

fn instructions(dial: Dial, unit: F64) -> Block {
  steps: List<Text> = [
    "Print at full size: the plate measures {dial.plate.width} × {dial.plate.height} mm.",
    "Cut the pointer out of card, and fold it away from you on each dashed line.",
    "Glue its tabs side by side on the grey triangle, with the upright fold on the dot.",
    "Read the hour and the date where the shadow of the tip falls.",
  ]
  section("Pointer, {dial.pointer.height} mm tall", steps.map(step => sentence(step, unit)), unit)
}

fn key(dial: Dial, unit: F64) -> Block {
  var entries = List<Block>()
  for index, curve in dial.curves {
    pen = Pen { color: face.curve_color(dial, index), width: 0.5 * unit }
    stroke = svg.line([vec2(0.0, 1.5 * unit), vec2(8.0 * unit, 1.5 * unit)], pen)
    swatch = Block { width: 8.0 * unit, height: 3.0 * unit, drawing: stroke }
    title = sentence(curve.subject.title(dial.numbering), unit)
    entries.push(svg.row([swatch, title], 2.0 * unit))
  }

  section("Dates", entries, unit)
}

fn site(request: Request, unit: F64) -> Block {
  wall = request.wall
  place = "{degrees(wall.latitude, "N", "S")}, {degrees(request.longitude, "E", "W")}"
  aspect = "facing {svg.number(wall.facing)}° from true north, leaning {degrees(wall.tilt, "back", "forward")}"
  var lines: List<Text> = ["{place}, {aspect}"]
  if wall.tilt == 90.0 { lines.push(how_to_lay(wall.facing)) }
  lines.append(wall.shade.descriptions())
  section("Wall", lines.map(line => sentence(line, unit)), unit)
}

// The bearing is rounded first, so that one just short of north is written as 0 and not 360.
fn how_to_lay(facing: Bearing) -> Text {
  top = svg.as_written(facing + 180.0).floor_mod(360.0)
  "Lay it level, with its top edge toward {svg.number(top)}° from true north."
}

fn degrees(angle: F64, if_positive: Str, if_negative: Str) -> Text {
  "{svg.number(angle.abs())}° {if angle < 0.0 { if_negative } else { if_positive }}"
}

fn section(heading: Str, lines: List<Block>, unit: F64) -> Block {
  svg.column([svg.caption(heading, Font { size: 4.2 * unit })] + lines, 1.2 * unit)
}

fn sentence(words: Str, unit: F64) -> Block { svg.caption(words, Font { size: 3.0 * unit }) }
