// Puts the face and all that goes with it on one sheet, at their true sizes.
import ./cutout
import ./dial { Dial }
import ./face
import ./svg { Block, Font }

// Lettering and gaps are in units, which are millimetres unless the plate is wider than this many.
const units_across = 170.0

pub fn draw(dial: Dial) -> Text {
  unit = max(F64(dial.plate.width) / units_across, 1.0)
  gap = 7.0 * unit
  pointer = svg.row([cutout.draw(dial), instructions(dial, unit)], gap)
  svg.page(svg.column([face.draw(dial), pointer], gap), gap)
}

fn instructions(dial: Dial, unit: F64) -> Block {
  paragraph(
    "Pointer, {dial.pointer.height} mm tall",
    [
      "Print at full size: the plate measures {dial.plate.width} × {dial.plate.height} mm.",
      "Cut the pointer out of card, and fold it away from you on each dashed line.",
      "Bring the two tabs together, and glue them to the grey triangle, fold on the dot.",
      "Read the hour and the date where the shadow of the tip falls.",
    ],
    unit,
  )
}

fn paragraph(heading: Str, lines: [Text], unit: F64) -> Block {
  body = lines.map(line => svg.caption(line, Font { size: 3.0 * unit }))
  svg.column([svg.caption(heading, Font { size: 4.2 * unit })] + body, 1.2 * unit)
}
