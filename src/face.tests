import ./dial { lay_out }
import ./drawings { attribute, groups, measure, points }
import ./marks { requested }
import ./model { AnyShade, AnyWall }
import ./plate { Plate }
import ./pointer { Sizes }
import ./request { Request }
import ./samples { AnyRequest, BriefHour }
import ./shade { Patch, Shade }
import ./wall { Wall }

// The SVG's numbers are in thousandths of a millimetre.
const rounding = 0.001

fn dial_for(request: Request) -> Dial? { lay_out(request, try requested(request)) }

fn check_hours(dial: Dial) {
  drawing = draw(dial).drawing.xml()
  (lines, lettering) = (groups(drawing, "hour"), groups(drawing, "numerals")[0])
  expect lines.size > 0
  expect lines.size == dial.hour_lines.size and lettering.count("<text ") == lines.size

  for index, line in dial.hour_lines {
    expect lettering.count(">{line.hour}<") == 1
    expect line.pieces.any(piece => not dial.hides(piece))
    shapes = lines[index].split('<').list()
    expect shapes.size == 1 + line.pieces.size
    for at, piece in line.pieces { check_piece(dial, piece, "<{shapes[at + 1]}") }
  }
}

fn check_piece(dial: Dial, piece: Piece, shape: Str) {
  width = line_width(dial)
  (inner, outer) = (dial.point(piece.inner.offset), dial.point(piece.outer.offset))
  if (outer - inner).length() < 2.0 * width {
    expect shape.starts_with("<circle ") and attribute(shape, "fill") == ink
    expect (measure(shape, "r") - width).abs() < rounding
    center = vec2(measure(shape, "cx"), measure(shape, "cy"))
    middle = (inner + outer).scale(0.5)
    is_moved = dial.is_near_base(middle, 0.0) and not dial.hides(piece)
    spots: List<Point> = if is_moved { [inner, outer] } else { [middle] }
    expect spots.any(spot => (center - spot).length() < rounding)
    expect dial.hides(piece) or not dial.is_near_base(center, -rounding)
  } else {
    expect shape.starts_with("<polyline ") and attribute(shape, "stroke") == ink
    expect (measure(shape, "stroke-width") - width).abs() < rounding
    [start, end] = points(shape) else panic("an hour line is straight")
    expect (start - inner).length() < rounding and (end - outer).length() < rounding
  }
}

test "every dial has a numbered hour, and each has a line or a dot that can be seen" (
  drawn: AnyRequest,
) {
  check_hours(dial_for(drawn.request()) else return)
}

test "so it is when an hour is only sunlit at a solstice" (drawn: BriefHour) {
  dial = dial_for(drawn.request()) else panic("there's no dial")
  expect dial.shows(:hour(drawn.hour))
  check_hours(dial)
}

// No side is clear on these walls, and on one the base would cover most of a short line.
test "the base keeps off an hour that's only a dot, unless that's within the foot's dot" {
  (wall, tallest, is_at_foot) = each(
    (Wall { latitude: -32.77, facing: 107.0, tilt: 11.0 }, 3, false),
    (Wall { latitude: -33.62, facing: 117.0, tilt: 1.0 }, 12, true),
  )

  sizes = Sizes { shortest: 1, tallest }
  request = Request { wall, plate: Plate { width: 400, height: 300 }, sizes, min_angle: 15.0 }
  dial = dial_for(request) else panic("there's no dial")
  Segment { start, end } = dial.segment(dial.hour_lines[0].pieces[0])
  expect (end - start).length() < 2.0 * line_width(dial)
  expect dial.is_near_base(start.mix(end, 0.5), 0.0) == is_at_foot
  check_hours(dial)
}

// The rest of noon's line is in view, so the base may cover most of the piece that a chink lets in.
test "a dot isn't centred under the base" {
  (opens, closes) = each((57.7, 58.2), (44.5, 45.2))
  crown = Patch { from: 175.0, to: 185.0, low: 41.0, high: opens }
  shade = Shade { patches: [crown, Patch { ..crown, low: closes, high: 90.0 }] }
  open = AnyRequest { wall: AnyWall { latitude: 43, facing: 179, tilt: 44 } }.request()
  dial = dial_for(Request { ..open, wall: Wall { ..open.wall, shade } }) else panic("it fits")
  expect dial.hour_lines.flat_map(line => line.pieces).any(piece => {
    Segment { start, end } = dial.segment(piece)
    (end - start).length() < 2.0 * line_width(dial)
      and dial.is_near_base(start.mix(end, 0.5), 0.0)
      and not dial.hides(piece)
  })

  check_hours(dial)
}

test "in shade, an hour has one numeral and each of its pieces is drawn" (
  drawn: AnyRequest,
  shade: AnyShade,
) {
  check_hours(dial_for(drawn.under(shade)) else return)
}

test "a chink of sun between two patches is a dot on its hour's line" {
  patch = Patch { from: 175.0, to: 185.0, low: 25.0, high: 35.0 }
  shade = Shade { patches: [patch, Patch { ..patch, low: 35.1, high: 45.0 }] }
  open = AnyRequest { wall: AnyWall { latitude: 50, facing: 180, tilt: 0 } }.request()
  dial = dial_for(Request { ..open, wall: Wall { ..open.wall, shade } }) else panic("it fits")
  check_hours(dial)
  dotted = groups(draw(dial).drawing.xml(), "hour").filter(line => line.contains("<circle "))
  expect dotted.map(line => (line.count("<circle "), line.count("<polyline "))) == [(1, 2)]
}

test "a piece that the base hides is drawn too" {
  crown = Patch { from: 175.0, to: 185.0, low: 41.0, high: 56.0 }
  shade = Shade { patches: [crown, Patch { ..crown, low: 56.2, high: 90.0 }] }
  open = AnyRequest { wall: AnyWall { latitude: 43, facing: 179, tilt: 44 } }.request()
  dial = dial_for(Request { ..open, wall: Wall { ..open.wall, shade } }) else panic("it fits")
  expect dial.hour_lines.any(line => line.pieces.any(piece => dial.hides(piece)))
  check_hours(dial)
}
