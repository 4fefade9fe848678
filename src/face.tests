import ./drawings { attribute, groups, measure, points }
import ./model { AnyShade, AnyWall }
import ./request { Request }
import ./samples { AnyRequest, BriefHour, dial_for, request_for }
import ./shade { Patch }
import ./sun { MonthDay }
import ./wall { Wall }

// The SVG's numbers are in thousandths of a millimetre.
const rounding = 0.001

fn check_hours(dial: Dial) {
  drawing = draw(dial).drawing.xml()
  (lines, lettering) = (groups(drawing, "hour"), groups(drawing, "numerals")[0])
  expect lines.size > 0
  expect lines.size == dial.hour_lines.size and lettering.count("<text ") == lines.size

  for index, line in dial.hour_lines {
    expect lettering.count(">{line.hour}<") == 1
    expect line.pieces.any(piece => not dial.is_under_base(piece))
    shapes = lines[index].split('<').list()
    expect shapes.size == 1 + line.pieces.size
    for at, piece in line.pieces { check_piece(dial, piece, "<{shapes[at + 1]}") }
  }
}

fn check_piece(dial: Dial, piece: Piece, shape: Str) {
  width = line_width(dial)
  (inner, outer) = (dial.point(piece.inner.offset), dial.point(piece.outer.offset))
  if (outer - inner).length() < 2.0 * width {
    check_dot(dial, piece, shape, ink)
  } else {
    expect shape.starts_with("<polyline ") and attribute(shape, "stroke") == ink
    expect (measure(shape, "stroke-width") - width).abs() < rounding
    [start, end] = points(shape) else panic("an hour line is straight")
    expect (start - inner).length() < rounding and (end - outer).length() < rounding
  }
}

fn check_dot(dial: Dial, piece: Piece, shape: Str, color: Str) {
  expect shape.starts_with("<circle ") and attribute(shape, "fill") == color
  expect (measure(shape, "r") - line_width(dial)).abs() < rounding

  (inner, outer) = (dial.point(piece.inner.offset), dial.point(piece.outer.offset))
  center = vec2(measure(shape, "cx"), measure(shape, "cy"))
  middle = (inner + outer).scale(0.5)
  is_moved = dial.is_near_base(middle, 0.0) and not dial.is_under_base(piece)
  spots: List<Point> = if is_moved { [inner, outer] } else { [middle] }
  expect spots.any(spot => (center - spot).length() < rounding)
  expect dial.is_under_base(piece) or not dial.is_near_base(center, -rounding)
}

test "every dial has a numbered hour, and each has a line or a dot that can be seen" (
  drawn: AnyRequest,
) {
  check_hours(dial_for(drawn.request()) else return)
}

test "an hour that's only sunlit at a solstice has a numeral, and a line or a dot" (
  drawn: BriefHour,
) {
  dial = dial_for(drawn.request()) else panic("there's no dial")
  expect dial.shows(:hour(drawn.hour))
  check_hours(dial)
}

// No side is clear on these walls, and on one the base would cover most of a short line.
test "the base keeps off an hour that's only a dot, unless that's within the foot's dot" {
  (wall, tallest, is_at_foot) = each(
    (Wall { latitude: -32.77, facing: 107.0, tilt: 11.0 }, 3, false),
    (Wall { latitude: -33.62, facing: 117.0, tilt: 1.0 }, 12, true),
  )

  dial = dial_for(request_for(wall, tallest)) else panic("there's no dial")
  Segment { start, end } = dial.segment(dial.hour_lines[0].pieces[0])
  expect (end - start).length() < 2.0 * line_width(dial)
  expect dial.is_near_base(start.mix(end, 0.5), 0.0) == is_at_foot
  check_hours(dial)
}

// The summer's noon sun faces this wall, so its shadow is right by the foot.
const facing_noon = AnyWall { latitude: 43, facing: 179, tilt: 44 }

// Returns the dial for a wall whose noon sun is shaded from `low` to `high`, but for a chink
// between the heights `opens` and `closes`.
fn dial_with_chink(wall: AnyWall, low: F64, opens: F64, closes: F64, high: F64) -> Dial {
  below = Patch { from: 175.0, to: 185.0, low, high: opens }
  above = Patch { ..below, low: closes, high }
  dial_for(AnyRequest { wall }.behind([below, above])) else panic("it fits")
}

// The rest of noon's line is in view, so the base may cover most of the piece that a chink lets in.
test "a dot isn't centred under the base" {
  (opens, closes) = each((57.7, 58.2), (44.5, 45.2))
  dial = dial_with_chink(facing_noon, low: 41.0, opens: opens, closes: closes, high: 90.0)
  expect dial.hour_lines.flat_map(line => line.pieces).any(piece => {
    Segment { start, end } = dial.segment(piece)
    (end - start).length() < 2.0 * line_width(dial)
      and dial.is_near_base(start.mix(end, 0.5), 0.0)
      and not dial.is_under_base(piece)
  })

  check_hours(dial)
}

test "in shade, an hour has one numeral and each of its pieces is drawn" (
  drawn: AnyRequest,
  shade: AnyShade,
) {
  check_hours(dial_for(drawn.under(shade)) else return)
}

test "a chink of sun between two patches is a dot on its hour's line" {
  wall = AnyWall { latitude: 50, facing: 180, tilt: 0 }
  dial = dial_with_chink(wall, low: 25.0, opens: 35.0, closes: 35.1, high: 45.0)
  check_hours(dial)
  dotted = groups(draw(dial).drawing.xml(), "hour").filter(line => line.contains("<circle "))
  expect dotted.map(line => (line.count("<circle "), line.count("<polyline "))) == [(1, 2)]
}

test "a piece that the base covers is drawn too" {
  dial = dial_with_chink(facing_noon, low: 41.0, opens: 56.0, closes: 56.2, high: 90.0)
  expect dial.hour_lines.any(line => line.pieces.any(piece => dial.is_under_base(piece)))
  check_hours(dial)
}

// Each date is either all dots, or all strokes with a stretch that's as long as a dot is wide.
fn check_dates(dial: Dial) {
  for index, group in groups(draw(dial).drawing.xml(), "date") {
    shapes = group.split('<').list()[1..].map(shape => "<{shape}")
    runs = dial.curves[index].runs
    ends = runs.map(run => Piece { inner: run[0], outer: run[run.size - 1] })

    // The day starts and ends at midnight, which isn't a gap.
    (first, last) = (ends[0], ends[ends.size - 1])
    is_lit_at_midnight =
      (dial.point(first.inner.offset) - dial.point(last.outer.offset)).length() < rounding
    pieces = if ends.size > 1 and is_lit_at_midnight {
      ends[1..ends.size - 1] + [Piece { inner: last.inner, outer: first.outer }]
    } else {
      ends
    }

    // A long curve can end where it starts, so its middle is looked at too.
    spans = pieces + runs.map(run => Piece { inner: run[0], outer: run[run.size / 2] })
    reaches = spans.map(span => (dial.segment(span).end - dial.segment(span).start).length())
    if reaches.all(reach => reach < 2.0 * line_width(dial)) {
      expect shapes.size == pieces.size
      for at, piece in pieces { check_dot(dial, piece, shapes[at], curve_color(dial, index)) }
    } else {
      expect shapes.size == runs.size and shapes.all(shape => shape.starts_with("<polyline "))
    }
  }
}

test "every date has a curve or dots that can be seen" (drawn: AnyRequest, shade: AnyShade?) {
  request = if shade is some(given) { drawn.under(given) } else { drawn.request() }
  check_dates(dial_for(request) else return)
}

test "a solstice with only a moment of sun has a curve or dots that can be seen" (
  drawn: BriefHour,
) {
  check_dates(dial_for(drawn.request()) else panic("there's no dial"))
}

// Returns a level plate near the pole, in a ring of shade. It has a slit that's `width` degrees
// wide due north or south, for midnight or noon, and may have another to the east.
fn behind_slits(is_north: Bool, width: F64, eastern: F64?) -> Request {
  (left, right) = if is_north {
    (360.0 - width / 2.0, width / 2.0)
  } else {
    (180.0 - width / 2.0, 180.0 + width / 2.0)
  }

  spans: List<(F64, F64)> = match eastern {
    some(gap) => [(right, 100.0), (100.0 + gap, left)]
    none => [(right, left)]
  }

  patches = spans.map(((from, to)) => Patch { from, to, high: 90.0 })
  AnyRequest {
    wall: AnyWall { latitude: 85, facing: 180, tilt: 90 },
    dates: [MonthDay { month: 5, day: 20 }],
  }.behind(patches)
}

type Slit = Int where 1 <= it <= 30

test "a date whose sun only comes through slits has a curve or dots that can be seen" (
  is_north: Bool,
  width: Slit,
  eastern: Slit?,
) {
  request = behind_slits(is_north, F64(width) / 50.0, eastern.map(gap => F64(gap) / 50.0))
  check_dates(dial_for(request) else panic("there's no dial"))
}

fn dots_and_strokes(request: Request) -> (Int, Int) {
  dial = dial_for(request) else panic("there's no dial")
  check_dates(dial)
  june = groups(draw(dial).drawing.xml(), "date")[0]
  (june.count("<circle "), june.count("<polyline "))
}

test "a curve gets dots only if all of its pieces are short" {
  expect dots_and_strokes(behind_slits(false, 0.1, 0.3)) == (2, 0)
  expect dots_and_strokes(behind_slits(false, 0.1, 5.0)) == (0, 2)
}

// Each half of the wider one would be short enough for a dot.
test "a piece that runs through midnight is one piece" {
  expect dots_and_strokes(behind_slits(true, 0.1, none)) == (1, 0)
  expect dots_and_strokes(behind_slits(true, 0.6, none)) == (0, 2)
}

test "a curve that goes all round isn't short, though it ends where it starts" {
  expect dots_and_strokes(
    AnyRequest { wall: AnyWall { latitude: 90, facing: 0, tilt: 90 } }.request()
  ) == (0, 1)
}
