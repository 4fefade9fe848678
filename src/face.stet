// Draws the face of the dial.
import markup
import vectors { vec2 }
import ./dial { DateCurve, Dial, HourLine, Piece, QuarterLine }
import ./gauge { Gauge }
import ./labels { Label }
import ./numerals { Numeral }
import ./plate { Point, Segment }
import ./request { Season }
import ./svg { Block, Font, Pen, ink, stone }

const grey = "#d9d3c5"
const gold = "#d9b86a"

const anniversary_colors: [Str; 6] = [
  "#b3263e", "#1f5fa8", "#2b7a3d", "#7b3fa0", "#0f7f86", "#d1571a",
]

pub fn draw(dial: Dial) -> Block {
  (width, height) = (F64(dial.plate.width), F64(dial.plate.height))
  var parts: List<Html> = [
    svg.rectangle(width, height, stone, Pen { color: ink, width: line_width(dial) / 2.0 }),
  ]
  parts.push(draw_frame(dial))
  parts.push(draw_base(dial))
  parts.push(svg.group("quarters", dial.quarter_lines.map(line => draw_quarter(dial, line))))
  for index, curve in dial.curves {
    parts.push(draw_curve(dial, curve, curve_color(dial, index)))
  }

  for line in dial.hour_lines { parts.push(draw_hour(dial, line)) }

  hours = numerals.number(dial)
  parts.push(svg.group("labels", labels.place(dial, hours).map(label => draw_label(dial, label))))
  parts.push(svg.group("numerals", hours.map(draw_numeral)))
  Block { width, height, drawing: svg.group("face", parts) }
}

pub fn curve_color(dial: Dial, index: Int) -> Str {
  if dial.curves[index].subject is :season(season) { return season_color(season) }
  earlier = dial.curves[..index].count(curve => curve.subject is :anniversary(_))
  anniversary_colors[earlier % anniversary_colors.size]
}

table season_color(season: Season) -> Str {
  :june     => "#a8720f"
  :equinox  => "#6f7040"
  :december => "#587089"
}

fn gauge(dial: Dial) -> Gauge { Gauge(dial.plate, dial.pointer) }

fn line_width(dial: Dial) -> F64 { gauge(dial).line_width }

// It's close enough to the edge to miss the numerals.
fn draw_frame(dial: Dial) -> Html {
  inset = 0.08 * dial.plate.border()
  (right, bottom) = (F64(dial.plate.width) - inset, F64(dial.plate.height) - inset)
  corners = [vec2(inset, inset), vec2(right, inset), vec2(right, bottom), vec2(inset, bottom)]
  svg.polygon(corners, "none", Pen { color: gold, width: 0.04 * dial.plate.border() })
}

fn draw_base(dial: Dial) -> Html {
  corners = dial.base.corners().map(corner => dial.point(corner))
  triangle = svg.polygon(corners, grey, Pen { color: ink, width: line_width(dial) / 3.0 })
  svg.group("base", [triangle, svg.dot(corners[0], gauge(dial).foot_radius())])
}

fn draw_hour(dial: Dial, line: HourLine) -> Html {
  svg.group("hour", line.pieces.map(piece => draw_piece(dial, piece)))
}

fn draw_piece(dial: Dial, piece: Piece) -> Html {
  Segment { start, end } = dial.segment(piece)
  if gauge(dial).is_dot((end - start).length()) {
    draw_dot(dial, start, end, ink)
  } else {
    svg.line([start, end], Pen { color: ink, width: line_width(dial) })
  }
}

// A dot stands for all that's between `start` and `end`, and its centre is its only mark. So if the
// base covers the middle, it goes on the end that's in view.
fn draw_dot(dial: Dial, start: Point, end: Point, color: Str) -> Html {
  middle = start.mix(end, 0.5)
  center = [middle, end, start].first_where(spot => not dial.is_near_base(spot, 0.0)) else middle
  svg.dot(center, gauge(dial).dot_radius(), color)
}

fn draw_quarter(dial: Dial, line: QuarterLine) -> Html {
  weight = if line.minute == 30 { 0.7 } else { 0.3 }
  Segment { start, end } = dial.segment(line.piece)
  svg.line([start, end], Pen { color: gold, width: weight * line_width(dial) })
}

fn draw_numeral(numeral: Numeral) -> Html {
  svg.text("{numeral.number}", numeral.center, Font { size: numeral.size, anchor: :middle })
}

// A curve gets dots only if none of it can be seen as a stroke. That's judged with its runs joined
// at midnight, or one stretch could be taken for two short ones, and get two dots. Strokes need no
// joining, since they meet there anyway.
fn draw_curve(dial: Dial, curve: DateCurve, color: Str) -> Html {
  joined = curve.runs_joined_at_midnight().map(run => dial.track(run))
  shapes = if joined.all(track => gauge(dial).is_dot(length(track))) {
    joined.map(track => draw_dot(dial, track[0], track[track.size - 1], color))
  } else {
    curve.runs.map(run => svg.line(dial.track(run), Pen { color, width: line_width(dial) }))
  }

  svg.group("date", shapes)
}

fn length(track: [Point]) -> F64 {
  var total = 0.0
  for at in 1..track.size { total += (track[at] - track[at - 1]).length() }
  total
}

fn draw_label(dial: Dial, label: Label) -> Html {
  along = label.line.end - label.line.start
  font = Font { size: label.size, color: curve_color(dial, label.curve), anchor: :middle }
  words = svg.text(label.words, label.middle(), font)
  svg.turned(words, along.y.atan2(along.x).to_degrees(), label.middle())
}
