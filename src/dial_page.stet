// Where a dial's lines and its base are on the page, in millimetres. The layout doesn't use this.
part of dial

import vectors { vec2 }
import ./plate { Point, Segment }

// Points of a curve that are closer than this many pointer heights add nothing to its look.
const curve_spacing = 0.03

pub fn Dial.point(self, offset: Offset) -> Point { @plate.point(@pointer, offset) }

// It runs from the inner end to the outer one.
pub fn Dial.segment(self, piece: Piece) -> Segment {
  Segment { start: @point(piece.inner.offset), end: @point(piece.outer.offset) }
}

// Returns how many millimetres a point is from the line's nearest piece.
pub fn Dial.distance(self, line: HourLine, point: Point) -> F64 {
  line.pieces.map(piece => @segment(piece).distance_to(point)).min()
    else panic("a line has a piece")
}

// Returns a unit vector on the page, which points on past the outer end of a piece of the line.
pub fn Dial.outward(self, line: HourLine, piece: Piece) -> Vec2<F64> {
  Segment { start, end } = @segment(piece)
  (end - start).normalize() else vec2(line.heading.x, -line.heading.y)
}

// Returns the runs as the eye sees them. Under the midnight sun, the day's last run goes on into
// its first, so those two become one.
pub fn DateCurve.runs_joined_at_midnight(self) -> List<Run> {
  if @runs.size < 2 { return @runs }
  (first, last) = (@runs[0], @runs[@runs.size - 1])
  if last.last()?.offset != first.first()?.offset { return @runs }
  @runs[1..@runs.size - 1] + [last + first]
}

// Returns enough of a run's points to draw it smoothly, and both of its ends.
pub fn Dial.track(self, run: Run) -> List<Point> {
  spacing = curve_spacing * F64(@pointer.height)
  var points = List<Point>()
  for index, shadow in run {
    point = @point(shadow.offset)
    is_crowded = points.last() is some(last) and (point - last).length() < spacing
    if not is_crowded or index == run.size - 1 { points.push(point) }
  }

  points
}

// They go round the base clockwise.
pub fn Dial.base_edges(self) -> List<Segment> {
  corners = @base.corners().map(corner => @point(corner))
  [0, 1, 2].map(index => Segment { start: corners[index], end: corners[(index + 1) % 3] })
}

// Whether a point is under the pointer's base, or within about `distance` millimetres of it.
pub fn Dial.is_near_base(self, point: Point, distance: F64) -> Bool {
  @base_edges().all(edge => {
    along = edge.end - edge.start
    along.cross(point - edge.start) > -distance * along.length()
  })
}

// Whether all of the piece is under the pointer's base.
pub fn Dial.is_under_base(self, piece: Piece) -> Bool {
  [piece.inner, piece.outer].all(end => @is_near_base(@point(end.offset), 0.0))
}
