// Finds room on the face for the name of each date curve.
import ./dial { Dial }
import ./numerals { Numeral }
import ./plate { Point, Segment }
import ./request { Subject }
import ./svg

// The words run along the middle of `line`, from left to right. `curve` indexes the dial's curves.
pub data Label { curve: Int, words: Text, line: Segment, size: F64 }

// A label is tried at about this many places along each run of its curve, on both sides.
const places_per_run = 32

// In font sizes: half a label's height, and how far its middle is from the curve.
const half_height = 0.5
const lift = 0.75

// A curve that has no room for its name gets just its date. With no room for that, it has no label,
// and is found by its colour in the key.
pub fn place(dial: Dial, numerals: [Numeral]) -> List<Label> {
  size = min(0.3 * dial.plate.border(), 0.15 * F64(dial.pointer.height))
  tracks = dial.curves.map(curve => curve.runs.map(run => dial.track(run)))
  obstacles = tracks.join([]).join([])

  // Her own dates go first, and so get the best places.
  var order = List.filled_by(dial.curves.size, index => index)
  order.sort_by(index => dial.curves[index].subject is :season(_))

  var labels = List<Label>()
  for curve in order {
    for words in wordings(dial, dial.curves[curve].subject) {
      best = tracks[curve]
        .flat_map(track => lines_beside(track, svg.text_width(words, size), size))
        .map(line => Label { curve, words, line, size })
        .filter(label => label.is_clear(dial, numerals, labels))
        .min_by(label => label.awkwardness(dial, obstacles))
      if best is some(label) {
        labels.push(label)
        break
      }
    }
  }

  labels
}

fn wordings(dial: Dial, subject: Subject) -> List<Text> {
  title = subject.title(dial.numbering)
  if subject is :anniversary(anniversary) { return [title, anniversary.date.title()] }
  [title]
}

// Returns lines of the given length that lie along the track, on either side of it.
fn lines_beside(track: [Point], length: F64, size: F64) -> List<Segment> {
  var lines = List<Segment>()
  for first in 0..track.size by track.size.ceil_div(places_per_run) {
    ahead = track[first..]
    last = ahead.find_where(point => (point - ahead[0]).length() >= length) else continue
    along = (ahead[last] - ahead[0]).normalize() else panic("a label has some length")
    for side in [along.perpendicular(), -along.perpendicular()] {
      bulge =
        ahead[..=last].map(point => (point - ahead[0]).dot(side)).max() else panic("it's not empty")
      start = ahead[0] + side.scale(bulge + lift * size)
      end = start + along.scale(length)
      lines.push(
        if along.x >= 0.0 { Segment { start, end } } else { Segment { start: end, end: start } }
      )
    }
  }

  lines
}

// Whether it's inside the frame, and clear of the pointer and all other lettering.
fn Label.is_clear(self, dial: Dial, numerals: [Numeral], others: [Label]) -> Bool {
  room = half_height * @size
  edge = room + dial.plate.border() / 4.0
  is_inside = [@line.start, @line.end].all(end => {
    edge <= end.x <= F64(dial.plate.width) - edge and edge <= end.y <= F64(dial.plate.height) - edge
  })

  is_inside
    and numerals.all(numeral => @line.distance_to(numeral.center) >= room + numeral.radius())
    and @beads().all(bead => {
      not dial.is_near_base(bead, room)
        and others.all(other => other.line.distance_to(bead) >= 2.5 * room)
    })
}

// Lower is better. Lying across a date curve is worst, then an hour line, and after that a label
// is best near the middle of the plate.
fn Label.awkwardness(self, dial: Dial, curve_points: [Point]) -> (Int, Int, F64) {
  room = half_height * @size
  beads = @beads()
  hours_crossed =
    dial.hour_lines.count(line => { beads.any(bead => dial.distance(line, bead) < room) })

  (
    curve_points.count(point => @line.distance_to(point) < room),
    hours_crossed,
    (@middle() - dial.plate.middle()).length(),
  )
}

pub fn Label.middle(self) -> Point { @line.start.mix(@line.end, 0.5) }

// Returns points along the label, which are close enough together to stand for all of it.
fn Label.beads(self) -> List<Point> {
  gaps = ((@line.end - @line.start).length() / (half_height * @size)).ceil().to_int()
    else panic("a label's length is finite")
  List.filled_by(gaps + 1, index => @line.start.mix(@line.end, F64(index) / F64(gaps)))
}
