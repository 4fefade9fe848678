// What stands between the plate and the sky, as seen from its middle. Angles are in degrees.
import ./wall { Bearing }

pub type Height = F64 where 0.0 <= it <= 90.0
pub type Eaves = F64 where 0.0 < it < 90.0, "has to be above 0 and below 90"

// It hides the sky from one bearing clockwise to the other, and between the two heights.
pub data Patch { from: Bearing, to: Bearing, low: Height = 0.0, high: Height }
  where is_arc(from, to), low < high

fn is_arc(from: F64, to: F64) -> Bool { from != to and not (from == 360.0 and to == 0.0) }

Patch is Shown {
  fn text(self) -> Text {
    "{written(@from)}-{written(@to)}={written(@low)}-{written(@high)}"
  }
}

pub Patch is FromText {
  misfit = "has to be FROM-TO=HIGH or FROM-TO=LOW-HIGH, such as 240-310=25, with different bearings from 0 to 360 and rising heights from 0 to 90"

  fn read(text: Str) -> Patch? {
    (bearings, heights) = text.cut('=')
    [from, to] = try angles(bearings) else return none
    (low, high) = match try angles(try heights) {
      [top] => (0.0, top)
      [bottom, top] => (bottom, top)
      else => return none
    }

    if not is_arc(from, to) or low >= high { return none }
    Patch {
      from: try Bearing.of(from),
      to: try Bearing.of(to),
      low: try Height.of(low),
      high: try Height.of(high),
    }
  }
}

// A minus sign, on a zero or in an exponent, would read as a dash.
fn written(angle: F64) -> Text { angle.abs().without_exponent() }

// Reads numbers with a dash between them.
fn angles(text: Str) -> List<F64>? {
  var found = List<F64>()
  for number in text.split('-') { found.push(try number.to_float()) }
  found
}

pub data Shade { patches: List<Patch> = [], eaves: Eaves? = none }

// Where the sun is seen. `ahead` is the height of a level edge that would just touch it, looking
// the way that the wall faces. That's over 90 if the sun is behind you.
pub data Sight { bearing: Bearing, height: F64, ahead: F64 }

// A sun that's exactly on an edge can round to either side, so anything this close is shaded.
const rounding = 1e-8

pub fn Shade.is_empty(self) -> Bool { @patches.is_empty() and @eaves is none }

// Returns a sentence for each patch, and one for the eaves.
pub fn Shade.descriptions(self) -> List<Text> {
  var lines = @patches.map(patch => patch.description())
  if @eaves is some(eaves) {
    lines.push("Eaves overhead, with their edge {written(eaves)}° high")
  }

  lines
}

fn Patch.description(self) -> Text {
  bottom: Text = if @low == 0.0 { "the horizon" } else { "{written(@low)}°" }
  "Shade from bearing {written(@from)}° to {written(@to)}°, from {bottom} up to {written(@high)}°"
}

// The sun is behind something, or within `margin` of its edge.
pub spec fn is_behind(shade: Shade, sun: Sight, margin: F64) -> Bool {
  (shade.eaves is some(eaves) and sun.ahead >= eaves - margin)
    or any patch in shade.patches { is_in(patch, sun, margin) }
}

spec fn is_in(patch: Patch, sun: Sight, margin: F64) -> Bool {
  patch.low - margin <= sun.height <= patch.high + margin
    and (sun.height >= 90.0 - margin
      or is_on_arc(patch, sun.bearing, margin)
      or (sun.bearing <= margin and is_on_arc(patch, 360.0, 0.0))
      or (sun.bearing >= 360.0 - margin and is_on_arc(patch, 0.0, 0.0)))
}

spec fn is_on_arc(patch: Patch, bearing: F64, margin: F64) -> Bool {
  if patch.from < patch.to {
    patch.from - margin <= bearing <= patch.to + margin
  } else {
    not (patch.to + margin < bearing < patch.from - margin)
  }
}

pub fn Shade.hides(self, sun: Sight) -> Bool {
  claim if is_behind(self, sun, 0.0) { result }
  claim if result { is_behind(self, sun, 1e-6) }

  (@eaves is some(eaves) and sun.ahead >= eaves - rounding)
    or @patches.any(patch => patch.hides(sun))
}

fn Patch.hides(self, sun: Sight) -> Bool {
  claim if is_in(self, sun, 0.0) { result }
  claim if result { is_in(self, sun, 1e-6) }

  is_overhead = sun.height >= 90.0 - rounding
  @low - rounding <= sun.height <= @high + rounding and (is_overhead or @spans(sun.bearing))
}

fn Patch.spans(self, bearing: Bearing) -> Bool {
  (is_past_start, is_before_end) = (bearing >= @from - rounding, bearing <= @to + rounding)
  if @from > @to { return is_past_start or is_before_end }

  // North is both 0 and 360.
  is_north = bearing <= rounding or bearing >= 360.0 - rounding
  (is_past_start and is_before_end) or (is_north and (@from == 0.0 or @to == 360.0))
}
