// Follows the tip's shadow through a day, or through the year at one hour.
import ./sun { obliquity }
import ./wall { Shadow, Sun, Wall }

// A way across the sky, along which either the hour or the declination changes.
pub data Course { start: Sun, end: Sun }

// An unbroken stretch of a shadow's track.
pub type Run = List<Shadow>

// That's a step a minute for a whole day.
const steps = 1440

// These take the end of a run to within a millisecond of where the shadow is lost.
const halvings = 16

// From the December solstice to the June one.
pub fn through_year(hour: F64) -> Course {
  Course { start: Sun { hour, declination: -obliquity }, end: Sun { hour, declination: obliquity } }
}

pub fn through_day(declination: F64, from_hour: Int, to_hour: Int) -> Course {
  Course {
    start: Sun { hour: F64(from_hour), declination },
    end: Sun { hour: F64(to_hour), declination },
  }
}

// Returns the stretches where there's a shadow and it's wanted. A day can have several, as on a
// north wall that's lit at dawn and at dusk. One that falls between two steps is missed.
pub fn Course.follow(self, wall: Wall, is_wanted: fn(Shadow) -> Bool) -> List<Run> {
  var runs = List<Run>(), run = List<Shadow>()
  for step in 0..=steps {
    here = F64(step)
    if @shadow_at(wall, here, is_wanted) is some(shadow) {
      if run.is_empty() and step > 0 { run.push(@edge(wall, shadow, here, here - 1.0, is_wanted)) }
      run.push(shadow)
    } else if run.last() is some(last) {
      run.push(@edge(wall, last, here - 1.0, here, is_wanted))
      runs.push(replace(edit run, []))
    }
  }

  if not run.is_empty() { runs.push(run) }
  runs
}

// Returns the most that the sun rises over the plate, or none if it never shines on it. It's taken
// at a step, so `follow` can't miss the stretch around it, however short that is.
pub fn Course.best_height(self, wall: Wall) -> F64? {
  List
    .filled_by(steps + 1, step => F64(step))
    .filter_map(step => @shadow_at(wall, step, _ => true)?.above_plate)
    .max()
}

fn Course.shadow_at(self, wall: Wall, step: F64, is_wanted: fn(Shadow) -> Bool) -> Shadow? {
  part = step / F64(steps)
  shadow = try wall.cast(Sun {
    hour: @start.hour + part * (@end.hour - @start.hour),
    declination: @start.declination + part * (@end.declination - @start.declination),
  })

  if is_wanted(shadow) { shadow } else { none }
}

// Returns the last wanted shadow on the way from the step that has `known` to one that has none.
fn Course.edge(
  self,
  wall: Wall,
  known: Shadow,
  known_step: F64,
  lost_step: F64,
  is_wanted: fn(Shadow) -> Bool,
) -> Shadow {
  var last = known, inside = known_step, outside = lost_step
  for _ in 0..halvings {
    middle = (inside + outside) / 2.0
    if @shadow_at(wall, middle, is_wanted) is some(shadow) {
      last = shadow
      inside = middle
    } else {
      outside = middle
    }
  }

  last
}
