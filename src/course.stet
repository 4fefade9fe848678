// Follows the tip's shadow through a day, or through the year at one hour.
import ./sun { obliquity }
import ./wall { Offset, Shadow, Sun, Wall }

// A way across the sky, along which either the hour or the declination changes.
pub data Course { start: Sun, end: Sun }

// An unbroken stretch of a shadow's track.
pub type Run = List<Shadow>

// That's a step a minute for a whole day.
pub const steps = 1440

// These take the end of a run to within a millisecond of where the shadow is lost.
const halvings = 16
const ticks_per_step = 1 << halvings

// From the December solstice to the June one.
pub fn through_year(hour: F64) -> Course {
  Course { start: Sun { hour, declination: -obliquity }, end: Sun { hour, declination: obliquity } }
}

pub fn through_day(declination: F64, from_hour: Int, to_hour: Int) -> Course {
  Course {
    start: Sun { hour: F64(from_hour), declination },
    end: Sun { hour: F64(to_hour), declination },
  }
}

// The shadow is cast at some moment from one step to another, which needn't be at a whole step.
pub spec fn is_between(course: Course, wall: Wall, shadow: Shadow, first: Int, last: Int) -> Bool {
  any tick in 0..=steps * ticks_per_step {
    first * ticks_per_step <= tick <= last * ticks_per_step
      and course.at_tick(wall, tick) is some(cast)
      and identical(cast, shadow)
  }
}

pub spec fn is_on(course: Course, wall: Wall, shadow: Shadow) -> Bool {
  is_between(course, wall, shadow, 0, steps)
}

pub spec fn is_within(course: Course, wall: Wall, run: [Shadow], first: Int, last: Int) -> Bool {
  every shadow in run { is_between(course, wall, shadow, first, last) }
}

pub spec fn passes_through(runs: [Run], offset: Offset) -> Bool {
  any run in runs {
    any shadow in run { shadow.offset == offset }
  }
}

// The run starts no later than that step, and ends no earlier.
pub spec fn takes_in(course: Course, wall: Wall, run: [Shadow], step: Int) -> Bool {
  run.first() is some(start)
    and is_between(course, wall, start, 0, step)
    and run.last() is some(end)
    and is_between(course, wall, end, step, steps)
}

// Returns the stretches where there's a shadow and it's wanted. A day can have several, as on a
// north wall that's lit at dawn and at dusk. A stretch or a gap that falls between two steps is
// missed.
pub fn Course.follow(self, wall: Wall, is_wanted: fn(Shadow) -> Bool) -> List<Run> {
  claim every run in result {
    run.size > 0 and every shadow in run { is_on(self, wall, shadow) and is_wanted(shadow) }
  }

  // No wanted shadow at a step is left out, and each is between the ends of some run.
  claim every step in 0..=steps {
    if @at_step(wall, step) is some(shadow) and is_wanted(shadow) {
      passes_through(result, shadow.offset)
        and any run in result { takes_in(self, wall, run, step) }
    }
  }

  // There's no run unless some step has a shadow.
  claim result.size == 0 or any step in 0..=steps { @at_step(wall, step) is not none }

  // No run crosses a step that's dark or unwanted.
  claim every step in 0..=steps {
    if not (@at_step(wall, step) is some(shadow) and is_wanted(shadow)) {
      every run in result {
        is_within(self, wall, run, 0, step) or is_within(self, wall, run, step, steps)
      }
    }
  }

  var runs = List<Run>(), run = List<Shadow>()
  for step in 0..steps + 1 {
    invariant every done in runs {
      done.size > 0
        and is_within(self, wall, done, 0, step - 1)
        and every shadow in done { is_wanted(shadow) }
    }

    invariant (runs.size == 0 and run.size == 0)
      or any earlier in 0..step { @at_step(wall, earlier) is not none }
    invariant is_within(self, wall, run, 0, step - 1) and every shadow in run { is_wanted(shadow) }
    invariant if run.last() is some(last) { is_between(self, wall, last, step - 1, step - 1) }
    invariant every earlier in 0..step {
      if @at_step(wall, earlier) is some(shadow) and is_wanted(shadow) {
        passes_through(runs, shadow.offset) or any each in run { each.offset == shadow.offset }
      }
    }

    invariant every earlier in 0..step {
      if @at_step(wall, earlier) is some(shadow) and is_wanted(shadow) {
        (any done in runs { takes_in(self, wall, done, earlier) })
          or takes_in(self, wall, run, earlier)
      }
    }

    invariant every earlier in 0..step {
      if not (@at_step(wall, earlier) is some(shadow) and is_wanted(shadow)) {
        is_within(self, wall, run, earlier, steps) and every done in runs {
          is_within(self, wall, done, 0, earlier) or is_within(self, wall, done, earlier, steps)
        }
      }
    }

    if @at_step(wall, step) is some(shadow) and is_wanted(shadow) {
      if run.is_empty() and step > 0 { run.push(@edge(wall, shadow, step, step - 1, is_wanted)) }
      run.push(shadow)
    } else if run.last() is some(last) {
      run.push(@edge(wall, last, step - 1, step, is_wanted))
      runs.push(replace(edit run, []))
    }
  }

  if not run.is_empty() { runs.push(run) }
  runs
}

// Returns the most that the sun rises over the plate, or none if it never shines on it. It's taken
// at a step, so `follow` can't miss the stretch around it, however short that is.
pub fn Course.best_height(self, wall: Wall) -> F64? {
  // It's the height at some step, and no step has a greater one.
  claim if result is some(best) {
    any step in 0..=steps {
      @at_step(wall, step) is some(shadow) and shadow.above_plate == best
    }
  }

  claim every step in 0..=steps {
    if @at_step(wall, step) is some(shadow) { result is some(best) and shadow.above_plate <= best }
  }

  List
    .filled_by(steps + 1, step => step)
    .filter_map(step => @at_step(wall, step)?.above_plate)
    .max()
}

pub fn Course.at_step(self, wall: Wall, step: Int) -> Shadow? {
  @at_tick(wall, step * ticks_per_step)
}

fn Course.at_tick(self, wall: Wall, tick: Int) -> Shadow? {
  part = F64(tick) / F64(steps * ticks_per_step)
  wall.cast(Sun {
    hour: @start.hour + part * (@end.hour - @start.hour),
    declination: @start.declination + part * (@end.declination - @start.declination),
  })
}

// Returns the last wanted shadow on the way from the step that has `known` to one that has none.
fn Course.edge(
  self,
  wall: Wall,
  known: Shadow,
  known_step: Int,
  lost_step: Int,
  is_wanted: fn(Shadow) -> Bool,
) -> Shadow {
  spec low = min(known_step, lost_step)
  spec high = max(known_step, lost_step)
  proved require 0 <= low and high <= steps
  proved require is_between(self, wall, known, low, high) and is_wanted(known)
  claim is_between(self, wall, result, low, high) and is_wanted(result)

  var last = known, inside = known_step * ticks_per_step, outside = lost_step * ticks_per_step
  for _ in 0..halvings {
    invariant low * ticks_per_step <= inside <= high * ticks_per_step
    invariant low * ticks_per_step <= outside <= high * ticks_per_step

    middle = (inside + outside) / 2
    if @at_tick(wall, middle) is some(shadow) and is_wanted(shadow) {
      last = shadow
      inside = middle
    } else {
      outside = middle
    }
  }

  last
}
