// Where the tip of a pointer throws its shadow on a wall. Angles are in degrees.
import vectors { Vec2, Vec3, vec2, vec3 }
import ./shade { Shade, Sight, is_behind }

pub type Latitude = F64 where -90.0 <= it <= 90.0, "has to be from -90 to 90"
pub type Bearing = F64 where 0.0 <= it <= 360.0, "has to be from 0 to 360"
pub type Tilt = F64 where -90.0 <= it <= 90.0, "has to be from -90 to 90"

pub data Wall {
  latitude: Latitude,
  facing: Bearing,  // clockwise from true north
  tilt: Tilt,       // 0 is upright, 90 has leaned back until it's level, and below 0 it overhangs
  shade: Shade = Shade {},
}

// A place of the sun in the sky. It's due north or south at hour 12.
pub data Sun { hour: F64, declination: F64 }

// An Offset is measured in millionths of the pointer's height. They're whole numbers so that
// sizing the pointer is exact.
pub const parts_per_height = 1_000_000

pub type Reach = Int where -1_000_000_000_000 <= it <= 1_000_000_000_000

// A place on the plate, to the right of the pointer's foot and above it as you face the plate.
pub data Offset { x: Reach, y: Reach }

// The shadow of the tip. Every line of the dial is drawn through Shadows, and only `Wall.cast`
// makes one. The two heights are the sines of the sun's angles.
pub type Shadow {
  pub readonly offset: Offset,
  pub readonly above_horizon: F64,
  pub readonly above_plate: F64,
}
  claim @above_horizon > 0.0 and @above_plate > 0.0

// A sun that's exactly on the horizon, or in the wall's plane, can round to either side. Anything
// this low counts as dark, which also keeps a shadow within a Reach.
const lowest_sun = 2e-6

spec fn is_dark(wall: Wall, sun: Sun) -> Bool {
  toward_sun = direction(sun, wall.latitude)
  not (toward_sun.z > 2e-6 and toward_sun.dot(wall.axes().2) > 2e-6)
}

// Returns none if the sun is below the horizon, behind the wall or in the shade.
pub fn Wall.cast(self, sun: Sun) -> Shadow? {
  spec seen = @sight(direction(sun, @latitude))
  claim if is_behind(@shade, seen, 0.0) { result is none }

  // No other sun is lost to the shade.
  claim if not is_behind(@shade, seen, 1e-6) { (result is none) == is_dark(self, sun) }

  toward_sun = direction(sun, @latitude)
  (right, up, outward) = @axes()
  above_horizon = toward_sun.z
  above_plate = toward_sun.dot(outward)
  if not (above_horizon > lowest_sun and above_plate > lowest_sun) { return none }
  if not @shade.is_empty() and @shade.hides(@sight(toward_sun)) { return none }

  offset = Offset {
    x: reach(-toward_sun.dot(right) / above_plate),
    y: reach(-toward_sun.dot(up) / above_plate),
  }

  Shadow { offset, above_horizon, above_plate }
}

pub fn Wall.without_shade(self) -> Wall { Wall { ..self, shade: Shade {} } }

// A circle in the sky, of the directions that reach just `level` along a unit vector.
pub type Rim { axis: Vec3<F64>, level: F64 }

// Returns circles that take in every edge between sunlight and dark.
pub fn Wall.rims(self) -> List<Rim> {
  (_, _, outward) = @axes()
  var rims: List<Rim> = [
    Rim { axis: vec3(0.0, 0.0, 1.0), level: lowest_sun },
    Rim { axis: outward, level: lowest_sun },
  ]
  for patch in @shade.patches {
    rims.extend([ring(patch.low), ring(patch.high), upright(patch.from), upright(patch.to)])
  }

  // The eaves' edge is in the plane of a wall that overhangs as far as they do.
  if @shade.eaves is some(eaves) {
    (_, _, axis) = Wall { latitude: @latitude, facing: @facing, tilt: eaves - 90.0 }.axes()
    rims.push(Rim { axis, level: 0.0 })
  }

  rims
}

// It goes all round at one height.
fn ring(height: F64) -> Rim {
  Rim { axis: vec3(0.0, 0.0, 1.0), level: height.to_radians().sin() }
}

// It rises from the horizon at one bearing, and passes overhead.
fn upright(bearing: Bearing) -> Rim {
  Rim { axis: vec3(bearing.to_radians().cos(), -bearing.to_radians().sin(), 0.0), level: 0.0 }
}

// It's 0 on the rim, and changes sign as the sun crosses it.
pub fn Wall.depth_inside(self, rim: Rim, sun: Sun) -> F64 {
  direction(sun, @latitude).dot(rim.axis) - rim.level
}

// Whether the plate is turned toward the north celestial pole, and not the south one.
pub fn Wall.sees_north_pole(self) -> Bool {
  (_, _, outward) = @axes()
  direction(Sun { hour: 12.0, declination: 90.0 }, @latitude).dot(outward) >= 0.0
}

// Returns the way that a sunlit hour's line runs from that pole's shadow, as a unit vector with an
// Offset's axes. The line is where the plate cuts the plane that the sun keeps to at that hour.
pub fn Wall.heading(self, hour: F64) -> Vec2<F64> {
  (right, up, outward) = @axes()
  equator = direction(Sun { hour, declination: 0.0 }, @latitude)
  north_pole = direction(Sun { hour, declination: 90.0 }, @latitude)
  pole = if @sees_north_pole() { north_pole } else { -north_pole }
  along = pole.scale(equator.dot(outward)) - equator.scale(pole.dot(outward))
  vec2(along.dot(right), along.dot(up)).normalize() else panic("the hour has some sun")
}

fn Wall.sight(self, toward_sun: Vec3<F64>) -> Sight {
  Vec3 { x: east, y: north, z: up } = toward_sun
  facing = @facing.to_radians()
  Sight {
    bearing: east.atan2(north).to_degrees().floor_mod(360.0),
    height: up.atan2(east.hypot(north)).to_degrees(),
    ahead: up.atan2(east * facing.sin() + north * facing.cos()).to_degrees(),
  }
}

fn reach(heights: F64) -> Reach {
  parts = (heights * F64(parts_per_height)).round().to_int() else panic("a shadow is finite")
  Reach(parts)
}

// This and the axes are unit vectors, whose x is east, y north and z up.
fn direction(sun: Sun, latitude: Latitude) -> Vec3<F64> {
  hour_angle = (15.0 * (sun.hour - 12.0)).to_radians()
  declination = sun.declination.to_radians()
  north = latitude.to_radians()
  toward_meridian = declination.cos() * hour_angle.cos()
  vec3(
    -declination.cos() * hour_angle.sin(),
    north.cos() * declination.sin() - north.sin() * toward_meridian,
    north.sin() * declination.sin() + north.cos() * toward_meridian,
  )
}

// Returns the directions of the plate's right side, its top and its face.
fn Wall.axes(self) -> (Vec3<F64>, Vec3<F64>, Vec3<F64>) {
  facing = @facing.to_radians()
  tilt = @tilt.to_radians()
  right = vec3(-facing.cos(), facing.sin(), 0.0)
  outward = vec3(facing.sin() * tilt.cos(), facing.cos() * tilt.cos(), tilt.sin())
  (right, outward.cross(right), outward)
}
