// A model for the other tests, which works from the sun to its shadow and back. It uses a
// navigator's formulas, and none of the program's code.
import ./shade { Patch, Shade }
import ./wall { Shadow, Wall }

// Generated floats are seldom everyday ones, so tests draw whole degrees.
pub data AnyWall { latitude: Quarter, facing: Turn, tilt: Quarter }
pub type Quarter = Int where -90 <= it <= 90
pub type Turn = Int where 0 <= it <= 360

pub fn AnyWall.wall(self) -> Wall {
  Wall { latitude: F64(@latitude), facing: F64(@facing), tilt: F64(@tilt) }
}

// A patch runs clockwise for `width` degrees, and up for `depth` or as far as the zenith.
pub data AnyPatch { from: Turn, width: Width, low: Low, depth: Depth }
pub data AnyShade { patches: Patches, eaves: Acute? }
pub type Patches = List<AnyPatch> where it.size <= 4
pub type Width = Int where 1 <= it <= 360
pub type Low = Int where 0 <= it <= 89
pub type Depth = Int where 1 <= it <= 90
pub type Acute = Int where 1 <= it <= 89

pub fn AnyShade.on(self, wall: Wall) -> Wall {
  patches = @patches.map(AnyPatch { from, width, low, depth } => {
    (start, end) = if width == 360 { (0, 360) } else { (from, (from + width - 1) % 360 + 1) }
    Patch { from: F64(start), to: F64(end), low: F64(low), high: F64(min(low + depth, 90)) }
  })

  Wall { ..wall, shade: Shade { patches, eaves: @eaves.map(angle => F64(angle)) } }
}

// The garden wall of SPEC.md, in London.
pub const garden = Wall { latitude: 51.5, facing: 255.0, tilt: 10.0 }

pub data Sighting { altitude: F64, hour: F64, declination: F64 }

// x and y are in pointer heights, to the right of the foot and above it.
pub fn sight(wall: Wall, x: F64, y: F64) -> Sighting {
  // Follow the ray from the shadow to the tip, by how far it climbs and moves away from the wall.
  tilt = wall.tilt.to_radians()
  climb = tilt.sin() - y * tilt.cos()
  away = tilt.cos() + y * tilt.sin()
  altitude = climb.atan2(away.hypot(x))
  azimuth = wall.facing.to_radians() + x.atan2(away)

  latitude = wall.latitude.to_radians()
  polar = latitude.sin() * altitude.sin() + latitude.cos() * altitude.cos() * azimuth.cos()
  west = -altitude.cos() * azimuth.sin()
  south = latitude.cos() * altitude.sin() - latitude.sin() * altitude.cos() * azimuth.cos()
  Sighting {
    altitude: altitude.to_degrees(),
    hour: 12.0 + west.atan2(south).to_degrees() / 15.0,
    declination: polar.atan2(west.hypot(south)).to_degrees(),
  }
}

pub fn sighting(wall: Wall, shadow: Shadow) -> Sighting {
  sight(wall, F64(shadow.offset.x) / 1e6, F64(shadow.offset.y) / 1e6)
}

// x and y are as for `sight`, and `above_plate` is the sine of the sun's angle off the plate.
pub data Spot { x: F64, y: F64, above_plate: F64 }

// Returns none if the sun is below the horizon, behind the wall or shaded, or within a rounding of
// that.
pub fn spot(wall: Wall, hour: F64, declination: F64) -> Spot? {
  (latitude, tilt) = (wall.latitude.to_radians(), wall.tilt.to_radians())
  (north, turn) = (declination.to_radians(), (15.0 * (hour - 12.0)).to_radians())
  rise = latitude.sin() * north.sin() + latitude.cos() * north.cos() * turn.cos()
  south = latitude.sin() * north.cos() * turn.cos() - latitude.cos() * north.sin()
  west = north.cos() * turn.sin()
  aside = (-west).atan2(-south) - wall.facing.to_radians()
  (across, away) = (south.hypot(west) * aside.sin(), south.hypot(west) * aside.cos())
  above_plate = rise * tilt.sin() + away * tilt.cos()
  if min(rise, above_plate) <= 2e-6 { return none }
  if is_shaded(wall, rise.atan2(south.hypot(west)), (-west).atan2(-south)) { return none }

  y = (away * tilt.sin() - rise * tilt.cos()) / above_plate
  Spot { x: across / above_plate, y, above_plate }
}

// The sun's two angles are in radians.
fn is_shaded(wall: Wall, altitude: F64, azimuth: F64) -> Bool {
  // How high the eaves look falls off to either side, and behind they're below the horizon.
  if wall.shade.eaves is some(eaves) {
    edge = (eaves.to_radians().tan() * (azimuth - wall.facing.to_radians()).cos()).atan()
    if altitude >= edge - 1e-10 { return true }
  }

  height = altitude.to_degrees()
  wall.shade.patches.any(patch => {
    width = patch.to - patch.from + if patch.to < patch.from { 360.0 } else { 0.0 }
    past_start = (azimuth.to_degrees() - patch.from + 1e-8).floor_mod(360.0)
    (patch.high == 90.0 and height > 90.0 - 1e-8)
      or (past_start <= width + 2e-8 and patch.low - 1e-8 <= height <= patch.high + 1e-8)
  })
}

// How far apart two hours are on a 24-hour clock face.
pub fn hours_apart(a: F64, b: F64) -> F64 { ((a - b + 12.0).floor_mod(24.0) - 12.0).abs() }
