// Requests for the other tests, both plain and generated, and the dials that they get.
import time { Hour }
import ./dial { Dial, lay_out }
import ./marks { requested }
import ./model { AnyShade, AnyWall }
import ./plate { Plate }
import ./pointer { Millimetres, Sizes, max_millimetres }
import ./request { Anniversary, Hours, Request }
import ./shade { Patch, Shade }
import ./sun { MonthDay }
import ./wall { Wall }

pub fn dial_for(request: Request) -> Dial? { lay_out(request, try requested(request)) }

// It has the usual plate and --min-angle, and allows any pointer up to `tallest`.
pub fn request_for(wall: Wall, tallest: Millimetres = 1000) -> Request {
  Request {
    wall,
    plate: Plate { width: 400, height: 300 },
    sizes: Sizes { shortest: 1, tallest },
    min_angle: 15.0,
  }
}

pub type Side = Int where 100 <= it <= 1000
pub type Angle = Int where 1 <= it <= 89
pub type Shortest = Int where 1 <= it <= 20
pub type Leeway = Int where 0 <= it <= 300
pub type Zone = Int where -12 <= it <= 14
pub type Dates = List<MonthDay> where it.size <= 2

// It has every option that changes the face.
pub data AnyRequest {
  wall: AnyWall,
  width: Side = 400,
  height: Side = 300,
  min_angle: Angle = 15,
  shortest: Shortest = 5,
  leeway: Leeway? = none,  // how much taller than the shortest the pointer may be
  hours: Hours? = none,
  dates: Dates = [],
  zone: Zone = 0,
}

pub fn AnyRequest.request(self) -> Request {
  tallest = @leeway.map(leeway => @shortest + leeway) else max_millimetres
  Request {
    wall: @wall.wall(),
    plate: Plate { width: @width, height: @height },
    sizes: Sizes { shortest: @shortest, tallest },
    min_angle: F64(@min_angle),
    hours: @hours,
    anniversaries: @dates.map(date => Anniversary { date, name: "" }),
    utc_offset: F64(@zone),
  }
}

pub fn AnyRequest.under(self, shade: AnyShade) -> Request {
  Request { ..@request(), wall: shade.on(@wall.wall()) }
}

pub fn AnyRequest.behind(self, patches: [Patch]) -> Request {
  Request { ..@request(), wall: Wall { ..@wall.wall(), shade: Shade { patches } } }
}

// The sun of a solstice is on the horizon at that hour, at some latitude. This wall is `beyond`
// that latitude by so many degrees, where the sun is just up, and is turned `aside` from facing it.
pub fn facing_sunrise(hour: Int, is_june: Bool, beyond: F64, aside: Int, lean: Int) -> Wall {
  sign = if is_june { 1.0 } else { -1.0 }
  (north, turn) = ((sign * 23.436).to_radians(), (15.0 * F64(hour - 12)).to_radians())
  latitude = (-turn.cos() / north.tan()).atan() + (sign * beyond).to_radians()
  south = latitude.sin() * north.cos() * turn.cos() - latitude.cos() * north.sin()
  bearing = (-north.cos() * turn.sin()).atan2(-south).to_degrees()
  Wall {
    latitude: latitude.to_degrees(),
    facing: (bearing + F64(aside)).floor_mod(360.0),
    tilt: F64(lean),
  }
}

pub type Brevity = Int where 0 <= it <= 30
pub type Askew = Int where -45 <= it <= 45

// A request with an hour that's only sunlit at a solstice, which random walls seldom have. Each
// step of `brevity` halves that hour's line, and from about 17 on it has no length.
pub data BriefHour {
  hour: Hour,
  is_june: Bool,
  brevity: Brevity,
  aside: Askew = 0,
  lean: Askew = 0,
  is_named: Bool = false,
  is_small: Bool = false,
}

pub fn BriefHour.request(self) -> Request {
  (north, turn) = (23.436.to_radians(), (15.0 * F64(@hour - 12)).to_radians())
  above_horizon = 2e-6 + 0.05 * 0.5.powi(@brevity)
  beyond = (above_horizon / north.sin().hypot(north.cos() * turn.cos())).asin().to_degrees()
  wall = facing_sunrise(@hour, @is_june, beyond, @aside, @lean)
  Request {
    ..request_for(wall, if @is_small { 20 } else { max_millimetres }),
    hours: if @is_named { Hours { first: (@hour + 23) % 24, last: @hour } } else { none },
  }
}
