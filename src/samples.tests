// Generated requests for the other tests, with every option that changes the face.
import ./model { AnyWall }
import ./plate { Plate }
import ./pointer { Sizes, max_millimetres }
import ./request { Anniversary, Hours, Request }
import ./sun { MonthDay }

pub type Side = Int where 100 <= it <= 1000
pub type Angle = Int where 1 <= it <= 89
pub type Shortest = Int where 1 <= it <= 20
pub type Leeway = Int where 0 <= it <= 300
pub type Zone = Int where -12 <= it <= 14
pub type Dates = List<MonthDay> where it.size <= 2

pub data AnyRequest {
  wall: AnyWall,
  width: Side = 400,
  height: Side = 300,
  min_angle: Angle = 15,
  shortest: Shortest = 5,
  leeway: Leeway? = none,  // how much taller than the shortest the pointer may be
  hours: Hours? = none,
  dates: Dates = [],
  zone: Zone = 0,
}

pub fn AnyRequest.request(self) -> Request {
  tallest = @leeway.map(leeway => @shortest + leeway) else max_millimetres
  Request {
    wall: @wall.wall(),
    plate: Plate { width: @width, height: @height },
    sizes: Sizes { shortest: @shortest, tallest },
    min_angle: F64(@min_angle),
    hours: @hours,
    anniversaries: @dates.map(date => Anniversary { date, name: "" }),
    utc_offset: F64(@zone),
  }
}
