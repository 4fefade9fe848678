import ./model { AnyShade, AnyWall }
import ./plate { Plate }
import ./request { Request }
import ./samples { Angle, AnyRequest, BriefHour, dial_for, request_for }
import ./shade { Patch, Shade }
import ./wall { Wall }

// Numerals are tried on smaller plates than the other tests use.
type SideFrom30 = Int where 30 <= it <= 1000
type Tallest = Int where 1 <= it <= 300

data AnyDial {
  wall: AnyWall,
  width: SideFrom30,
  height: SideFrom30,
  min_angle: Angle,
  tallest: Tallest,
}

fn AnyDial.dial(self) -> Dial? {
  dial_for(Request {
    ..request_for(@wall.wall(), @tallest),
    plate: Plate { width: @width, height: @height },
    min_angle: F64(@min_angle),
  })
}

// Two digits of a wide font take 1.28 by 0.76 of its size.
fn check_numerals(dial: Dial) {
  Plate { width, height } = dial.plate
  numerals = number(dial)
  for index, Numeral { hour, center, size, .. } in numerals {
    expect 0.64 * size <= center.x <= F64(width) - 0.64 * size
    expect 0.38 * size <= center.y <= F64(height) - 0.38 * size
    for other in numerals[..index] {
      apart = (other.center - center).abs()
      expect apart.x >= 1.28 * size or apart.y >= 0.76 * size
    }

    pieces =
      dial.hour_lines.flat_map(line => line.pieces.map(piece => (line.hour, dial.segment(piece))))
    (nearest_hour, nearest) = pieces.min_by(((_, piece)) => {
      min((piece.start - center).length(), (piece.end - center).length())
    }) else panic("there's an hour")

    expect not dial.is_near_base(center, 0.64 * size)
    expect nearest_hour == hour
    expect not dial.is_near_base(nearest.start, 0.0) or not dial.is_near_base(nearest.end, 0.0)
    expect size >= min(F64(min(width, height)) / 26.0, F64(dial.pointer.height) / 16.0)
  }
}

test "numerals are on the plate, clear of each other and the pointer, and next to their lines" (
  drawn: AnyDial,
) {
  check_numerals(drawn.dial() else return)
}

test "numerals are well placed when she names hours and dates" (drawn: AnyRequest) {
  check_numerals(dial_for(drawn.request()) else return)
}

test "numerals are well placed in shade" (drawn: AnyRequest, shade: AnyShade) {
  check_numerals(dial_for(drawn.under(shade)) else return)
}

test "numerals are well placed when a line has little or no length" (drawn: BriefHour) {
  check_numerals(dial_for(drawn.request()) else panic("it fits"))
}

test "numerals shrink to stay clear of a tiny pointer" {
  wall = AnyWall { latitude: 31, facing: 8, tilt: 30 }
  dial =
    AnyDial { wall, width: 50, height: 50, min_angle: 3, tallest: 1 }.dial() else panic("it fits")
  expect number(dial).all(numeral => not dial.is_near_base(numeral.center, numeral.radius()))
}

test "a numeral that's moved off the pointer can't be taken for another line's" {
  wall = AnyWall { latitude: 43, facing: 15, tilt: 4 }
  dial =
    AnyDial { wall, width: 44, height: 41, min_angle: 3, tallest: 1 }.dial() else panic("it fits")
  for numeral in number(dial) {
    nearest = dial.hour_lines.min_by(line => dial.distance(line, numeral.center))
    expect nearest?.hour == numeral.hour
  }
}

// Each wall faces the sun as it rises or sets at a solstice, just before or after a whole hour.
// That hour has a very short line, which is right by the foot.
test "a short line by the foot has its numeral clear of the base" {
  wall = each(
    Wall { latitude: 31.0, facing: 54.0, tilt: 5.0 },
    Wall { latitude: -31.95, facing: 235.0, tilt: 7.0 },
    Wall { latitude: 31.4, facing: 308.0, tilt: 10.0 },
    Wall { latitude: -63.49, facing: 166.0, tilt: 13.0 },
    Wall { latitude: -51.76, facing: 245.0, tilt: 8.0 },
  )

  check_numerals(dial_for(request_for(wall, each(1, 1000))) else panic("it fits"))
}

// The summer's noon sun is only seen through a chink, whose shadow is right by the foot.
test "a numeral isn't put by a piece that the base covers" {
  crown = Patch { from: 175.0, to: 185.0, low: 41.0, high: 56.0 }
  shade = Shade { patches: [crown, Patch { ..crown, low: 57.0, high: 90.0 }] }
  wall = Wall { latitude: 43.0, facing: 179.0, tilt: 44.0, shade }
  check_numerals(dial_for(request_for(wall)) else panic("it fits"))
}
