import ./dial { lay_out }
import ./marks { requested }
import ./model { AnyWall }
import ./plate { Plate }
import ./pointer { Sizes }
import ./request { Request }

type Side = Int where 30 <= it <= 1000
type Angle = Int where 1 <= it <= 89
type Tallest = Int where 1 <= it <= 300

data AnyDial { wall: AnyWall, width: Side, height: Side, min_angle: Angle, tallest: Tallest }

fn AnyDial.dial(self) -> Dial? {
  request = Request {
    wall: @wall.wall(),
    plate: Plate { width: @width, height: @height },
    sizes: Sizes { shortest: 1, tallest: @tallest },
    min_angle: F64(@min_angle),
  }

  lay_out(request, try requested(request))
}

// Two digits of a wide font take 1.28 by 0.76 of its size.
test "numerals are on the plate, clear of each other and the pointer, and next to their lines" (
  drawn: AnyDial,
) {
  dial = drawn.dial() else return
  numerals = number(dial)
  for index, Numeral { hour, center, size } in numerals {
    expect 0.64 * size <= center.x <= F64(drawn.width) - 0.64 * size
    expect 0.38 * size <= center.y <= F64(drawn.height) - 0.38 * size
    for other in numerals[..index] {
      apart = (other.center - center).abs()
      expect apart.x >= 1.28 * size or apart.y >= 0.76 * size
    }

    nearest = dial.hour_lines.min_by(line => {
      min(
        (dial.point(line.inner.offset) - center).length(),
        (dial.point(line.outer.offset) - center).length(),
      )
    })

    expect not dial.is_near_base(center, 0.64 * size)
    expect nearest?.hour == hour
    expect size >= min(F64(min(drawn.width, drawn.height)) / 26.0, F64(dial.pointer.height) / 16.0)
  }
}

test "numerals shrink to stay clear of a tiny pointer" {
  wall = AnyWall { latitude: 31, facing: 8, tilt: 30 }
  dial =
    AnyDial { wall, width: 50, height: 50, min_angle: 3, tallest: 1 }.dial() else panic("it fits")
  expect number(dial).all(numeral => not dial.is_near_base(numeral.center, numeral.radius()))
}

test "a numeral that's moved off the pointer can't be taken for another line's" {
  wall = AnyWall { latitude: 43, facing: 15, tilt: 4 }
  dial =
    AnyDial { wall, width: 44, height: 41, min_angle: 3, tallest: 1 }.dial() else panic("it fits")
  for numeral in number(dial) {
    nearest = dial.hour_lines.min_by(line => dial.segment(line).distance_to(numeral.center))
    expect nearest?.hour == numeral.hour
  }
}
