// Finds the hours that are drawn as dots within the larger dot at the pointer's foot. Every side of
// the base meets the foot, so those hours get special treatment when its side is chosen.
import ./gauge { Gauge }
import ./marks { Line, Marks }
import ./plate { Plate }
import ./pointer { Pointer, Sizes, tallest }
import ./request { Request, Subject }
import ./wall { Offset }

// A dot's size depends on the pointer, which can't be sized until the base has a side. So this goes
// by the pointer that the marks alone would allow. A shorter one only makes the dots larger for its
// height.
pub fn dots_at_foot(request: Request, marks: Marks) -> List<Subject> {
  sizes = Sizes { ..request.sizes, shortest: 1 }
  pointer = tallest(marks.kept(), [], request.plate.field(), sizes) else return []
  var dots = List<Subject>()
  for line in marks.lines {
    if line.subject is :hour(_) and is_dot_at_foot(request.plate, pointer, line) {
      dots.push(line.subject)
    }
  }

  dots
}

fn is_dot_at_foot(plate: Plate, pointer: Pointer, line: Line) -> Bool {
  (some(first), some(last)) = (line.marks.first(), line.marks.last()) else return false
  (start, end) = (plate.point(pointer, first), plate.point(pointer, last))
  foot = plate.point(pointer, Offset { x: 0, y: 0 })
  gauge = Gauge(plate, pointer)
  gauge.is_dot((end - start).length())
    and (start.mix(end, 0.5) - foot).length() <= gauge.foot_radius()
}
