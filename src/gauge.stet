// How wide the face's hour lines and date curves are, and how large its dots are, in millimetres.
import ./plate { Plate }
import ./pointer { Pointer }

pub data Gauge { line_width: F64 }

pub fn Gauge.new(plate: Plate, pointer: Pointer) -> Gauge {
  Gauge { line_width: min(plate.border() / 30.0, F64(pointer.height) / 50.0) }
}

// Whether a stretch of a line or a curve is too short to see as a stroke.
pub fn Gauge.is_dot(self, length: F64) -> Bool { length < 2.0 * @line_width }

// Returns the radius of an hour's or a date's dot.
pub fn Gauge.dot_radius(self) -> F64 { @line_width }

// Returns the radius of the dot at the pointer's foot.
pub fn Gauge.foot_radius(self) -> F64 { 1.5 * @line_width }
