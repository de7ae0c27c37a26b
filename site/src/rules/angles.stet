// Every angle is in degrees. A bearing is measured clockwise from north, so east is 90.

pub fn sin(degrees: F64) -> F64 { degrees.floor_mod(360.0).to_radians().sin() }
pub fn cos(degrees: F64) -> F64 { degrees.floor_mod(360.0).to_radians().cos() }
pub fn tan(degrees: F64) -> F64 { sin(degrees) / cos(degrees) }

// Rounding can leave a sine or a cosine just outside -1 to 1.
pub fn asin(sine: F64) -> F64 { sine.clamp(-1.0, 1.0).asin().to_degrees() }
pub fn acos(cosine: F64) -> F64 { cosine.clamp(-1.0, 1.0).acos().to_degrees() }

pub fn bearing(east: F64, north: F64) -> F64 { east.atan2(north).to_degrees().floor_mod(360.0) }

// The shortest turn between two bearings, from -180 to 180. A turn to the right is positive.
pub fn turn(from: F64, to: F64) -> F64 { (to - from + 180.0).floor_mod(360.0) - 180.0 }

pub fn gap(a: F64, b: F64) -> F64 { turn(a, b).abs() }

expect turn(350.0, 10.0) == 20.0 and turn(10.0, 350.0) == -20.0
expect gap(1.0, 359.0) == 2.0 and gap(90.0, 270.0) == 180.0
expect bearing(1.0, 0.0) == 90.0 and bearing(-1.0, 0.0) == 270.0

// A guide star is both chosen and judged by `gap`, so a slip here would fool that proof.
test "a turn is the short way around, from any bearing" (from: i16, hundredths: i16, laps: i8) {
  (start, swing) = (F64(from) / 10.0, F64(hundredths % 18000) / 100.0)
  end = start + swing + 360.0 * F64(laps)
  expect turn(start, end).is_near(swing, 1e-9) and gap(start, end).is_near(swing.abs(), 1e-9)
}
