// How much noise and silence the evidence is allowed.

pub data Tolerances {
  // The standard deviation of a position's error along each axis, in meters.
  gps_error: Int = 10,
  // Two positions that are further apart in time than this have a long gap between them.
  max_gap: Duration = 3m,
  // How far a claim sheet's times may be from the tracker's.
  slack: Duration = 5m,
}

// A position is taken to be within this many meters of where the truck really was.
pub fn Tolerances.radius(self) -> F64 { 5.0 * F64(@gps_error) }

// In meters a second, which is 120 km/h.
const max_speed = 33.4

// The most meters that a truck could seem to travel between two positions.
pub fn Tolerances.reach(self, elapsed: Duration) -> F64 {
  max_speed * elapsed.float_seconds() + 2.0 * @radius()
}
