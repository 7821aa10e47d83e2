// How much noise and silence the evidence is allowed.

pub type Percent = Int where 1 <= it <= 100

pub data Tolerances {
  // The standard deviation of a position's error along each axis, in meters.
  gps_error: Int = 10,
  // Two positions that are further apart in time than this have a long gap between them.
  max_gap: Duration = 3m,
  // How far a claim sheet's times may be from the tracker's.
  slack: Duration = 5m,
  // How much of a claim has to be seen plowed for it to be called supported.
  enough: Percent = 80,
}

const errors_in_radius = 5

// A position is taken to be within this many meters of where the truck really was.
pub fn Tolerances.radius(self) -> F64 { F64(errors_in_radius * @gps_error) }

// How many meters a length can be off by, since it's measured between two positions.
pub fn Tolerances.length_error(self) -> Int { 2 * errors_in_radius * @gps_error }

// In meters a second, which is 120 km/h.
const max_speed = 33.4

// The most meters that a truck could seem to travel between two positions.
pub fn Tolerances.reach(self, elapsed: Duration) -> F64 {
  max_speed * elapsed.float_seconds() + F64(@length_error())
}

// No truck could have gone this many meters in the time, even if they're overstated by `leeway`.
pub fn Tolerances.is_jump(self, distance: F64, elapsed: Duration, leeway: F64 = 0.0) -> Bool {
  distance > @reach(elapsed) + leeway
}
