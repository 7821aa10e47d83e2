// Places on the earth, and the distances between them.

pub type Latitude = F64 where -90.0 <= it <= 90.0, "must be a latitude, from -90 to 90"
pub type Longitude = F64 where -180.0 <= it <= 180.0, "must be a longitude, from -180 to 180"

// WGS 84 degrees, as a GPS receiver gives them.
pub data Location { lat: F64, lon: F64 }

// Meters from the center of the earth. Over a few kilometers, a straight line between two points is
// as long as the way over the ground, so no map projection has to be chosen.
pub data Point { x: F64, y: F64, z: F64 }

const equator_radius = 6_378_137.0
const eccentricity_squared = 0.00669437999014

pub fn Location.point(self) -> Point {
  lat = @lat.to_radians()
  lon = @lon.to_radians()
  radius = equator_radius / (1.0 - eccentricity_squared * lat.sin().powi(2)).sqrt()
  Point {
    x: radius * lat.cos() * lon.cos(),
    y: radius * lat.cos() * lon.sin(),
    z: radius * (1.0 - eccentricity_squared) * lat.sin(),
  }
}

// The inverse of `Location.point`, for a point on the ground.
pub fn Point.location(self) -> Location {
  from_axis = (@x * @x + @y * @y).sqrt()
  Location {
    lat: @z.atan2((1.0 - eccentricity_squared) * from_axis).to_degrees(),
    lon: @y.atan2(@x).to_degrees(),
  }
}

// The short way around, even if that crosses the 180th meridian.
pub fn Location.degrees_east_to(self, other: Location) -> F64 {
  degrees = other.lon - @lon
  degrees - 360.0 * (degrees / 360.0).round()
}

// The location that is `share` of the way to `other`.
pub fn Location.toward(self, other: Location, share: F64) -> Location {
  Location { lat: @lat + (other.lat - @lat) * share, lon: @lon + @degrees_east_to(other) * share }
}

pub fn Point.toward(self, other: Point, share: F64) -> Point {
  step = other.minus(self)
  Point { x: @x + step.x * share, y: @y + step.y * share, z: @z + step.z * share }
}

pub fn Point.distance(self, other: Point) -> F64 {
  step = other.minus(self)
  step.dot(step).sqrt()
}

// How far along the line from `start` to `end` its nearest point is, from 0 to 1.
pub fn Point.share_along(self, start: Point, end: Point) -> F64 {
  line = end.minus(start)
  if line.dot(line) == 0.0 { return 0.0 }
  (@minus(start).dot(line) / line.dot(line)).clamp(0.0, 1.0)
}

// The way that a straight piece of road runs.
pub type Bearing { step: Point }

pub fn Point.bearing_to(self, other: Point) -> Bearing { Bearing { step: other.minus(self) } }

// Whether the two bearings are more than 45 degrees apart.
pub fn Bearing.makes_corner_with(self, other: Bearing) -> Bool {
  @step.dot(other.step) < (0.5 * @step.dot(@step) * other.step.dot(other.step)).sqrt()
}

fn Point.minus(self, other: Point) -> Point {
  Point { x: @x - other.x, y: @y - other.y, z: @z - other.z }
}

fn Point.dot(self, other: Point) -> F64 { @x * other.x + @y * other.y + @z * other.z }

pub fn rounded(measure: F64) -> Int {
  measure.round().to_int() else panic("a measure of the earth fits an Int")
}

test "a hundredth of a degree at 45 north is as long as the published tables say" {
  here = Location { lat: 45.0, lon: -93.0 }.point()
  expect rounded(here.distance(Location { lat: 45.01, lon: -93.0 }.point())) == 1111
  expect rounded(here.distance(Location { lat: 45.0, lon: -93.01 }.point())) == 788
}

test "the nearest point of a line is never beyond its ends" {
  start = Point { x: 0.0, y: 0.0, z: 0.0 }
  end = Point { x: 8.0, y: 0.0, z: 0.0 }
  expect Point { x: 2.0, y: 5.0, z: 0.0 }.share_along(start, end) == 0.25
  expect Point { x: 9.0, y: 5.0, z: 0.0 }.share_along(start, end) == 1.0
  expect end.share_along(start, start) == 0.0
}
