// Positions on a spherical Earth. They're turned into points in space once, so that comparing two
// of them takes no trigonometry, and the poles and the date line aren't special.
import math { pi }

const earth_radius_km = 6371.0088

pub type Latitude = F64 where -90.0 <= it <= 90.0, "must be from -90 to 90"
pub type Longitude = F64 where -180.0 <= it <= 180.0, "must be from -180 to 180"

// In kilometers from the center of the Earth.
pub data Point { x: F64, y: F64, z: F64 }

pub inline fn Point.at(latitude: Latitude, longitude: Longitude) -> Point {
  north = latitude.to_radians()
  east = longitude.to_radians()
  Point {
    x: earth_radius_km * north.cos() * east.cos(),
    y: earth_radius_km * north.cos() * east.sin(),
    z: earth_radius_km * north.sin(),
  }
}

pub spec fn Point.is_real(self) -> Bool { not (@x.is_nan() or @y.is_nan() or @z.is_nan()) }

// The square of the chord, which is the straight line through the ground between two points.
pub inline fn Point.chord_squared(self, other: Point) -> F64 {
  (x, y, z) = (@x - other.x, @y - other.y, @z - other.z)
  x * x + y * y + z * z
}

// The chord between two points that are `km` apart over the surface. Beyond half of the way around
// the Earth there are no such points, and every chord is shorter than the result.
pub fn chord_for(km: F64) -> F64 {
  if km > pi * earth_radius_km { return 2.0 * km / pi }
  2.0 * earth_radius_km * (km / (2.0 * earth_radius_km)).sin()
}
