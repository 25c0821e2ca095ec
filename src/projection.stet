// Fits a region into a rectangle of pixels, with north up and the same scale in both directions.
import ./globe { Latitude, Longitude }

const km_per_degree = 111.195

// A region of one point is shown as about a kilometer across.
const smallest_span = 0.01

pub data Pixel { x: F64, y: F64 }

// `latitude` and `longitude` are drawn at `center`.
pub type Projection {
  latitude: F64,
  longitude: F64,
  center: Pixel,
  pub readonly pixels_per_km: F64,
}

pub fn Projection.fit(
  positions: [(Latitude, Longitude)],
  center: Pixel,
  width: F64,
  height: F64,
) -> Projection {
  (first_latitude, meridian) = positions.first() else (0.0, 0.0)
  var south: F64 = first_latitude, north = south, west = 0.0, east = 0.0
  for (latitude, longitude) in positions {
    offset = degrees_east(meridian, longitude)
    (south, north) = (min(south, latitude), max(north, latitude))
    (west, east) = (min(west, offset), max(east, offset))
  }

  latitude = (south + north) / 2.0
  across = max((east - west) * latitude.to_radians().cos(), smallest_span)
  down = max(north - south, smallest_span)
  pixels_per_km = min(width / across, height / down) / km_per_degree
  Projection { latitude, longitude: meridian + (west + east) / 2.0, center, pixels_per_km }
}

// Goes the short way around, so that a region can straddle the date line.
fn degrees_east(from: F64, to: F64) -> F64 { (to - from + 180.0).floor_mod(360.0) - 180.0 }

pub fn Projection.pixel(self, latitude: Latitude, longitude: Longitude) -> Pixel {
  scale = @pixels_per_km * km_per_degree
  right = degrees_east(@longitude, longitude) * @latitude.to_radians().cos() * scale
  up = (latitude - @latitude) * scale
  Pixel { x: (@center.x + right).round_to(1), y: (@center.y - up).round_to(1) }
}

// The most kilometers that fit in `pixels` and are 1, 2 or 5 times a power of ten.
pub fn Projection.round_distance(self, pixels: F64) -> F64 {
  km = pixels / @pixels_per_km
  power = (10.0).pow(km.log10().floor())
  step = if km >= 5.0 * power { 5.0 } else if km >= 2.0 * power { 2.0 } else { 1.0 }
  (step * power).round_to(6)
}
