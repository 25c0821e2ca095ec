// Fits a region into a rectangle of pixels, with north up and the same scale in both directions.
import ./globe { Latitude, Longitude }

const km_per_degree = 111.195

// A region of one point is shown as about a kilometer across.
const smallest_span = 0.01

pub data Pixel { x: F64, y: F64 }

// `latitude` and `longitude` are drawn at `center`.
pub type Projection {
  latitude: F64,
  longitude: F64,
  center: Pixel,
  narrowing: F64,  // a degree of longitude over one of latitude
  pub readonly pixels_per_km: F64,
}

// The edges of some places. `west` and `east` are measured from `meridian`, which is the first
// one's.
pub type Extent {
  meridian: F64? = none,
  south: F64 = 0.0,
  north: F64 = 0.0,
  west: F64 = 0.0,
  east: F64 = 0.0,
}

pub fn Extent.new() -> Extent { Extent {} }

pub inline fn Extent.include(edit self, latitude: Latitude, longitude: Longitude) {
  if @meridian is none {
    self = Extent { meridian: longitude, south: latitude, north: latitude }
  }

  offset = degrees_east(@meridian else longitude, longitude)
  if latitude < @south { @south = latitude }
  if latitude > @north { @north = latitude }
  if offset < @west { @west = offset }
  if offset > @east { @east = offset }
}

pub fn Extent.fit(self, center: Pixel, width: F64, height: F64) -> Projection {
  latitude = (@south + @north) / 2.0
  longitude = (@meridian else 0.0) + (@west + @east) / 2.0
  narrowing = latitude.to_radians().cos()
  across = max((@east - @west) * narrowing, smallest_span)
  down = max(@north - @south, smallest_span)
  pixels_per_km = min(width / across, height / down) / km_per_degree
  Projection { latitude, longitude, center, narrowing, pixels_per_km }
}

// Goes the short way around, so that a region can straddle the date line.
fn degrees_east(from: F64, to: F64) -> F64 {
  turned = to - from + 180.0
  (if 0.0 <= turned < 360.0 { turned } else { turned.floor_mod(360.0) }) - 180.0
}

pub fn Projection.pixel(self, latitude: Latitude, longitude: Longitude) -> Pixel {
  scale = @pixels_per_km * km_per_degree
  right = degrees_east(@longitude, longitude) * @narrowing * scale
  up = (latitude - @latitude) * scale
  Pixel { x: (@center.x + right).round_to(1), y: (@center.y - up).round_to(1) }
}

// The most kilometers that fit in `pixels` and are 1, 2 or 5 times a power of ten.
pub fn Projection.round_distance(self, pixels: F64) -> F64 {
  km = pixels / @pixels_per_km
  power = (10.0).pow(km.log10().floor())
  step = if km >= 5.0 * power { 5.0 } else if km >= 2.0 * power { 2.0 } else { 1.0 }
  (step * power).round_to(6)
}
