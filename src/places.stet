// The neighborhoods, pantries and proposed stops that the food bank supplies, as CSV.
import csv
import ./globe { Latitude, Longitude, Point }
import ./travel { Mode }

// Parcels a week. The limit keeps the exact arithmetic of dividing a supply within 64 bits.
pub type Parcels = Int where 0 <= it <= 1_000_000_000, "must be from 0 to 1,000,000,000"
pub type Percent = F64 where 0.0 <= it <= 100.0, "must be from 0 to 100"
pub type Name = Text where not it.is_blank(), "can't be blank"

pub data Neighborhood {
  name: Name,
  latitude: Latitude,
  longitude: Longitude,
  need: Parcels,
  car_percent: Percent,
}

// A pantry, or a proposed mobile stop.
pub data Site { name: Name, latitude: Latitude, longitude: Longitude, supply: Parcels }

pub Neighborhood is csv.Csv
pub Site is csv.Csv

pub fn Neighborhood.point(self) -> Point { Point.at(@latitude, @longitude) }
pub fn Site.point(self) -> Point { Point.at(@latitude, @longitude) }

// The need of the households that travel this way. Half a parcel goes to those who walk.
pub fn Neighborhood.need_of(self, mode: Mode) -> Parcels {
  walking = (F64(@need) * (100.0 - @car_percent) / 100.0).round().to_int(0, @need)
    else panic("a percentage of the need is no more than the need")
  match mode {
    :walk => walking
    :drive => @need - walking
  }
}

pub data MissingColumn { name: Text }

pub MissingColumn is Shown {
  fn text(self) -> LogLine { "the header has no column called {@name}" }
}

// Reads a row for each place. Columns are found by name, and any others are ignored.
pub fn parse<T: csv.Csv + Owned>(text: Str) -> List<T> {
  var reader = csv.named_reader(text, ',')
  reader.rename_columns(name => name.trim().lower_ascii())

  // Without this, an empty file or a lone wrong header would pass for a list of no places.
  for name in csv.column_names<T>() {
    if not reader.names.has(name) { fail MissingColumn { name } }
  }

  var rows = List<T>()
  while reader.next() {
    rows.push(reader.decode<T>(csv.RecordOptions { trim_cells: true }))
  }

  rows
}
