// Splits each neighborhood's need between its walkers and its drivers, in whole parcels.
import ./globe { Latitude, Longitude }
import ./places { Home, Parcels, Places }

pub type Percent = F64 where 0.0 <= it <= 100.0, "must be from 0 to 100"

// A row's exact walking need is cut to a whole number of these parts. Millionths would be too
// coarse, as a few million rows could lose a parcel between them.
const parts_per_parcel = 1_000_000_000_000_000_000

type Parts = Int where 0 <= it < parts_per_parcel

// A neighborhood before its need is split, which depends on the rows above it. Its exact walking
// need is `whole` parcels and `parts` of another.
pub type UnsplitHome {
  latitude: Latitude,
  longitude: Longitude,
  need: u32,
  whole: u32,
  parts: Parts,
} where whole < need or whole == need and parts == 0

pub inline fn UnsplitHome.new(
  latitude: Latitude,
  longitude: Longitude,
  need: Parcels,
  cars: Percent,
) -> UnsplitHome {
  claim result.need == need

  walking = i128(need) * parts_per_parcel - driving_parts(need, cars)
  whole = walking / parts_per_parcel
  parts = walking - whole * parts_per_parcel
  UnsplitHome { latitude, longitude, need: u32(need), whole: u32(whole), parts: Int(parts) }
}

// No float is exactly 64.4, so this goes by the percentage's digits. It rounds up.
inline fn driving_parts(need: Parcels, cars: Percent) -> i128 {
  (digits, exponent) = digits_of(cars)
  scale = exponent + 16  // One percent of a parcel is 10^16 parts.
  var parts = i128(need) * (digits * 10.pow(max(scale, 0)))
  for _ in scale..0 { parts = (parts + 9) / 10 }
  parts
}

// Most percentages have six places or fewer, and those are quick to find.
inline fn digits_of(percent: Percent) -> (Int, Int) {
  millionths = (percent * 1e6).round_half_even()
  if millionths / 1e6 == percent and millionths.to_int() is some(digits) { return (digits, -6) }
  percent.decimal_digits() else panic("a percentage is finite")
}

spec fn UnsplitHome.exact_walking(self) -> Int { @whole * parts_per_parcel + @parts }

// Rule 6. What's left of a parcel is carried on to the next row.
pub fn split_needs(rows: [UnsplitHome]) -> List<Home> {
  claim result.size == rows.size

  // The walkers of the rows so far have their exact need to the nearest parcel, and get a half.
  claim every count in 0..=rows.size {
    result[..count].sum(home => home.walking)
      == (rows[..count].sum(row => row.exact_walking()) + parts_per_parcel / 2) / parts_per_parcel
  }

  // No row pays for the others: its walkers are less than a parcel from their own exact need.
  claim every i, row in rows {
    -parts_per_parcel
      < result[i].walking * parts_per_parcel - row.exact_walking()
      < parts_per_parcel
  }

  claim every i, row in rows {
    result[i].walking + result[i].driving == row.need
      and identical(result[i].latitude, row.latitude)
      and identical(result[i].longitude, row.longitude)
  }

  var homes = List<Home>(), carried = parts_per_parcel / 2
  homes.reserve_exact(rows.size)
  for at, row in rows {
    invariant homes.size == at and 0 <= carried < parts_per_parcel
    invariant homes.sum(home => home.walking) * parts_per_parcel + carried
      == rows[..at].sum(each => each.exact_walking()) + parts_per_parcel / 2

    carried += row.parts
    extra = Int(carried >= parts_per_parcel)
    carried -= extra * parts_per_parcel
    walking = row.whole + u32(extra)
    homes.push(Home {
      latitude: row.latitude,
      longitude: row.longitude,
      walking,
      driving: row.need - walking,
    })
  }

  homes
}

pub fn into_homes(take unsplit: Places<UnsplitHome>) -> Places<Home> {
  homes = split_needs(unsplit.rows)
  unsplit.with_rows(homes)
}
