// How far people go for food, and how a pantry's appeal fades with the length of the trip.
import ./globe
import ./vectors { greater, lesser }

pub type Mode = walk | drive

pub type Minutes = F64 where 0.1 <= it <= 1440.0, "must be from 0.1 to 1440 minutes"
pub type Speed = F64 where 0.1 <= it <= 300.0, "must be from 0.1 to 300 km/h"
pub type Detour = F64 where 1.0 <= it <= 10.0, "must be from 1 to 10"

pub data Limit { minutes: Minutes, km_per_hour: Speed }

// `detour` is the length of a trip by street, divided by its length as the crow flies.
pub data Travel { walk: Limit, drive: Limit, detour: Detour }

// The limits above allow about 2e7 at most, but proofs about floats need a bound that they can see.
const most_range_squared = 1e20

pub type RangeSquared = F64 where it <= most_range_squared

// The squared chord of a trip that takes exactly the limit.
pub fn Travel.range_squared(self, mode: Mode) -> RangeSquared {
  limit = match mode {
    :walk => @walk
    :drive => @drive
  }

  chord = globe.chord_for(limit.minutes / 60.0 * limit.km_per_hour / @detour)
  lesser(chord * chord, most_range_squared)
}

// No trip in range weighs less than 1e-32, but it takes this floor to prove that none weighs 0.
const least_weight = 1e-40

// Falls from 1 at the door to 0 at the travel limit, as (1 - (time / limit)²)². It's shaped like
// the Gaussian that's usual in access studies, but needs no square root or exponential.
// `inverse_range_squared` is passed in so that the hot loops don't divide.
pub inline fn weight(chord_squared: F64, range_squared: F64, inverse_range_squared: F64) -> F64 {
  claim if chord_squared < range_squared { result > 0.0 } else { result == 0.0 }

  closeness = (range_squared - chord_squared) * inverse_range_squared
  if chord_squared < range_squared { greater(closeness * closeness, least_weight) } else { 0.0 }
}
