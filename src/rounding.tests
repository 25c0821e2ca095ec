import random
import ./demand { Catchment }
import ./places { Parcels }
import ./plain_rounding { Bid, Weight, max_weight }

// Pulls that turn into these very weights.
fn catchment_for(weights: [Weight]) -> Catchment {
  count = weights.size.ceil_div(lanes)
  var pulls = List.filled(count, [0.0; lanes])
  for i, weight in weights { pulls[i / lanes][i % lanes] = F64(weight) - 0.5 }
  Catchment { tiles: List.filled_by(count, i => u32(i)), pulls, pull: F64(max_weight - 1) }
}

// What each bidder has after `rounds` pantries that are all alike, going by these weights
// however large the supply is. The plain version has to agree.
fn divided(supply: Parcels, weights: [Weight], rounds: Int = 1) -> List<Int> {
  bids = List.filled_by(weights.size, i => Bid { group: u32(i), weight: weights[i] })
  var owed = List.filled(weights.size, 0.0), expected = List.filled(weights.size.round_up(lanes), 0)
  var ledger = Ledger(expected.size / lanes), received = List.filled(expected.size, 0)
  for _ in 0..rounds {
    var shares = Shares {}
    offer = shares.divide(supply, catchment_for(weights), tolerance: F64.infinity())
    for row in offer.wholes {
      for k in 0..lanes { received[row.at * lanes + k] += row.parcels[k] }
    }

    winners = ledger.round(shares, offer.division).winners
    for i in 0..shares.tiles.size * lanes { received[i] += (winners[i / lanes] >> (i % lanes)) & 1 }
    for grant in plain_rounding.apportion(supply, bids, edit owed) {
      expected[grant.group] += grant.parcels
    }

    expect received == expected
  }

  received[..weights.size]
}

test "leftover parcels go to the largest remainders" {
  expect divided(10, [1, 4]) == [2, 8]
  expect divided(10, [14, 27, 59]) == [1, 3, 6]
  expect divided(1, [2, 3, 1]) == [0, 1, 0]
  expect divided(0, [2, 3]) == [0, 0]
  expect divided(5, []) == []
}

test "the largest supply is divided exactly" {
  expect divided(1_000_000_000, [max_weight, 1, max_weight]) == [500_000_000, 0, 500_000_000]
}

test "bidders who tie take turns" { expect divided(1, [5, 5, 5], rounds: 3) == [1, 1, 1] }

test "a small group's fractions add up to parcels" {
  expect divided(10, [1, 99], rounds: 50) == [5, 495]
}

test "each bidder is within a parcel of its share" (supply: Parcels, weights: List<Weight>) {
  total = weights.sum()
  for i, parcels in divided(supply, weights) {
    expect (parcels * total - supply * weights[i]).abs() < total
  }
}

test "a bidder with no remainder, or a huge one, still takes part" {
  expect divided(2, [2, 1, 1], rounds: 2) == [2, 1, 1]
  expect divided(1, [max_weight, max_weight - 1, 7], rounds: 2) == [1, 1, 0]
}

test "a crowd of bidders, with or without ties, is rounded as the plain version does" (seed: u64) {
  var rng = random.new(seed)
  spread = [1, 3, 1000, 1 << 24][rng.below(4)]
  weights = List<Weight>.filled_by(1 + rng.below(700), _ => 100_000 + rng.below(spread))
  supply = rng.below([10, 1000, 1 << 21][rng.below(3)])
  expect divided(supply, weights, rounds: 4).sum() == 4 * supply
}
