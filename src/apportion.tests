// What each bidder has after `rounds` pantries that are all alike.
fn divided(supply: Parcels, weights: [Weight], rounds: Int = 1) -> List<Int> {
  bids = List.filled_by(weights.size, i => Bid { group: u32(i), weight: weights[i] })
  var owed = List.filled(weights.size, 0.0), received = List.filled(weights.size, 0)
  for _ in 0..rounds {
    for grant in apportion(supply, bids, edit owed) { received[grant.group] += grant.parcels }
  }

  received
}

test "leftover parcels go to the largest remainders" {
  expect divided(10, [1, 4]) == [2, 8]
  expect divided(10, [14, 27, 59]) == [1, 3, 6]
  expect divided(1, [2, 3, 1]) == [0, 1, 0]
  expect divided(0, [2, 3]) == [0, 0]
  expect divided(5, []) == []
}

test "the largest supply is divided exactly" {
  expect divided(1_000_000_000, [max_weight, 1, max_weight]) == [500_000_000, 0, 500_000_000]
}

test "bidders who tie take turns" { expect divided(1, [5, 5, 5], rounds: 3) == [1, 1, 1] }

test "a small group's fractions add up to parcels" {
  expect divided(10, [1, 99], rounds: 50) == [5, 495]
}

test "each bidder is within a parcel of its share" (supply: Parcels, weights: List<Weight>) {
  total = weights.sum()
  for i, parcels in divided(supply, weights) {
    expect (parcels * total - supply * weights[i]).abs() < total
  }
}
