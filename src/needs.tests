import ./fixtures { homes_of }
import ./plain
import ./regions { home_at }

// The split of a row that has none above it.
fn split(need: Parcels, car_percent: Percent) -> (Int, Int) {
  place = homes_of([home_at(0.0, need, car_percent)])[0]
  (place.need_of(:walk), place.need_of(:drive))
}

test split {
  100, 70.0                 => (30, 70)
  100, 0.0                  => (100, 0)
  100, 100.0                => (0, 100)
  1, 50.0                   => (1, 0)
  1_000_000_000, 0.0        => (1_000_000_000, 0)
  125, 64.4                 => (45, 80)
  125, 64.400_000_000_001   => (44, 81)
  1000, 99.95               => (1, 999)
  1_000_000_000, 5e-8       => (1_000_000_000, 0)
  1_000_000_000, 5.000_1e-8 => (999_999_999, 1)
}

test "a half goes to the walkers, at every tenth of a percent" {
  for need in [5, 125, 250, 375, 1500, 999_999_875] {
    for tenths in 0..=1000 {
      expect split(need, F64(tenths) / 10.0).0 == (need * (1000 - tenths) + 500) / 1000
    }
  }
}

fn walkers(rows: [(Parcels, Percent)]) -> List<Int> {
  homes_of(rows.map(((need, cars)) => home_at(0.0, need, cars))).map(home => Int(home.walking))
}

test walkers {
  [(2, 80.0), (2, 80.0), (2, 80.0), (2, 80.0), (2, 80.0)] => [0, 1, 0, 1, 0]
  [(1, 50.0), (7, 100.0), (7, 0.0), (1, 50.0)]            => [1, 0, 7, 0]
  [(1, 99.9), (1, 69.9), (1, 80.2)]                       => [0, 0, 1]
  [(1, 50.000_000_000_001), (1, 99.999_999_999_999)]      => [0, 1]
  [(1, 50.0), (4_194_304, 0.000_023_841_857_910_156_25)]  => [1, 4_194_303]
  [(1, 50.0), (1, 1e-300)]                                => [1, 0]
  [(1_000_000_000, 5e-324), (1, -0.0)]                    => [1_000_000_000, 1]
}

test "need is split as the plain version does" (rows: List<(Parcels, Percent)>) {
  homes = rows.map(((need, cars)) => home_at(0.0, need, cars))
  expect homes_of(homes).flat_map(home => [F64(home.walking), F64(home.driving)])
    == plain.needs(homes)
}

test "walkers and drivers have all of the need between them" (need: Parcels, cars: Percent) {
  (walking, driving) = split(need, cars)
  expect walking + driving == need
}
