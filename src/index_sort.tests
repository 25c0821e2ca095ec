import ./globe { Latitude, Longitude }
import ./z_order

test "the sort is stable, even if the keys don't fit" (places: List<(Latitude, Longitude)>) {
  keys = (places + places).map(((latitude, longitude)) => z_order.key(latitude, longitude))
  expected = List.filled_by(keys.size, i => i).sorted_by(i => keys[i])
  expect sort(keys.size, i => keys[i]) == expected
  expect sort_packed(keys.size, 60, i => keys[i]) == expected
}
