import ./fixtures { study_of }
import ./input { Neighborhood }
import ./regions { home_at, usual_travel }

test "the largest shortfalls come first, and ties stay in order" (needs: List<u8>, top: u8) {
  homes = List.filled_by(needs.size, i => Neighborhood {
    ..home_at(41.0, needs[i] % 8, 50.0),
    name: "N{i}",
  })

  expected = homes.filter(home => home.need > 0).sorted_by(home => -home.need)
  text = shortfalls(study_of(homes, [], [], usual_travel), top % 4)
  names = text.lines().filter(line => line.starts_with("N")).map(line => "{line.cut(' ').0}")
  expect names == expected.first_items(top % 4).map(home => "{home.name}")
}
