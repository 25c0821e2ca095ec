import ./fixtures { homes_of }
import ./plain

fn problem_with(row: Str) -> Text {
  _ = parse_homes("name,latitude,longitude,need,car_percent\n{row}\n") catch e { return "{e}" }

  "none"
}

test "a spreadsheet's export is read" {
  text = "\u{feff}Supply, Name ,phone,Longitude,Latitude\r\n 40 ,\"Hope, Inc.\",555,-83.5,41\r\n"
  expect parse_sites(text).name(0) == "Hope, Inc."
  expect parse_sites(text).rows == [Site { latitude: 41.0, longitude: -83.5, supply: 40 }]
}

test "a file may have no rows, but it needs its header" {
  expect parse_sites("name,latitude,longitude,supply\n").rows.is_empty()
  expect parse_sites("name,latitude,longitude,need\n") fails MissingColumn { name: "supply" }
  expect parse_sites("") fails MissingColumn { name: "name" }
}

test "an empty row is skipped only below the header, and not inside a cell" {
  header = "name,latitude,longitude,supply\n"
  expect parse_sites("{header},,,\n").rows.is_empty()
  expect parse_sites("{each("", "\n", "\u{feff}\n")},,,\n{header}") fails MissingColumn {
    name: "name",
  }

  expect parse_sites("{header}\"Hope\n,,,\nHall\",41,-83,5\n").name(0) == "Hope\n,,,\nHall"
}

test problem_with {
  "Elm,90,-180,1000000000,100" => "none"
  " ,0,0,1,50"                 => "name: can't be blank, on line 2"
  "Elm,90.1,0,1,50"            => "latitude: must be from -90 to 90, on line 2"
  "Elm,NaN,0,1,50"             => "latitude: must be from -90 to 90, on line 2"
  "Elm,0,181,1,50"             => "longitude: must be from -180 to 180, on line 2"
  "Elm,0,0,-1,50"              => "need: must be from 0 to 1,000,000,000, on line 2"
  "Elm,0,0,1.5,50"             => "need: must be a whole number, on line 2"
  "Elm,0,0,1,101"              => "car_percent: must be from 0 to 100, on line 2"
  "Elm,0,0,1,"                 => "car_percent: is empty, but must be a number, on line 2"
  "Elm,0,0,1"                  => "a row has a different number of cells than the header, on line 2"
}

// The split of a row that has none above it.
fn split(need: Parcels, car_percent: Percent) -> (Int, Int) {
  place = homes_of([plain.home_at(0.0, need, car_percent)])[0]
  (place.need_of(:walk), place.need_of(:drive))
}

test split {
  100, 70.0                 => (30, 70)
  100, 0.0                  => (100, 0)
  100, 100.0                => (0, 100)
  1, 50.0                   => (1, 0)
  1_000_000_000, 0.0        => (1_000_000_000, 0)
  125, 64.4                 => (45, 80)
  125, 64.400_000_000_001   => (44, 81)
  1000, 99.95               => (1, 999)
  1_000_000_000, 5e-8       => (1_000_000_000, 0)
  1_000_000_000, 5.000_1e-8 => (999_999_999, 1)
}

test "a half goes to the walkers, at every tenth of a percent" {
  for need in [5, 125, 250, 375, 1500, 999_999_875] {
    for tenths in 0..=1000 {
      expect split(need, F64(tenths) / 10.0).0 == (need * (1000 - tenths) + 500) / 1000
    }
  }
}

fn walkers(rows: [(Parcels, Percent)]) -> List<Int> {
  homes_of(rows.map(((need, cars)) => plain.home_at(0.0, need, cars)))
    .map(home => Int(home.walking))
}

test walkers {
  [(2, 80.0), (2, 80.0), (2, 80.0), (2, 80.0), (2, 80.0)] => [0, 1, 0, 1, 0]
  [(1, 50.0), (7, 100.0), (7, 0.0), (1, 50.0)]            => [1, 0, 7, 0]
  [(1, 99.9), (1, 69.9), (1, 80.2)]                       => [0, 0, 1]
  [(1, 50.000_000_000_001), (1, 99.999_999_999_999)]      => [0, 1]
  [(1, 50.0), (4_194_304, 0.000_023_841_857_910_156_25)]  => [1, 4_194_303]
  [(1, 50.0), (1, 1e-300)]                                => [1, 0]
  [(1_000_000_000, 5e-324), (1, -0.0)]                    => [1_000_000_000, 1]
}

test "need is split as the plain version does" (rows: List<(Parcels, Percent)>) {
  homes = rows.map(((need, cars)) => plain.home_at(0.0, need, cars))
  expect homes_of(homes).flat_map(home => [F64(home.walking), F64(home.driving)])
    == plain.needs(homes)
}

test "walkers and drivers have all of the need between them" (need: Parcels, cars: Percent) {
  (walking, driving) = split(need, cars)
  expect walking + driving == need
}

test "a heading that isn't needed may be repeated" {
  text = "name,Notes,latitude,longitude,supply,notes\nHope,rear door,41,-83.5,40,Tuesdays\n"
  expect parse_sites(text).rows == [Site { latitude: 41.0, longitude: -83.5, supply: 40 }]
}

test "a heading that's needed may not" {
  text = "name,latitude,longitude,supply,{each("supply", " Supply")}\nHope,41,-83.5,40,50\n"
  expect parse_sites(text) fails csv.ParseError { line: 1, kind: :duplicate_column }
}

fn walk_up(cell: Str) -> Text {
  stops = parse_sites("name,latitude,longitude,supply,walk_up\nHope,41,-83,40,{cell}\n") catch e {
    return "{e}"
  }

  "{stops.rows[0].is_walk_up}"
}

test walk_up {
  "yes"             => "true"
  " yEs\t"          => "true"
  "\"\u{a0}YES\n\"" => "true"
  "No "             => "false"
  ""                => "false"
  " \u{a0}"         => "false"
  "y"               => "walk_up: must be yes or no, on line 2"
  "true"            => "walk_up: must be yes or no, on line 2"
  "0"               => "walk_up: must be yes or no, on line 2"
  "yes no"          => "walk_up: must be yes or no, on line 2"
}

test "walk_up may be missing, but not repeated" {
  expect parse_sites("name,latitude,longitude,supply\nHope,41,-83,40\n").rows
    == [plain.site_at(41.0, 40)]
  expect parse_sites("walk_up,name,latitude,longitude,supply, Walk_Up\n") fails csv.ParseError {
    line: 1,
    kind: :duplicate_column,
  }
}
