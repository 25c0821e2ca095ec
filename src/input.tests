import random
import system { FakeDisk }
import ./regions { site_at }

with Fs, Disk, FileInfo, FileControl = FakeDisk.new()

const header = "name,latitude,longitude,supply\r\n"

fn problem_with(row: Str) -> Text {
  _ = parse_homes("name,latitude,longitude,need,car_percent\n{row}\n") catch e { return "{e}" }

  "none"
}

test "a spreadsheet's export is read" {
  text = "\u{feff}Supply, Name ,phone,Longitude,Latitude\r\n 40 ,\"Hope, Inc.\",555,-83.5,41\r\n"
  expect parse_sites(text).name(0) == "Hope, Inc."
  expect parse_sites(text).rows == [Site { latitude: 41.0, longitude: -83.5, supply: 40 }]
}

test "a file may have no rows, but it needs its header" {
  expect parse_sites("name,latitude,longitude,supply\n").rows.is_empty()
  expect parse_sites("name,latitude,longitude,need\n") fails MissingColumn { name: "supply" }
  expect parse_sites("") fails MissingColumn { name: "name" }
}

test "an empty row is skipped only below the header, and not inside a cell" {
  headings = "name,latitude,longitude,supply\n"
  expect parse_sites("{headings},,,\n").rows.is_empty()
  expect parse_sites("{each("", "\n", "\u{feff}\n")},,,\n{headings}") fails MissingColumn {
    name: "name",
  }

  expect parse_sites("{headings}\"Hope\n,,,\nHall\",41,-83,5\n").name(0) == "Hope\n,,,\nHall"
}

test problem_with {
  "Elm,90,-180,1000000000,100" => "none"
  " ,0,0,1,50"                 => "name: can't be blank, on line 2"
  "Elm,90.1,0,1,50"            => "latitude: must be from -90 to 90, on line 2"
  "Elm,NaN,0,1,50"             => "latitude: must be from -90 to 90, on line 2"
  "Elm,0,181,1,50"             => "longitude: must be from -180 to 180, on line 2"
  "Elm,0,0,-1,50"              => "need: must be from 0 to 1,000,000,000, on line 2"
  "Elm,0,0,1.5,50"             => "need: must be a whole number, on line 2"
  "Elm,0,0,1,101"              => "car_percent: must be from 0 to 100, on line 2"
  "Elm,0,0,1,"                 => "car_percent: is empty, but must be a number, on line 2"
  "Elm,0,0,1"                  => "a row has a different number of cells than the header, on line 2"
}

test "a heading that isn't needed may be repeated" {
  text = "name,Notes,latitude,longitude,supply,notes\nHope,rear door,41,-83.5,40,Tuesdays\n"
  expect parse_sites(text).rows == [Site { latitude: 41.0, longitude: -83.5, supply: 40 }]
}

test "a heading that's needed may not be repeated" {
  text = "name,latitude,longitude,supply,{each("supply", " Supply")}\nHope,41,-83.5,40,50\n"
  expect parse_sites(text) fails csv.ParseError { line: 1, kind: :duplicate_column }
}

fn walk_up(cell: Str) -> Text {
  stops = parse_sites("name,latitude,longitude,supply,walk_up\nHope,41,-83,40,{cell}\n") catch e {
    return "{e}"
  }

  "{stops.rows[0].is_walk_up}"
}

test walk_up {
  "yes"             => "true"
  " yEs\t"          => "true"
  "\"\u{a0}YES\n\"" => "true"
  "No "             => "false"
  ""                => "false"
  " \u{a0}"         => "false"
  "y"               => "walk_up: must be yes or no, on line 2"
  "true"            => "walk_up: must be yes or no, on line 2"
  "0"               => "walk_up: must be yes or no, on line 2"
  "yes no"          => "walk_up: must be yes or no, on line 2"
}

test "walk_up may be missing, but not repeated" {
  expect parse_sites("name,latitude,longitude,supply\nHope,41,-83,40\n").rows == [site_at(41.0, 40)]
  expect parse_sites("walk_up,name,latitude,longitude,supply, Walk_Up\n") fails csv.ParseError {
    line: 1,
    kind: :duplicate_column,
  }
}

test "a file that isn't UTF-8 is refused" {
  io.save("p.csv", concat([header, "Caf", [0xe9], ",41,-83,60\n"]))
  expect read_sites("p.csv") fails csv.ParseError { line: 2, kind: :invalid_utf8 }
}

// Each column has its heading, and then a cell for each of two sites.
const needed_columns: List<List<Text>> = [
  ["Name", "Grace", "Hope"],
  ["latitude", "41", "42.5"],
  ["longitude", "-83", "-84"],
  [" supply", "60", "7"],
]

// The needed columns and up to four others, in any order.
fn any_columns(edit rng: random.Rng) -> List<List<Text>> {
  cells: List<Text> = [
    "", " ", "notes", "Notes ", "1", "\"a,\"\"b\"", "\"Open\nhours\"", "É", "=A1",
  ]
  var columns = needed_columns
  for _ in 0..rng.below(5) {
    columns.push(List.filled_by(3, _ => cells[rng.below(cells.size)]))
  }

  rng.shuffle(edit columns)
  columns
}

fn rows_of(columns: [List<Text>]) -> List<Text> {
  List.filled_by(3, row => columns.map(column => column[row]).join(",") + "\n")
}

test "other columns make no difference, whatever they have and wherever they are" (seed: u64) {
  var rng = random.new(seed)
  io.save("needed.csv", rows_of(needed_columns).join(""))
  io.save("p.csv", each("", "\u{feff}", "\n") + rows_of(any_columns(edit rng)).join(""))
  expect read_sites("p.csv") == read_sites("needed.csv")
}

test "whatever is wrong with a row, the message has its line" (seed: u64) {
  var rng = random.new(seed)
  rows = rows_of(any_columns(edit rng))
  before = rows[0] + (rows[1] + ["", "\n", "\r\n"][rng.below(3)]).repeat(rng.below(300))
  mistake: List<u8> = each(
    concat(["x"]),
    concat(["7,"]),
    concat(["7\""]),
    concat(["7\r7"]),
    concat([[u8(0x80 + rng.below(0x80))]]),
  )

  (start, some(end)) = rows[2].cut('7') else panic("the second site's supply is 7")
  io.save("p.csv", concat([before, start, mistake, end, rows[1]]))
  message = { "{read_sites("p.csv").rows.size} rows" } catch e { "{e}" }

  // A row can span lines, and the message may have the first of them or that of the mistake.
  expect [before, before + start].any(text => {
    message.cut_text(" (").0.ends_with(", on line {text.count("\n") + 1}")
  })
}

// A percentage is a whole number of these steps, so that the exact figures are whole numbers too.
const steps_per_percent = 1_000_000_000_000

// A need and a percentage. Some files are of small blocks, and some repeat one row, whose rounding
// would add up.
fn any_needs(edit rng: random.Rng) -> List<(Int, Int)> {
  count = rng.below([10, 300, 6000][rng.below(3)])
  most_need = [1, 3, 60, 1_000_000_000][rng.below(4)]
  kinds = List.filled_by([1, 3, 500][rng.below(3)], _ => {
    step = [100, 50, 1, 0][rng.below(4)] * steps_per_percent
    size = if step > 0 { step } else { 10.pow(rng.below(12)) }
    (rng.below(most_need + 1), size * rng.below(100 * steps_per_percent / size + 1))
  })

  List.filled_by(count, _ => kinds[rng.below(kinds.size)])
}

test "walkers have their exact need to the nearest parcel, all the way down a file" (seed: u64) {
  set_time_limit(120s)
  var rng = random.new(seed)
  needs = any_needs(edit rng)

  // A long name spreads the rows over more pieces, and a doubled quote sends them to the library.
  name = ["Elm", "Elm".repeat(20), "\"The \"\"Elms\"\"\""][rng.below(3)]
  rows = needs.map(((need, cars)) => {
    "{name},41,-83,{need},{cars / steps_per_percent}.{(cars % steps_per_percent).zero_pad(12)}\n"
  })

  io.save("n.csv", "name,latitude,longitude,need,car_percent\n" + rows.join(""))
  homes = read_homes("n.csv").rows
  expect homes.size == needs.size

  parcel = i128(100 * steps_per_percent)
  var walking = i128(0), exact = i128(0)
  for i, (need, cars) in needs {
    own = (parcel - cars) * need
    expect homes[i].need() == need
    expect (parcel * homes[i].walking - own).abs() < parcel

    walking += homes[i].walking
    exact += own
    expect walking == (exact + parcel / 2) / parcel
  }
}

// A row of one to eight cells, none of which has anything but spaces.
fn any_empty_row(edit rng: random.Rng) -> Text {
  cells: List<Text> = ["", "", " ", "   ", "\"\"", "\" \"", "\t", "\u{a0}", "\"\n\""]
  kinds = 1 + rng.below(cells.size)
  List.filled_by(1 + rng.below(8), _ => cells[rng.below(kinds)]).join(",")
}

fn any_empty_rows(edit rng: random.Rng) -> Text {
  List.filled_by(rng.below(4), _ => any_empty_row(edit rng) + ["\n", "\r\n"][rng.below(2)]).join("")
}

test "empty rows below the header make no difference, to either reader" (seed: u64) {
  var rng = random.new(seed)
  more: List<List<Text>> = [["need", "3", "7"], ["car_percent", "50", "50"]]
  rows = rows_of(any_columns(edit rng) + more)
  start = each("", "\u{feff}", "\n")
  padded =
    start + rows.map(row => row + any_empty_rows(edit rng)).join("") + any_empty_row(edit rng)

  io.save("bare.csv", start + rows.join(""))
  io.save("padded.csv", padded)
  expect read_homes("padded.csv") == read_homes("bare.csv")
  expect read_sites("padded.csv") == read_sites("bare.csv")
  expect parse_homes(padded) == read_homes("bare.csv")
  expect parse_sites(padded) == read_sites("bare.csv")
}

fn problem_in(text: Str) -> Text {
  io.save("p.csv", text)
  { "{read_sites("p.csv").rows.size} rows" } catch e { "{e}" }
}

test "a row with anything in it is refused as if the empty rows were blank lines" (seed: u64) {
  var rng = random.new(seed)
  above = any_empty_rows(edit rng)
  cells = List.filled_by(2, _ => ",".repeat(rng.below(4)))
  row = cells.join(each("x", "0", "-", "\",\"", "\"\"\"\"", "\"", "\r ", "É")) + "\n"

  message = problem_in(header + above + row + ",,,\n")
  expect message.contains(", on line {2 + above.count("\n")}")
  expect message == problem_in(header + "\n".repeat(above.count("\n")) + row)
}

test "both readers find walk_up, wherever it is and however it's written" (seed: u64) {
  var rng = random.new(seed)
  yeses = ["yes", "YES", " Yes ", "\" yes\"", "\tyes", "yes\u{a0}"]
  noes = ["no", " NO ", "", " ", "\"\"", "\u{a0}"]
  marks = [rng.chance(0.5), rng.chance(0.5)]
  var column: List<Text> = [each("walk_up", " Walk_UP")]
  for is_marked in marks {
    column.push((if is_marked { yeses } else { noes })[rng.below(6)])
  }

  var columns = any_columns(edit rng)
  columns.insert(rng.below(columns.size + 1), column)
  text = rows_of(columns).join("")
  io.save("s.csv", text)
  expect read_sites("s.csv").rows.map(stop => stop.is_walk_up) == marks
  expect read_sites("s.csv") == parse_sites(text)
}

// These letters in any case, with any hyphens, underscores and spaces around and between them.
fn any_spelling(letters: Str, edit rng: random.Rng) -> Text {
  gaps = ["-", "\u{2010}", "\u{2011}", "\u{ad}", "_", " ", "\t", "\u{a0}", "\u{202f}"]
  var heading = ""
  for i in 0..=letters.size {
    while rng.chance(0.25) { heading.add(gaps[rng.below(gaps.size)]) }
    letter = letters.slice(i, i + 1) else break
    heading.add(if rng.chance(0.3) { letter.upper_ascii() } else { letter.lower_ascii() })
  }

  heading
}

test "a heading is walk_up just if its letters spell that, and can't be repeated" (seed: u64) {
  var rng = random.new(seed)
  letters = each("walkup", "walkups", "walk", "nowalkup", "walk.up")
  var columns = any_columns(edit rng)
  columns.insert(rng.below(columns.size + 1), [any_spelling(letters, edit rng), "yes", "no"])
  text = rows_of(columns).join("")
  io.save("s.csv", text)
  expect read_sites("s.csv").rows.map(site => site.is_walk_up) == [letters == "walkup", false]
  expect read_sites("s.csv") == parse_sites(text)

  columns.insert(rng.below(columns.size + 1), [any_spelling(letters, edit rng), "yes", "no"])
  repeated = problem_in("name,latitude,longitude,supply,supply\n")
  expect problem_in(rows_of(columns).join(""))
    == if letters == "walkup" { repeated } else { "2 rows" }

  // Neighborhoods have no such column, so there it's ignored, however often it comes.
  more: List<List<Text>> = [["need", "3", "7"], ["car_percent", "50", "50"]]
  io.save("n.csv", rows_of(columns + more).join(""))
  expect read_homes("n.csv").rows.size == 2
}
