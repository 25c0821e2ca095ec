import random
import system { FakeDisk }

with Fs, Disk, FileInfo, FileControl = FakeDisk.new()

const usual_header = "name,latitude,longitude,need,car_percent\n"

// Whether the rows were read, which they must be just as the CSV library reads them.
fn is_read(rows: Str, header: Str = usual_header) -> Bool {
  columns = columns_of<Neighborhood>(header) else return false
  homes = parse(rows, columns, Numbers.home) else return false
  expect needs.into_homes(homes) == input.parse_homes(header + rows)
  true
}

test "the usual kinds of row are read" {
  expect is_read("Elm,41.123456,-83.5,60,72.5\nÉlan,-90,180,1000000000,100")
  expect is_read(
    "\n\"Hope, Inc.\",\"41\", -0.0 ,007,0\r\n\r\n Elm Park ,41.123456789012345,0,0,1\n"
  )
  expect is_read("1,,2,Elm,3,4\n", "\u{feff}Need,phone, Latitude ,name,car_percent,longitude\r\n")
}

test "empty rows don't send a file to the library" {
  expect is_read(",,,,\r\nElm,41,-83,1,50\n \n\"\",\" \"\nAsh,41,-83,1,50\n,,,,,,, ")
}

test "mistakes and rare kinds of row are left to the library" {
  expect not is_read(
    each(
      "Elm,91,0,1,50",
      "Elm,0,0,1.5,50",
      "Elm,0,0,1",
      "Elm,0,0,1,50,",
      "\u{a0},0,0,1,50",
      "Elm,0,0,1,50\r",
      "\"Elm\nPark\",0,0,1,50",
      "Elm,1e1,0,1,50",
      "Elm,0,0,99999999999999999999,50",
    )
  )
}

test "a damaged row is read as the library reads it, or not at all" (seed: u64) {
  var rng = random.new(seed)
  strays = [" ", "\t", "\"", ",", "\r", "\n", "-", "+", ".", "0", "9", "e", "\u{b}", "\u{feff}", ""]
  for _ in 0..50 {
    var rows: Text =
      ["A,4.5,-8,6,7\nB,1,2,3,4", "\"A\",\"4.5\",\"-8\",\"6\",\"7\"\r\n"][rng.below(2)]
    at = rng.below(rows.size)
    rows.replace_range(
      at,
      at + rng.below(2),
      strays[rng.below(strays.size)].repeat(1 + rng.below(2)),
    )
    _ = is_read(rows)
  }
}

test "a decimal is the float that the library reads" (digits: u64, count: u8) {
  expect is_read("Elm,41.{"{digits}".first_bytes(1 + count % 16)},0,1,50")
}

const sites_header = "name,latitude,longitude,supply\r\n"

test "each row is read once, wherever the pieces are cut" {
  text = sites_header + "Grace,41,-83,60\r\n\nHope,42.5,-84,7\nA,0,0,0" + each("", "\n")
  io.save("p.csv", text)
  expect read_file<NamedSite, Site>("p.csv", each(1..50), Numbers.site) == input.parse_sites(text)
}

test "a file with a rare kind of row is still read" {
  name = each("Grace\nA,1,2,3\nChurch", "Long".repeat(overlap))
  io.save("p.csv", "{sites_header}\"{name}\",41,-83,60\n")
  expect read_file<NamedSite, Site>("p.csv", 100, Numbers.site) is none
  expect input.read_sites("p.csv").name(0) == name
}

test "walk_up doesn't send a file to the library, unless it's wrong" {
  cell = each("yes", " No ", "", "\"YES\"", "maybe", "1")
  io.save("s.csv", "name,latitude,longitude,supply,walk_up\r\nGrace,41,-83,60,{cell}\r\n")
  expect (read_file<NamedSite, Site>("s.csv", 100, Numbers.site) is none) == (cell is "maybe" | "1")
}
