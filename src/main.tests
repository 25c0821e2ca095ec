// These tests run the real main on a simulated machine.
import random
import server/scenarios { read_file, run_command, write_file }
import ./scenes/setup {
  expect_output, homes_header, printed_row, refusal, saved_files, saved_sheet, sites_header,
  usual_homes, usual_pantries, usual_stops, with_files,
}

test "the summary has the totals, the shortfalls and the stranded supply" with scenarios {
  expected = """
    Parcels a week, for 4 neighborhoods and 2 pantries
    Needed                 500
    Supplied               270
    Allocated              200
    Allocated beyond need    0
    Unmet                  300
    Unmet without a car    205

    Largest shortfalls  Need  Allocated  Unmet  Without a car
    Docks                300        150    150             75
    Ridge                 80          0     80             80
    Mill                 100         50     50             50
    Farms                 20          0     20              0

    Pantries nobody in need can reach  Supply
    Depot                                  70

    """
  with_files(() => expect_output("n.csv p.csv", expected))
}

test "stops are ranked at the end of the summary" with scenarios {
  expected = """
    Best mobile stops  Supply  Unmet need removed  Severity
    1. School              60                60.0     75.8%
    2. Grange              60                20.0    100.0%

    """
  with_files(() => {
    expect run_command("n.csv p.csv --stops s.csv").stdout
      == "{run_command("n.csv p.csv").stdout}\n{expected}"
  })
}

test "each travel option changes who can reach a pantry" with scenarios {
  with_files(() => {
    expect printed_row("n.csv p.csv --walk-minutes 200", "Ridge") == "Ridge 80 21 59 59"
    expect printed_row("n.csv p.csv --walk-speed 45", "Ridge") == "Ridge 80 21 59 59"
    expect printed_row("n.csv p.csv --walk-speed 45 --detour 3", "Ridge") == "Ridge 80 0 80 80"
    expect printed_row("n.csv p.csv --drive-minutes 400", "Farms") == "Farms 20 5 15 0"
    expect printed_row("n.csv p.csv --drive-minutes 200 --drive-speed 80", "Farms")
      == "Farms 20 5 15 0"
    expect run_command("n.csv p.csv --walk-speed 0").exit_code == 2
  })
}

test "a table that's cut short says so" with scenarios {
  with_files(() => {
    expect printed_row("n.csv p.csv --top 1", "and") == "and 3 more"
    expect printed_row("n.csv p.csv --top 1", "Ridge") == "missing"
  })
}

test "a file that's missing or wrong is named" with scenarios {
  with_files(() => {
    expect run_command("n.csv x.csv") == refusal("x.csv: no such file or folder")
    expect run_command("p.csv n.csv") == refusal("p.csv: the header has no column called need")
  })
}

test "a row that isn't UTF-8 is found by its line" with scenarios {
  with_files(() => {
    write_file("p.csv", concat([usual_pantries, "\nCa", [0xf1], "ada,41,-83,60\n"]))
    expect run_command("n.csv p.csv") == refusal("p.csv: the data isn't valid UTF-8, on line 4")
  })
}

// Blocks that each need 2 parcels, where 80% have cars.
fn blocks(names: [Text]) -> Text {
  homes_header + names.map(name => "{name},41,-83,2,80\n").join("")
}

test "five small blocks have two parcels of walkers' need, which a stop can meet" with scenarios {
  expected = """
    Parcels a week, for 5 neighborhoods and 1 pantry
    Needed                 10
    Supplied               16
    Allocated              16
    Allocated beyond need   8
    Unmet                   2
    Unmet without a car     2

    Largest shortfalls  Need  Allocated  Unmet  Without a car
    B                      2          2      1              1
    D                      2          2      1              1

    """
  ranking = """
    Best mobile stops  Supply  Unmet need removed  Severity
    1. School Yard         10                 2.0     20.0%
    2. Mill Road           10                 0.0      0.0%

    """
  with_files(
    homes: blocks(["A", "B", "C", "D", "E"]),
    pantries: "{sites_header}Pantry,41.03,-83,16\n",
    stops: "{sites_header}Mill Road,41.05,-83,10\nSchool Yard,41,-83,10\n",
    () => {
      expect_output("n.csv p.csv", expected)
      expect_output("n.csv p.csv --stops s.csv --top 2", "{expected}\n{ranking}")
    },
  )
}

test "a thousand small blocks keep their walkers" with scenarios {
  expected = """
    Parcels a week, for 1,000 neighborhoods and 1 pantry
    Needed                 2,000
    Supplied               3,200
    Allocated              3,200
    Allocated beyond need  1,600
    Unmet                    400
    Unmet without a car      400

    Largest shortfalls  Need  Allocated  Unmet  Without a car
    B2                     2          2      1              1
    B4                     2          2      1              1
    and 398 more

    """
  with_files(
    homes: blocks(List.filled_by(1000, i => "B{i + 1}")),
    pantries: "{sites_header}Pantry,41.03,-83,3200\n",
    () => expect_output("n.csv p.csv --top 2", expected),
  )
}

test "a fraction of walkers' need is carried past rows that are whole" with scenarios {
  rows = """
    Ash,41,-83,2,80
    Birch,41,-83,5,100
    Cedar,41,-83,3,0
    Dogwood,41,-83,0,50
    Elm,41,-83,1,90
    Fir,41,-83,1,50
    Gum,41,-83,125,64.4
    Hazel,41,-83,1,50

    """
  expected = """
    Parcels a week, for 8 neighborhoods and 0 pantries
    Needed                 138
    Supplied                 0
    Allocated                0
    Allocated beyond need    0
    Unmet                  138
    Unmet without a car     49

    Largest shortfalls  Need  Allocated  Unmet  Without a car
    Gum                  125          0    125             45
    Birch                  5          0      5              0
    Cedar                  3          0      3              3
    Ash                    2          0      2              0
    Elm                    1          0      1              1
    Fir                    1          0      1              0
    Hazel                  1          0      1              0

    """
  with_files(
    homes: homes_header + rows,
    pantries: sites_header,
    () => expect_output("n.csv p.csv", expected),
  )
}

test "a spreadsheet's empty rows are skipped in all three files" with scenarios {
  expected = """
    Parcels a week, for 2 neighborhoods and 1 pantry
    Needed                 40
    Supplied               16
    Allocated              16
    Allocated beyond need   0
    Unmet                  24
    Unmet without a car     8

    Largest shortfalls  Need  Allocated  Unmet  Without a car
    Birch                 30         12     18              6
    Ash                   10          4      6              2

    Best mobile stops  Supply  Unmet need removed  Severity
    1. School Yard         20                20.0     60.0%

    """
  homes = "{homes_header}Ash,41,-83,10,80\n,,,,\nBirch,41,-83,30,80\n,,,,\n,,,,\n"
  with_files(
    homes: homes.replace("\n", "\r\n"),
    pantries: "{sites_header}\"\",\"\",\"\",\"\"\nPantry,41.03,-83,16\n, , ,\n",
    stops: "{sites_header}School Yard,41,-83,20\n,,,",
    () => expect_output("n.csv p.csv --stops s.csv", expected),
  )
}

test "empty rows change nothing in the summary or the saved files" with scenarios {
  with_files(() => {
    before = run_command("n.csv p.csv --stops s.csv --out before")
    for (file, text) in [
      ("n.csv", usual_homes),
      ("p.csv", usual_pantries),
      ("s.csv", usual_stops),
    ] {
      write_file(file, text.replace("\n", "\n,, \n") + "\n,,,,,,\n")
    }

    expect before.exit_code == 0
    expect run_command("n.csv p.csv --stops s.csv --out after") == before
    expect saved_files("after") == saved_files("before")
  })
}

test "a row with only a note is refused, on a line that counts the empty ones" with scenarios {
  rows = ",,,,\nPantry,41.03,-83,16,\n,,,,\n,,,,opens in May\n"
  with_files(
    homes: "{homes_header}Ash,41,-83,10,80\n",
    pantries: "name,latitude,longitude,supply,notes\n{rows}",
    () => {
      expect run_command("n.csv p.csv") == refusal("p.csv: name: can't be blank, on line 5")
    },
  )
}

test "a second list of stops is refused" with scenarios {
  with_files(() => {
    write_file("north.csv", "{sites_header}School Yard,41,-83,20\n")
    write_file("south.csv", "{sites_header}Grange,40.9,-83,20\n")
    outcome = run_command("n.csv p.csv --stops north.csv --stops south.csv")
    expect outcome.exit_code == 2 and outcome.stdout == ""
    expect outcome.stderr.contains("--stops")
  })
}

test "a run ranks every stop that it's given, or else does nothing" (seed: u64) with scenarios {
  var rng = random.new(seed)
  lists = List.filled_by(
    rng.below(4),
    _ => ["--stops ", "--stops="][rng.below(2)] + ["s.csv", "./s.csv", "p.csv"][rng.below(3)],
  )

  var arguments = lists + ["--out results", "--top 5", "--top=9"]
  rng.shuffle(edit arguments)
  arguments.insert(rng.below(arguments.size + 1), "n.csv p.csv")
  with_files(() => {
    outcome = run_command(arguments.join(" "))
    if lists.size <= 1 {
      expect outcome.exit_code == 0
      expect saved_sheet("ranking.csv")?.lines().size == 1 + 2 * lists.size
    } else {
      expect outcome.exit_code == 2 and outcome.stdout == ""
      expect outcome.stderr.contains("--stops")
      expect saved_files("results").all(file => file is none)
    }
  })
}

test "a file that's called --stops isn't a second list" with scenarios {
  with_files(() => {
    write_file("--stops", usual_pantries)
    expect run_command("--stops s.csv --out=--stops=x -- n.csv --stops")
      == run_command("n.csv p.csv --stops s.csv")
  })
}

test "any other option may be repeated, and the last one counts" with scenarios {
  with_files(() => {
    expect run_command("n.csv p.csv --top 3 --top 1 --detour 9 --detour 1 --out a --out b")
      == run_command("n.csv p.csv --top 1 --detour 1")
    expect read_file("a/access.csv") is none and read_file("b/access.csv") is not none
  })
}

test "a score is in whole parcels, so a share of 6.6 scores 7.0" with scenarios {
  expected = """
    Parcels a week, for 1 neighborhood and 1 pantry
    Needed                 100
    Supplied                80
    Allocated               80
    Allocated beyond need    0
    Unmet                   20
    Unmet without a car     20

    Largest shortfalls  Need  Allocated  Unmet  Without a car
    Riverside            100         80     20             20

    Best mobile stops  Supply  Unmet need removed  Severity
    1. Truck               33                 7.0     20.0%
    2. Van                  4                 1.0     20.0%

    Chosen stops  Supply  Unmet need removed  Without a car  Still unmet
    1. Truck          33                   7              7           13
    The plan supplies 33, removes 7 and leaves 13 unmet.

    """
  with_files(
    homes: "{homes_header}Riverside,40,-83,100,80\n",
    pantries: "{sites_header}Church,40.03,-83,80\n",
    stops: "{sites_header}Van,40,-83,4\nTruck,40,-83,33\n",
    () => expect_output("n.csv p.csv --stops s.csv --choose 2", expected),
  )
}

test "a wrong --choose is refused, and nothing is printed or saved" with scenarios {
  options = each(
    "--choose 2",
    "--stops s.csv --choose 0",
    "--stops s.csv --choose -1",
    "--stops s.csv --choose -99999999999999999999",
    "--stops s.csv --choose 1.5",
    "--stops s.csv --choose 2.0",
    "--stops s.csv --choose 1,000",
    "--stops s.csv --choose 1_0",
    "--stops s.csv --choose two",
    "--stops s.csv --choose=",
    "--stops s.csv --choose",
  )

  with_files(() => {
    outcome = run_command("n.csv p.csv --out results {options}")
    expect outcome.exit_code == 2 and outcome.stdout == ""
    expect outcome.stderr.contains("--choose")
    expect saved_files("results").all(file => file is none)
  })
}

test "a plan may ask for any number of stops beyond those there are" with scenarios {
  most = each("3", "+3", "9223372036854775807", "99999999999999999999")
  with_files(() => {
    all = run_command("n.csv p.csv --stops s.csv --choose 2")
    expect all.stdout.ends_with("The plan supplies 120, removes 80 and leaves 220 unmet.\n")
    expect run_command("n.csv p.csv --stops s.csv --choose {most}") == all
  })
}

// A town of 1,000 blocks that are all alike, and a village without cars that's far from it.
fn town_and_village(block_need: Int, car_percent: Int, village_need: Int) -> Text {
  homes_header
    + List.filled_by(1000, i => "Block {i + 1},41,-83,{block_need},{car_percent}\n").join("")
    + "Village,42,-83,{village_need},0\n"
}

test "walkers in small blocks get their share of a pantry" with scenarios {
  expected = """
    Parcels a week, for 1,001 neighborhoods and 1 pantry
    Needed                 10,250
    Supplied                1,000
    Allocated               1,000
    Allocated beyond need       0
    Unmet                   9,250
    Unmet without a car     2,950

    Largest shortfalls  Need  Allocated  Unmet  Without a car
    Village              250          0    250            250
    and 1,000 more

    """
  with_files(
    homes: town_and_village(10, 70, 250),
    pantries: "{sites_header}Pantry,41,-83,1000\n",
    stops: sites_header,
    () => expect_output("n.csv p.csv --stops s.csv --top 1", expected),
  )
}

test "and their share of a hundred pantries that have a parcel each" with scenarios {
  expected = """
    Parcels a week, for 1,001 neighborhoods and 100 pantries
    Needed                 10,250
    Supplied                  100
    Allocated                 100
    Allocated beyond need       0
    Unmet                  10,150
    Unmet without a car     3,220

    Largest shortfalls  Need  Allocated  Unmet  Without a car
    Village              250          0    250            250
    and 1,000 more

    """
  boxes = List.filled_by(100, i => "Box {i + 1},41,-83,1\n").join("")
  with_files(
    homes: town_and_village(10, 70, 250),
    pantries: sites_header + boxes,
    stops: sites_header,
    () => expect_output("n.csv p.csv --stops s.csv --top 1", expected),
  )
}

test "a stop among small blocks scores all that it removes" with scenarios {
  expected = """
    Parcels a week, for 1,001 neighborhoods and 1 pantry
    Needed                 1,300
    Supplied                 500
    Allocated                500
    Allocated beyond need      0
    Unmet                    800
    Unmet without a car      800

    Largest shortfalls  Need  Allocated  Unmet  Without a car
    Village              300          0    300            300
    and 500 more

    Best mobile stops  Supply  Unmet need removed  Severity
    1. Town               500               500.0     50.0%
    and 1 more

    Chosen stops  Supply  Unmet need removed  Without a car  Still unmet
    1. Town          500                 500            500          300
    The plan supplies 500, removes 500 and leaves 300 unmet.

    """
  with_files(
    homes: town_and_village(1, 0, 300),
    pantries: "{sites_header}Pantry,41,-83,500\n",
    stops: "{sites_header}Town,41,-83,500\nVillage,42,-83,500\n",
    () => expect_output("n.csv p.csv --stops s.csv --top 1 --choose 1", expected),
  )
}

test "a plan has the stop that meets the last of a town's need" with scenarios {
  expected = """
    Parcels a week, for 1,001 neighborhoods and 1 pantry
    Needed                 1,300
    Supplied                 970
    Allocated                970
    Allocated beyond need      0
    Unmet                    330
    Unmet without a car      330

    Largest shortfalls  Need  Allocated  Unmet  Without a car
    Village              300          0    300            300
    and 30 more

    Best mobile stops  Supply  Unmet need removed  Severity
    1. Town                30                30.0      3.0%

    Chosen stops  Supply  Unmet need removed  Without a car  Still unmet
    1. Town           30                  30             30          300
    The plan supplies 30, removes 30 and leaves 300 unmet.

    """
  with_files(
    homes: town_and_village(1, 0, 300),
    pantries: "{sites_header}Pantry,41,-83,970\n",
    stops: "{sites_header}Town,41,-83,30\n",
    () => expect_output("n.csv p.csv --stops s.csv --top 1 --choose 1", expected),
  )
}

test "a stop that scores for a town's walkers removes their need" with scenarios {
  expected = """
    Parcels a week, for 1,001 neighborhoods and 1 pantry
    Needed                 10,250
    Supplied                7,000
    Allocated               7,000
    Allocated beyond need       0
    Unmet                   3,250
    Unmet without a car     3,250

    Largest shortfalls  Need  Allocated  Unmet  Without a car
    Village              250          0    250            250
    and 1,000 more

    Best mobile stops  Supply  Unmet need removed  Severity
    1. Town             1,000               300.0     30.0%
    and 1 more

    Chosen stops  Supply  Unmet need removed  Without a car  Still unmet
    1. Town        1,000                 300            300        2,950
    The plan supplies 1,000, removes 300 and leaves 2,950 unmet.

    """
  with_files(
    homes: town_and_village(10, 70, 250),
    pantries: "{sites_header}Depot,41.05,-83,7000\n",
    stops: "{sites_header}Town,41,-83,1000\nVillage,42,-83,1000\n",
    () => expect_output("n.csv p.csv --stops s.csv --top 1 --choose 1", expected),
  )
}
