// These tests run the real main on a simulated machine.
import random
import server/scenarios { read_file, run_command, write_file }
import ./scenes/setup {
  expect_output, homes_header, printed_row, refusal, saved_files, saved_sheet, sites_header,
  usual_homes, usual_pantries, usual_stops, with_files,
}

test "the summary has the totals, the shortfalls and the stranded supply" with scenarios {
  expected = """
    Parcels a week, for 4 neighborhoods and 2 pantries
    Needed                 500
    Supplied               270
    Allocated              200
    Allocated beyond need    0
    Unmet                  300
    Unmet without a car    205

    Largest shortfalls  Need  Allocated  Unmet  Without a car
    Docks                300        150    150             75
    Ridge                 80          0     80             80
    Mill                 100         50     50             50
    Farms                 20          0     20              0

    Pantries nobody in need can reach  Supply
    Depot                                  70

    """
  with_files(() => expect_output("n.csv p.csv", expected))
}

test "stops are ranked at the end of the summary" with scenarios {
  expected = """
    Best mobile stops  Supply  Unmet need removed  Severity
    1. School              60                60.0     75.8%
    2. Grange              60                20.0    100.0%

    """
  with_files(() => {
    expect run_command("n.csv p.csv --stops s.csv").stdout
      == "{run_command("n.csv p.csv").stdout}\n{expected}"
  })
}

test "each travel option changes who can reach a pantry" with scenarios {
  with_files(() => {
    expect printed_row("n.csv p.csv --walk-minutes 200", "Ridge") == "Ridge 80 21 59 59"
    expect printed_row("n.csv p.csv --walk-speed 45", "Ridge") == "Ridge 80 21 59 59"
    expect printed_row("n.csv p.csv --walk-speed 45 --detour 3", "Ridge") == "Ridge 80 0 80 80"
    expect printed_row("n.csv p.csv --drive-minutes 400", "Farms") == "Farms 20 5 15 0"
    expect printed_row("n.csv p.csv --drive-minutes 200 --drive-speed 80", "Farms")
      == "Farms 20 5 15 0"
    expect run_command("n.csv p.csv --walk-speed 0").exit_code == 2
  })
}

test "a table that's cut short says so" with scenarios {
  with_files(() => {
    expect printed_row("n.csv p.csv --top 1", "and") == "and 3 more"
    expect printed_row("n.csv p.csv --top 1", "Ridge") == "missing"
  })
}

test "a file that's missing or wrong is named" with scenarios {
  with_files(() => {
    expect run_command("n.csv x.csv") == refusal("x.csv: no such file or folder")
    expect run_command("p.csv n.csv") == refusal("p.csv: the header has no column called need")
  })
}

test "a row that isn't UTF-8 is found by its line" with scenarios {
  with_files(() => {
    write_file("p.csv", concat([usual_pantries, "\nCa", [0xf1], "ada,41,-83,60\n"]))
    expect run_command("n.csv p.csv") == refusal("p.csv: the data isn't valid UTF-8, on line 4")
  })
}

test "a spreadsheet's empty rows are skipped in all three files" with scenarios {
  expected = """
    Parcels a week, for 2 neighborhoods and 1 pantry
    Needed                 40
    Supplied               16
    Allocated              16
    Allocated beyond need   0
    Unmet                  24
    Unmet without a car     8

    Largest shortfalls  Need  Allocated  Unmet  Without a car
    Birch                 30         12     18              6
    Ash                   10          4      6              2

    Best mobile stops  Supply  Unmet need removed  Severity
    1. School Yard         20                20.0     60.0%

    """
  homes = "{homes_header}Ash,41,-83,10,80\n,,,,\nBirch,41,-83,30,80\n,,,,\n,,,,\n"
  with_files(
    homes: homes.replace("\n", "\r\n"),
    pantries: "{sites_header}\"\",\"\",\"\",\"\"\nPantry,41.03,-83,16\n, , ,\n",
    stops: "{sites_header}School Yard,41,-83,20\n,,,",
    () => expect_output("n.csv p.csv --stops s.csv", expected),
  )
}

test "empty rows change nothing in the summary or the saved files" with scenarios {
  with_files(() => {
    before = run_command("n.csv p.csv --stops s.csv --out before")
    for (file, text) in [
      ("n.csv", usual_homes),
      ("p.csv", usual_pantries),
      ("s.csv", usual_stops),
    ] {
      write_file(file, text.replace("\n", "\n,, \n") + "\n,,,,,,\n")
    }

    expect before.exit_code == 0
    expect run_command("n.csv p.csv --stops s.csv --out after") == before
    expect saved_files("after") == saved_files("before")
  })
}

test "a row with only a note is refused, on a line that counts the empty ones" with scenarios {
  rows = ",,,,\nPantry,41.03,-83,16,\n,,,,\n,,,,opens in May\n"
  with_files(
    homes: "{homes_header}Ash,41,-83,10,80\n",
    pantries: "name,latitude,longitude,supply,notes\n{rows}",
    () => {
      expect run_command("n.csv p.csv") == refusal("p.csv: name: can't be blank, on line 5")
    },
  )
}

test "a second list of stops is refused" with scenarios {
  with_files(() => {
    write_file("north.csv", "{sites_header}School Yard,41,-83,20\n")
    write_file("south.csv", "{sites_header}Grange,40.9,-83,20\n")
    outcome = run_command("n.csv p.csv --stops north.csv --stops south.csv")
    expect outcome.exit_code == 2 and outcome.stdout == ""
    expect outcome.stderr.contains("--stops")
  })
}

test "a run ranks every stop that it's given, or else does nothing" (seed: u64) with scenarios {
  var rng = random.new(seed)
  lists = List.filled_by(
    rng.below(4),
    _ => ["--stops ", "--stops="][rng.below(2)] + ["s.csv", "./s.csv", "p.csv"][rng.below(3)],
  )

  var arguments = lists + ["--out results", "--top 5", "--top=9"]
  rng.shuffle(edit arguments)
  arguments.insert(rng.below(arguments.size + 1), "n.csv p.csv")
  with_files(() => {
    outcome = run_command(arguments.join(" "))
    if lists.size <= 1 {
      expect outcome.exit_code == 0
      expect saved_sheet("ranking.csv")?.lines().size == 1 + 2 * lists.size
    } else {
      expect outcome.exit_code == 2 and outcome.stdout == ""
      expect outcome.stderr.contains("--stops")
      expect saved_files("results").all(file => file is none)
    }
  })
}

test "a file that's called --stops isn't a second list" with scenarios {
  with_files(() => {
    write_file("--stops", usual_pantries)
    expect run_command("--stops s.csv --out=--stops=x -- n.csv --stops")
      == run_command("n.csv p.csv --stops s.csv")
  })
}

test "any other option may be repeated, and the last one counts" with scenarios {
  with_files(() => {
    expect run_command("n.csv p.csv --top 3 --top 1 --detour 9 --detour 1 --out a --out b")
      == run_command("n.csv p.csv --top 1 --detour 1")
    expect read_file("a/access.csv") is none and read_file("b/access.csv") is not none
  })
}

test "a wrong --choose is refused, and nothing is printed or saved" with scenarios {
  options = each(
    "--choose 2",
    "--stops s.csv --choose 0",
    "--stops s.csv --choose -1",
    "--stops s.csv --choose -99999999999999999999",
    "--stops s.csv --choose 1.5",
    "--stops s.csv --choose 2.0",
    "--stops s.csv --choose 1,000",
    "--stops s.csv --choose 1_0",
    "--stops s.csv --choose two",
    "--stops s.csv --choose=",
    "--stops s.csv --choose",
  )

  with_files(() => {
    outcome = run_command("n.csv p.csv --out results {options}")
    expect outcome.exit_code == 2 and outcome.stdout == ""
    expect outcome.stderr.contains("--choose")
    expect saved_files("results").all(file => file is none)
  })
}

test "a plan may ask for any number of stops beyond those there are" with scenarios {
  most = each("3", "+3", "9223372036854775807", "99999999999999999999")
  with_files(() => {
    all = run_command("n.csv p.csv --stops s.csv --choose 2")
    expect all.stdout.ends_with("The plan supplies 120, removes 80 and leaves 220 unmet.\n")
    expect run_command("n.csv p.csv --stops s.csv --choose {most}") == all
  })
}
