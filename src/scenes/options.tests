// The command line.
import random
import server/scenarios { read_file, run_command, write_file }
import ./setup {
  expect_output, homes_header, printed_row, saved_files, saved_sheet, sites_header, usual_pantries,
  with_files,
}

test "each travel option changes who can reach a pantry" with scenarios {
  with_files(() => {
    expect printed_row("n.csv p.csv --walk-minutes 200", "Ridge") == "Ridge 80 21 59 59"
    expect printed_row("n.csv p.csv --walk-speed 45", "Ridge") == "Ridge 80 21 59 59"
    expect printed_row("n.csv p.csv --walk-speed 45 --detour 3", "Ridge") == "Ridge 80 0 80 80"
    expect printed_row("n.csv p.csv --drive-minutes 400", "Farms") == "Farms 20 5 15 0"
    expect printed_row("n.csv p.csv --drive-minutes 200 --drive-speed 80", "Farms")
      == "Farms 20 5 15 0"
    expect run_command("n.csv p.csv --walk-speed 0").exit_code == 2
  })
}

test "all five travel options can be given together" with scenarios {
  expected = """
    Parcels a week, for 3 neighborhoods and 1 pantry
    Needed                 390
    Supplied               157
    Allocated              157
    Allocated beyond need    0
    Unmet                  233
    Unmet without a car     68

    Largest shortfalls  Need  Allocated  Unmet  Without a car
    Oak                  200         91    109             50
    Farms                 90          9     81              9
    Elm                  100         57     43              9

    Best mobile stops  Supply  Unmet need removed  Severity
    1. Grange              60                60.0     69.8%
    2. School              60                60.0     53.1%

    """
  travel = "--walk-minutes 30 --walk-speed 5 --drive-minutes 35 --drive-speed 60 --detour 1.2"
  with_files(
    homes: "{homes_header}Elm,41,-83,100,80\nOak,41.015,-83,200,70\nFarms,41.2,-83,90,90\n",
    pantries: "{sites_header}Church,41.002,-83,157\n",
    stops: "{sites_header}Grange,41.19,-83,60\nSchool,41.02,-83,60\n",
    () => expect_output("n.csv p.csv --stops s.csv {travel}", expected),
  )
}

test "a wrong --choose is refused, and nothing is printed or saved" with scenarios {
  options = each(
    "--choose 2",
    "--stops s.csv --choose 0",
    "--stops s.csv --choose -1",
    "--stops s.csv --choose -99999999999999999999",
    "--stops s.csv --choose 1.5",
    "--stops s.csv --choose 2.0",
    "--stops s.csv --choose 1,000",
    "--stops s.csv --choose 1_0",
    "--stops s.csv --choose two",
    "--stops s.csv --choose=",
    "--stops s.csv --choose",
  )

  with_files(() => {
    outcome = run_command("n.csv p.csv --out results {options}")
    expect outcome.exit_code == 2 and outcome.stdout == ""
    expect outcome.stderr.contains("--choose")
    expect saved_files("results").all(file => file is none)
  })
}

test "a plan may ask for any number of stops beyond those there are" with scenarios {
  most = each("3", "+3", "9223372036854775807", "99999999999999999999")
  with_files(() => {
    all = run_command("n.csv p.csv --stops s.csv --choose 2")
    expect all.stdout.ends_with("The plan supplies 120, removes 80 and leaves 220 unmet.\n")
    expect run_command("n.csv p.csv --stops s.csv --choose {most}") == all
  })
}

test "a second list of stops is refused" with scenarios {
  with_files(() => {
    write_file("north.csv", "{sites_header}School Yard,41,-83,20\n")
    write_file("south.csv", "{sites_header}Grange,40.9,-83,20\n")
    outcome = run_command("n.csv p.csv --stops north.csv --stops south.csv")
    expect outcome.exit_code == 2 and outcome.stdout == ""
    expect outcome.stderr.contains("--stops")
  })
}

test "a run ranks every stop that it's given, or else does nothing" (seed: u64) with scenarios {
  var rng = random.new(seed)
  lists = List.filled_by(
    rng.below(4),
    _ => ["--stops ", "--stops="][rng.below(2)] + ["s.csv", "./s.csv", "p.csv"][rng.below(3)],
  )

  var arguments = lists + ["--out results", "--top 5", "--top=9"]
  rng.shuffle(edit arguments)
  arguments.insert(rng.below(arguments.size + 1), "n.csv p.csv")
  with_files(() => {
    outcome = run_command(arguments.join(" "))
    if lists.size <= 1 {
      expect outcome.exit_code == 0
      expect saved_sheet("ranking.csv")?.lines().size == 1 + 2 * lists.size
    } else {
      expect outcome.exit_code == 2 and outcome.stdout == ""
      expect outcome.stderr.contains("--stops")
      expect saved_files("results").all(file => file is none)
    }
  })
}

test "a file that's called --stops isn't a second list" with scenarios {
  with_files(() => {
    write_file("--stops", usual_pantries)
    expect run_command("--stops s.csv --out=--stops=x -- n.csv --stops")
      == run_command("n.csv p.csv --stops s.csv")
  })
}

test "any other option may be repeated, and the last one counts" with scenarios {
  with_files(() => {
    expect run_command("n.csv p.csv --top 3 --top 1 --detour 9 --detour 1 --out a --out b")
      == run_command("n.csv p.csv --top 1 --detour 1")
    expect read_file("a/access.csv") is none and read_file("b/access.csv") is not none
  })
}
