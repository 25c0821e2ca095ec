// Walk-up stops and pantries: their scores, plans that have them, and how the column is read.
import random
import server/scenarios { run_command, write_file }
import ./setup {
  elm, expect_output, homes_header, printed_row, refusal, saved_files, saved_sheet, sites_header,
  usual_homes, usual_pantries, usual_stops, walk_up_header, with_files,
}

test "a walk-up stop scores for the walkers whose neighbors with cars are fed" with scenarios {
  expected = """
    Parcels a week, for 1 neighborhood and 1 pantry
    Needed                 100
    Supplied                80
    Allocated               80
    Allocated beyond need    0
    Unmet                   20
    Unmet without a car     20

    Largest shortfalls  Need  Allocated  Unmet  Without a car
    Elm                  100         80     20             20

    Best mobile stops  Supply  Unmet need removed  Severity
    1. Courtyard           20                20.0    100.0%
    2. Parking lot         20                 4.0     20.0%

    """
  with_files(
    homes: elm,
    pantries: "{sites_header}Depot,41.03,-83,80\n",
    stops: "{walk_up_header}Parking lot,41,-83,20,no\nCourtyard,41,-83,20,yes\n",
    () => expect_output("n.csv p.csv --stops s.csv", expected),
  )
}

test "a walk-up stop that no walker can reach scores nothing" with scenarios {
  expected = """
    Parcels a week, for 1 neighborhood and 0 pantries
    Needed                 100
    Supplied                 0
    Allocated                0
    Allocated beyond need    0
    Unmet                  100
    Unmet without a car     20

    Largest shortfalls  Need  Allocated  Unmet  Without a car
    Elm                  100          0    100             20

    Best mobile stops  Supply  Unmet need removed  Severity
    1. Mall                50                50.0    100.0%
    2. Terminal            50                 0.0      0.0%

    """
  with_files(
    homes: elm,
    pantries: sites_header,
    stops: "{walk_up_header}Terminal,41.02,-83,50,yes\nMall,41.02,-83,50,no\n",
    () => expect_output("n.csv p.csv --stops s.csv", expected),
  )
}

test "a walk-up stop goes by the walkers' limit, and removes only their need" with scenarios {
  expected = """
    Parcels a week, for 1 neighborhood and 0 pantries
    Needed                 100
    Supplied                 0
    Allocated                0
    Allocated beyond need    0
    Unmet                  100
    Unmet without a car     20

    Largest shortfalls  Need  Allocated  Unmet  Without a car
    Elm                  100          0    100             20

    Best mobile stops  Supply  Unmet need removed  Severity
    1. Mall                50                50.0    100.0%
    2. Terminal            50                20.0    100.0%

    """
  with_files(
    homes: elm,
    pantries: sites_header,
    stops: "{walk_up_header}Terminal,41.02,-83,50,yes\nMall,41.02,-83,50,no\n",
    () => expect_output("n.csv p.csv --stops s.csv --walk-minutes 60", expected),
  )
}

test "a walk-up stop is divided among walkers by their pull" with scenarios {
  expected = """
    Parcels a week, for 3 neighborhoods and 0 pantries
    Needed                 600
    Supplied                 0
    Allocated                0
    Allocated beyond need    0
    Unmet                  600
    Unmet without a car    110

    Largest shortfalls  Need  Allocated  Unmet  Without a car
    Farms                300          0    300             30
    Oak                  200          0    200             60
    Elm                  100          0    100             20

    Best mobile stops  Supply  Unmet need removed  Severity
    1. School             200                80.0    100.0%
    2. Courtyard           72                61.0    100.0%
    3. Grange              40                30.0    100.0%

    """
  with_files(
    homes: "{homes_header}Elm,41,-83,100,80\nOak,41.006,-83,200,70\nFarms,41.05,-83,300,90\n",
    pantries: sites_header,
    stops: walk_up_header
      + "Courtyard,41,-83,72,yes\nSchool,41.006,-83,200,yes\nGrange,41.05,-83,40,yes\n",
    () => expect_output("n.csv p.csv --stops s.csv", expected),
  )
}

test "a walk-up pantry that only drivers can reach is stranded" with scenarios {
  with_files(pantries: "{walk_up_header}Grange,42,-83,60,yes\n", () => {
    expect printed_row("n.csv p.csv", "Allocated") == "Allocated 0"
    expect printed_row("n.csv p.csv", "Grange") == "Grange 60"
  })
}

test "a plan passes over a walk-up stop that only drivers can reach" with scenarios {
  expected = """
    Parcels a week, for 1 neighborhood and 0 pantries
    Needed                 100
    Supplied                 0
    Allocated                0
    Allocated beyond need    0
    Unmet                  100
    Unmet without a car     20

    Largest shortfalls  Need  Allocated  Unmet  Without a car
    Elm                  100          0    100             20

    Best mobile stops  Supply  Unmet need removed  Severity
    1. Library             50                50.0    100.0%
    2. Terminal           100                 0.0      0.0%

    Chosen stops  Supply  Unmet need removed  Without a car  Still unmet
    1. Library        50                  50             10           50
    The plan supplies 50, removes 50 and leaves 50 unmet.

    """
  with_files(
    homes: elm,
    pantries: sites_header,
    stops: "{walk_up_header}Terminal,41.02,-83,100,yes\nLibrary,41,-83,50,no\n",
    () => expect_output("n.csv p.csv --stops s.csv --choose 2", expected),
  )
}

test "a plan with a walk-up stop keeps its promise" with scenarios {
  (courtyard, mall) = ("Courtyard,41,-83,30,yes\n", "Mall,41,-83,15,no\n")
  with_files(homes: elm, pantries: sites_header, stops: walk_up_header + mall + courtyard, () => {
    expect run_command("n.csv p.csv --stops s.csv --choose 2 --out results").exit_code == 0
    expect saved_sheet("chosen_stops.csv") == """
      order,name,latitude,longitude,supply,unmet_removed,unmet_removed_without_car,still_unmet,walk_up
      "1","Courtyard","41","-83","30","20","20","80","yes"
      "2","Mall","41","-83","15","12","0","68","no"

      """
    expect saved_sheet("chosen_allocations.csv") == """
      order,stop,neighborhood,travel,parcels,unmet_removed
      1,Courtyard,Elm,walk,30,20
      2,Mall,Elm,walk,3,0
      2,Mall,Elm,drive,12,12

      """

    write_file("p.csv", walk_up_header + courtyard)
    expect printed_row("n.csv p.csv", "Unmet") == "Unmet 80"
    write_file("p.csv", walk_up_header + courtyard + mall)
    expect printed_row("n.csv p.csv", "Unmet") == "Unmet 68"
  })
}

test "walk_up can be in any case and position, and both kinds share a ranking" with scenarios {
  expected = """
    Parcels a week, for 2 neighborhoods and 2 pantries
    Needed                 200
    Supplied               120
    Allocated              120
    Allocated beyond need    0
    Unmet                   80
    Unmet without a car     50

    Largest shortfalls  Need  Allocated  Unmet  Without a car
    Oak                  100         40     60             30
    Elm                  100         80     20             20

    Best mobile stops  Supply  Unmet need removed  Severity
    1. Elm Yard            10                10.0    100.0%
    2. Oak Hall            10                10.0     60.0%
    3. Elm Garage          15                 3.0     20.0%
    4. Elm Lot             10                 2.0     20.0%

    """
  with_files(
    homes: "{homes_header}Elm,41,-83,100,80\nOak,42,-83,100,50\n",
    pantries: "{sites_header}Depot,41.03,-83,80\nOak Church,42,-83,40\n",
    stops: "Walk_Up,name,latitude,longitude,supply\n"
      + " Yes ,Oak Hall,42,-83,10\n,Elm Lot,41,-83,10\nYES,Elm Yard,41,-83,10\nNo,Elm Garage,41,-83,15\n",
    () => expect_output("n.csv p.csv --stops s.csv", expected),
  )
}

// Elm's drivers get all that they need from this, and its walkers get nothing.
const far_depot = "{sites_header}Depot,41.05,-83,80\n"

const loosely_headed_stops =
  "name,latitude,longitude,supply,Walk-up\nParking lot,41,-83,20,\nCourtyard,41,-83,20,Yes\n"

test "a column that's headed Walk-up marks stops as walk-up" with scenarios {
  expected = """
    Parcels a week, for 1 neighborhood and 1 pantry
    Needed                 100
    Supplied                80
    Allocated               80
    Allocated beyond need    0
    Unmet                   20
    Unmet without a car     20

    Largest shortfalls  Need  Allocated  Unmet  Without a car
    Elm                  100         80     20             20

    Best mobile stops  Supply  Unmet need removed  Severity
    1. Courtyard           20                20.0    100.0%
    2. Parking lot         20                 4.0     20.0%

    Chosen stops  Supply  Unmet need removed  Without a car  Still unmet
    1. Courtyard      20                  20             20            0
    The plan supplies 20, removes 20 and leaves 0 unmet.

    """
  with_files(
    homes: elm,
    pantries: far_depot,
    stops: loosely_headed_stops,
    () => expect_output("n.csv p.csv --stops s.csv --choose 1 --out results", expected),
  )
}

test "two headings that both spell walk_up are refused, and nothing is printed or saved"
    with scenarios {
  with_files(
    homes: elm,
    pantries: "{sites_header}Church,41,-83,30\n",
    stops: "name,latitude,longitude,supply,walk_up,Walk-up\nSchool,41,-83,20,yes,no\n",
    () => {
      expect run_command("n.csv p.csv --stops s.csv --out results")
        == refusal("s.csv: two columns have the same name, on line 1")
      expect saved_files("results").all(file => file is none)
    },
  )
}

test "a walk-up stop stays so when the saved stops are used as inputs" with scenarios {
  expected = """
    Parcels a week, for 1 neighborhood and 1 pantry
    Needed                 100
    Supplied                20
    Allocated               20
    Allocated beyond need    0
    Unmet                   80
    Unmet without a car      0

    Largest shortfalls  Need  Allocated  Unmet  Without a car
    Elm                  100         20     80              0

    Best mobile stops  Supply  Unmet need removed  Severity
    1. Parking lot         20                16.0     80.0%
    2. Courtyard           20                 0.0      0.0%

    """
  with_files(homes: elm, pantries: far_depot, stops: loosely_headed_stops, () => {
    expect run_command("n.csv p.csv --stops s.csv --choose 1 --out results").exit_code == 0
    expect_output("n.csv results/chosen_stops.csv --stops results/ranking.csv", expected)
  })
}

fn with_walk_up(text: Str, cell: Str) -> Text {
  (header, rows) = text.cut('\n')
  "{header},walk_up\n" + (rows else "").lines().map(row => "{row},{cell}\n").join("")
}

test "a walk_up column that marks nothing changes nothing" with scenarios {
  command = "n.csv p.csv --stops s.csv --choose 2"
  with_files(() => {
    before = run_command("{command} --out before")
    write_file("n.csv", with_walk_up(usual_homes, each("yes", "some")))
    write_file("p.csv", with_walk_up(usual_pantries, each("no", "")))
    write_file("s.csv", with_walk_up(usual_stops, each("no", "")))
    expect before.exit_code == 0
    expect run_command("{command} --out after") == before
    expect saved_files("after") == saved_files("before")
  })
}

test "a wrong walk_up is refused, and nothing is printed or saved" with scenarios {
  with_files(stops: "{walk_up_header}Parking lot,41,-83,20,no\nCourtyard,41,-83,20,maybe\n", () => {
    expect run_command("n.csv p.csv --stops s.csv{each("", " --out results")}")
      == refusal("s.csv: walk_up: must be yes or no, on line 3")
    expect saved_files("results").all(file => file is none)
  })
}

test "a pantry's wrong walk_up is refused, and nothing is printed or saved" with scenarios {
  with_files(
    homes: elm,
    pantries: "{walk_up_header}Depot,41.05,-83,80,\nCourtyard,41,-83,20,Y\n",
    () => {
      expect run_command("n.csv p.csv{each("", " --out results")}")
        == refusal("p.csv: walk_up: must be yes or no, on line 3")
      expect saved_files("results").all(file => file is none)
    },
  )
}

test "a walk_up cell is obeyed or refused, and alike in both files" (seed: u64) with scenarios {
  var rng = random.new(seed)
  pieces = ["yes", "YES", "no", "No", "y", "N", "1", "true", "?", " ", "\t", "\u{a0}"]
  cell = List.filled_by(rng.below(4), _ => pieces[rng.below(pieces.size)]).join("")
  word = cell.replace("\u{a0}", " ").trim().lower_ascii()
  with_files(homes: elm, pantries: sites_header, () => {
    write_file("x.csv", "{walk_up_header}Hall,41,-83,50,{cell}\n")
    (as_pantry, as_stop) = ("n.csv x.csv", "n.csv p.csv --stops x.csv")
    if word is "yes" | "no" | "" {
      removed = if word == "yes" { 20 } else { 50 }
      expect printed_row(as_pantry, "Unmet") == "Unmet {100 - removed}"
      expect printed_row(as_stop, "1.") == "1. Hall 50 {removed}.0 100.0%"
    } else {
      expect run_command(as_pantry) == refusal("x.csv: walk_up: must be yes or no, on line 2")
      expect run_command(as_stop) == run_command(as_pantry)
    }
  })
}

test "the help describes walk_up" with scenarios {
  with_files(() => { expect run_command("--help").stdout.contains("walk_up") })
}
