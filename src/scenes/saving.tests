// The files that --out saves, and what it leaves when it fails.
import server/scenarios { read_file, run_command, write_file }
import ./setup { elm, refusal, saved_files, saved_sheet, sites_header, usual_stops, with_files }

// The CSV writer quotes a whole row if one of its cells has a minus sign.
test "the full results are saved as CSV" with scenarios {
  with_files(() => {
    expect run_command("n.csv p.csv --stops s.csv --out results").exit_code == 0
    expect saved_sheet("access.csv") == """
      name,latitude,longitude,need,allocated,unmet,unmet_without_car
      "Mill","41","-83","100","50","50","50"
      "Docks","41","-83","300","150","150","75"
      "Ridge","41.05","-83","80","0","80","80"
      "Farms","42","-83","20","0","20","0"

      """
    expect saved_sheet("allocations.csv") == """
      pantry,neighborhood,travel,parcels
      Grace,Mill,walk,50
      Grace,Docks,walk,75
      Grace,Docks,drive,75

      """
    expect saved_sheet("ranking.csv") == """
      rank,name,latitude,longitude,supply,unmet_removed,severity_percent,walk_up
      "1","School","41.05","-83","60","60.0","75.8","no"
      "2","Grange","42","-83","60","20.0","100.0","no"

      """
  })
}

test "the plan is saved as CSV, and drawn on the map" with scenarios {
  with_files(() => {
    expect run_command("n.csv p.csv --stops s.csv --choose 2 --out results").exit_code == 0
    expect saved_sheet("chosen_stops.csv") == """
      order,name,latitude,longitude,supply,unmet_removed,unmet_removed_without_car,still_unmet,walk_up
      "1","School","41.05","-83","60","60","31","240","no"
      "2","Grange","42","-83","60","20","0","220","no"

      """
    expect saved_sheet("chosen_allocations.csv") == """
      order,stop,neighborhood,travel,parcels,unmet_removed
      1,School,Docks,drive,29,29
      1,School,Ridge,walk,31,31
      2,Grange,Farms,drive,60,20

      """
    expect read_file("results/map.svg")?.contains("<title>Grange: removes 20</title>") == true
  })
}

test "a run with no stops leaves no old ranking behind" with scenarios {
  with_files(() => {
    expect run_command("n.csv p.csv --stops s.csv --out results").exit_code == 0
    expect run_command("n.csv p.csv --out results").exit_code == 0
    expect saved_sheet("ranking.csv")
      == "rank,name,latitude,longitude,supply,unmet_removed,severity_percent,walk_up\n"
  })
}

test "a run with no plan leaves only headings in its files, and the same other sheets"
    with scenarios {
  others = ["access.csv", "allocations.csv", "ranking.csv"]
  with_files(() => {
    expect run_command("n.csv p.csv --stops s.csv --choose 2 --out results").exit_code == 0
    with_plan = others.map(name => saved_sheet(name))
    expect run_command("n.csv p.csv --stops s.csv --out results").exit_code == 0
    expect others.map(name => saved_sheet(name)) == with_plan
    expect saved_sheet("chosen_stops.csv")
      == "order,name,latitude,longitude,supply,unmet_removed,unmet_removed_without_car,still_unmet,walk_up\n"
    expect saved_sheet("chosen_allocations.csv")
      == "order,stop,neighborhood,travel,parcels,unmet_removed\n"
  })
}

test "the results never overwrite an input" with scenarios {
  with_files(() => {
    write_file("ranking.csv", usual_stops)
    expect run_command("n.csv p.csv --stops ranking.csv --out .")
      == refusal("ranking.csv: the results would overwrite this input")
    expect read_file("ranking.csv") == usual_stops
    expect read_file("access.csv") is none
  })
}

test "a run that would overwrite its stops prints nothing, and saves none of its files"
    with scenarios {
  school = "{sites_header}School,41,-83,20\n"
  with_files(homes: elm, pantries: "{sites_header}Church,41,-83,30\n", () => {
    write_file("ranking.csv", school)
    before = saved_files(".")
    expect run_command("n.csv p.csv --stops ranking.csv --out .")
      == refusal("ranking.csv: the results would overwrite this input")
    expect read_file("ranking.csv") == school and saved_files(".") == before
  })
}

test "the plan's files never overwrite an input, even if there's no plan" with scenarios {
  (name, choose) = (each("chosen_stops.csv", "chosen_allocations.csv"), each("", " --choose 1"))
  with_files(() => {
    write_file(name, usual_stops)
    expect run_command("n.csv p.csv --stops {name} --out .{choose}")
      == refusal("{name}: the results would overwrite this input")
    expect read_file(name) == usual_stops
    expect read_file("access.csv") is none
  })
}

test "results that can't be saved end the run with 3" with scenarios {
  with_files(() => {
    write_file("results/access.csv/in-the-way", "")
    expect run_command("n.csv p.csv --out results").exit_code == 3
  })
}

test "a run that can't save one file leaves the earlier results as they were" with scenarios {
  with_files(() => {
    write_file("results/access.csv", "earlier")
    write_file("results/map.svg/in-the-way", "")
    expect run_command("n.csv p.csv --out results").exit_code == 3
    expect read_file("results/access.csv") == "earlier"
  })
}

test "two runs that save to one folder take turns" with scenarios {
  with_files(
    () => scenarios.check_concurrent(
      "n.csv p.csv --stops s.csv --out results",
      "n.csv p.csv --stops s.csv --out results --choose 2 --walk-minutes 200",
    )
  )
}

fn are_from(run: [Text?], found: [Text?]) -> Bool {
  found.count(file => file is none or run.has(file)) == found.size
}

test "whatever fails, the saved files are whole, and from one run" with scenarios {
  later_run = "n.csv p.csv --stops s.csv --choose 2 --walk-minutes 200"
  with_files(() => {
    expect run_command("{later_run} --out expected").exit_code == 0
    expect run_command("n.csv p.csv --out results").exit_code == 0
    (earlier, later) = (saved_files("results"), saved_files("expected"))

    outcome = simulate(() => run_command("{later_run} --out results"))
    found = saved_files("results")
    expect are_from(earlier, found) or are_from(later, found)
    if outcome.exit_code == 0 { expect found == later }

    expect run_command("{later_run} --out results").exit_code == 0
    expect saved_files("results") == later
  })
}
