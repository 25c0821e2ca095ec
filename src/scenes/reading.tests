// The input files: what is skipped, and what is refused.
import server/scenarios { run_command, write_file }
import ./setup {
  expect_output, homes_header, refusal, saved_files, sites_header, usual_homes, usual_pantries,
  usual_stops, with_files,
}

test "a file that's missing or wrong is named" with scenarios {
  with_files(() => {
    expect run_command("n.csv x.csv") == refusal("x.csv: no such file or folder")
    expect run_command("p.csv n.csv") == refusal("p.csv: the header has no column called need")
  })
}

test "a row that isn't UTF-8 is found by its line" with scenarios {
  with_files(() => {
    write_file("p.csv", concat([usual_pantries, "\nCa", [0xf1], "ada,41,-83,60\n"]))
    expect run_command("n.csv p.csv") == refusal("p.csv: the data isn't valid UTF-8, on line 4")
  })
}

test "a spreadsheet's export is read, with its odd headings, quotes and line ends" with scenarios {
  expected = """
    Parcels a week, for 2 neighborhoods and 1 pantry
    Needed                 150
    Supplied                60
    Allocated               60
    Allocated beyond need    0
    Unmet                   90
    Unmet without a car     18

    Largest shortfalls  Need  Allocated  Unmet  Without a car
    Elm, North           100         40     60             12
    The "Flats"           50         20     30              6

    """
  header = "\u{feff}Notes, Car_Percent ,NEED,Name,longitude,Latitude,notes\r\n"
  rows = "\"two\r\nlines\",80,100,\"Elm, North\",-83,41,x\r\n,80, 50 ,\"The \"\"Flats\"\"\",-83,41,"
  with_files(
    homes: header + rows,
    pantries: "{sites_header}Hope,41,-83,60\n",
    () => expect_output("n.csv p.csv", expected),
  )
}

test "a spreadsheet's empty rows are skipped in all three files" with scenarios {
  expected = """
    Parcels a week, for 2 neighborhoods and 1 pantry
    Needed                 40
    Supplied               16
    Allocated              16
    Allocated beyond need   0
    Unmet                  24
    Unmet without a car     8

    Largest shortfalls  Need  Allocated  Unmet  Without a car
    Birch                 30         12     18              6
    Ash                   10          4      6              2

    Best mobile stops  Supply  Unmet need removed  Severity
    1. School Yard         20                20.0     60.0%

    """
  homes = "{homes_header}Ash,41,-83,10,80\n,,,,\nBirch,41,-83,30,80\n,,,,\n,,,,\n"
  with_files(
    homes: homes.replace("\n", "\r\n"),
    pantries: "{sites_header}\"\",\"\",\"\",\"\"\nPantry,41.03,-83,16\n, , ,\n",
    stops: "{sites_header}School Yard,41,-83,20\n,,,",
    () => expect_output("n.csv p.csv --stops s.csv", expected),
  )
}

test "empty rows change nothing in the summary or the saved files" with scenarios {
  with_files(() => {
    before = run_command("n.csv p.csv --stops s.csv --out before")
    for (file, text) in [
      ("n.csv", usual_homes),
      ("p.csv", usual_pantries),
      ("s.csv", usual_stops),
    ] {
      write_file(file, text.replace("\n", "\n,, \n") + "\n,,,,,,\n")
    }

    expect before.exit_code == 0
    expect run_command("n.csv p.csv --stops s.csv --out after") == before
    expect saved_files("after") == saved_files("before")
  })
}

test "a row with only a note is refused, on a line that counts the empty ones" with scenarios {
  rows = ",,,,\nPantry,41.03,-83,16,\n,,,,\n,,,,opens in May\n"
  with_files(
    homes: "{homes_header}Ash,41,-83,10,80\n",
    pantries: "name,latitude,longitude,supply,notes\n{rows}",
    () => {
      expect run_command("n.csv p.csv") == refusal("p.csv: name: can't be blank, on line 5")
    },
  )
}
