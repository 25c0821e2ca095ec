// What the summary says of today, and of the best stops.
import server/scenarios { run_command }
import ./setup {
  elm, expect_output, homes_header, printed_row, sites_header, walk_up_header, with_files,
}

test "the summary has the totals, the shortfalls and the stranded supply" with scenarios {
  expected = """
    Parcels a week, for 4 neighborhoods and 2 pantries
    Needed                 500
    Supplied               270
    Allocated              200
    Allocated beyond need    0
    Unmet                  300
    Unmet without a car    205

    Largest shortfalls  Need  Allocated  Unmet  Without a car
    Docks                300        150    150             75
    Ridge                 80          0     80             80
    Mill                 100         50     50             50
    Farms                 20          0     20              0

    Pantries nobody in need can reach  Supply
    Depot                                  70

    """
  with_files(() => expect_output("n.csv p.csv", expected))
}

test "stops are ranked at the end of the summary" with scenarios {
  expected = """
    Best mobile stops  Supply  Unmet need removed  Severity
    1. School              60                60.0     75.8%
    2. Grange              60                20.0    100.0%

    """
  with_files(() => {
    expect run_command("n.csv p.csv --stops s.csv").stdout
      == "{run_command("n.csv p.csv").stdout}\n{expected}"
  })
}

test "a table that's cut short says so" with scenarios {
  with_files(() => {
    expect printed_row("n.csv p.csv --top 1", "and") == "and 3 more"
    expect printed_row("n.csv p.csv --top 1", "Ridge") == "missing"
  })
}

test "stranded pantries are listed in the file's order, unless they have no supply" with scenarios {
  expected = """
    Parcels a week, for 1 neighborhood and 4 pantries
    Needed                 100
    Supplied               125
    Allocated               30
    Allocated beyond need    0
    Unmet                   70
    Unmet without a car     14

    Largest shortfalls  Need  Allocated  Unmet  Without a car
    Elm                  100         30     70             14

    Pantries nobody in need can reach  Supply
    Depot                                  70
    Courtyard                              25

    """
  with_files(
    homes: elm,
    pantries: walk_up_header
      + "Depot,45,-83,70,\nChurch,41,-83,30,no\nCourtyard,41.03,-83,25,yes\nClosed,46,-83,0,\n",
    () => expect_output("n.csv p.csv", expected),
  )
}

test "pantries and stops reach across the date line" with scenarios {
  expected = """
    Parcels a week, for 3 neighborhoods and 1 pantry
    Needed                 130
    Supplied                50
    Allocated               50
    Allocated beyond need    0
    Unmet                   80
    Unmet without a car     80

    Largest shortfalls  Need  Allocated  Unmet  Without a car
    Inland                30          0     30             30
    West Shore            60         33     27             27
    East Shore            40         17     23             23

    Best mobile stops  Supply  Unmet need removed  Severity
    1. Wharf               20                20.0     57.5%

    """
  with_files(
    homes: homes_header
      + "West Shore,-16.8,179.998,60,0\nEast Shore,-16.8,-179.996,40,0\nInland,-16.8,179.9,30,0\n",
    pantries: "{sites_header}Jetty,-16.8,180,50\n",
    stops: "{sites_header}Wharf,-16.8,-179.99,20\n",
    () => expect_output("n.csv p.csv --stops s.csv", expected),
  )
}
