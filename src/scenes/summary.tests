// What the summary says of today, and of the best stops.
import server/scenarios { run_command }
import ./setup { expect_output, printed_row, with_files }

test "the summary has the totals, the shortfalls and the stranded supply" with scenarios {
  expected = """
    Parcels a week, for 4 neighborhoods and 2 pantries
    Needed                 500
    Supplied               270
    Allocated              200
    Allocated beyond need    0
    Unmet                  300
    Unmet without a car    205

    Largest shortfalls  Need  Allocated  Unmet  Without a car
    Docks                300        150    150             75
    Ridge                 80          0     80             80
    Mill                 100         50     50             50
    Farms                 20          0     20              0

    Pantries nobody in need can reach  Supply
    Depot                                  70

    """
  with_files(() => expect_output("n.csv p.csv", expected))
}

test "stops are ranked at the end of the summary" with scenarios {
  expected = """
    Best mobile stops  Supply  Unmet need removed  Severity
    1. School              60                60.0     75.8%
    2. Grange              60                20.0    100.0%

    """
  with_files(() => {
    expect run_command("n.csv p.csv --stops s.csv").stdout
      == "{run_command("n.csv p.csv").stdout}\n{expected}"
  })
}

test "a table that's cut short says so" with scenarios {
  with_files(() => {
    expect printed_row("n.csv p.csv --top 1", "and") == "and 3 more"
    expect printed_row("n.csv p.csv --top 1", "Ridge") == "missing"
  })
}
