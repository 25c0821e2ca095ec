// Plans that --choose makes, as the summary shows them.
import server/scenarios { run_command }
import ./setup { expect_output, homes_header, saved_files, sites_header, with_files }

test "a plan passes over a stop whose people are already served" with scenarios {
  expected = """
    Parcels a week, for 2 neighborhoods and 1 pantry
    Needed                 260
    Supplied               100
    Allocated              100
    Allocated beyond need    0
    Unmet                  160
    Unmet without a car     55

    Largest shortfalls  Need  Allocated  Unmet  Without a car
    Riverside            200        100    100             25
    Hilltop               60          0     60             30

    Best mobile stops  Supply  Unmet need removed  Severity
    1. Library            100               100.0     50.0%
    2. School             100               100.0     50.0%
    3. Grange              60                60.0    100.0%

    Chosen stops  Supply  Unmet need removed  Without a car  Still unmet
    1. Library       100                 100             25           60
    2. Grange         60                  60             30            0
    The plan supplies 160, removes 160 and leaves 0 unmet.

    """
  with_files(
    homes: "{homes_header}Riverside,40,-83,200,75\nHilltop,41,-83,60,50\n",
    pantries: "{sites_header}Church,40,-83,100\n",
    stops: "{sites_header}Library,40,-83,100\nSchool,40,-83,100\nGrange,41,-83,60\n",
    () => expect_output("n.csv p.csv --stops s.csv --choose 2", expected),
  )
}

test "a plan ends when no stop that's left is worth opening" with scenarios {
  expected = """
    Parcels a week, for 2 neighborhoods and 1 pantry
    Needed                 2,060
    Supplied                 300
    Allocated                300
    Allocated beyond need      0
    Unmet                  1,760
    Unmet without a car      530

    Largest shortfalls   Need  Allocated  Unmet  Without a car
    Riverside           2,000        300  1,700            500
    Hilltop                60          0     60             30

    Best mobile stops  Supply  Unmet need removed  Severity
    1. Mall             1,100             1,100.0     80.0%
    2. Depot              900               900.0     80.0%
    3. Corner             800               800.0     85.0%
    4. Far Field          500                 0.0      0.0%

    Chosen stops  Supply  Unmet need removed  Without a car  Still unmet
    1. Mall        1,100               1,100              0          660
    2. Corner        800                 300            200          360
    The plan supplies 1,900, removes 1,400 and leaves 360 unmet.

    """
  with_files(
    homes: "{homes_header}Riverside,40,-83,2000,75\nHilltop,41,-83,60,50\n",
    pantries: "{sites_header}Church,40.03,-83,300\n",
    stops: sites_header
      + "Corner,40,-83,800\nMall,40.03,-83,1100\nDepot,40.03,-83,900\nFar Field,42,-83,500\n",
    () => expect_output("n.csv p.csv --stops s.csv --choose 9", expected),
  )
}

test "a tie goes to whoever is worse off once the earlier stops are open" with scenarios {
  expected = """
    Parcels a week, for 2 neighborhoods and 1 pantry
    Needed                 800
    Supplied               100
    Allocated              100
    Allocated beyond need    0
    Unmet                  700
    Unmet without a car      0

    Largest shortfalls  Need  Allocated  Unmet  Without a car
    Easton               400          0    400              0
    Weston               400        100    300              0

    Best mobile stops  Supply  Unmet need removed  Severity
    1. Easton Park        200               200.0    100.0%
    2. Easton Yard        200               200.0    100.0%
    3. Weston Hall        200               200.0     75.0%

    Chosen stops    Supply  Unmet need removed  Without a car  Still unmet
    1. Easton Park     200                 200              0          500
    2. Weston Hall     200                 200              0          300
    3. Easton Yard     200                 200              0          100
    The plan supplies 600, removes 600 and leaves 100 unmet.

    """
  with_files(
    homes: "{homes_header}Easton,40,-83,400,100\nWeston,41,-83,400,100\n",
    pantries: "{sites_header}Church,41,-83,100\n",
    stops: sites_header
      + "Weston Hall,41,-83,200\nEaston Park,40,-83,200\nEaston Yard,40,-83,200\n",
    () => expect_output("n.csv p.csv --stops s.csv --choose 3", expected),
  )
}

test "a chosen stop can remove more than its score in the ranking" with scenarios {
  expected = """
    Parcels a week, for 3 neighborhoods and 1 pantry
    Needed                 23
    Supplied                7
    Allocated               7
    Allocated beyond need   0
    Unmet                  16
    Unmet without a car    16

    Largest shortfalls  Need  Allocated  Unmet  Without a car
    Cedar                  9          0      9              9
    Birch                  8          1      7              7

    Best mobile stops  Supply  Unmet need removed  Severity
    1. Library              1                 1.0     87.2%
    2. School               3                 1.0     54.1%

    Chosen stops  Supply  Unmet need removed  Without a car  Still unmet
    1. Library         1                   1              1           15
    2. School          3                   2              2           13
    The plan supplies 4, removes 3 and leaves 13 unmet.

    """
  with_files(
    homes: "{homes_header}Ash,41,-83,6,0\nBirch,41.005,-83,8,0\nCedar,41.012,-83,9,0\n",
    pantries: "{sites_header}Church,40.996,-83,7\n",
    stops: "{sites_header}Library,41.008,-83,1\nSchool,41.003,-83,3\n",
    () => expect_output("n.csv p.csv --stops s.csv --choose 2", expected),
  )
}

test "a chosen stop's odd parcel goes to the side that lost the last one" with scenarios {
  expected = """
    Parcels a week, for 1 neighborhood and 1 pantry
    Needed                 20
    Supplied                5
    Allocated               5
    Allocated beyond need   0
    Unmet                  15
    Unmet without a car     7

    Largest shortfalls  Need  Allocated  Unmet  Without a car
    Elm                   20          5     15              7

    Best mobile stops  Supply  Unmet need removed  Severity
    1. Box                  1                 1.0     75.0%

    Chosen stops  Supply  Unmet need removed  Without a car  Still unmet
    1. Box             1                   1              0           14
    The plan supplies 1, removes 1 and leaves 14 unmet.

    """
  with_files(
    homes: "{homes_header}Elm,41,-83,20,50\n",
    pantries: "{sites_header}Church,41,-83,5\n",
    stops: "{sites_header}Box,41,-83,1\n",
    () => expect_output("n.csv p.csv --stops s.csv --choose 1", expected),
  )
}

test "a plan's table can be cut short, but not its last line" with scenarios {
  expected = """
    Parcels a week, for 1 neighborhood and 0 pantries
    Needed                 1,000
    Supplied                   0
    Allocated                  0
    Allocated beyond need      0
    Unmet                  1,000
    Unmet without a car      100

    Largest shortfalls   Need  Allocated  Unmet  Without a car
    Easton              1,000          0  1,000            100

    Best mobile stops  Supply  Unmet need removed  Severity
    1. Market             100               100.0    100.0%
    and 2 more

    Chosen stops  Supply  Unmet need removed  Without a car  Still unmet
    1. Market        100                 100             10          900
    and 2 more
    The plan supplies 300, removes 300 and leaves 700 unmet.

    """
  with_files(
    homes: "{homes_header}Easton,40,-83,1000,90\n",
    pantries: sites_header,
    stops: "{sites_header}Market,40,-83,100\nMarket,40,-83,100\nMarket,40,-83,100\n",
    () => expect_output("n.csv p.csv --stops s.csv --top 1 --choose 5", expected),
  )
}

test "a plan may have no stops" with scenarios {
  expected = """
    Parcels a week, for 1 neighborhood and 1 pantry
    Needed                 100
    Supplied                80
    Allocated               80
    Allocated beyond need    0
    Unmet                   20
    Unmet without a car     20

    Largest shortfalls  Need  Allocated  Unmet  Without a car
    Riverside            100         80     20             20

    Best mobile stops  Supply  Unmet need removed  Severity
    1. Mall                50                 0.0      0.0%
    2. Far Field           50                 0.0      0.0%

    The plan has no stops.

    """
  with_files(
    homes: "{homes_header}Riverside,40,-83,100,80\n",
    pantries: "{sites_header}Church,40.03,-83,80\n",
    stops: "{sites_header}Mall,40.03,-83,50\nFar Field,42,-83,50\n",
    () => expect_output("n.csv p.csv --stops s.csv --choose 2", expected),
  )
}

test "neither --top nor --out changes the plan" with scenarios {
  command = "n.csv p.csv --stops s.csv --choose 2"
  top = each(0, 1)
  with_files(() => {
    whole = run_command(command)
    expect run_command("{command} --out whole") == whole
    expect run_command("{command} --top {top} --out cut").stdout.lines().last()
      == whole.stdout.lines().last()
    expect saved_files("cut") == saved_files("whole")
  })
}
