// Rounding to whole parcels, which decides the most where rows are small.
import server/scenarios
import ./setup { expect_output, homes_header, sites_header, with_files }

// Blocks that each need 2 parcels, where 80% have cars.
fn blocks(names: [Text]) -> Text {
  homes_header + names.map(name => "{name},41,-83,2,80\n").join("")
}

test "five small blocks have two parcels of walkers' need, which a stop can meet" with scenarios {
  expected = """
    Parcels a week, for 5 neighborhoods and 1 pantry
    Needed                 10
    Supplied               16
    Allocated              16
    Allocated beyond need   8
    Unmet                   2
    Unmet without a car     2

    Largest shortfalls  Need  Allocated  Unmet  Without a car
    B                      2          2      1              1
    D                      2          2      1              1

    """
  ranking = """
    Best mobile stops  Supply  Unmet need removed  Severity
    1. School Yard         10                 2.0     20.0%
    2. Mill Road           10                 0.0      0.0%

    """
  with_files(
    homes: blocks(["A", "B", "C", "D", "E"]),
    pantries: "{sites_header}Pantry,41.03,-83,16\n",
    stops: "{sites_header}Mill Road,41.05,-83,10\nSchool Yard,41,-83,10\n",
    () => {
      expect_output("n.csv p.csv", expected)
      expect_output("n.csv p.csv --stops s.csv --top 2", "{expected}\n{ranking}")
    },
  )
}

test "a thousand small blocks keep their walkers" with scenarios {
  expected = """
    Parcels a week, for 1,000 neighborhoods and 1 pantry
    Needed                 2,000
    Supplied               3,200
    Allocated              3,200
    Allocated beyond need  1,600
    Unmet                    400
    Unmet without a car      400

    Largest shortfalls  Need  Allocated  Unmet  Without a car
    B2                     2          2      1              1
    B4                     2          2      1              1
    and 398 more

    """
  with_files(
    homes: blocks(List.filled_by(1000, i => "B{i + 1}")),
    pantries: "{sites_header}Pantry,41.03,-83,3200\n",
    () => expect_output("n.csv p.csv --top 2", expected),
  )
}

test "a fraction of walkers' need is carried past rows that are whole" with scenarios {
  rows = """
    Ash,41,-83,2,80
    Birch,41,-83,5,100
    Cedar,41,-83,3,0
    Dogwood,41,-83,0,50
    Elm,41,-83,1,90
    Fir,41,-83,1,50
    Gum,41,-83,125,64.4
    Hazel,41,-83,1,50

    """
  expected = """
    Parcels a week, for 8 neighborhoods and 0 pantries
    Needed                 138
    Supplied                 0
    Allocated                0
    Allocated beyond need    0
    Unmet                  138
    Unmet without a car     49

    Largest shortfalls  Need  Allocated  Unmet  Without a car
    Gum                  125          0    125             45
    Birch                  5          0      5              0
    Cedar                  3          0      3              3
    Ash                    2          0      2              0
    Elm                    1          0      1              1
    Fir                    1          0      1              0
    Hazel                  1          0      1              0

    """
  with_files(
    homes: homes_header + rows,
    pantries: sites_header,
    () => expect_output("n.csv p.csv", expected),
  )
}

test "a score is in whole parcels, so a share of 6.6 scores 7.0" with scenarios {
  expected = """
    Parcels a week, for 1 neighborhood and 1 pantry
    Needed                 100
    Supplied                80
    Allocated               80
    Allocated beyond need    0
    Unmet                   20
    Unmet without a car     20

    Largest shortfalls  Need  Allocated  Unmet  Without a car
    Riverside            100         80     20             20

    Best mobile stops  Supply  Unmet need removed  Severity
    1. Truck               33                 7.0     20.0%
    2. Van                  4                 1.0     20.0%

    Chosen stops  Supply  Unmet need removed  Without a car  Still unmet
    1. Truck          33                   7              7           13
    The plan supplies 33, removes 7 and leaves 13 unmet.

    """
  with_files(
    homes: "{homes_header}Riverside,40,-83,100,80\n",
    pantries: "{sites_header}Church,40.03,-83,80\n",
    stops: "{sites_header}Van,40,-83,4\nTruck,40,-83,33\n",
    () => expect_output("n.csv p.csv --stops s.csv --choose 2", expected),
  )
}

// A town of 1,000 blocks that are all alike, and a village without cars that's far from it.
fn town_and_village(block_need: Int, car_percent: Int, village_need: Int) -> Text {
  homes_header
    + List.filled_by(1000, i => "Block {i + 1},41,-83,{block_need},{car_percent}\n").join("")
    + "Village,42,-83,{village_need},0\n"
}

test "walkers in small blocks get their share of a pantry" with scenarios {
  expected = """
    Parcels a week, for 1,001 neighborhoods and 1 pantry
    Needed                 10,250
    Supplied                1,000
    Allocated               1,000
    Allocated beyond need       0
    Unmet                   9,250
    Unmet without a car     2,950

    Largest shortfalls  Need  Allocated  Unmet  Without a car
    Village              250          0    250            250
    and 1,000 more

    """
  with_files(
    homes: town_and_village(10, 70, 250),
    pantries: "{sites_header}Pantry,41,-83,1000\n",
    stops: sites_header,
    () => expect_output("n.csv p.csv --stops s.csv --top 1", expected),
  )
}

test "walkers in small blocks get their share of a hundred pantries of one parcel" with scenarios {
  expected = """
    Parcels a week, for 1,001 neighborhoods and 100 pantries
    Needed                 10,250
    Supplied                  100
    Allocated                 100
    Allocated beyond need       0
    Unmet                  10,150
    Unmet without a car     3,220

    Largest shortfalls  Need  Allocated  Unmet  Without a car
    Village              250          0    250            250
    and 1,000 more

    """
  boxes = List.filled_by(100, i => "Box {i + 1},41,-83,1\n").join("")
  with_files(
    homes: town_and_village(10, 70, 250),
    pantries: sites_header + boxes,
    stops: sites_header,
    () => expect_output("n.csv p.csv --stops s.csv --top 1", expected),
  )
}

test "a stop among small blocks scores all that it removes" with scenarios {
  expected = """
    Parcels a week, for 1,001 neighborhoods and 1 pantry
    Needed                 1,300
    Supplied                 500
    Allocated                500
    Allocated beyond need      0
    Unmet                    800
    Unmet without a car      800

    Largest shortfalls  Need  Allocated  Unmet  Without a car
    Village              300          0    300            300
    and 500 more

    Best mobile stops  Supply  Unmet need removed  Severity
    1. Town               500               500.0     50.0%
    and 1 more

    Chosen stops  Supply  Unmet need removed  Without a car  Still unmet
    1. Town          500                 500            500          300
    The plan supplies 500, removes 500 and leaves 300 unmet.

    """
  with_files(
    homes: town_and_village(1, 0, 300),
    pantries: "{sites_header}Pantry,41,-83,500\n",
    stops: "{sites_header}Town,41,-83,500\nVillage,42,-83,500\n",
    () => expect_output("n.csv p.csv --stops s.csv --top 1 --choose 1", expected),
  )
}

test "a plan has the stop that meets the last of a town's need" with scenarios {
  expected = """
    Parcels a week, for 1,001 neighborhoods and 1 pantry
    Needed                 1,300
    Supplied                 970
    Allocated                970
    Allocated beyond need      0
    Unmet                    330
    Unmet without a car      330

    Largest shortfalls  Need  Allocated  Unmet  Without a car
    Village              300          0    300            300
    and 30 more

    Best mobile stops  Supply  Unmet need removed  Severity
    1. Town                30                30.0      3.0%

    Chosen stops  Supply  Unmet need removed  Without a car  Still unmet
    1. Town           30                  30             30          300
    The plan supplies 30, removes 30 and leaves 300 unmet.

    """
  with_files(
    homes: town_and_village(1, 0, 300),
    pantries: "{sites_header}Pantry,41,-83,970\n",
    stops: "{sites_header}Town,41,-83,30\n",
    () => expect_output("n.csv p.csv --stops s.csv --top 1 --choose 1", expected),
  )
}

test "a stop that scores for a town's walkers removes their need" with scenarios {
  expected = """
    Parcels a week, for 1,001 neighborhoods and 1 pantry
    Needed                 10,250
    Supplied                7,000
    Allocated               7,000
    Allocated beyond need       0
    Unmet                   3,250
    Unmet without a car     3,250

    Largest shortfalls  Need  Allocated  Unmet  Without a car
    Village              250          0    250            250
    and 1,000 more

    Best mobile stops  Supply  Unmet need removed  Severity
    1. Town             1,000               300.0     30.0%
    and 1 more

    Chosen stops  Supply  Unmet need removed  Without a car  Still unmet
    1. Town        1,000                 300            300        2,950
    The plan supplies 1,000, removes 300 and leaves 2,950 unmet.

    """
  with_files(
    homes: town_and_village(10, 70, 250),
    pantries: "{sites_header}Depot,41.05,-83,7000\n",
    stops: "{sites_header}Town,41,-83,1000\nVillage,42,-83,1000\n",
    () => expect_output("n.csv p.csv --stops s.csv --top 1 --choose 1", expected),
  )
}
