# pantrymap

pantrymap is a command that shows a food bank where its pantries fall short, and where a mobile stop
would help most. Living near a pantry means little if thousands of others rely on it too. So the
command divides each pantry's weekly supply among everyone who can walk or drive to it, and totals
what each neighborhood gets. It then maps the shortfalls, ranks the stops that you propose, and can
choose several of them to open together.

## Try it

Run these from the top of the project. They build the command, and study the made-up county in
sample/.

    stet build -o tmp/pantrymap
    tmp/pantrymap sample/neighborhoods.csv sample/pantries.csv \
      --stops sample/stops.csv --out tmp/results --top 3

The second command saves a map and the full results in tmp/results, and prints this summary, with
three rows in each table:

    Parcels a week, for 106 neighborhoods and 8 pantries
    Needed                 15,356
    Supplied               10,950
    Allocated              10,950
    Allocated beyond need   3,195
    Unmet                   7,601
    Unmet without a car     3,491

    Largest shortfalls  Need  Allocated  Unmet  Without a car
    Clover Park          231          0    231             64
    Iron Park            220          0    220             81
    Stone Hollow         215          0    215             51
    and 103 more

    Best mobile stops  Supply  Unmet need removed  Severity
    1. Fairgrounds        600               600.0     96.9%
    2. Easton Library     600               600.0     52.0%
    3. Grange Hall        600               360.0     41.6%
    and 3 more

*Unmet* is the need that's left once the pantries have given out their parcels. It can be more than
Needed less Allocated, since some people get more than they need while others go short. A stop's
*score*, under "Unmet need removed", is how far Unmet would fall if that stop alone opened. Its
*severity* is how much of their need the people who would use it lack today.

Only the first two files are required. The exit code is 2 for a bad option or input, and 3 if the
results couldn't be written.

## The input files

Each input is a CSV file with a header, and a row for each place.

| File | Columns |
|-|-|
| Neighborhoods | `name`, `latitude`, `longitude`, `need` and `car_percent` |
| Pantries | `name`, `latitude`, `longitude`, `supply`, and optionally `walk_up` |
| Proposed stops, after `--stops` | The same as for pantries |

Positions are in degrees. Need and supply are whole parcels a week, up to a billion a row.
`car_percent` is the share of households that have a car, from 0 to 100. Those drive, and the rest
walk. `walk_up` reserves a place for those who walk, as "Walk-up stops" explains below.

Headings can be in any case and order, and other columns are ignored. Below the header, a row whose
cells are all empty or only spaces is skipped, however many it has. All the proposed stops go in one
file, and a second `--stops` is refused.

By default people walk at 4.5 km/h or drive at 40 km/h, for under 20 minutes, on streets that are
1.3 times as long as a straight line. `--help` lists the options that change those.

## The saved files

`--out FOLDER` saves six files. The CSV files begin with a byte-order mark, for spreadsheets.

| File | What it has |
|-|-|
| map.svg | Neighborhoods shaded by unmet need, the pantries, and the ten best stops or, with `--choose`, just the chosen ones. Hover for names. |
| access.csv | Each neighborhood's need, allocation and shortfall |
| allocations.csv | The parcels from each pantry to each neighborhood, on foot and by car |
| ranking.csv | Every proposed stop, best first, and whether it's walk-up |
| chosen_stops.csv | The plan's stops in order, what each removes, what's still unmet, and whether it's walk-up |
| chosen_allocations.csv | The parcels from each chosen stop to each neighborhood, and how many land on need that was still unmet |

Without `--choose`, the last two have only their headings. The other CSV files and the map's shading
are the same with or without it.

## Choosing several stops

The ranking scores each stop alone, so its leaders often serve the same people. `--choose N` makes a
plan of up to N of the stops in `--stops`. With `--choose 3`, the summary above goes on:

    Chosen stops       Supply  Unmet need removed  Without a car  Still unmet
    1. Fairgrounds        600                 600             22        7,001
    2. Easton Library     600                 600              2        6,401
    3. Grange Hall        600                 360              0        6,041
    The plan supplies 1,800, removes 1,560 and leaves 6,041 unmet.

It opens the stop that ranks first, ranks the rest again, and repeats. It ends at N stops, when none
is left, or when none would remove anything. Each row is chosen once at most. Choosing one at a
time may miss the best possible set.

An open stop gives out whole parcels, just as it would at the end of the pantries file. What it
removes is the fall in Unmet, which is its score once those before it are open. `--top` cuts the
table, but the last line covers the whole plan. The rest of the summary still describes today's
pantries.

## Walk-up stops

Drivers take nearly all that an ordinary stop brings. To reserve a stop for households without a
car, put `yes` in the stops file's `walk_up` column:

    name,latitude,longitude,supply,walk_up
    Parking lot,41,-83,20,no
    Courtyard,41,-83,20,yes

A cell is `yes` or `no`, in any case and with any spaces around it. An empty cell means `no`, and so
does a file without the column. Anything else is a bad row. The heading can be anything that reads
`walkup` without its case, hyphens, underscores and spaces, such as `Walk-up`. A file with two such
headings is refused.

A walk-up stop's supply is divided among the walkers who can reach it, and its score and severity
count them alone. So where walkers lack 20 parcels and their neighbors with cars already have their
80, Parking lot scores 4.0 and Courtyard 20.0. Both kinds go in one ranking, and `--choose` picks
from both.

The pantries file reads the column in just the same way. ranking.csv and chosen_stops.csv end with
it, so either can be used as stops or as pantries. If you copy their rows by hand, copy that cell
too. Otherwise a walk-up stop will serve drivers, and Unmet won't be what the plan said.

## How it works

The method is known as a two-step floating catchment analysis.

1. Each neighborhood is split by car ownership into two *groups*, walkers and drivers. A row's exact
   walking need is `need × (100 − car_percent) / 100`. Going down the file, the walkers of the rows
   so far get the sum of those, to the nearest parcel, with a half going to them. Drivers get the
   rest. So five blocks that each need 2, where 80% have cars, have walkers' needs of 0, 1, 0, 1, 0.
   Reordering or editing rows can move a parcel of another row's need between walkers and drivers.
2. A group's *pull* on a pantry is `need × (1 − (time / limit)²)²`, or nothing beyond its limit.
   That ratio is taken between straight lines through the ground, and not arcs over it.
   Drivers have no pull on a walk-up stop or pantry.
3. Each supply is divided in proportion to pull. Its walkers together get the sum of their shares,
   rounded down, and so do its drivers. The odd parcel goes to whichever of the two have lost more
   in that way at earlier pantries. On each side, shares are rounded down, and the parcels left over
   go to the groups that have lost most to rounding so far.
4. Unmet need is counted for each group, so the drivers' surplus never hides the walkers' shortfall.
5. A stop's score is exactly the fall in Unmet when it's added to the end of the pantries file. Ties
   go to the higher *severity*, which is how much of their need the stop's users lack today, and
   then to the stop that's listed first.

**Rounding can still favor some rows among walkers, or among drivers.** Where shares are under a
parcel, a pantry's parcels go first to the rows with the largest shares, which are the larger and
nearer ones. Each row is within a parcel of its share, but a whole district of smaller or farther
blocks can get nothing, until later pantries that it can reach make that up. Among rows that tie,
the choice is arbitrary, but the same in every run. Scores follow these whole parcels, so among
small blocks, two stops that are close together can score quite differently. And since each side's
total comes first, a row's own total can drift by several parcels over thousands of pantries.

## Speed

These times are on four cores, for 200,000 neighborhoods, 3,000 pantries and 20,000 stops of 250
parcels, in a region of 220 by 350 km with a dozen cities.

| Run | Time | Memory |
|-|-|-|
| A summary | 0.06 s | 50 MB |
| With `--out` | 0.3 s | 62 MB |
| A plan of 100 | 0.15 s | 56 MB |
| A plan of 100, if each block needs 1 | 0.2 s | 44 MB |
| A plan of 100, if each stop has 5,000 | 0.3 s | 63 MB |
| A plan of 1,000 | 1 s | 60 MB |
| A plan of every stop that removes anything | 75 s | 65 MB |
| A summary with 60-minute drives | 0.12 s | 55 MB |
| A summary with everything in reach of every driver | 2.2 s | 70 MB |

In a region like that one, a plan of 100 has to take no more than a few seconds. In a tightly packed
one it may take longer. There, thousands of stops nearly tie and all serve the same people, so they
all need another look after each choice. With the same places spread evenly over a square of 40 km,
choosing 100 takes 0.8 s, or 6 s if each stop has 5,000 parcels. In a square of 20 km it takes 6 s,
or 17 s for small blocks whose need is nearly all met, and stops of 5,000 take 0.8 s for each
choice. With `--out`, a plan holds 12 bytes in memory for each row of chosen_allocations.csv.

Exact ties are slow to round. With 200,000 neighborhoods on 81 points, a saved run takes 1.4 s. With
all of them alike and on one point, a run takes 12 s.

`slow/load.sh OLD NEW` makes the first region, times two builds, and checks that their output is the
same.

## What's proved, and what's only tested

Stet's compiler proves claims about the code that every run uses, for any input and any run that
finishes. The proofs start from the rows as they were read, and end at the numbers that go to the
reports. They take three things as given, which are only tested: the distances and travel limits,
how much need is unmet today, and the arithmetic of a stop's score. Below, only walkers count as
able to reach a walk-up stop or pantry.

### Proved

- **No parcel is lost or made up.** A pantry that anyone in need can reach gives out exactly its
  supply, in whole parcels. Any other gives out nothing, and only such a pantry is called
  unreachable.
- **Nobody gets food that they can't reach.** Walkers and drivers get nothing from a pantry that's
  at or beyond their travel limit, and a walk-up pantry gives nothing to a household with a car.
- **Both of those also hold in the rows to be saved,** for each pantry in allocations.csv and each
  stop in chosen_allocations.csv.
- **The totals add up.** What a neighborhood is allocated is the sum of what the pantries give it.
  The neighborhoods' totals add up to the total allocated, which is the supply of the reachable
  pantries. That the rows of allocations.csv add up to each neighborhood's total is only tested.
- **Walkers' need isn't rounded away.** Going down the file, the walkers of the rows so far have
  their exact need to the nearest parcel, with a half going to them. Each row's walkers are less
  than a parcel from its own exact figure, and its walkers and drivers have all of its need between
  them. Working out that figure from `car_percent` is only tested.
- **Nor are walkers' parcels.** Of the parcels that are left once a pantry's shares are rounded
  down, its walkers win what they're due, to less than a parcel. Working out what they're due is
  only tested.
- **The ranking is complete and in order.** It has every stop once, in order of score, then
  severity, then the file's order. Scores and severities are compared as they're printed, to a
  tenth.
- **A summary's stops are in that order too.** It has as many as were asked for, if there are that
  many, with none twice. To save time, it skips stops whose quick upper bounds are too low. If those
  bounds are right, which is only tested, its stops are the start of the full ranking.
- **A plan's figures add up.** It has no more stops than were asked for, and no row twice. No stop
  removes more than its supply, and "Still unmet" falls from today's Unmet by just
  what each removes. A walk-up stop removes only need without a car.
- **A plan counts no need twice.** In the rows of chosen_allocations.csv, its stops together remove
  from a group all that they give it, or what it lacks today if that's less. Each stop's rows add up
  to what it's said to remove, in all and without a car.

Most of these claims are in src/study.stet and src/plan.stet. The others are on `GrantLister.list`,
`Ledger.award`, `split_needs` and `UnsplitHome.new`.

### Checked on every run

The proofs rest on these checks, and a run stops if one fails.

- Each pantry is allocated exactly once.
- Once the shares of a pantry or a stop are rounded down, they come to no more than its supply, and
  there are enough groups in reach to take the rest at a parcel each.
- Those leftover parcels come back from another core for the right pantry: its groups and its number
  of parcels match.
- Dividing a supply again, for allocations.csv, leaves the same number of parcels over.
- No score is more than the stop's supply, or than the total unmet need.
- Each chosen stop removes just what it scored. From that it's proved that none removes 0.

The range of each input is also checked as it's read.

### Only tested

These are tested on generated regions of up to 5,500 neighborhoods, with ranges of up to 100 km.
Several are compared with a *plain version* of the calculation, which is slow and simple, has no
SIMD, and measures distances by arcs.

- **Distances and shares are right.** Shares agree with the plain version's within 0.01% of the
  supply, and a travel limit holds to the millimeter. Beyond 300 km, shares and scores can differ by
  more.
- **Rounding is fair.** What a group gets from a pantry is within a parcel of its share, which is
  worked out to a thousandth of a parcel, for supplies of up to a billion. What a pantry's walkers
  get together, and its drivers, is less than a parcel from the sum of their shares. Over many
  pantries at one door, its walkers' total is right to the nearest parcel. Over up to 116 small
  pantries, a neighborhood's total stays within three parcels.
- **Need is counted right.** Every allocation is the same, to the parcel, as that of a plain version
  of the rounding. Each row's walking need and unmet need are the plain version's too.
- **A score is what opening the stop removes.** It's exactly the plain version's, and exactly the
  fall in Unmet when the whole study is run again with the stop as its last pantry. A severity
  agrees within 0.06 of a point. A walk-up stop's score and severity stay the same when all of the
  drivers' need is met.
- **A plan makes the right choices, and keeps its promise.** It's the same, to the parcel, as one
  that's made by moving the best stop to the pantries file and running the whole study again, and it
  ends at the same place. Asking for more stops never changes the earlier ones, and neither `--top`
  nor `--out` changes the plan. The search for one choice is proved if it's given true upper bounds,
  but not that a plan gives it those.

Reading the command line and the files, and writing the summary, the CSV and the map, are only
tested too. A simulation checks that two runs at once, a kill, a power cut or a failing disk never
leave a mix of two runs' files. Two scripts try the built command at full size:

- test/large.sh audits what it saves for 100,000 neighborhoods, checks 42 scores by opening their
  stops, and checks that the summary is the same without `--out` and on 1 to 8 cores.
- test/plan.sh chooses 100 of 20,000 stops for 200,000 neighborhoods, with and without walk-up
  stops, and checks the plan and its files against runs that have those stops as pantries.

## Changing the program

NOTES.md has the rules that a change has to keep. To check one, run `stet prove --thorough`, and
then `stet test --thorough --scripts`. src/main.stet runs these steps in order.

| Step | How it's done | Where, in src/ |
|-|-|-|
| Read the files | Plain CSV is read in pieces on all cores, and anything unusual goes to the CSV library. | input, quick_csv, needs |
| Weigh the trips | SIMD takes 16 groups at a time, and areas that are out of reach are skipped. | demand, box_tree |
| Allocate | Three cores divide supplies while a fourth rounds them in order. | allocation, shares, rounding |
| Make a plan | A stop is scored again only while it could still come first. | plan, candidates, waste |
| Rank the stops | A score comes from the code that divides and rounds a pantry's supply. A summary scores only the stops that could be among the best. | stops, merits, ceilings |
| Report | The files are written in pieces on all cores. | output, sheets, map, summary |

A module's tests are beside it, and those in src/scenes/ run the whole command. The plain versions
are src/plain.tests and src/plain_rounding.tests. Keep them apart from the code that they check,
however alike they look.
