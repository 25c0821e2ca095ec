# pantrymap

Measures how much pantry food each neighborhood can really reach once its competitors are counted,
maps the shortfalls, ranks proposed mobile stops, and chooses several of them to open together.

    stet build -o tmp/pantrymap
    tmp/pantrymap sample/neighborhoods.csv sample/pantries.csv \
      --stops sample/stops.csv --out tmp/results --top 3

For the made-up county in sample/, that prints:

    Parcels a week, for 106 neighborhoods and 8 pantries
    Needed                 15,356
    Supplied               10,950
    Allocated              10,950
    Allocated beyond need   3,195
    Unmet                   7,601
    Unmet without a car     3,491

    Largest shortfalls  Need  Allocated  Unmet  Without a car
    Clover Park          231          0    231             64
    Iron Park            220          0    220             81
    Stone Hollow         215          0    215             51
    and 103 more

    Best mobile stops  Supply  Unmet need removed  Severity
    1. Fairgrounds        600               600.0     96.9%
    2. Easton Library     600               600.0     52.0%
    3. Grange Hall        600               360.0     41.6%
    and 3 more

## Choosing several stops

The ranking scores each stop alone, so its leaders often serve the same people. `--choose N` makes a
plan of up to N of the stops in `--stops`. With `--choose 3`, the summary above goes on:

    Chosen stops       Supply  Unmet need removed  Without a car  Still unmet
    1. Fairgrounds        600                 600             22        7,001
    2. Easton Library     600                 600              2        6,401
    3. Grange Hall        600                 360              0        6,041
    The plan supplies 1,800, removes 1,560 and leaves 6,041 unmet.

It opens the stop that ranks first, ranks the rest again, and repeats. It ends at N stops, when none
is left, or when none would remove anything. Choosing one at a time may miss the best possible set.

An open stop gives out whole parcels, just as it would at the end of the pantries file. What it
removes is the fall in Unmet, which is its score once those before it are open. `--top` cuts the
table, but the last line covers the whole plan. The rest of the summary still describes today's
pantries.

## Walk-up stops

Drivers take nearly all that an ordinary stop brings. To reserve a stop for households without a
car, put `yes` in the stops file's `walk_up` column:

    name,latitude,longitude,supply,walk_up
    Parking lot,41,-83,20,no
    Courtyard,41,-83,20,yes

A cell is `yes` or `no`, in any case and with any spaces around it. An empty cell means `no`, and so
does a file without the column. Anything else is a bad row. The heading can be anything that reads
`walkup` without its case, hyphens, underscores and spaces, such as `Walk-up`. A file with two such
headings is refused.

A walk-up stop's supply is divided among the walkers who can reach it, and its score and severity
count them alone. So where walkers lack 20 parcels and their neighbors with cars already have their
80, Parking lot scores 4.0 and Courtyard 20.0. Both kinds go in one ranking, and `--choose` picks
from both.

The pantries file reads the column in just the same way. ranking.csv and chosen_stops.csv end with
it, so either can be used as stops or as pantries. If you copy their rows by hand, copy that cell
too. Otherwise a walk-up stop will serve drivers, and Unmet won't be what the plan said.

## Input

| CSV file | Columns |
|-|-|
| Neighborhoods | `name`, `latitude`, `longitude`, `need`, `car_percent` (0 to 100) |
| Pantries, and stops | `name`, `latitude`, `longitude`, `supply`, and optionally `walk_up` |

Headings can be in any case and order, and other columns are ignored.
Below the header, a row whose cells are all empty or only spaces is skipped, however many it has.

Need and supply are whole parcels a week, up to a billion a row. By default people walk at 4.5 km/h
or drive at 40 km/h, for under 20 minutes, on streets that are 1.3 times as long as a straight line.
`--help` lists the options that change those. All the proposed stops go in one file, and a second
`--stops` is refused.

## Output

`--out FOLDER` saves six files. The CSV files begin with a byte-order mark, for spreadsheets.

| File | What it has |
|-|-|
| map.svg | Neighborhoods shaded by unmet need, the pantries and the ten best stops, or with `--choose`, every chosen stop. Hover for names. |
| access.csv | Each neighborhood's need, allocation and shortfall |
| allocations.csv | The parcels from each pantry to each neighborhood, on foot and by car |
| ranking.csv | Every proposed stop, best first, and whether it's walk-up |
| chosen_stops.csv | The plan's stops in order, what each removes, what's still unmet, and whether it's walk-up |
| chosen_allocations.csv | The parcels from each chosen stop to each neighborhood, and how many land on need that was still unmet |

Without `--choose`, the last two have only their headings. The other CSV files and the map's shading
are the same with or without it.

The exit code is 2 for a bad option or input, and 3 if the results couldn't be written.

## How it works

This is a two-step floating catchment analysis.

1. Each neighborhood is split by car ownership into two *groups*, walkers and drivers. A row's exact
   walking need is `need × (100 − car_percent) / 100`. Going down the file, the walkers of the rows
   so far get the sum of those, to the nearest parcel, with a half going to them. Drivers get the
   rest. So five blocks that each need 2, where 80% have cars, have walkers' needs of 0, 1, 0, 1, 0.
   Reordering or editing rows can move a parcel of another row's need between walkers and drivers.
2. A group's pull on a pantry is `need × (1 − (time / limit)²)²`, or nothing beyond its limit.
   That ratio is taken between straight lines through the ground, and not arcs over it.
   Drivers have no pull on a walk-up stop or pantry.
3. Each supply is divided in proportion to pull. Its walkers together get the sum of their shares,
   rounded down, and so do its drivers. The odd parcel goes to whichever of the two have lost more
   in that way at earlier pantries. On each side, shares are rounded down, and the parcels left over
   go to the groups that have lost most to rounding so far.
4. Unmet need is counted for each group, so the drivers' surplus never hides the walkers' shortfall.
5. A stop's score is exactly the fall in Unmet when it's added to the end of the pantries file. Ties
   go to the higher *severity*, which is how much of their need the stop's users lack today, and
   then to the stop that's listed first.

**Rounding can still favor some rows among walkers, or among drivers.** Where shares are under a
parcel, a pantry's parcels go first to the rows with the largest shares, which are the larger and
nearer ones. Each row is within a parcel of its share, but a whole district of smaller or farther
blocks can get nothing, until later pantries that it can reach make that up. Among rows that tie,
the choice is arbitrary, but the same in every run. Scores follow these whole parcels, so among small
blocks, two stops that are close together can score quite differently. And since each side's total
comes first, a row's own total can drift by several parcels over thousands of pantries.

## Speed

On four cores, for 200,000 neighborhoods, 3,000 pantries and 20,000 stops of 250 parcels, in a
region of 220 by 350 km with a dozen cities:

| Run | Time | Memory |
|-|-|-|
| A summary | 0.06 s | 50 MB |
| With `--out` | 0.3 s | 62 MB |
| A plan of 100 | 0.15 s | 56 MB |
| A plan of 100, if each block needs 1 | 0.2 s | 44 MB |
| A plan of 100, if each stop has 5,000 | 0.3 s | 63 MB |
| A plan of 1,000 | 1 s | 60 MB |
| A plan of every stop that removes anything | 75 s | 65 MB |
| A summary with 60-minute drives | 0.12 s | 55 MB |
| A summary with everything in reach of every driver | 2.2 s | 70 MB |

A plan is slow if thousands of stops nearly tie and all serve the same people, since they all need
another look after each choice. With the same places spread evenly over a square of 40 km, choosing
100 takes 0.8 s, or 6 s if each stop has 5,000 parcels. In a square of 20 km it takes 6 s, or 17 s
for small blocks whose need is nearly all met, and stops of 5,000 take 0.8 s for each choice.
With `--out`, a plan holds 12 bytes in memory for each row of chosen_allocations.csv.

Exact ties are slow to round. With 200,000 neighborhoods on 81 points, a saved run takes 1.4 s. With
all of them alike and on one point, a run takes 12 s.

`slow/load.sh OLD NEW` makes the first region, times two builds, and checks that their output is the same.

- Plain CSV is read in pieces on all cores. Anything unusual goes to the CSV library (src/input.stet).
- The weighting takes 16 groups at a time with SIMD, and skips areas that are out of reach
  (src/demand.stet).
- Three cores divide supplies while a fourth rounds them in order (src/allocation.stet).
- A summary scores only the stops that could be among the best (src/stops.stet). A score comes from
  the code that divides and rounds a pantry's supply (src/merits.stet).
- A plan scores a stop again only while it could still come first (src/candidates.stet). It rules many
  out by the parcels that they're sure to give to drivers who lack nothing (src/waste.stet).
- The files are written in pieces on all cores (src/output.stet).

## What's proved, and what's tested

The rules are numbered as in NOTES.md. The proofs are about the code that every run uses, for any
input and any run that finishes. They start from the rows as read, and end at the numbers that go
to the reports. Only walkers count as able to reach a walk-up stop or pantry.

The proofs take three things as given, which are only tested: the distances and travel limits, how
much need is unmet today, and the arithmetic of a stop's score.

**Proved** (the claims in src/study.stet and src/plan.stet, and on `GrantLister.list`, `Ledger.award`,
`split_needs` and `UnsplitHome.new`):
- Rule 1. A pantry that anyone in need can reach gives out exactly its supply, in whole parcels.
  Any other gives out nothing, and only such a pantry is called unreachable.
- Rule 2. Walkers and drivers get nothing from a pantry that's at or beyond their travel limit.
- What a neighborhood is allocated is the sum of what the pantries give it. The neighborhoods' totals
  add up to the total allocated, which is the supply of the reachable pantries.
- The rows for allocations.csv keep rules 1 and 2 as well. That they add up to each neighborhood's
  total is only tested.
- Rule 4, in part. The full ranking has every stop once, in order of score, then severity, then the
  file's order. Scores and severities are compared as they're printed, to a tenth. A summary has as
  many stops as were asked for, if there are that many, with none twice, and ordered in the same way.
  That a score in the ranking is what opening the stop would remove is only tested.
- Rule 3, in part. Of a pantry's leftover parcels, its walkers win what they're due, to less than a
  parcel. Working out what they're due from the pulls is only tested.
- Rule 6. The walkers of the rows so far have their exact need to the nearest parcel, with a
  half going to them. Each row's walkers are less than a parcel from its own exact figure, and its
  walkers and drivers have all of its need between them. Working out that figure from `car_percent`
  is only tested.
- A plan has no more stops than were asked for, and no row twice. No stop removes more than its
  supply, and "Still unmet" falls from today's Unmet by just what each stop removes.
- Rule 9, in the rows for chosen_allocations.csv. Together, a plan's stops remove from a group all
  that they give it, or what it lacks today if that's less. Each stop's rows keep rules 1 and 2, and
  add up to what it's said to remove, in all and without a car.
- Rule 2, for walk-up parcels. A walk-up stop that's chosen, or a walk-up pantry, gives none to a household
  with a car, and all that such a stop removes is need without a car. That it never scores for one
  is only tested.

**Checked on every run.** Rules 1 and 2 rest on these, and the run stops if one is false:
- Each pantry is allocated exactly once.
- Once its shares are rounded down, they come to no more than its supply, and fewer parcels are left
  over than there are groups that can reach it. That goes for a chosen stop too.
- Those leftover parcels are handed out for the right pantry or stop: its groups and its number of
  parcels match.
- Dividing a supply again, for allocations.csv, leaves the same number of parcels over.

So are two parts of rule 4: that no score is more than the stop's supply or the total unmet need, and
that each chosen stop removes just what it scored. From that it's proved that none removes 0.
The range of each input is checked as it's read.

**Proved if the shortcut is right.** To save time, a summary skips stops whose upper bounds are too
low (src/ceilings.stet). That those bounds are right is only tested. If they are, a summary's stops
are the start of the full ranking.

**Only tested,** on generated regions of up to 5,500 neighborhoods, with ranges of up to 100 km:
- Working out distances from degrees and ranges from minutes, and the size of a pull. They're
  compared with a plain version that has no SIMD, and goes by arcs (src/plain.tests). Shares agree
  within 0.01% of the supply, and a limit holds to the millimeter. Beyond 300 km, shares and scores
  can differ by more.
- Rule 3. What a group gets from a pantry is within a parcel of its share, which is worked out to a
  thousandth of a parcel, for supplies of up to a billion. Over up to 116 small pantries, a
  neighborhood's total stays within three parcels.
- Rule 3. What a pantry's walkers get, and its drivers, is less than a parcel from the sum of their
  shares. Over many pantries at one door, its walkers' total is right to the nearest parcel.
- Every allocation is the same, to the parcel, as that of a plain version of the rounding
  (src/plain_rounding.tests).
- Rules 4 and 5. A score is exactly the plain version's, and exactly the fall in Unmet when the whole
  study is run again with the stop as its last pantry. A severity agrees within 0.06 of a point.
- Rule 2, for scores. A walk-up stop's score and severity agree with the plain version's, and stay
  the same when all of the drivers' need is met.
- Each row's exact walking need, against whole numbers, and how much is unmet.
- Rules 8 and 10, where a plan ends, and that each of its choices ranks first among the stops that
  are left. A plan is the same, to the parcel, as one that's made by moving the best stop to the
  pantries file and running the whole study again (src/plan.tests). The search for one choice is
  proved if it's given true upper bounds (src/candidates.stet), but not that a plan gives it those.

Reading the command line and the files, which includes rule 7, and writing the summary, the
CSV and the map, are only tested too. test/large.sh audits what the built program saves for 100,000
neighborhoods, checks 42 scores by opening their stops, and checks that the summary is the same
without `--out` and on 1 to 8 cores.
test/plan.sh chooses 100 of 20,000 stops for 200,000 neighborhoods,
with and without walk-up stops, and checks the plan and its files against runs that have those stops
as pantries. A simulation checks that two runs at once, a kill, a power cut or a failing disk never
leave a mix of two runs' files.
