# pantrymap

Measures how much pantry food each neighborhood can really reach once its competitors are counted,
maps the shortfalls, and ranks proposed mobile stops.

    stet build -o tmp/pantrymap
    tmp/pantrymap sample/neighborhoods.csv sample/pantries.csv \
      --stops sample/stops.csv --out tmp/results --top 3

For the made-up county in sample/, that prints:

    Parcels a week, for 106 neighborhoods and 8 pantries
    Needed                 15,356
    Supplied               10,950
    Allocated              10,950
    Allocated beyond need   3,195
    Unmet                   7,601
    Unmet without a car     3,493

    Largest shortfalls  Need  Allocated  Unmet  Without a car
    Clover Park          231          0    231             65
    Iron Park            220          0    220             81
    Stone Hollow         215          0    215             52
    and 103 more

    Best mobile stops  Supply  Unmet need removed  Severity
    1. Fairgrounds        600               600.0     96.9%
    2. Easton Library     600               600.0     52.1%
    3. Grange Hall        600               361.8     41.6%
    and 3 more

## Input

| CSV file | Columns |
|-|-|
| Neighborhoods | `name`, `latitude`, `longitude`, `need`, `car_percent` (0 to 100) |
| Pantries, and stops | `name`, `latitude`, `longitude`, `supply` |

Need and supply are whole parcels a week, up to a billion a row. By default people walk at 4.5 km/h
or drive at 40 km/h, for under 20 minutes, on streets that are 1.3 times as long as a straight line.
`--help` lists the options that change those.

## Output

`--out FOLDER` saves four files. The CSV files begin with a byte-order mark, for spreadsheets.

| File | What it has |
|-|-|
| map.svg | Neighborhoods shaded by unmet need, the pantries and the ten best stops. Hover for names. |
| access.csv | Each neighborhood's need, allocation and shortfall |
| allocations.csv | The parcels from each pantry to each neighborhood, on foot and by car |
| ranking.csv | Every proposed stop, best first |

The exit code is 2 for a bad option or input, and 3 if the results couldn't be written.

## How it works

This is a two-step floating catchment analysis.

1. Each neighborhood is split by car ownership into two *groups*, walkers and drivers.
2. A group's pull on a pantry is `need × (1 − (time / limit)²)²`, or nothing beyond its limit.
3. Each supply is divided in proportion to pull. Shares are rounded down, and the parcels left over
   go to the groups that have lost most to rounding so far.
4. Unmet need is counted for each group, so the drivers' surplus never hides the walkers' shortfall.
5. A stop's supply is divided by pull too, without rounding. Its score is the part that lands on
   unmet need. Ties go to the higher *severity*, which is how much of their need the stop's users
   lack today, and then to the stop that's listed first.

## Speed

On four cores, for 200,000 neighborhoods, 3,000 pantries and 20,000 stops:

| Run | Time | Memory |
|-|-|-|
| A summary, for drives of 15 to 60 minutes | 30 to 60 ms | 42 to 46 MB |
| With `--out`, which saves about 260 MB | 160 ms | 60 MB |
| A summary with everything in reach of every driver | 450 ms | 62 MB |

`slow/load.sh OLD NEW` makes that region, times two builds, and checks that their output is the same.

- Plain CSV is read in pieces on all cores. Anything unusual goes to the CSV library (src/input.stet).
- The weighting takes 16 groups at a time with SIMD, and skips areas that are out of reach
  (src/demand.stet).
- Three cores divide supplies while a fourth rounds them in order (src/allocation.stet).
- A summary scores only the stops that could be among the best. A score comes from a quick estimate
  if both ends of its error bounds print the same, and otherwise is worked out in full
  (src/stops.stet).
- The files are written in pieces on all cores (src/output.stet).

## What's proved, and what's tested

Proved, for any run that finishes:
- The weighting gives a group no pull on a site that's at or beyond its range. That such a group then
  gets no parcels is only tested, as is working out distances from degrees and ranges from minutes.
- The full ranking, which `--out` saves, has every stop once, in order of score. The scores are only
  tested, and so is that a summary without `--out` lists the same best stops.

Stated as claims on `allocate`, but only tested so far:
- A pantry that anyone can reach gives out whole parcels that add up exactly to its supply.
- No group is allocated parcels from a pantry that's at or beyond its range.

Tested on generated regions:
- Every allocation is the same, to the parcel, as that of a plain version in integers
  (src/plain_rounding.tests).
- The neighborhoods' totals add up to all of the allocations.

Tested on generated regions, against a plain version with no SIMD (src/plain.tests):
- A score agrees within 0.05 parcels plus 0.01% of the stop's supply. It's
  never more than that supply, or than the unmet need.
- A group's allocation from a pantry is within a parcel of its share, which is worked out to a
  thousandth of a parcel. Over many small pantries, a neighborhood's total stays within three parcels.

Reading the files, the summary, the CSV and the map are only tested. test/large.sh audits what the
built program saves for the large region above. The range of each input is checked as it's read.
