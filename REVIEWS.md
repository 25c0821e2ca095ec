# Reviews

The three bugs below have since been fixed, and the owner has settled the three questions.

## 2027-01-08, of commit 1bd51ea

### Bug: where neighborhoods are small, a score can be far below what the stop removes

So the wrong stop ranks first, or a plan has no stops though one would meet all of the unmet need.
SPEC.md and rule 4 rank stops by the unmet need that they remove. NOTES.md lets a score miss that
by "a few parcels more or fewer". Small rows are expected input: see rule 7, and README.md's blocks
that each need 2. Each run below exits with 0, and gives no warning.

**The wrong stop ranks first.**

    { echo name,latitude,longitude,need,car_percent
      seq -f 'Block %g,41,-83,1,0' 1000; echo Village,42,-83,300,0; } > n.csv
    printf 'name,latitude,longitude,supply\nPantry,41,-83,500\n' > p.csv
    printf 'name,latitude,longitude,supply\nTown,41,-83,500\nVillage,42,-83,500\n' > s.csv
    tmp/main n.csv p.csv --stops s.csv --choose 1

- The right answer is Town. With its row added to p.csv, Unmet falls from 800 to 300, so it removes
  500. Village removes 300.
- The program ranks Village first at 300.0 and Town second at 250.0, and chooses Village. With
  `--choose 2`, one summary says under "Unmet need removed" that Town removes both 250.0 and 500,
  though the two stops share nobody.

**A plan has no stops.** Leave Village out of n.csv and s.csv, and give Pantry 970 and Town 30.

- The right answer is to choose Town. With its row added to p.csv, Unmet falls from 30 to 0.
- The program scores Town 0.9, and prints "The plan has no stops."

**It also happens when places are spread out.** On slow/load.sh's region, with the default options,
I added about 150 of the stops to the pantries, one at a time. These were the widest gaps. The
region's exact figures depend on awk's random numbers.

| The region | Score | Fall in Unmet |
|-|-|-|
| As it is | 98.5 | 122 |
| With 5,000 parcels at each stop | 2,843.6 | 3,113 |
| With needs and pantries' supplies divided by 20, so about 3 parcels a block | 34.9 | 242 |
| With a need of 1 in each row, 75% of rows with a car, and pantries' supplies divided by 60 | 1.7 | 250 |

No score in those runs was more than 17 too high. In the sample county, all six are within 3.

### For the owner to decide

These follow README.md and NOTES.md, but could mislead a user.

1. **Should the saved files say which stops are walk-up?** With all six sample stops walk-up,
   `--choose 3` promises 7,377 unmet. Copying those stops from chosen_stops.csv to the pantries gives
   6,305, since they now serve drivers. Likewise ranking.csv is accepted as `--stops`, and
   Fairgrounds then scores 600.0 in place of 51.0.
2. **Should a near miss of `walk_up` be refused?** A column headed `walk-up` or `Walk up`, or with a
   no-break space after `walk_up`, is ignored without a word, so every stop in it serves drivers.
   So does a pantry whose cell says `y`, which the stops file would refuse.
3. **Should a repeated row, or a last row with no line break, get a warning?** With the sample's
   pantries pasted in twice, Supplied doubles to 21,900. With that file's last three bytes cut off,
   County Depot supplies 3 and not 350.

### What I tried, and found no other bug in

- 4,000 generated regions against a separate model in Python, which checked shares, limits, unmet
  need, scores as README.md defines them, plans and rule 10. They had ties, the poles, the date
  line, walk-up sites, empty files and amounts of up to a billion.
- Odd CSV: line ends, byte-order marks, repeated headings and headers, rows inside quotes, and odd
  numbers. About 50 odd names went through all six saved files.
- Pipes, a full standard output, an input that's replaced during a run, results used as inputs, links
  to inputs and in `--out`, two runs at once, kills while saving, and 1 to 4 cores.
- 200,000 neighborhoods, with up to 200,000 stops and plans of up to 20,000. The slowest runs were
  the two that README.md warns of: 6 s for rows that are all alike, and 9 s for a plan among near
  ties. The rest took about 2 s or less.

## 2027-01-08, a second review, of commit 19e139c

The code hasn't changed since the review above, so its bug is still there. Each run below exits
with 0, and gives no warning.

### Bug 1: where rows are small, walkers lose much or all of their share to drivers

So "Unmet without a car" and allocations.csv depend on how finely the region is cut.

    { echo name,latitude,longitude,need,car_percent
      seq -f 'Block %g,41,-83,10,70' 1000; } > n.csv
    printf 'name,latitude,longitude,supply\nPantry,41,-83,1000\n' > p.csv
    tmp/main n.csv p.csv --out results

- The right answer is about 300 parcels for walkers, and 2,700 unmet without a car. Everyone is at
  the pantry's door, walkers have 30% of the need, and a supply is divided in proportion to pull.
  The program says just that if the same people are in one row, `Town,41,-83,10000,70`.
- The program gives all 1,000 parcels to drivers, and says that 3,000 is unmet without a car. It's
  the same with ten pantries of 100. At 30% with cars, it's the drivers who get nothing.

Each group is still within a parcel of its share, as rule 3 and README.md's step 3 have it, but the
errors all fall on one side. I call it a bug because the owner's ticket in e2ae5a6 says that these
households "mustn't vanish because our data is finer".

It also happens on slow/load.sh's region, where a block needs about 60. The shares here are from a
separate model, and the exact figures depend on awk's random numbers.

| The region | Walkers' share | What they get | Lost |
|-|-|-|-|
| As it is | 31,953 | 24,646 | 23% |
| With `--drive-minutes 60` | 6,903 | 2,232 | 68% |
| With needs and supplies divided by 20 | 1,599 | 253 | 84% |
| With its blocks merged into squares of about 550 m | 31,898 | 31,436 | 1% |

Walkers there lack nearly all of their need anyway, so "Unmet without a car" is only up to about 1%
too high. In the sample county they get their share, to a parcel.

### Bug 2: a stop can score hundreds and remove nothing, and a plan still chooses it

The review above found scores that are far too low, and README.md warns only of those. They can be
far too high as well.

    { echo name,latitude,longitude,need,car_percent
      seq -f 'Block %g,41,-83,10,70' 1000; echo Village,42,-83,250,0; } > n.csv
    printf 'name,latitude,longitude,supply\nDepot,41.05,-83,7000\n' > p.csv
    printf 'name,latitude,longitude,supply\nTown,41,-83,1000\nVillage,42,-83,1000\n' > s.csv
    tmp/main n.csv p.csv --stops s.csv --choose 1

- The right answer is a plan that removes at least 250, since adding Village to p.csv does that.
  With the blocks in one row, Town removes the 300 that it scores. NOTES.md lets a chosen stop
  remove nothing, but only as a miss of "a few parcels".
- The program ranks Town first at 300.0, chooses it, and prints "The plan supplies 1,000, removes 0
  and leaves 3,250 unmet." Every parcel goes to drivers who already have all that they need.
- With five stops of 200 in the town and one of 50 in the village, `--choose 5` takes the town's
  five, and each removes 0.

Check a fix against all three bugs, since each shows up where a group's share is under a parcel.

### For the owner to decide

The three questions above are still open. I have no new one.

### What I tried, and found no other bug in

- 1,000 generated maps against the saved CSV: shades, hover text, stops' numbers, the frame and the
  scale bar, including across the date line. I read the SVG, and didn't see it drawn.
- 2,500 sets of odd CSV, read from files and from pipes, to compare the two readers. They agreed on
  every byte and message, and the saved CSV and SVG all parsed.
- Each neighborhood's total against its exact share, for 200,000 rows, with pantries sorted by place
  or size, or half of them walk-up. The worst was 1.4 parcels off, and README.md allows 3.
- Options in other orders and spellings, `--out` through `..`, a folder in a result's place, and
  results that are private, which stay so. Lines that end in a lone CR are refused.
- Ctrl-C and other signals, 75 times during a run. The hidden files that those leave don't pile up.
  200 runs, eight at a time on four cores, all printed the same.
- 9 million neighborhoods with 60,000 pantries and a plan took 8 s, and access.csv and
  allocations.csv added up. 200,000 pantries took 4 s. Names that all need guarding, coordinates
  that are rounded, and a million empty rows each took about a second or less.
