# Reviews

## 2027-01-08, of commit 1bd51ea

### Bug: where neighborhoods are small, a score can be far below what the stop removes

So the wrong stop ranks first, or a plan has no stops though one would meet all of the unmet need.
SPEC.md and rule 4 rank stops by the unmet need that they remove. NOTES.md lets a score miss that
by "a few parcels more or fewer". Small rows are expected input: see rule 7, and README.md's blocks
that each need 2. Each run below exits with 0, and gives no warning.

**The wrong stop ranks first.**

    { echo name,latitude,longitude,need,car_percent
      seq -f 'Block %g,41,-83,1,0' 1000; echo Village,42,-83,300,0; } > n.csv
    printf 'name,latitude,longitude,supply\nPantry,41,-83,500\n' > p.csv
    printf 'name,latitude,longitude,supply\nTown,41,-83,500\nVillage,42,-83,500\n' > s.csv
    tmp/main n.csv p.csv --stops s.csv --choose 1

- The right answer is Town. With its row added to p.csv, Unmet falls from 800 to 300, so it removes
  500. Village removes 300.
- The program ranks Village first at 300.0 and Town second at 250.0, and chooses Village. With
  `--choose 2`, one summary says under "Unmet need removed" that Town removes both 250.0 and 500,
  though the two stops share nobody.

**A plan has no stops.** Leave Village out of n.csv and s.csv, and give Pantry 970 and Town 30.

- The right answer is to choose Town. With its row added to p.csv, Unmet falls from 30 to 0.
- The program scores Town 0.9, and prints "The plan has no stops."

**It also happens when places are spread out.** On slow/load.sh's region, with the default options,
I added about 150 of the stops to the pantries, one at a time. These were the widest gaps. The
region's exact figures depend on awk's random numbers.

| The region | Score | Fall in Unmet |
|-|-|-|
| As it is | 98.5 | 122 |
| With 5,000 parcels at each stop | 2,843.6 | 3,113 |
| With needs and pantries' supplies divided by 20, so about 3 parcels a block | 34.9 | 242 |
| With a need of 1 in each row, 75% of rows with a car, and pantries' supplies divided by 60 | 1.7 | 250 |

No score in those runs was more than 17 too high. In the sample county, all six are within 3.

### For the owner to decide

These follow README.md and NOTES.md, but could mislead a user.

1. **Should the saved files say which stops are walk-up?** With all six sample stops walk-up,
   `--choose 3` promises 7,377 unmet. Copying those stops from chosen_stops.csv to the pantries gives
   6,305, since they now serve drivers. Likewise ranking.csv is accepted as `--stops`, and
   Fairgrounds then scores 600.0 in place of 51.0.
2. **Should a near miss of `walk_up` be refused?** A column headed `walk-up` or `Walk up`, or with a
   no-break space after `walk_up`, is ignored without a word, so every stop in it serves drivers.
   So does a pantry whose cell says `y`, which the stops file would refuse.
3. **Should a repeated row, or a last row with no line break, get a warning?** With the sample's
   pantries pasted in twice, Supplied doubles to 21,900. With that file's last three bytes cut off,
   County Depot supplies 3 and not 350.

### What I tried, and found no other bug in

- 4,000 generated regions against a separate model in Python, which checked shares, limits, unmet
  need, scores as README.md defines them, plans and rule 10. They had ties, the poles, the date
  line, walk-up sites, empty files and amounts of up to a billion.
- Odd CSV: line ends, byte-order marks, repeated headings and headers, rows inside quotes, and odd
  numbers. About 50 odd names went through all six saved files.
- Pipes, a full standard output, an input that's replaced during a run, results used as inputs, links
  to inputs and in `--out`, two runs at once, kills while saving, and 1 to 4 cores.
- 200,000 neighborhoods, with up to 200,000 stops and plans of up to 20,000. The slowest runs were
  the two that README.md warns of: 6 s for rows that are all alike, and 9 s for a plan among near
  ties. The rest took about 2 s or less.
