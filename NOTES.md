# Notes

## Open questions
- Does "a plan of 100 in a few seconds" have to hold however tightly the 200,000 neighborhoods are
  packed? It doesn't if they're all in a square of 20 km, or of 40 km with stops of 5,000. The plan
  stays exact there, and takes longer. README.md has the times.

## Rules that must always hold
1. A pantry gives out exactly its supply, in whole parcels, if anyone that it serves can reach it.
2. Nobody is credited with a pantry beyond their travel limit. Households without a car get nothing
   from a pantry that takes a car to reach.
3. Rounding is fair: what a group gets from a pantry is within a parcel of its share. A share is
   in proportion to pull, and is worked out to a thousandth of a parcel, whatever the supply.
4. Stops are ranked by the unmet need that they remove, and no stop is lost from the ranking.
5. A stop never removes more need than it has parcels, or than is unmet.
6. Scores agree with a plain version of the calculation, within a tolerance.
7. However finely a region is cut, and however large the file, its walkers' total need is the exact
   figure to the nearest parcel.
8. Each row's walkers are within a parcel of its own exact figure, and its walkers and drivers have
   all of its need between them.
9. Adding empty rows below the header changes nothing in the summary or the saved files.
10. A plan keeps its promise. Add its first few stops, or all of them, to the end of the pantries
    file, and Unmet is exactly the "Still unmet" of the last one added. Its saved rows have all that
    this takes, including `walk_up`. So an open stop keeps rules 1 to 3 and 15, as a pantry does.
11. No parcel of need is counted twice. A plan's stops together never remove more from a
    neighborhood's walkers, or its drivers, than they lack today.
12. Asking for more stops never changes the earlier choices, and neither `--top` nor `--out` changes
    the plan.
13. A walk-up stop never gives a parcel to a household with a car, and never scores for one.
14. Where nothing is marked as walk-up, the summary and every figure that's saved are as they would
    be without the `walk_up` column.
15. However finely a region is cut, what a pantry's walkers get together is less than a parcel from
    the sum of their shares, and likewise for its drivers.
16. A stop's score is exactly the fall in Unmet when it's added to the end of the pantries file. So
    no chosen stop removes 0.

## Other rules
- A trip is the distance over the Earth's surface, times the detour factor, at a fixed speed. Rivers,
  highways and buses aren't seen.
- Pulls go by chords and not arcs. That can move a share by 0.01% of the supply at a range of 300 km,
  and by about 4% at the most that the options allow.
- The ranking scores each stop alone, as the only addition to today's pantries, even with `--choose`.
  Two stops near each other can both rank high for the same unmet need.
- A plan takes the best stop that's left, as if those before it were open, until it has N, none is
  left, or none would remove anything. Each row is chosen once at most.
- Opening a stop changes who's next in line for a leftover parcel, which can raise another's score.
  So a chosen stop can remove more than the one before it, or than its score in the ranking.
- `--choose` needs `--stops`. Its N is written in digits, so 2.0 and 1,000 are refused, and it has no
  upper limit.
- With `--choose`, the map marks only the chosen stops, so it has none if the plan has none.
- A trip that takes exactly the limit is out of reach.
- A row's exact walking need is cut to 18 decimal places. It goes by the percentage as it's written,
  if that has up to 15 significant digits, and otherwise by the nearest 64-bit float, which is
  right to a millionth of a parcel.
- A pantry is reachable only if someone with need can reach it, and for a walk-up pantry that has to
  be a walker. Otherwise its supply isn't allocated.
- Walk-up stops and the others share one ranking, with the same ties, and a plan picks from both.
  Neither the summary nor the map says which kind a stop is.
- For pantries and stops alike, a `walk_up` cell that isn't `yes`, `no` or empty is a bad row. Its
  case doesn't matter, nor do spaces, tabs, line breaks or no-break spaces around it.
- Pantries are rounded in the file's order, so reordering rows can move a parcel between groups.
  Walkers win a tie with drivers for a pantry's odd parcel.
- Names can repeat, but can't be blank. Each row is a place of its own, though allocations.csv can't
  tell apart two with one name.
- Names are saved as they were read, unless they look like formulas. So a spreadsheet may turn 02134
  into 2134.
- A cell is empty if it would make a blank name, so tabs, line breaks and no-break spaces count as
  spaces. A row with anything in any cell, even an ignored one, isn't empty. Nor is a row that isn't
  valid CSV, such as one with a space outside its quotes.
- Headings can be in any case and order. Other columns are ignored, and a file may have no rows.
  A heading that's read can't be repeated, which includes `walk_up` for stops and for pantries.
- In `walk_up`'s heading, no-break and soft hyphens count as hyphens, but dashes don't. Spaces are
  those that an empty cell may have. Other headings aren't read so loosely.
- Files have to be UTF-8, even in the columns that are ignored.
- One bad row stops the run before anything is saved. The message has its file and line, and for a
  wrong value, its column. Line numbers count empty rows.
- A second `--stops` is refused even if it names the same file. For any other option, the last one
  counts.
- `--out` rewrites all six files, each one whole, and refuses to overwrite an input. Without
  `--choose`, the plan's two files have only their headings.
- The folder never has files from two runs. Runs take turns, and the old files stay until all six
  new ones are written, so the disk needs room for both. A failure just after that can leave some
  of the six missing.
- The map leaves out neighborhoods with no need, and is zoomed to fit just what it shows. It's flat,
  so it distorts a continent or a pole, but the numbers don't depend on it.
