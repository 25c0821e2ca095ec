# Notes

## Rules that must always hold
Comments in the code cite these by number. A *group* is one neighborhood's walkers, or its drivers.

1. A pantry gives out exactly its supply, in whole parcels, if anyone in need that it serves can
   reach it. Otherwise it gives out nothing.
2. Nobody is credited with a pantry or a stop that's at or beyond their own travel limit, which for
   a household without a car is the limit on foot. A walk-up pantry or stop never gives a parcel to
   a household with a car, and never scores for one.
3. Rounding is fair, however finely a region is cut. What a group gets from a pantry is within a
   parcel of its share. What the pantry's walkers get together is less than a parcel from the sum of
   their shares, and likewise for its drivers. A share is in proportion to pull, and is worked out
   to a thousandth of a parcel, whatever the supply.
4. Stops are ranked by their scores, and no stop is lost from the ranking. A score is exactly the
   fall in Unmet when the stop is added to the end of the pantries file. So it's never more than the
   stop has parcels, or than is unmet, and no chosen stop removes 0.
5. Scores agree with a plain version of the calculation, within a tolerance.
6. However finely a region is cut, and however large the file, its walkers' total need is the exact
   figure to the nearest parcel. Each row's walkers are within a parcel of its own exact figure, and
   its walkers and drivers have all of its need between them.
7. Adding empty rows below the header changes nothing in the summary or the saved files.
8. A plan keeps its promise. Add its first few stops, or all of them, to the end of the pantries
   file, and Unmet is exactly the "Still unmet" of the last one added. Its saved rows have all that
   this takes, including `walk_up`. So an open stop keeps rules 1 to 3, as a pantry does.
9. No parcel of need is counted twice. A plan's stops together never remove more from a group than
   it lacks today.
10. Asking for more stops never changes the earlier choices, and neither `--top` nor `--out` changes
    the plan.

## Other rules
Neither SPEC.md nor README.md gives these.

### The calculation
- A trip goes over the Earth's surface at a fixed speed. Rivers, highways and buses aren't seen.
- Taking pulls by straight lines and not arcs can move a share by 0.01% of the supply at a range of
  300 km, and by about 4% at the most that the options allow.
- A row's exact walking need is cut to 18 decimal places. It goes by the percentage as it's written,
  if that has up to 15 significant digits, and otherwise by the nearest 64-bit float, which is
  right to a millionth of a parcel.
- Pantries are rounded in the file's order, so reordering rows can move a parcel between groups.
  Walkers win a tie with drivers for a pantry's odd parcel.
- Opening a stop changes who's next in line for a leftover parcel, which can raise another's score.
  So a chosen stop can remove more than the one before it, or than its score in the ranking.

### Options
- `--choose` needs `--stops`. Its N is written in digits, so 2.0 and 1,000 are refused, and it has no
  upper limit.
- Only `--stops` can't be repeated, even to name the same file. For any other option, the last one
  counts.

### Input
- Files have to be UTF-8, even in the columns that are ignored. A file may have no rows.
- A heading that's read can't be repeated.
- Names can repeat, but can't be blank. Each row is a place of its own, though allocations.csv can't
  tell apart two with one name.
- Tabs, line breaks and no-break spaces count as spaces in a blank name, in an empty row, around a
  `walk_up` cell and in its heading.
- In `walk_up`'s heading, no-break and soft hyphens count as hyphens, but dashes don't. Other
  headings aren't read so loosely.
- A row with anything in any cell, even an ignored one, isn't empty. Nor is a row that isn't valid
  CSV, such as one with a space outside its quotes.
- One bad row stops the run before anything is saved. The message has its file and line, and for a
  wrong value, its column. Line numbers count empty rows.

### Output
- `--out` rewrites all six files, each one whole, and refuses to overwrite an input.
- The folder never has files from two runs. Runs take turns, and the old files stay until all six
  new ones are written, so the disk needs room for both. A failure just after that can leave some
  of the six missing.
- Names are saved as they were read, unless they look like formulas. So a spreadsheet may turn 02134
  into 2134.
- Neither the summary nor the map says whether a stop is walk-up.
- The map leaves out neighborhoods with no need, and marks no stops for a plan that has none. It's
  zoomed to fit just what it shows. It's flat, so it distorts a continent or a pole, but the numbers
  don't depend on it.
