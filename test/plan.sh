#!/bin/sh
# Has the built program, $PROGRAM, choose 100 of 20,000 stops for 200,000 neighborhoods, and checks
# the plan against runs that have its stops as pantries.
set -eu

. "$(dirname "$0")/places"

# A square of about 220 km.
west=10 degrees=2

check_plan() {
  "$PROGRAM" n.csv p.csv --stops s.csv --choose 100 --top 100 --out results > summary

  # The plan is the same without --out, and on any number of cores.
  for cores in 1 3 4; do
    STET_CORES=$cores "$PROGRAM" n.csv p.csv --stops s.csv --choose 100 --top 100 | cmp - summary
  done

  tail -n +2 results/chosen_stops.csv > chosen
  tail -n +2 results/chosen_allocations.csv > deliveries
  [ "$(wc -l < chosen)" = 100 ]

  # With its first stops as pantries, what's unmet is as promised, and its next stop ranks first.
  for count in 1 2 37 99 100; do
    head -n "$count" chosen | cut -d, -f2-5,9 > opened
    cat p.csv opened > more.csv
    awk -F, 'NR == FNR { open[$1]; next } !($1 in open)' opened s.csv > rest.csv
    "$PROGRAM" n.csv more.csv --stops rest.csv --top 1 > later
    unmet=$(awk '$1 == "Unmet" && NF == 2 { gsub(",", ""); print $2 }' later)
    [ "$unmet" = "$(sed -n "${count}p" chosen | cut -d, -f8)" ]
    [ "$count" = 100 ] || grep -q "^1\. $(sed -n "$((count + 1))p" chosen | cut -d, -f2) " later
  done

  "$PROGRAM" n.csv more.csv --out later-results > later
  cut -d, -f2-5 deliveries > rows
  grep '^S' later-results/allocations.csv | cmp - rows

  # What the stops remove from each neighborhood's walkers and drivers is just what they stop lacking.
  awk -F, '
    FILENAME == "deliveries" { removed[$3, $4] += $6; next }
    FNR == 1 { next }
    FILENAME == "results/access.csv" { walk[$1] = $7; drive[$1] = $6 - $7; next }
    walk[$1] - removed[$1, "walk"] != $7 || drive[$1] - removed[$1, "drive"] != $6 - $7 {
      print "the wrong need was removed: " $0
      exit 1
    }
  ' deliveries results/access.csv later-results/access.csv

  [ "$(grep -c ': removes [0-9]*</title>' results/map.svg)" = 100 ]
}

places N 200000 1 30 need,car_percent > n.csv
places P 3000 1 1500 supply | sed '1s/$/,walk_up/; 2,$s/$/,/' > p.csv
places S 20000 2000 2000 supply > s.csv
check_plan

# Again, where every other stop is walk-up, and they are of a size at which both kinds are chosen.
places S 20000 150 150 supply | awk '{ print $0 "," (NR == 1 ? "walk_up" : NR % 2 ? "yes" : "no") }' > s.csv
check_plan
grep -q ',yes$' opened
grep -q ',no$' opened
awk -F, '
  NR == FNR { kind[$1] = $5; next }
  kind[$2] == "yes" && $4 != "walk" { print "a walk-up stop served a car: " $0; exit 1 }
' s.csv deliveries
