#!/bin/sh
# Runs a metropolitan region at the level of census blocks through the built program, $PROGRAM, and
# audits the files that it saves.
set -eu

. "$(dirname "$0")/places"

# A square of about 110 km.
west=-88 degrees=1

places N 100000 1 31 need,car_percent > n.csv
places P 2000 1 1001 supply > p.csv
places S 10000 1 601 supply | awk '{ print $0 "," (NR == 1 ? "walk_up" : NR % 3 ? "no" : "yes") }' > s.csv
"$PROGRAM" n.csv p.csv --stops s.csv --top 200 --out results > summary

# A summary alone keeps no grants and skips most stops, but has to say the same.
"$PROGRAM" n.csv p.csv --stops s.csv --top 200 | cmp - summary

# With fewer than four cores the jobs are shared out in another way.
for cores in 1 2 3 4 8; do
  STET_CORES=$cores "$PROGRAM" n.csv p.csv --stops s.csv --top 200 | cmp - summary
done

for sheet in access allocations ranking; do tr -d '"' < "results/$sheet.csv" > "$sheet"; done

awk -F, '
  function check(is_right, problem) { if (!is_right) { print problem; failed = 1; exit } }
  function minutes(from, to, speed,    h) {
    h = sin((north[to] - north[from]) / 2) ^ 2
    h += cos(north[from]) * cos(north[to]) * sin((east[to] - east[from]) / 2) ^ 2
    return 2 * 6371.0088 * atan2(sqrt(h), sqrt(1 - h)) * 1.3 / speed * 60
  }

  # A group is the name of a neighborhood and a speed.
  function share_on_foot(pantry,    group, key, time, pull) {
    for (group in need) {
      split(group, key, SUBSEP)
      time = minutes(key[1], pantry, key[2]) / 20
      if (time < 1) pull[key[2]] += need[group] * (1 - time ^ 2) ^ 2
    }
    return supply[pantry] * pull[4.5] / (pull[4.5] + pull[40])
  }

  BEGIN { radians = atan2(0, -1) / 180 }
  FNR == 1 { next }
  FILENAME ~ /csv$/ { north[$1] = $2 * radians; east[$1] = $3 * radians }
  FILENAME == "n.csv" {
    hundredths += $4 * (100 - $5)
    walking += need[$1, 4.5] = int((hundredths + 50) / 100) - walking
    need[$1, 40] = $4 - need[$1, 4.5]
  }
  FILENAME == "p.csv" { supply[$1] = $4 }
  FILENAME == "allocations" {
    check($4 ~ /^[1-9][0-9]*$/, "not whole parcels: " $0)
    check(minutes($2, $1, $3 == "walk" ? 4.5 : 40) < 20, "beyond the travel limit: " $0)
    given[$1] += $4
    received[$2] += $4
    if ($3 == "walk") { walked[$2] += $4; given_on_foot[$1] += $4 }
  }
  FILENAME == "access" {
    check($5 == received[$1] + 0, "wrong total: " $0)
    short = need[$1, 4.5] - walked[$1]
    check($7 == (short > 0 ? short : 0), "wrong shortfall without a car: " $0)
    neighborhoods++
  }
  FILENAME == "ranking" {
    check($6 <= $5 && (FNR == 2 || $6 <= previous), "wrong score or rank: " $0)
    previous = $6
    stops++
  }
  END {
    if (failed) exit 1
    for (name in supply) if (given[name] != supply[name]) { print name " does not add up"; exit 1 }
    for (i = 0; i < 2000; i += 200) {
      name = "P" i
      if ((given_on_foot[name] - share_on_foot(name)) ^ 2 >= 1) { print name " is unfair"; exit 1 }
    }
    if (neighborhoods != 100000 || stops != 10000) { print "rows are missing"; exit 1 }
  }
' n.csv p.csv allocations access ranking

[ "$(grep -c ' unmet</title>' results/map.svg)" = 100000 ]

# A score is the fall in Unmet when the stop's saved row is added to the pantries.
unmet() { awk '$1 == "Unmet" && NF == 2 { gsub(",", ""); print $2 }'; }
for rank in 1 2 $(seq 250 250 10000); do
  row=$(sed -n "$((rank + 1))p" ranking)
  { sed '1s/$/,walk_up/; 2,$s/$/,/' p.csv; echo "$row" | cut -d, -f2-5,8; } > more.csv
  fall=$(($(unmet < summary) - $("$PROGRAM" n.csv more.csv | unmet)))
  [ "$fall.0" = "$(echo "$row" | cut -d, -f6)" ] || { echo "$row removes $fall"; exit 1; }
done
