#!/bin/sh
# Times builds on a block-by-block study of a region of 220 by 350 km, and checks that they all
# print and save the same bytes. Run it from the project's top, as `slow/load.sh tmp/old tmp/main`.
set -eu

folder=tmp/load
mkdir -p "$folder"

[ -f "$folder/s.csv" ] || awk -v folder="$folder" '
  function normal() { return sqrt(-2 * log(1 - rand())) * cos(6.2831853 * rand()) }

  # Four places in five are in a dozen cities, and the nth city is 1/n of the size of the first.
  function position(    left, city, spread) {
    if (rand() < 0.2) return sprintf("%.6f,%.6f", 40 + rand() * 1.98, -85 + rand() * 4.17)
    left = rand() * 3.1032
    for (city = 1; city < 12 && (left -= 1 / city) > 0; city++);
    spread = (2 + 8 / sqrt(city)) / 111.195
    return sprintf("%.6f,%.6f", north[city] + normal() * spread, east[city] + normal() * spread / 0.755)
  }

  BEGIN {
    srand(1)
    for (city = 1; city <= 12; city++) {
      north[city] = 40.2 + rand() * 1.58
      east[city] = -84.6 + rand() * 3.37
    }

    split("Maple Cedar Clover Iron Stone Willow River Aspen", first)
    split("Park Hollow Hill Grove Flats", second)
    file = folder "/n.csv"
    print "name,latitude,longitude,need,car_percent" > file
    for (i = 0; i < 200000; i++) {
      needed += need = int(0.5 - 30 * log((1 - rand()) * (1 - rand())))
      name = first[1 + int(rand() * 8)] " " second[1 + int(rand() * 5)] " " i
      printf "%s,%s,%d,%.1f\n", name, position(), need, 55 + rand() * 45 > file
    }

    file = folder "/p.csv"
    print "name,latitude,longitude,supply" > file
    for (i = 0; i < 3000; i++) sizes += size[i] = exp(normal())
    for (i = 0; i < 3000; i++) {
      printf "Pantry %d,%s,%d\n", i, position(), 0.5 + 0.7 * needed * size[i] / sizes > file
    }

    file = folder "/s.csv"
    print "name,latitude,longitude,supply" > file
    for (i = 0; i < 20000; i++) printf "Stop %d,%s,250\n", i, position() > file
  }'

# Runs $program with these options, and adds what it prints to $results/summaries.
study() {
  start=$(date +%s%N)
  "$program" "$folder/n.csv" "$folder/p.csv" --stops "$folder/s.csv" "$@" >> "$results/summaries"
  echo "$program $*: $((($(date +%s%N) - start) / 1000000)) ms"
}

count=0
for program in "$@"; do
  count=$((count + 1))
  results=$folder/results$count
  rm -rf "$results"
  mkdir "$results"
  study --drive-minutes 30 --out "$results"
  for minutes in 15 20 30 45 60; do study --drive-minutes "$minutes"; done
  study --out "$results/usual"
  study --choose 100
  diff -rq "$folder/results1" "$results"
done
