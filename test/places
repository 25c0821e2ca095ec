# A helper for the scripts beside it. `places PREFIX COUNT LEAST MOST COLUMNS` prints a file of COUNT
# places whose need or supply is from LEAST up to MOST. They're in a square that's $degrees of
# latitude high, north of 41 and east of $west, and most are near its middle.
places() {
  awk -v prefix="$1" -v count="$2" -v least="$3" -v most="$4" -v columns="$5" \
    -v west="$west" -v degrees="$degrees" 'BEGIN {
    srand(count)
    print "name,latitude,longitude," columns
    for (i = 0; i < count; i++) {
      latitude = 41 + degrees * (rand() + rand() + rand()) / 3
      longitude = west + degrees * (rand() + rand() + rand()) / 2.25
      printf "%s%d,%.6f,%.6f,%d", prefix, i, latitude, longitude, least + rand() * (most - least)
      print (columns == "supply" ? "" : "," int(50 + rand() * 51))
    }
  }'
}
