#!/bin/sh
# Tests that one farm's large clip is cataloged in seconds. It runs in an empty folder.
set -eu
. "$(dirname "$0")/helpers/timing.sh"

# Prints a clip of $1 bales, whose results have a standard deviation of $2 tolerances. The first ten
# are odd ones, which are near the others on micron but too far to be averaged with many of them.
clip() {
  awk -v count="$1" -v spread="$2" '
    function drawn(mean, tolerance) {
      return mean + spread * tolerance * 2 * (rand() + rand() + rand() - 1.5)
    }
    BEGIN {
      srand(1)
      print "bale,brand,weight,micron,strength,yield,declarations"
      for (id = 1; id <= count; id++) {
        printf "%d,A,%d,%.1f,%.0f,%.1f,\n", id, 120 + int(rand() * 85),
          (id <= 10 ? 18.9 : drawn(18, 0.5)), drawn(35, 4), drawn(68, 3)
      }
    }'
}

# Catalogs clip.csv in lots of $1 to $2 bales.
expect_quick() {
  run_within 30 clip.csv --min-bales "$1" --max-bales "$2" \
    -t micron=0.5 -t strength=4 -t yield=3 > catalog
}

# A few odd bales in an even clip, when the clerk sets no real maximum.
clip 5000 0.05 > clip.csv
expect_quick 30 9999
grep -q '^5,000 bales: 4,990 in 1 lot, 10 left over$' catalog

# Even, ordinary and mixed clips, in small and large lots, with no slack in their size or a lot of it.
for spread in 0.05 0.75 2; do
  clip 5000 "$spread" > clip.csv
  for min in 4 25 75; do
    for max in "$min" 9999; do
      expect_quick "$min" "$max"
      grep -q '^5,000 bales: ' catalog
    done
  done
done
