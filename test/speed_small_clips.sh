#!/bin/sh
# Tests that 100,000 bales in clips of ten are cataloged in seconds. It runs in an empty folder.
set -eu
. "$(dirname "$0")/helpers/timing.sh"

# Nine of a clip's bales are within tolerance in any group, and the tenth fits nowhere. With a yield
# of 50 it's a stray. With 62 it's only too light to balance any other, so every grouping is tried,
# which is the slowest kind of clip.
for odd_yield in 50 62; do
  awk -v odd_yield="$odd_yield" 'BEGIN {
    srand(1)
    print "bale,brand,weight,micron,strength,yield,declarations"
    for (row = 0; row < 100000; row++) {
      is_odd = row % 10 == 0
      printf "%d,F%d,%d,%.1f,%d,%d,\n", row % 10, int(row / 10),
        (is_odd ? 119 : 120 + int(rand() * 85)), 18 + rand() * 0.4, 35 + int(rand() * 4),
        (is_odd ? odd_yield : 68)
    }
  }' > sale.csv

  run_within 20 sale.csv --min-bales 2 --max-bales 10 \
    -t micron=0.5 -t strength=4 -t yield=3 > catalog
  grep -q '^100,000 bales: 90,000 in 10,000 lots, 10,000 left over$' catalog
done
