#!/bin/sh
# Tests that 100,000 bales in clips of ten are cataloged in seconds. It runs in an empty folder.
set -eu

# This is the slowest kind of clip. It has one stray, so every grouping is tried, and every group of
# the other nine is within tolerance.
awk 'BEGIN {
  srand(1)
  print "bale,brand,weight,micron,strength,yield,declarations"
  for (row = 0; row < 100000; row++) {
    printf "%d,F%d,%d,%.1f,%d,%d,\n", row % 10, int(row / 10), 120 + int(rand() * 85),
      18 + rand() * 0.4, 35 + int(rand() * 4), (row % 10 == 0 ? 50 : 68)
  }
}' > sale.csv

# The limit is on processor time, so that a busy machine doesn't fail the test.
(
  ulimit -t 20
  exec "$PROGRAM" sale.csv --min-bales 2 --max-bales 10 \
    -t micron=0.5 -t strength=4 -t yield=3 > catalog
) || { echo "the sale failed, or took over 20 s"; exit 1; }
grep -q '^100,000 bales: 90,000 in 10,000 lots, 10,000 left over$' catalog
