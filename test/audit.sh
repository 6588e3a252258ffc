#!/bin/sh
# Catalogs 100,000 bales, of which 5,000 have one brand. Then audits the printed catalog against the
# input, as a buyer would, with none of the program's code. It runs in an empty folder.
set -eu

awk 'BEGIN {
  srand(1)
  print "bale,brand,weight,micron,strength,declarations"
  for (id = 1; id <= 100000; id++) {
    printf "%d,F%d,%d,%.1f,%s,%s\n", id, (id <= 5000 ? 0 : 1 + id % 950), 120 + int(rand() * 85),
      17 + 2 * (rand() + rand()), (rand() < 0.01 ? "" : 25 + int(rand() * 20)),
      (rand() < 0.2 ? "fault" int(rand() * 5) : "")
  }
}' > bales.csv

"$PROGRAM" bales.csv --min-bales 4 --max-bales 12 -t micron=0.5 -t strength=4 > catalog

awk '
function fail(why) { print "catalog line " FNR ": " why; has_failed = 1; exit 1 }
function abs(x) { return x < 0 ? -x : x }

function check_bale(id) {
  if (!(id in brand) || listed[id]++) fail("bale " id " is unknown, or is listed twice")
  if (brand[id] != shown_brand) fail("bale " id " is under another brand")
  if (fault[id] != "" && !(fault[id] in declared)) fail("bale " id " lost its declaration")
  listed_count++
}

# Results and tolerances are in whole tenths, so the test of the tolerance is exact.
function check_test(tenths, tolerance, shown,   at, sum) {
  for (at = 1; at <= size; at++) sum += weight[member[at]] * tenths[member[at]]
  if (abs(sum / total / 10 - shown) > 0.000500001) fail("the average is wrong")
  for (at = 1; at <= size; at++) {
    if (tenths[member[at]] == "") fail("bale " member[at] " has no result")
    if (abs(tenths[member[at]] * total - sum) > tolerance * total) fail("a bale is out of tolerance")
  }
}

NR == FNR {
  if (FNR == 1) next
  split($0, cell, ",")
  id = cell[1]
  brand[id] = cell[2]; weight[id] = cell[3]; fault[id] = cell[6]
  micron[id] = int(cell[4] * 10 + 0.5); strength[id] = cell[5] == "" ? "" : cell[5] * 10
  next
}

/^(Lot|Leftover:) / { split("", declared); size = total = 0 }
/^Lot / { shown_brand = $3; sub(",", "", shown_brand) }
/^Leftover: / { shown_brand = $2; leftover = $4 + 0 }
/^  DECLARED: / { declared[$2] = 1 }
/^  [0-9]/ { check_bale($1); member[++size] = $1; total += weight[$1] }

/^  whole lot / {
  if (size < 4 || size > 12) fail("the lot has " size " bales")
  if ($3 != total) fail("the weight is wrong")
  check_test(micron, 5, $4)
  check_test(strength, 40, $5)
  in_lots += size
}

# A leftover counts as listed only once its reason has been given.
/^  (It|If|A lot)/ { check_bale(leftover) }

END {
  if (has_failed) exit 1
  if (listed_count != 100000) fail("only " listed_count " bales are listed")
  if (in_lots < 80000) fail("only " in_lots " bales are in lots")
}' bales.csv catalog
