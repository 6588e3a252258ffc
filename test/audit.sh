#!/bin/sh
# Catalogs 100,000 bales, of which 5,000 have one brand. Then audits the printed catalog against the
# input, as a buyer would, with none of the program's code. It does the same for a rerun of the
# sale, after retests and late bales, and for both with --first-lot. It runs in an empty folder.
# The audit's own checks are in helpers/audit/.
set -eu
helpers=$(dirname "$0")/helpers
. "$helpers/timing.sh"

# The last 3,000 have brands of ten bales, which leave some over for lack of others like them.
awk 'BEGIN {
  srand(1)
  print "bale,brand,weight,micron,strength,declarations"
  for (id = 1; id <= 100000; id++) {
    declared = ""
    if (rand() < 0.2) {
      do declared = declared (declared == "" ? "" : ";") "stain" int(rand() * 5)
      while (rand() < 0.4)
    }
    printf "%d,F%d,%d,%.1f,%s,%s\n", id,
      (id <= 5000 ? 0 : id > 97000 ? 1000 + id % 300 : 1 + id % 950), 120 + int(rand() * 85),
      17 + 2 * (rand() + rand()), (rand() < 0.01 ? "" : 25 + int(rand() * 20)), declared
  }
}' > bales.csv

# Catalogs the file $1 in lots of 4 to $max bales, with any further options.
catalog() {
  run_within 20 "$@" --min-bales 4 --max-bales "$max" -t micron=0.5 -t strength=4
}

# Audits the file "catalog" against the bales in the file $1. $2 is the run's --first-lot, if any.
audit() {
  parts=$helpers/audit
  awk -v min=4 -v max="$max" -v first_lot="${2:-0}" -f "$parts/input.awk" -f "$parts/lots.awk" \
    -f "$parts/reasons.awk" -f "$parts/withdrawals.awk" -f "$parts/catalog.awk" "$1" catalog
}

# Tests that the file $1 is the file $2 with the lots of the catalog that was last audited.
check_saved() {
  awk -F, 'NR == FNR { lot[$2] = $1; next } { print (FNR == 1 ? "lot" : lot[$1]) "," $0 }' \
    lotted "$2" | cmp - "$1"
}

# Prints the saved sale $1 with some bales retested, declared, or taken out of their lots by hand,
# and some late ones.
change() {
  awk -F, -v OFS=, 'BEGIN { srand(2) }
    NR > 1 && rand() < 0.01 {
      change = int(rand() * 5)
      if (change == 0) $5 += 0.6
      if (change == 1) $6 = 25 + int(rand() * 20)
      if (change == 2) $6 = ""
      if (change == 3) $7 = "stain9"
      if (change == 4) $1 = ""
    }
    { print }
    NR > 1 && rand() < 0.01 { $1 = ""; $2 += 100000; print }' "$1"
}

# A lot of 12 can nearly always spare bales for a new one, so it takes lots of 4 to meet a full one.
for max in 12 4; do
  catalog bales.csv --save "first-$max.csv" > catalog
  audit bales.csv
  check_saved "first-$max.csv" bales.csv

  change "first-$max.csv" > changed.csv
  catalog changed.csv --keep --save "second-$max.csv" > catalog
  audit changed.csv
  cut -d, -f2- changed.csv > unlotted.csv
  check_saved "second-$max.csv" unlotted.csv

  catalog "second-$max.csv" --keep > catalog
  grep -q '^Lots: .* kept, 0 withdrawn, ' catalog
done

# The last sale again, in a block of numbers, with its late lots in a lower block. The same bales
# have to be lotted together, under numbers that differ only by where their block begins.
catalog bales.csv --first-lot 500001 --save first-block.csv > catalog
audit bales.csv 500001
check_saved first-block.csv bales.csv
awk -F, -v OFS=, 'NR > 1 && $1 { $1 -= 500000 } { print }' first-block.csv | cmp - "first-$max.csv"

change first-block.csv > changed.csv
catalog changed.csv --keep --first-lot 501 --save second-block.csv > catalog
audit changed.csv 501
check_saved second-block.csv unlotted.csv
highest=$(change "first-$max.csv" | cut -d, -f1 | sort -n | tail -n 1)
awk -F, -v OFS=, -v highest="$highest" \
  'NR > 1 && $1 { $1 += $1 > 500000 ? -500000 : highest - 500 } { print }' second-block.csv |
  cmp - "second-$max.csv"

if [ "$(sort -u reasons | wc -l)" -ne 8 ]; then
  echo "expected all 8 kinds of reason, but got: $(sort -u reasons)"
  exit 1
fi

if [ "$(sort -u withdrawals | wc -l)" -ne 4 ]; then
  echo "expected all 4 kinds of withdrawal, but got: $(sort -u withdrawals)"
  exit 1
fi
