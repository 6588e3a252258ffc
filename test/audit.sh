#!/bin/sh
# Catalogs 100,000 bales, of which 5,000 have one brand. Then audits the printed catalog against the
# input, as a buyer would, with none of the program's code. It does the same for a rerun of the
# sale, after retests and late bales, and for both with --first-lot. It runs in an empty folder.
set -eu
. "$(dirname "$0")/helpers/timing.sh"

# The last 3,000 have brands of ten bales, which leave some over for lack of others like them.
awk 'BEGIN {
  srand(1)
  print "bale,brand,weight,micron,strength,declarations"
  for (id = 1; id <= 100000; id++) {
    faults = ""
    if (rand() < 0.2) {
      do faults = faults (faults == "" ? "" : ";") "fault" int(rand() * 5); while (rand() < 0.4)
    }
    printf "%d,F%d,%d,%.1f,%s,%s\n", id,
      (id <= 5000 ? 0 : id > 97000 ? 1000 + id % 300 : 1 + id % 950), 120 + int(rand() * 85),
      17 + 2 * (rand() + rand()), (rand() < 0.01 ? "" : 25 + int(rand() * 20)), faults
  }
}' > bales.csv

cat > audit.awk <<'END_OF_AUDIT'
function fail(why) { print "catalog line " FNR ": " why; has_failed = 1; exit 1 }
function abs(x) { return x < 0 ? -x : x }

# Results and tolerances are in whole tenths, so the tests of the tolerance are exact.
function tenths(text) { return text == "" ? "" : int(text * 10 + 0.5) }

BEGIN { tolerance["micron"] = 5; tolerance["strength"] = 40 }

NR == FNR {
  if (FNR == 1) { is_rerun = /^lot,/; next }
  split(is_rerun ? substr($0, index($0, ",") + 1) : $0, cell, ",")
  id = cell[1]
  bale_count++
  if (is_rerun && (number = substr($0, 1, index($0, ",") - 1) + 0)) {
    published[id] = number; published_member[number, ++published_size[number]] = id
    if (number > highest) highest = number
  }
  brand[id] = cell[2]; weight[id] = cell[3]
  result[id, "micron"] = tenths(cell[4]); result[id, "strength"] = tenths(cell[5])
  fault_count = split(cell[6], fault, ";")
  for (at = 1; at <= fault_count; at++) {
    if (!index(faults[id], fault[at])) faults[id] = faults[id] (at > 1 ? "; " : "") fault[at]
  }
  kind[id] = fault_count ? "declared" : "undeclared"
  pool[id] = brand[id] " " kind[id]
  if (cell[5] != "") peer[pool[id], ++peer_count[pool[id]]] = id
  next
}

function check_bale(id, shown_weight,   count, fault, at) {
  if (!(id in brand) || listed[id]++) fail("bale " id " is unknown, or is listed twice")
  if (brand[id] != shown_brand) fail("bale " id " is under another brand")
  if (weight[id] != shown_weight) fail("bale " id " has the wrong weight")
  count = split(faults[id], fault, "; ")
  if (!count && declared_count) fail("clean bale " id " is under a declaration")
  for (at = 1; at <= count; at++) {
    if (!(fault[at] in is_backed)) fail("bale " id " lost a declaration")
    is_backed[fault[at]] = 1
  }
  listed_count++
}

function check_nothing_else_is_declared(   fault) {
  for (fault in is_backed) if (!is_backed[fault]) fail("no bale here declared " fault)
}

# Whether bale `id` is within tolerance of the lot's average, with bale `extra` added if it's given.
function is_within(id, lot, test, extra,   lot_weight, lot_sum) {
  lot_weight = total[lot] + weight[extra]
  lot_sum = sum[lot, test] + weight[extra] * result[extra, test]
  return abs(result[id, test] * lot_weight - lot_sum) <= tolerance[test] * lot_weight
}

function suits(id, lot,   test, at) {
  for (test in tolerance) {
    if (!is_within(id, lot, test, id)) return 0
    for (at = 1; at <= size[lot]; at++) if (!is_within(member[lot, at], lot, test, id)) return 0
  }
  return 1
}

function check_test(test, shown,   at) {
  if (abs(sum[lot, test] / total[lot] / 10 - shown) > 0.000500001) fail("the average is wrong")
  shown_average[lot, test] = int(shown * 1000 + 0.5)
  for (at = 1; at <= size[lot]; at++) {
    if (result[member[lot, at], test] == "") fail("bale " member[lot, at] " has no result")
    if (!is_within(member[lot, at], lot, test)) fail("a bale is out of tolerance")
  }
}

# In words, how many others are near the leftover on one test, or for "", on both.
function near_count(only,   count, at, other, test, is_near) {
  for (at = 1; at <= peer_count[pool[leftover]]; at++) {
    other = peer[pool[leftover], at]
    is_near = other != leftover
    for (test in tolerance) {
      if (only != "" && only != test) continue
      if (abs(result[other, test] - result[leftover, test]) > 2 * tolerance[test]) is_near = 0
    }
    count += is_near
  }
  if (count + 1 >= min) fail("enough bales are near")
  return count == 0 ? "none is" : count == 1 ? "only 1 is" : "only " count " are"
}

# 4,000 is one tolerance, on either test.
function distance(lot,   micron, strength) {
  micron = 8 * abs(100 * result[leftover, "micron"] - shown_average[lot, "micron"])
  strength = abs(100 * result[leftover, "strength"] - shown_average[lot, "strength"])
  return micron > strength ? micron : strength
}

function check_nearest(named,   at, other) {
  if (pool[member[named, 1]] != pool[leftover]) fail("the lot is of another brand or kind")
  for (at = 1; at <= lot_count[pool[leftover]]; at++) {
    other = lot_in[pool[leftover], at]
    if (distance(other) < distance(named)) fail("another lot is nearer")
    if (other < named && distance(other) == distance(named)) fail("a lower number is as near")
  }
}

# The reason that a published lot has to be withdrawn for, or "" if it has to be kept.
function fault_of(number,   count, at, id, first, tests, nth, test, mass, moment, gap, widest, far) {
  count = published_size[number]
  for (at = 1; at <= count; at++) {
    id = published_member[number, at]
    if (result[id, "strength"] == "") return "Bale " id " has no result for strength."
    if (!(kind[id] in first)) first[kind[id]] = id
  }
  if ("declared" in first && "undeclared" in first) {
    return "Bale " first["declared"] " is declared, and bale " first["undeclared"] " isn't."
  }
  if (count < min || count > max) {
    return "It has " count " bales, and a lot needs " min " to " max "."
  }
  split("micron strength", tests, " ")
  for (nth = 1; nth <= 2; nth++) {
    test = tests[nth]; mass = moment = widest = 0
    for (at = 1; at <= count; at++) {
      id = published_member[number, at]
      mass += weight[id]; moment += weight[id] * result[id, test]
    }
    for (at = 1; at <= count; at++) {
      gap = abs(result[published_member[number, at], test] * mass - moment)
      if (gap > widest) { widest = gap; far = published_member[number, at] }
    }
    if (widest > tolerance[test] * mass) {
      return "Bale " far " is more than " tolerance[test] / 10 " from the average " test "."
    }
  }
}

# Returns the kind of reason that's on this line, if it's true of the leftover.
function true_reason(   needs, others, at, other, named, test, outlier) {
  if (result[leftover, "strength"] == "") {
    return $0 == "  It has no result for strength." ? "untested" : ""
  }
  for (at = 1; at <= lot_count[pool[leftover]]; at++) {
    other = lot_in[pool[leftover], at]
    if (!(other in published_size) && size[other] < max && suits(leftover, other)) fail("it fits lot " other)
  }

  needs = "A lot needs " min " bales, and "
  others = " too far from its brand's other " kind[leftover] " and fully tested bales. " needs
  if (index($0, needs "its brand has only " peer_count[pool[leftover]] " " kind[leftover] " and")) {
    return peer_count[pool[leftover]] < min ? "too few" : ""
  }
  if (/^  Its results/) return index($0, others near_count("")) ? "far on all" : ""
  if (/^  Its /) {
    return tenths($4) == result[leftover, $2] && index($0, others near_count($2)) ? "far on one" : ""
  }
  if (/^  It suits lot /) {
    check_nearest(named = $4 + 0)
    if (/published/) {
      return (named in published_size) && size[named] < max && suits(leftover, named) ? "kept" : ""
    }
    return size[named] == max && suits(leftover, named) ? "full" : ""
  }
  if (/^  If it joined lot /) {
    check_nearest(named = $5 + 0)
    test = /average micron\./ ? "micron" : /average strength\./ ? "strength" : ""
    outlier = $8 == "it" ? leftover : $9
    if (outlier != leftover && lot_of[outlier] != named) return ""
    if (!index($0, "more than " tolerance[test] / 10 " from")) return ""
    return is_within(outlier, named, test, leftover) ? "" : "upsets"
  }
  if (index($0, needs "no such group of its brand's " kind[leftover])) {
    return lot_count[pool[leftover]] ? "" : "no lot"
  }
}

FNR == 1 { summary = $0; gsub(",", "", summary); next }
FNR == 2 && $0 == "Bales per lot: " min " to " max ". Tolerances: micron 0.5, strength 4." { next }
FNR == 3 && is_rerun { counts = $0; gsub(",", "", counts); next }
/^$/ || /^  bale +weight +micron +strength( +declarations)?$/ { next }
/^(Lot|Leftover:) / { split("", is_backed); declared_count = 0 }

/^Withdrawn: / {
  if (lot || $3 + 0 <= withdrawn) fail("the withdrawn lot is out of order")
  withdrawn = $3 + 0; is_withdrawn[withdrawn] = 1; withdrawn_count++
  if ($4 != brand[published_member[withdrawn, 1]]) fail("the withdrawn lot has another brand")
  getline
  if (NF == 0 || $0 != "  " fault_of(withdrawn)) fail("expected: " fault_of(withdrawn))
  print (/no result/ ? "untested" : /declared/ ? "mixed" : /It has/ ? "size" : "far") >> "faults"
  next
}

/^Lot / {
  if ($2 + 0 <= lot) fail("the lot is out of order")
  lot = $2 + 0
  is_kept = lot in published_size
  if (is_kept) kept_count++
  else if ($2 != (first_lot ? first_lot : highest + 1) + new_count++ ":") fail("the lot is misnumbered")
  shown_brand = $3; sub(",", "", shown_brand); shown_size = $4
  next
}

/^Leftover: / { shown_brand = $2; leftover = $4 + 0; leftover_weight = $6; next }

/^  DECLARED: / {
  if ($2 in is_backed) fail($2 " is declared twice")
  is_backed[$2] = 0; declared_count++
  next
}

/^  [0-9]/ {
  id = $1
  check_bale(id, $2)
  if (tenths($3) != result[id, "micron"] || tenths($4) != result[id, "strength"]) {
    fail("a result is wrong")
  }
  if ((NF > 4 ? substr($0, index($0, "fault")) : "") != faults[id]) fail("its own faults are wrong")
  if (is_kept && published[id] != lot) fail("bale " id " wasn't published in this lot")
  print lot "," id > "lotted"
  member[lot, ++size[lot]] = id; lot_of[id] = lot; total[lot] += weight[id]
  for (test in tolerance) sum[lot, test] += weight[id] * result[id, test]
  next
}

/^  whole lot / {
  if (size[lot] < min || size[lot] > max) fail("the lot has " size[lot] " bales")
  if (shown_size != size[lot]) fail("the count of bales is wrong")
  if (is_kept && size[lot] != published_size[lot]) fail("the kept lot has lost a bale")
  if ($3 != total[lot]) fail("the weight is wrong")
  check_test("micron", $4)
  check_test("strength", $5)
  check_nothing_else_is_declared()
  lot_in[pool[id], ++lot_count[pool[id]]] = lot
  in_lots += size[lot]
  next
}

# A leftover counts as listed only once its reason has been given.
/^  (It|If|A lot)/ {
  check_bale(leftover, leftover_weight)
  check_nothing_else_is_declared()
  reason = true_reason()
  if (reason == "") fail("the reason isn't true")
  print reason >> "reasons"
  next
}

{ fail("the line isn't expected") }

END {
  if (has_failed) exit 1
  if (listed_count != bale_count) fail("only " listed_count " bales are listed")
  if (in_lots < 80000) fail("only " in_lots " bales are in lots")
  lots = kept_count + new_count; left = bale_count - in_lots
  if (summary != bale_count " bales: " in_lots " in " lots " lots " left " left over") {
    fail("the summary is wrong")
  }
  if (!is_rerun) exit
  if (counts != "Lots: " kept_count " kept " withdrawn_count " withdrawn " new_count " new.") {
    fail("the counts of lots are wrong")
  }
  for (number in published_size) {
    if ((number in is_withdrawn) + (size[number] > 0) != 1) fail("lot " number " isn't there once")
  }
}
END_OF_AUDIT

# Catalogs the file $1 in lots of 4 to $max bales, with any further options.
catalog() {
  run_within 20 "$@" --min-bales 4 --max-bales "$max" -t micron=0.5 -t strength=4
}

# Tests that the file $1 is the file $2 with the lots of the catalog that was last audited.
check_saved() {
  awk -F, 'NR == FNR { lot[$2] = $1; next } { print (FNR == 1 ? "lot" : lot[$1]) "," $0 }' \
    lotted "$2" | cmp - "$1"
}

# Prints the saved sale $1 with some bales retested, declared, or taken out of their lots by hand,
# and some late ones.
change() {
  awk -F, -v OFS=, 'BEGIN { srand(2) }
    NR > 1 && rand() < 0.01 {
      change = int(rand() * 5)
      if (change == 0) $5 += 0.6
      if (change == 1) $6 = 25 + int(rand() * 20)
      if (change == 2) $6 = ""
      if (change == 3) $7 = "fault9"
      if (change == 4) $1 = ""
    }
    { print }
    NR > 1 && rand() < 0.01 { $1 = ""; $2 += 100000; print }' "$1"
}

# A lot of 12 can nearly always spare bales for a new one, so it takes lots of 4 to meet a full one.
for max in 12 4; do
  catalog bales.csv --save "first-$max.csv" > catalog
  awk -v min=4 -v max="$max" -f audit.awk bales.csv catalog
  check_saved "first-$max.csv" bales.csv

  change "first-$max.csv" > changed.csv
  catalog changed.csv --keep --save "second-$max.csv" > catalog
  awk -v min=4 -v max="$max" -f audit.awk changed.csv catalog
  cut -d, -f2- changed.csv > unlotted.csv
  check_saved "second-$max.csv" unlotted.csv

  catalog "second-$max.csv" --keep > catalog
  grep -q '^Lots: .* kept, 0 withdrawn, ' catalog
done

# The last sale again, in a block of numbers, with its late lots in a lower block. The same bales
# have to be lotted together, under numbers that differ only by where their block begins.
catalog bales.csv --first-lot 500001 --save first-block.csv > catalog
awk -v min=4 -v max="$max" -v first_lot=500001 -f audit.awk bales.csv catalog
check_saved first-block.csv bales.csv
awk -F, -v OFS=, 'NR > 1 && $1 { $1 -= 500000 } { print }' first-block.csv | cmp - "first-$max.csv"

change first-block.csv > changed.csv
catalog changed.csv --keep --first-lot 501 --save second-block.csv > catalog
awk -v min=4 -v max="$max" -v first_lot=501 -f audit.awk changed.csv catalog
check_saved second-block.csv unlotted.csv
highest=$(change "first-$max.csv" | cut -d, -f1 | sort -n | tail -n 1)
awk -F, -v OFS=, -v highest="$highest" \
  'NR > 1 && $1 { $1 += $1 > 500000 ? -500000 : highest - 500 } { print }' second-block.csv |
  cmp - "second-$max.csv"

if [ "$(sort -u reasons | wc -l)" -ne 8 ]; then
  echo "expected all 8 kinds of reason, but got: $(sort -u reasons)"
  exit 1
fi

if [ "$(sort -u faults | wc -l)" -ne 4 ]; then
  echo "expected all 4 kinds of withdrawal, but got: $(sort -u faults)"
  exit 1
fi
