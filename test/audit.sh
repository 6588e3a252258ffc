#!/bin/sh
# Catalogs 100,000 bales, of which 5,000 have one brand. Then audits the printed catalog against the
# input, as a buyer would, with none of the program's code. It runs in an empty folder.
set -eu

# The last 3,000 have brands of ten bales, which leave some over for lack of others like them.
awk 'BEGIN {
  srand(1)
  print "bale,brand,weight,micron,strength,declarations"
  for (id = 1; id <= 100000; id++) {
    faults = ""
    if (rand() < 0.2) {
      do faults = faults (faults == "" ? "" : ";") "fault" int(rand() * 5); while (rand() < 0.4)
    }
    printf "%d,F%d,%d,%.1f,%s,%s\n", id,
      (id <= 5000 ? 0 : id > 97000 ? 1000 + id % 300 : 1 + id % 950), 120 + int(rand() * 85),
      17 + 2 * (rand() + rand()), (rand() < 0.01 ? "" : 25 + int(rand() * 20)), faults
  }
}' > bales.csv

cat > audit.awk <<'END_OF_AUDIT'
function fail(why) { print "catalog line " FNR ": " why; has_failed = 1; exit 1 }
function abs(x) { return x < 0 ? -x : x }

# Results and tolerances are in whole tenths, so the tests of the tolerance are exact.
function tenths(text) { return text == "" ? "" : int(text * 10 + 0.5) }

BEGIN { tolerance["micron"] = 5; tolerance["strength"] = 40 }

NR == FNR {
  if (FNR == 1) next
  split($0, cell, ",")
  id = cell[1]
  brand[id] = cell[2]; weight[id] = cell[3]
  result[id, "micron"] = tenths(cell[4]); result[id, "strength"] = tenths(cell[5])
  fault_count = split(cell[6], fault, ";")
  for (at = 1; at <= fault_count; at++) {
    if (!index(faults[id], fault[at])) faults[id] = faults[id] (at > 1 ? "; " : "") fault[at]
  }
  kind[id] = fault_count ? "declared" : "undeclared"
  pool[id] = brand[id] " " kind[id]
  if (cell[5] != "") peer[pool[id], ++peer_count[pool[id]]] = id
  next
}

function check_bale(id, shown_weight,   count, fault, at) {
  if (!(id in brand) || listed[id]++) fail("bale " id " is unknown, or is listed twice")
  if (brand[id] != shown_brand) fail("bale " id " is under another brand")
  if (weight[id] != shown_weight) fail("bale " id " has the wrong weight")
  count = split(faults[id], fault, "; ")
  if (!count && declared_count) fail("clean bale " id " is under a declaration")
  for (at = 1; at <= count; at++) {
    if (!(fault[at] in is_backed)) fail("bale " id " lost a declaration")
    is_backed[fault[at]] = 1
  }
  listed_count++
}

function check_nothing_else_is_declared(   fault) {
  for (fault in is_backed) if (!is_backed[fault]) fail("no bale here declared " fault)
}

# Whether bale `id` is within tolerance of the lot's average, with bale `extra` added if it's given.
function is_within(id, lot, test, extra,   lot_weight, lot_sum) {
  lot_weight = total[lot] + weight[extra]
  lot_sum = sum[lot, test] + weight[extra] * result[extra, test]
  return abs(result[id, test] * lot_weight - lot_sum) <= tolerance[test] * lot_weight
}

function suits(id, lot,   test, at) {
  for (test in tolerance) {
    if (!is_within(id, lot, test, id)) return 0
    for (at = 1; at <= size[lot]; at++) if (!is_within(member[lot, at], lot, test, id)) return 0
  }
  return 1
}

function check_test(test, shown,   at) {
  if (abs(sum[lot, test] / total[lot] / 10 - shown) > 0.000500001) fail("the average is wrong")
  shown_average[lot, test] = int(shown * 1000 + 0.5)
  for (at = 1; at <= size[lot]; at++) {
    if (result[member[lot, at], test] == "") fail("bale " member[lot, at] " has no result")
    if (!is_within(member[lot, at], lot, test)) fail("a bale is out of tolerance")
  }
}

# In words, how many others are near the leftover on one test, or for "", on both.
function near_count(only,   count, at, other, test, is_near) {
  for (at = 1; at <= peer_count[pool[leftover]]; at++) {
    other = peer[pool[leftover], at]
    is_near = other != leftover
    for (test in tolerance) {
      if (only != "" && only != test) continue
      if (abs(result[other, test] - result[leftover, test]) > 2 * tolerance[test]) is_near = 0
    }
    count += is_near
  }
  if (count + 1 >= min) fail("enough bales are near")
  return count == 0 ? "none is" : count == 1 ? "only 1 is" : "only " count " are"
}

# 4,000 is one tolerance, on either test.
function distance(lot,   micron, strength) {
  micron = 8 * abs(100 * result[leftover, "micron"] - shown_average[lot, "micron"])
  strength = abs(100 * result[leftover, "strength"] - shown_average[lot, "strength"])
  return micron > strength ? micron : strength
}

function check_nearest(named,   at) {
  if (pool[member[named, 1]] != pool[leftover]) fail("the lot is of another brand or kind")
  for (at = 1; at <= lot_count[pool[leftover]]; at++) {
    if (distance(lot_in[pool[leftover], at]) < distance(named)) fail("another lot is nearer")
  }
}

# Returns the kind of reason that's on this line, if it's true of the leftover.
function true_reason(   needs, others, at, other, named, test, outlier) {
  if (result[leftover, "strength"] == "") {
    return $0 == "  It has no result for strength." ? "untested" : ""
  }
  for (at = 1; at <= lot_count[pool[leftover]]; at++) {
    other = lot_in[pool[leftover], at]
    if (size[other] < max && suits(leftover, other)) fail("the bale fits lot " other)
  }

  needs = "A lot needs " min " bales, and "
  others = " too far from its brand's other " kind[leftover] " and fully tested bales. " needs
  if (index($0, needs "its brand has only " peer_count[pool[leftover]] " " kind[leftover] " and")) {
    return peer_count[pool[leftover]] < min ? "too few" : ""
  }
  if (/^  Its results/) return index($0, others near_count("")) ? "far on all" : ""
  if (/^  Its /) {
    return tenths($4) == result[leftover, $2] && index($0, others near_count($2)) ? "far on one" : ""
  }
  if (/^  It suits lot /) {
    check_nearest(named = $4 + 0)
    return size[named] == max && suits(leftover, named) ? "full" : ""
  }
  if (/^  If it joined lot /) {
    check_nearest(named = $5 + 0)
    test = /average micron\./ ? "micron" : /average strength\./ ? "strength" : ""
    outlier = $8 == "it" ? leftover : $9
    if (outlier != leftover && lot_of[outlier] != named) return ""
    if (!index($0, "more than " tolerance[test] / 10 " from")) return ""
    return is_within(outlier, named, test, leftover) ? "" : "upsets"
  }
  if (index($0, needs "no such group of its brand's " kind[leftover])) {
    return lot_count[pool[leftover]] ? "" : "no lot"
  }
}

FNR == 1 { summary = $0; gsub(",", "", summary); next }
FNR == 2 && $0 == "Bales per lot: " min " to " max ". Tolerances: micron 0.5, strength 4." { next }
/^$/ || /^  bale +weight +micron +strength( +declarations)?$/ { next }
/^(Lot|Leftover:) / { split("", is_backed); declared_count = 0 }

/^Lot / {
  if ($2 != ++lot ":") fail("the lot is misnumbered")
  shown_brand = $3; sub(",", "", shown_brand); shown_size = $4
  next
}

/^Leftover: / { shown_brand = $2; leftover = $4 + 0; leftover_weight = $6; next }

/^  DECLARED: / {
  if ($2 in is_backed) fail($2 " is declared twice")
  is_backed[$2] = 0; declared_count++
  next
}

/^  [0-9]/ {
  id = $1
  check_bale(id, $2)
  if (tenths($3) != result[id, "micron"] || tenths($4) != result[id, "strength"]) {
    fail("a result is wrong")
  }
  if ((NF > 4 ? substr($0, index($0, "fault")) : "") != faults[id]) fail("its own faults are wrong")
  member[lot, ++size[lot]] = id; lot_of[id] = lot; total[lot] += weight[id]
  for (test in tolerance) sum[lot, test] += weight[id] * result[id, test]
  next
}

/^  whole lot / {
  if (size[lot] < min || size[lot] > max) fail("the lot has " size[lot] " bales")
  if (shown_size != size[lot]) fail("the count of bales is wrong")
  if ($3 != total[lot]) fail("the weight is wrong")
  check_test("micron", $4)
  check_test("strength", $5)
  check_nothing_else_is_declared()
  lot_in[pool[id], ++lot_count[pool[id]]] = lot
  in_lots += size[lot]
  next
}

# A leftover counts as listed only once its reason has been given.
/^  (It|If|A lot)/ {
  check_bale(leftover, leftover_weight)
  check_nothing_else_is_declared()
  reason = true_reason()
  if (reason == "") fail("the reason isn't true")
  print reason >> "reasons"
  next
}

{ fail("the line isn't expected") }

END {
  if (has_failed) exit 1
  if (listed_count != 100000) fail("only " listed_count " bales are listed")
  if (in_lots < 80000) fail("only " in_lots " bales are in lots")
  if (summary != "100000 bales: " in_lots " in " lot " lots " 100000 - in_lots " left over") {
    fail("the summary is wrong")
  }
}
END_OF_AUDIT

# A lot of 12 can nearly always spare bales for a new one, so it takes lots of 4 to meet a full one.
for max in 12 4; do
  "$PROGRAM" bales.csv --min-bales 4 --max-bales "$max" -t micron=0.5 -t strength=4 > catalog
  awk -v min=4 -v max="$max" -f audit.awk bales.csv catalog
done

if [ "$(sort -u reasons | wc -l)" -ne 7 ]; then
  echo "expected all 7 kinds of reason, but got: $(sort -u reasons)"
  exit 1
fi
