# Checks bales' weights and declarations, and lots' averages, against the file of bales.

function check_bale(id, shown_weight,   count, entry, at) {
  if (!(id in brand) || listed[id]++) fail("bale " id " is unknown, or is listed twice")
  if (brand[id] != shown_brand) fail("bale " id " is under another brand")
  if (weight[id] != shown_weight) fail("bale " id " has the wrong weight")
  count = split(declarations[id], entry, "; ")
  if (!count && declared_count) fail("clean bale " id " is under a declaration")
  for (at = 1; at <= count; at++) {
    if (!(entry[at] in is_backed)) fail("bale " id " lost a declaration")
    is_backed[entry[at]] = 1
  }
  listed_count++
}

function check_nothing_else_is_declared(   entry) {
  for (entry in is_backed) if (!is_backed[entry]) fail("no bale here declared " entry)
}

# Whether bale `id` is within tolerance of the lot's average, with bale `extra` added if it's given.
function is_within(id, lot, test, extra,   lot_weight, lot_sum) {
  lot_weight = total[lot] + weight[extra]
  lot_sum = sum[lot, test] + weight[extra] * result[extra, test]
  return abs(result[id, test] * lot_weight - lot_sum) <= tolerance[test] * lot_weight
}

function suits(id, lot,   test, at) {
  for (test in tolerance) {
    if (!is_within(id, lot, test, id)) return 0
    for (at = 1; at <= size[lot]; at++) if (!is_within(member[lot, at], lot, test, id)) return 0
  }
  return 1
}

function check_test(test, shown,   at) {
  if (abs(sum[lot, test] / total[lot] / 10 - shown) > 0.000500001) fail("the average is wrong")
  shown_average[lot, test] = int(shown * 1000 + 0.5)
  for (at = 1; at <= size[lot]; at++) {
    if (result[member[lot, at], test] == "") fail("bale " member[lot, at] " has no result")
    if (!is_within(member[lot, at], lot, test)) fail("a bale is out of tolerance")
  }
}
