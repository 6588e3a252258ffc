# Reads the file of bales, which comes before the catalog, and has what the other parts share.

function fail(why) { print "catalog line " FNR ": " why; has_failed = 1; exit 1 }
function abs(x) { return x < 0 ? -x : x }

# Results and tolerances are in whole tenths, so the tests of the tolerance are exact.
function tenths(text) { return text == "" ? "" : int(text * 10 + 0.5) }

BEGIN { tolerance["micron"] = 5; tolerance["strength"] = 40 }

NR == FNR {
  if (FNR == 1) { is_rerun = /^lot,/; next }
  split(is_rerun ? substr($0, index($0, ",") + 1) : $0, cell, ",")
  id = cell[1]
  bale_count++
  if (is_rerun && (number = substr($0, 1, index($0, ",") - 1) + 0)) {
    published[id] = number; published_member[number, ++published_size[number]] = id
    if (number > highest) highest = number
  }
  brand[id] = cell[2]; weight[id] = cell[3]
  result[id, "micron"] = tenths(cell[4]); result[id, "strength"] = tenths(cell[5])
  entry_count = split(cell[6], entry, ";")
  for (at = 1; at <= entry_count; at++) {
    if (index(declarations[id], entry[at])) continue
    declarations[id] = declarations[id] (at > 1 ? "; " : "") entry[at]
  }
  kind[id] = entry_count ? "declared" : "undeclared"
  pool[id] = brand[id] " " kind[id]
  if (cell[5] != "") peer[pool[id], ++peer_count[pool[id]]] = id
  next
}
