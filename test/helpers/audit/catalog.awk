# Goes through the catalog a line at a time, and calls the other parts' checks. It writes each lot's
# bales to the file "lotted", and adds each kind of reason that it meets to the file "reasons" for a
# leftover, or "withdrawals" for a withdrawn lot.

FNR == 1 { summary = $0; gsub(",", "", summary); next }
FNR == 2 && $0 == "Bales per lot: " min " to " max ". Tolerances: micron 0.5, strength 4." { next }
FNR == 3 && is_rerun { counts = $0; gsub(",", "", counts); next }
/^$/ || /^  bale +weight +micron +strength( +declarations)?$/ { next }
/^(Lot|Leftover:) / { split("", is_backed); declared_count = 0 }

/^Withdrawn: / {
  if (lot || $3 + 0 <= withdrawn) fail("the withdrawn lot is out of order")
  withdrawn = $3 + 0; is_withdrawn[withdrawn] = 1; withdrawn_count++
  if ($4 != brand[published_member[withdrawn, 1]]) fail("the withdrawn lot has another brand")
  getline
  expected = withdrawal_reason(withdrawn)
  if (NF == 0 || $0 != "  " expected) fail("expected: " expected)
  print (/no result/ ? "untested" : /declared/ ? "mixed" : /It has/ ? "size" : "far") >> "withdrawals"
  next
}

/^Lot / {
  if ($2 + 0 <= lot) fail("the lot is out of order")
  lot = $2 + 0
  is_kept = lot in published_size
  if (is_kept) kept_count++
  else if ($2 != (first_lot ? first_lot : highest + 1) + new_count++ ":") fail("the lot is misnumbered")
  shown_brand = $3; sub(",", "", shown_brand); shown_size = $4
  next
}

/^Leftover: / { shown_brand = $2; leftover = $4 + 0; leftover_weight = $6; next }

/^  DECLARED: / {
  if ($2 in is_backed) fail($2 " is declared twice")
  is_backed[$2] = 0; declared_count++
  next
}

/^  [0-9]/ {
  id = $1
  check_bale(id, $2)
  if (tenths($3) != result[id, "micron"] || tenths($4) != result[id, "strength"]) {
    fail("a result is wrong")
  }
  shown_declarations = NF > 4 ? substr($0, index($0, "stain")) : ""
  if (shown_declarations != declarations[id]) fail("its own declarations are wrong")
  if (is_kept && published[id] != lot) fail("bale " id " wasn't published in this lot")
  print lot "," id > "lotted"
  member[lot, ++size[lot]] = id; lot_of[id] = lot; total[lot] += weight[id]
  for (test in tolerance) sum[lot, test] += weight[id] * result[id, test]
  next
}

/^  whole lot / {
  if (size[lot] < min || size[lot] > max) fail("the lot has " size[lot] " bales")
  if (shown_size != size[lot]) fail("the count of bales is wrong")
  if (is_kept && size[lot] != published_size[lot]) fail("the kept lot has lost a bale")
  if ($3 != total[lot]) fail("the weight is wrong")
  check_test("micron", $4)
  check_test("strength", $5)
  check_nothing_else_is_declared()
  lot_in[pool[id], ++lot_count[pool[id]]] = lot
  in_lots += size[lot]
  next
}

# A leftover counts as listed only once its reason has been given.
/^  (It|If|A lot)/ {
  check_bale(leftover, leftover_weight)
  check_nothing_else_is_declared()
  reason = true_reason()
  if (reason == "") fail("the reason isn't true")
  print reason >> "reasons"
  next
}

{ fail("the line isn't expected") }

END {
  if (has_failed) exit 1
  if (listed_count != bale_count) fail("only " listed_count " bales are listed")
  if (in_lots < 80000) fail("only " in_lots " bales are in lots")
  lots = kept_count + new_count; left = bale_count - in_lots
  if (summary != bale_count " bales: " in_lots " in " lots " lots " left " left over") {
    fail("the summary is wrong")
  }
  if (!is_rerun) exit
  if (counts != "Lots: " kept_count " kept " withdrawn_count " withdrawn " new_count " new.") {
    fail("the counts of lots are wrong")
  }
  for (number in published_size) {
    if ((number in is_withdrawn) + (size[number] > 0) != 1) fail("lot " number " isn't there once")
  }
}
