# Checks that a leftover's reason is true.

# In words, how many others are near the leftover on one test, or for "", on both.
function near_count(only,   count, at, other, test, is_near) {
  for (at = 1; at <= peer_count[pool[leftover]]; at++) {
    other = peer[pool[leftover], at]
    is_near = other != leftover
    for (test in tolerance) {
      if (only != "" && only != test) continue
      if (abs(result[other, test] - result[leftover, test]) > 2 * tolerance[test]) is_near = 0
    }
    count += is_near
  }
  if (count + 1 >= min) fail("enough bales are near")
  return count == 0 ? "none is" : count == 1 ? "only 1 is" : "only " count " are"
}

# 4,000 is one tolerance, on either test.
function distance(lot,   micron, strength) {
  micron = 8 * abs(100 * result[leftover, "micron"] - shown_average[lot, "micron"])
  strength = abs(100 * result[leftover, "strength"] - shown_average[lot, "strength"])
  return micron > strength ? micron : strength
}

function check_nearest(named,   at, other) {
  if (pool[member[named, 1]] != pool[leftover]) fail("the lot is of another brand or kind")
  for (at = 1; at <= lot_count[pool[leftover]]; at++) {
    other = lot_in[pool[leftover], at]
    if (distance(other) < distance(named)) fail("another lot is nearer")
    if (other < named && distance(other) == distance(named)) fail("a lower number is as near")
  }
}

# Returns the kind of reason that's on this line, if it's true of the leftover.
function true_reason(   needs, others, at, other, named, test, outlier) {
  if (result[leftover, "strength"] == "") {
    return $0 == "  It has no result for strength." ? "untested" : ""
  }
  for (at = 1; at <= lot_count[pool[leftover]]; at++) {
    other = lot_in[pool[leftover], at]
    if (!(other in published_size) && size[other] < max && suits(leftover, other)) fail("it fits lot " other)
  }

  needs = "A lot needs " min " bales, and "
  others = " too far from its brand's other " kind[leftover] " and fully tested bales. " needs
  if (index($0, needs "its brand has only " peer_count[pool[leftover]] " " kind[leftover] " and")) {
    return peer_count[pool[leftover]] < min ? "too few" : ""
  }
  if (/^  Its results/) return index($0, others near_count("")) ? "far on all" : ""
  if (/^  Its /) {
    return tenths($4) == result[leftover, $2] && index($0, others near_count($2)) ? "far on one" : ""
  }
  if (/^  It suits lot /) {
    check_nearest(named = $4 + 0)
    if (/published/) {
      return (named in published_size) && size[named] < max && suits(leftover, named) ? "kept" : ""
    }
    return size[named] == max && suits(leftover, named) ? "full" : ""
  }
  if (/^  If it joined lot /) {
    check_nearest(named = $5 + 0)
    test = /average micron\./ ? "micron" : /average strength\./ ? "strength" : ""
    outlier = $8 == "it" ? leftover : $9
    if (outlier != leftover && lot_of[outlier] != named) return ""
    if (!index($0, "more than " tolerance[test] / 10 " from")) return ""
    return is_within(outlier, named, test, leftover) ? "" : "upsets"
  }
  if (index($0, needs "no such group of its brand's " kind[leftover])) {
    return lot_count[pool[leftover]] ? "" : "no lot"
  }
}
