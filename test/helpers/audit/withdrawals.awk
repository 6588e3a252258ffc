# Works out from the file of bales which published lots are no longer lots.

# The reason that a published lot has to be withdrawn for, or "" if it has to be kept.
function withdrawal_reason(number,
    count, at, id, first, tests, nth, test, mass, moment, gap, widest, far) {
  count = published_size[number]
  for (at = 1; at <= count; at++) {
    id = published_member[number, at]
    if (result[id, "strength"] == "") return "Bale " id " has no result for strength."
    if (!(kind[id] in first)) first[kind[id]] = id
  }
  if ("declared" in first && "undeclared" in first) {
    return "Bale " first["declared"] " is declared, and bale " first["undeclared"] " isn't."
  }
  if (count < min || count > max) {
    return "It has " count " bales, and a lot needs " min " to " max "."
  }
  split("micron strength", tests, " ")
  for (nth = 1; nth <= 2; nth++) {
    test = tests[nth]; mass = moment = widest = 0
    for (at = 1; at <= count; at++) {
      id = published_member[number, at]
      mass += weight[id]; moment += weight[id] * result[id, test]
    }
    for (at = 1; at <= count; at++) {
      gap = abs(result[published_member[number, at], test] * mass - moment)
      if (gap > widest) { widest = gap; far = published_member[number, at] }
    }
    if (widest > tolerance[test] * mass) {
      return "Bale " far " is more than " tolerance[test] / 10 " from the average " test "."
    }
  }
}
