import random
import ./numbering { NumberTaken, OutOfNumbers }
import ./samples { SampleLimits, bale, drawn_rerun, micron_limits }
import ./wool { Amount }

fn ids(bales: [Bale]) -> Text { bales.map(member => member.id).join("") }

// Shows each lot's number and ids, and then the leftovers', as in "2:ab 8:cd / e".
fn relotted(bales: [Bale], first_lot: LotNumber? = none) -> Text {
  catalog = rebuild_catalog(bales, micron_limits(2, 4), first_lot)
  shown = catalog.entries.map(entry => "{entry.number}:{ids(entry.lot.bales)}")
  "{shown.join(" ")} / {ids(catalog.leftovers)}".trim()
}

test "a kept lot takes no more bales, and lends none" {
  lot = [bale(18, id: "a", lot: 7), bale(18, id: "b", lot: 7), bale(18, id: "c", lot: 7)]
  expect relotted(lot + [bale(18, id: "d")]) == "7:abc / d"
}

test "new lots follow the highest number, even if that's withdrawn" {
  bales = [
    bale(25, id: "a", lot: 12),
    bale(18, id: "b", lot: 3),
    bale(25, id: "c"),
    bale(18, id: "d", lot: 3),
  ]
  expect relotted(bales) == "3:bd 13:ac /"
  expect relotted([bale(18, id: "a"), bale(18, id: "b")]) == "1:ab /"
  expect relotted([]) == "/"
}

test "a new lot may have the last number, but none beyond it" {
  bales = [bale(18, id: "a", lot: 999_999_998), bale(18, id: "b")]
  expect relotted(bales) == "999999999:ab /"
  expect relotted([bale(18, id: "a", lot: 999_999_999), bale(18, id: "b", lot: 999_999_999)])
    == "999999999:ab /"
  expect relotted(bales + [bale(25, id: "c"), bale(25, id: "d")]) fails OutOfNumbers {
    first_new: 999_999_999,
    new_lots: 2,
  }
}

// Shows the numbers of two new lots and the kept lots 4 and 9, which are in brackets.
fn numbered_from(first_lot: LotNumber) -> Text {
  lots: List<LotNumber?> = [4, 9, none, none]
  bales = lots.map(lot => bale(18, lot: lot))
  rebuild_catalog(bales, micron_limits(1, 1), first_lot).entries
    .map(entry => if entry.is_kept { "[{entry.number}]" } else { "{entry.number}" })
    .join(" ")
}

test "new lots may come before, between or after the kept ones" {
  expect numbered_from(2) == "2 3 [4] [9]"
  expect numbered_from(5) == "[4] 5 6 [9]"
  expect numbered_from(10) == "[4] [9] 10 11"
  expect numbered_from(999_999_998) == "[4] [9] 999999998 999999999"
  expect numbered_from(999_999_999) fails OutOfNumbers { first_new: 999_999_999, new_lots: 2 }
}

// Lot 5 is kept, lot 9 is withdrawn, and there are two new lots.
fn sale_with_late_bales() -> List<Bale> {
  [
    bale(25, id: "c", lot: 9),
    bale(18, id: "a", lot: 5),
    bale(18, id: "b", lot: 5),
    bale(25, id: "d"),
    bale(30, id: "e"),
    bale(30, id: "f"),
  ]
}

test "new lots may take any run of numbers that the file doesn't have" {
  bales = sale_with_late_bales()
  expect relotted(bales, 3) == "3:cd 4:ef 5:ab /"
  expect relotted(bales, 6) == "5:ab 6:cd 7:ef /"
  expect relotted(bales, 7) == "5:ab 7:cd 8:ef /"
  expect relotted(bales, 10) == "5:ab 10:cd 11:ef /"
  expect relotted([bale(18, id: "a", lot: 999_999_999), bale(18, id: "b")], 1) == "1:ab /"
}

test "a new lot never takes a kept or a withdrawn number" {
  (first, taken) = each((4, 5), (5, 5), (8, 9), (9, 9))
  expect relotted(sale_with_late_bales(), first) fails NumberTaken { number: taken, .. }
}

test "any first lot will do if there's no new lot" {
  bales = [bale(18, id: "a", lot: 5), bale(18, id: "b", lot: 5), bale(25, id: "c", lot: 9)]
  expect relotted(bales, each(1, 5, 9, 999_999_999)) == "5:ab / c"
}

test "a rerun agrees with a plain reading of the rules" (seed: u32, sample_limits: SampleLimits) {
  var rng = random.new(seed)
  limits = sample_limits.limits()
  bales = drawn_rerun(edit rng, limits)

  var expected = List<(Int, List<Bale>)>(), withdrawn = List<Int>(), rest = copy bales, highest = 0
  for number in 1..100 {
    group = bales.filter(member => member.published_lot == number)
    if group.is_empty() { continue }
    highest = number
    if Lot.of(group, limits) is none {
      withdrawn.push(number)
    } else {
      expected.push((number, group))
      rest.retain(member => not group.has(member))
    }
  }

  fresh = group_bales(rest, limits)
  first_lot: LotNumber? = if each(false, true) { 1 + rng.below(110) } else { none }
  first = if first_lot is some(number) { number } else { highest + 1 }
  for index, lot in fresh.lots {
    if bales.any(member => member.published_lot == first + index) {
      expect (rebuild_catalog(bales, limits, first_lot) fails NumberTaken(taken))
        and taken.number == first + index
      return
    }

    expected.push((first + index, lot.bales))
  }

  catalog = rebuild_catalog(bales, limits, first_lot)
  expect expected.sorted_by(lot => lot.0)
    == catalog.entries.map(entry => (entry.number, entry.lot.bales))
  expect catalog.leftovers == fresh.leftovers
  expect catalog.withdrawn.map(withdrawal => Int(withdrawal.number)) == withdrawn
}

// This follows README.md's way through a whole sale, and keeps track of what the buyers were told.
test "over many runs, no bale is in two published lots and no number is used twice" (seed: u32) {
  var rng = random.new(seed), file = List<Bale>()
  var on_offer = Map<Int, Text>(), ever_published = List<Int>(), has_lost_highest = false

  // Each run has a block of unpublished numbers to hand, which may be below the earlier ones.
  var blocks = List.filled_by(8, run => 1000 * (run + 1))
  rng.shuffle(edit blocks)
  for block in blocks {
    for edit retested in file {
      if rng.below(6) == 0 { retested.results = [Amount.units(1000 * rng.below(12))] }
    }

    for _ in 0..rng.below(5) {
      file.push(bale(Amount.units(1000 * rng.below(12)), id: "{file.size} "))
    }

    first_lot: LotNumber? = if has_lost_highest or rng.below(2) == 0 { block } else { none }
    catalog = rebuild_catalog(file, micron_limits(2, 4), first_lot)
    for withdrawal in catalog.withdrawn {
      expect on_offer.swap_remove(withdrawal.number) is not none
      if ever_published.max() == withdrawal.number { has_lost_highest = true }
    }

    var printed = Map<Int, Text>()
    for entry in catalog.entries {
      printed[entry.number] = ids(entry.lot.bales)
      if not ever_published.has(entry.number) {
        ever_published.push(entry.number)
        on_offer[entry.number] = ids(entry.lot.bales)
      }
    }

    // The newest catalog has every lot that hasn't been withdrawn, as it was first published.
    expect printed == on_offer
    for at, number in catalog.lot_numbers(file) {
      file[at].published_lot = number.map(saved => LotNumber(saved))
    }
  }
}
