// Catalogs a sale that has been published before. A published lot is kept whole or withdrawn whole,
// and its number is never given to other bales.
import ./catalog { Catalog }
import ./grouping { group_bales }
import ./lots { Lot, is_valid_lot }
import ./lotting { Lotting }
import ./numbering { NumberedLot, check_numbers, number_lots }
import ./withdrawals { Withdrawal, fault_of }
import ./wool { Bale, Limits, LotNumber, max_lot_number, published_lots_have_one_brand }

// The bales that the file gives a number to, in the file's order.
spec fn published_as(number: Int, bales: [Bale]) -> [Bale] {
  bales.filter(bale => bale.published_lot is some(lot) and lot == number)
}

spec fn is_in_any(kept: [NumberedLot], bale: Bale) -> Bool {
  bale.published_lot is some(number) and any entry in kept { entry.number == number }
}

spec fn have_rising_numbers(entries: [NumberedLot]) -> Bool {
  every at, entry in entries {
    every earlier in 0..at { entries[earlier].number < entry.number }
  }
}

// Whether the file has this lot, and it really does break the rule that it's said to.
spec fn is_justified(withdrawal: Withdrawal, bales: [Bale], limits: Limits) -> Bool {
  group = published_as(withdrawal.number, bales)
  group.size > 0
    and group[0].brand == withdrawal.brand
    and not is_valid_lot(group, limits)
    and withdrawal.fault.is_true_of(group, limits)
}

// The published lots, in order of number.
data Review { kept: List<NumberedLot> = [], withdrawn: List<Withdrawal> = [] }

spec fn Review.is_true_of(self, bales: [Bale], limits: Limits) -> Bool {
  (every entry in @kept {
    entry.is_kept
      and 1 <= entry.number <= max_lot_number
      and entry.lot.meets(limits)
      and entry.lot.bales == published_as(entry.number, bales)
  })
    and have_rising_numbers(@kept)
    and every withdrawal in @withdrawn { is_justified(withdrawal, bales, limits) }
}

spec fn Review.covers(self, number: LotNumber) -> Bool {
  (any entry in @kept { entry.number == number })
    or any withdrawal in @withdrawn { withdrawal.number == number }
}

spec fn Review.holds_kept_bales(self, bales: [Bale]) -> Bool {
  every bale: Bale {
    @kept.sum(entry => entry.lot.bales.count_of(bale))
      == if is_in_any(@kept, bale) { bales.count_of(bale) } else { 0 }
  }
}

fn published_numbers(bales: [Bale]) -> List<LotNumber> {
  claim every number in result {
    any bale in bales { bale.published_lot == number }
  }

  claim every bale in bales {
    if bale.published_lot is some(number) { result.has(number) }
  }

  claim every at, number in result {
    every earlier in 0..at { result[earlier] < number }
  }

  Set.of(bales.filter_map(bale => bale.published_lot)).keys().sorted()
}

fn review_lots(bales: [Bale], limits: Limits) -> Review {
  proved require published_lots_have_one_brand(bales)
  claim result.is_true_of(bales, limits) and result.holds_kept_bales(bales)
  claim every bale in bales {
    if bale.published_lot is some(number) { result.covers(number) }
  }

  groups = bales.group_by(bale => bale.published_lot)
  numbers = published_numbers(bales)
  var review = Review {}
  for at, number in numbers {
    invariant review.is_true_of(bales, limits) and review.holds_kept_bales(bales)

    // Each number so far has been kept or withdrawn, and no later one has been kept.
    invariant every done in numbers[..at] { review.covers(done) }
    invariant every entry in review.kept {
      any done in numbers[..at] { entry.number == done }
    }

    group = groups.get(number) else panic("some bale has each of the numbers")
    prove group == published_as(number, bales)
    if Lot.of(group, limits) is some(lot) {
      review.kept.push(NumberedLot { number, is_kept: true, lot })
    } else {
      review.withdrawn.push(Withdrawal {
        number,
        brand: group[0].brand,
        fault: fault_of(group, limits),
      })
    }
  }

  review
}

fn bales_outside(kept: [NumberedLot], bales: [Bale]) -> List<Bale> {
  claim result == bales.filter(bale => not is_in_any(kept, bale))

  numbers = Set.of(kept.map(entry => entry.number))
  bales.filter(bale => not (bale.published_lot is some(number) and numbers.has(number)))
}

pub fn rebuild_catalog(bales: [Bale], limits: Limits, first_lot: LotNumber? = none) -> Catalog {
  proved require published_lots_have_one_brand(bales)
  claim if succeeds { result.is_finished(limits) }
  claim if succeeds {
    every bale: Bale { result.times_listed(bale) == bales.count_of(bale) }
  }

  // A published number is never given to other bales, or to only some of its own.
  claim if succeeds {
    every entry in result.entries {
      published = published_as(entry.number, bales)
      if entry.is_kept { entry.lot.bales == published } else { published.size == 0 }
    }
  }

  // No published number goes unmentioned, and no lot is withdrawn if it could have been kept.
  claim if succeeds {
    every bale in bales {
      if bale.published_lot is some(number) {
        (any entry in result.entries { entry.is_kept and entry.number == number })
          or any withdrawal in result.withdrawn { withdrawal.number == number }
      }
    }
  }

  claim if succeeds {
    every withdrawal in result.withdrawn { is_justified(withdrawal, bales, limits) }
  }

  // The numbers rise, so no two lots share one. They can all be read back from a saved file.
  claim if succeeds {
    have_rising_numbers(result.entries)
      and every entry in result.entries { 1 <= entry.number <= max_lot_number }
  }

  // The first lot has no say in which lots are kept, which are made, or what's left over. It only
  // goes to `number_lots`, which numbers the new lots from it with no gap.
  claim if succeeds {
    review = review_lots(bales, limits)
    rest = group_bales(bales_outside(review.kept, bales), limits)
    numbered = number_lots(rest.lots, first_lot, bales.filter_map(bale => bale.published_lot))
    is_permutation(result.entries, review.kept + numbered)
      and result.leftovers == rest.leftovers
      and result.withdrawn == review.withdrawn
  }

  // It's refused only if one of those numbers is too high or is in the file.
  claim if fails and first_lot is some(first) {
    rest = group_bales(bales_outside(review_lots(bales, limits).kept, bales), limits)
    last = first + rest.lots.size - 1
    last > max_lot_number or any bale in bales {
      bale.published_lot is some(number) and first <= number <= last
    }
  }

  Review { kept, withdrawn } = take review_lots(bales, limits)
  Lotting { lots, leftovers } = take group_bales(bales_outside(kept, bales), limits)
  published = bales.filter_map(bale => bale.published_lot)
  new_lots = number_lots(lots, first_lot, published)
  check_numbers(new_lots, published)

  // Each bale is in a kept lot, a new lot or the leftovers, and sorting won't change that.
  prove every bale: Bale {
    (kept + new_lots).sum(entry => entry.lot.bales.count_of(bale)) + leftovers.count_of(bale)
      == bales.count_of(bale)
  }

  var entries = kept
  entries.append(new_lots)
  entries.sort_by_int(entry => entry.number)
  Catalog { entries, leftovers, withdrawn, is_rerun: true }
}
