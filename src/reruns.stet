// Catalogs a sale that has been published before. A published lot is kept whole or withdrawn whole,
// and its number is never given to other bales.
import ./catalog { Catalog, Numbering }
import ./grouping { group_bales }
import ./lots { Lot, is_valid_lot }
import ./withdrawals { Withdrawal, fault_of }
import ./wool { Bale, Limits, LotNumber, max_lot_number, published_lots_have_one_brand }

pub data NumberTaken { first_new: Int, number: LotNumber }

// The bales that the file gives a number to, in the file's order.
spec fn published_as(number: Int, bales: [Bale]) -> [Bale] {
  bales.filter(bale => bale.published_lot is some(lot) and lot == number)
}

spec fn is_in_any(numbers: [LotNumber], bale: Bale) -> Bool {
  bale.published_lot is some(number) and numbers.has(number)
}

// Whether the file has this lot, and it really does break the rule that it's said to.
spec fn is_justified(withdrawal: Withdrawal, bales: [Bale], limits: Limits) -> Bool {
  group = published_as(withdrawal.number, bales)
  group.size > 0
    and group[0].brand == withdrawal.brand
    and not is_valid_lot(group, limits)
    and withdrawal.fault.is_true_of(group, limits)
}

// The published lots, in order of number. `numbers` are those of the kept ones.
data Review {
  kept: List<Lot> = [],
  numbers: List<LotNumber> = [],
  withdrawn: List<Withdrawal> = [],
}

spec fn Review.is_true_of(self, bales: [Bale], limits: Limits) -> Bool {
  @kept.size == @numbers.size
    and (every index, lot in @kept {
      lot.meets(limits) and lot.bales == published_as(@numbers[index], bales)
    })
    and (every index in 1..@numbers.size { @numbers[index - 1] < @numbers[index] })
    and every withdrawal in @withdrawn { is_justified(withdrawal, bales, limits) }
}

spec fn Review.covers(self, number: LotNumber) -> Bool {
  @numbers.has(number) or any withdrawal in @withdrawn { withdrawal.number == number }
}

spec fn Review.holds_kept_bales(self, bales: [Bale]) -> Bool {
  every bale: Bale {
    @kept.sum(lot => lot.bales.count_of(bale))
      == if is_in_any(@numbers, bale) { bales.count_of(bale) } else { 0 }
  }
}

fn published_numbers(bales: [Bale]) -> List<LotNumber> {
  claim every number in result {
    any bale in bales { bale.published_lot == number }
  }

  claim every bale in bales {
    if bale.published_lot is some(number) { result.has(number) }
  }

  claim every at, number in result {
    every earlier in 0..at { result[earlier] < number }
  }

  Set.of(bales.filter_map(bale => bale.published_lot)).keys().sorted()
}

fn review_lots(bales: [Bale], limits: Limits) -> Review {
  proved require published_lots_have_one_brand(bales)
  claim result.is_true_of(bales, limits) and result.holds_kept_bales(bales)
  claim every bale in bales {
    if bale.published_lot is some(number) { result.covers(number) }
  }

  groups = bales.group_by(bale => bale.published_lot)
  numbers = published_numbers(bales)
  var review = Review {}
  for at, number in numbers {
    invariant review.is_true_of(bales, limits) and review.holds_kept_bales(bales)

    // Each number so far has been kept or withdrawn, and no later one has been kept.
    invariant every done in numbers[..at] { review.covers(done) }
    invariant every kept in review.numbers { numbers[..at].has(kept) }

    group = groups.get(number) else panic("some bale has each of the numbers")
    prove group == published_as(number, bales)
    if Lot.of(group, limits) is some(lot) {
      review.kept.push(lot)
      review.numbers.push(number)
    } else {
      review.withdrawn.push(Withdrawal {
        number,
        brand: group[0].brand,
        fault: fault_of(group, limits),
      })
    }
  }

  review
}

fn bales_outside(numbers: [LotNumber], bales: [Bale]) -> List<Bale> {
  claim result == bales.filter(bale => not is_in_any(numbers, bale))

  kept = Set.of(numbers)
  bales.filter(bale => not (bale.published_lot is some(number) and kept.has(number)))
}

// The new lots are numbered from `first_lot`, or else from one above the highest published number.
pub fn rebuild_catalog(bales: [Bale], limits: Limits, first_lot: LotNumber? = none) -> Catalog {
  proved require published_lots_have_one_brand(bales)
  claim if succeeds { result.is_finished(limits) }
  claim if succeeds {
    every bale: Bale { result.times_listed(bale) == bales.count_of(bale) }
  }

  // A published number is never given to other bales, or to only some of its own.
  claim if succeeds {
    every index, lot in result.lots {
      published = published_as(result.numbering.number_of(index), bales)
      if result.numbering.is_kept(index) { lot.bales == published } else { published.size == 0 }
    }
  }

  // No published number goes unmentioned, and no lot is withdrawn if it could have been kept.
  claim if succeeds {
    every bale in bales {
      if bale.published_lot is some(number) {
        result.numbering.kept.has(number)
          or any withdrawal in result.withdrawn { withdrawal.number == number }
      }
    }
  }

  // Each kept number is on one of the lots.
  claim if succeeds {
    numbering = result.numbering
    numbering.kept.size + numbering.new_count == result.lots.size
      and every at, number in numbering.kept {
        index = if at < numbering.new_at { at } else { at + numbering.new_count }
        numbering.is_kept(index) and numbering.number_of(index) == number
      }
  }

  claim if succeeds {
    every withdrawal in result.withdrawn { is_justified(withdrawal, bales, limits) }
  }

  // The numbers rise, so no two lots share one. They can all be read back from a saved file.
  claim if succeeds {
    every index in 0..result.lots.size {
      number = result.numbering.number_of(index)
      1 <= number <= max_lot_number
        and (index == 0 or result.numbering.number_of(index - 1) < number)
    }
  }

  // The first lot has no say in which lots are kept, which are made, or what's left over.
  claim if succeeds {
    review = review_lots(bales, limits)
    rest = group_bales(bales_outside(review.numbers, bales), limits)
    at = result.numbering.new_at
    result.lots == review.kept[..at] + rest.lots + review.kept[at..]
      and result.leftovers == rest.leftovers
      and result.withdrawn == review.withdrawn
      and result.numbering.new_count == rest.lots.size
  }

  // The new lots are numbered from it, with no gap.
  claim if succeeds and first_lot is some(first) {
    every nth in 0..result.numbering.new_count {
      result.numbering.number_of(result.numbering.new_at + nth) == first + nth
    }
  }

  // It's refused only if one of those numbers is too high or is in the file.
  claim if fails and first_lot is some(first) {
    rest = group_bales(bales_outside(review_lots(bales, limits).numbers, bales), limits)
    last = first + rest.lots.size - 1
    last > max_lot_number or any bale in bales {
      bale.published_lot is some(number) and first <= number <= last
    }
  }

  Review { kept, numbers, withdrawn } = take review_lots(bales, limits)
  fresh = group_bales(bales_outside(numbers, bales), limits)
  in_file = bales.filter_map(bale => bale.published_lot)
  first_new = if first_lot is some(first) { first } else { (in_file.max() else 0) + 1 }
  numbering = Numbering.of(numbers, first_new, fresh.lots.size)
  taken = in_file.filter(number => first_new <= number < first_new + fresh.lots.size)
  if taken.min() is some(number) { fail NumberTaken { first_new, number } }

  var kept_before = kept
  kept_after = kept_before.split_off(numbering.new_at)
  Catalog {
    lots: kept_before + fresh.lots + kept_after,
    leftovers: fresh.leftovers,
    numbering,
    withdrawn,
    is_rerun: true,
  }
}
