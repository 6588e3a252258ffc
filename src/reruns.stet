// Catalogs a sale that has been published before. A published lot is kept whole or withdrawn whole,
// and its number is never given to other bales.
import ./catalog { Catalog, Numbering }
import ./grouping { build_catalog }
import ./lots { Lot }
import ./withdrawals { Withdrawal, fault_of }
import ./wool { Bale, Limits, LotNumber, max_lot_number, published_lots_have_one_brand }

pub data OutOfNumbers { highest: Int, new_lots: Int }

// The published lots, in order of number. `numbers` are those of the kept ones.
data Review {
  kept: List<Lot> = [],
  numbers: List<LotNumber> = [],
  withdrawn: List<Withdrawal> = [],
}

fn review_lots(bales: [Bale], limits: Limits) -> Review {
  groups = bales.group_by(bale => bale.published_lot)
  var review = Review {}
  for number in groups.keys().filter_map(key => key).sorted() {
    group = groups.get(number) else panic("the number is one of the keys")
    if Lot.of(group, limits) is some(lot) {
      review.kept.push(lot)
      review.numbers.push(number)
    } else {
      review.withdrawn.push(Withdrawal {
        number,
        brand: group[0].brand,
        fault: fault_of(group, limits),
      })
    }
  }

  review
}

fn bales_outside(numbers: [LotNumber], bales: [Bale]) -> List<Bale> {
  kept = Set.of(numbers)
  bales.filter(bale => not (bale.published_lot is some(number) and kept.has(number)))
}

pub fn rebuild_catalog(bales: [Bale], limits: Limits) -> Catalog {
  proved require published_lots_have_one_brand(bales)

  Review { kept, numbers, withdrawn } = take review_lots(bales, limits)
  fresh = build_catalog(bales_outside(numbers, bales), limits)
  highest = bales.filter_map(bale => bale.published_lot).max() else 0
  if highest + fresh.lots.size > max_lot_number {
    fail OutOfNumbers { highest, new_lots: fresh.lots.size }
  }

  Catalog {
    lots: kept + fresh.lots,
    leftovers: fresh.leftovers,
    numbering: Numbering { kept: numbers, highest },
    withdrawn,
    is_rerun: true,
  }
}
