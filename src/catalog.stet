// A sale's numbered lots and its leftovers, and how a first run makes them.
import ./grouping { group_bales }
import ./lots { is_valid_lot }
import ./lotting { Lotting }
import ./numbering { NumberedLot, are_numbered_from, check_numbers, number_lots }
import ./withdrawals { Withdrawal }
import ./wool { Bale, Limits, LotNumber, max_lot_number }

pub data Catalog {
  entries: List<NumberedLot>,  // The lots, in order of number.
  leftovers: List<Bale>,
  withdrawn: List<Withdrawal> = [],
  is_rerun: Bool = false,
}

pub spec fn Catalog.times_listed(self, bale: Bale) -> Int {
  @entries.sum(entry => entry.lot.bales.count_of(bale)) + @leftovers.count_of(bale)
}

pub spec fn Catalog.bales(self) -> [Bale] {
  @entries.flat_map(entry => entry.lot.bales) + @leftovers
}

// Whether every lot meets the limits, and no leftover could simply be added to a new one.
pub spec fn Catalog.is_finished(self, limits: Limits) -> Bool {
  every entry in @entries {
    entry.lot.meets(limits)
      and (entry.is_kept
        or every bale in @leftovers { not is_valid_lot(entry.lot.bales + [bale], limits) })
  }
}

// Whether the lot that has this number has a bale with this brand and id.
spec fn Catalog.has_in_lot(self, number: Int, name: (Text, Text)) -> Bool {
  any entry in @entries {
    entry.number == number and any bale in entry.lot.bales { (bale.brand, bale.id) == name }
  }
}

// Returns the number of each bale's lot, or none for a leftover. A brand and an id name one bale.
pub fn Catalog.lot_numbers(self, bales: [Bale]) -> List<Int?> {
  claim result.size == bales.size
  claim every at, bale in bales {
    if result[at] is some(number) {
      @has_in_lot(number, (bale.brand, bale.id))
    } else {
      every entry in @entries { not entry.lot.bales.has(bale) }
    }
  }

  var numbers = Map<(Text, Text), Int>()
  for index, entry in @entries {
    for at, bale in entry.lot.bales {
      invariant every name, number in numbers { @has_in_lot(number, name) }
      invariant every done in @entries[..index] {
        every other in done.lot.bales { numbers.has((other.brand, other.id)) }
      }

      invariant every other in entry.lot.bales[..at] { numbers.has((other.brand, other.id)) }

      numbers[(bale.brand, bale.id)] = entry.number
    }
  }

  bales.map(bale => numbers.get((bale.brand, bale.id)))
}

// Catalogs a sale that hasn't been published before.
pub fn build_catalog(bales: [Bale], limits: Limits, first_lot: LotNumber? = none) -> Catalog {
  claim if succeeds {
    result.is_finished(limits) and result.withdrawn.size == 0 and not result.is_rerun
  }

  claim if succeeds {
    every bale: Bale { result.times_listed(bale) == bales.count_of(bale) }
  }

  // The first lot changes only the numbers, and is refused only if they run out.
  claim if succeeds {
    lotting = group_bales(bales, limits)
    are_numbered_from(first_lot else 1, result.entries, lotting.lots)
      and result.leftovers == lotting.leftovers
  }

  claim fails
    == (first_lot is some(first)
      and first + group_bales(bales, limits).lots.size - 1 > max_lot_number)

  Lotting { lots, leftovers } = take group_bales(bales, limits)
  entries = number_lots(lots, first_lot, [])
  if first_lot is not none { check_numbers(entries, []) }
  Catalog { entries, leftovers }
}
