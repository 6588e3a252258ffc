// A sale's numbered lots and its leftovers.
import ./grouping { group_bales }
import ./lotting { Lotting }
import ./lots { Lot, is_valid_lot }
import ./withdrawals { Withdrawal }
import ./wool { Bale, Limits, LotNumber, max_lot_number }

// A catalog's lots are in order of number. The new ones are together and have consecutive numbers.
// Those that were kept from an earlier catalog may come before them or after.
pub data Numbering {
  kept: List<LotNumber> = [],
  first_new: Size = 1,  // The number of the first new lot.
  new_at: Size = 0,     // Its index, which is how many kept lots come before it.
  new_count: Size = 0,
} where new_at <= kept.size

pub data OutOfNumbers { first_new: Int, new_lots: Int }

// `kept` is in rising order.
pub fn Numbering.of(take kept: List<LotNumber>, first_new: Size, new_count: Size) -> Numbering {
  claim fails == (first_new + new_count - 1 > max_lot_number)
  claim if succeeds {
    result.kept == old kept and result.first_new == first_new and result.new_count == new_count
  }

  if first_new + new_count - 1 > max_lot_number {
    fail OutOfNumbers { first_new, new_lots: new_count }
  }

  new_at = kept.find_where(number => number >= first_new) else kept.size
  Numbering { kept, first_new, new_at, new_count }
}

pub fn Numbering.is_kept(self, index: Int) -> Bool {
  index < @new_at or @new_at + @new_count <= index < @kept.size + @new_count
}

pub fn Numbering.number_of(self, index: Size) -> Int {
  claim never panics

  if not @is_kept(index) { return @first_new + (index - @new_at) }
  if index < @new_at { @kept[index] } else { @kept[index - @new_count] }
}

pub data Catalog {
  lots: List<Lot>,
  leftovers: List<Bale>,
  numbering: Numbering,
  withdrawn: List<Withdrawal> = [],
  is_rerun: Bool = false,
}

pub spec fn Catalog.times_listed(self, bale: Bale) -> Int {
  @lots.sum(lot => lot.bales.count_of(bale)) + @leftovers.count_of(bale)
}

pub spec fn Catalog.bales(self) -> [Bale] { @lots.flat_map(lot => lot.bales) + @leftovers }

// Whether every lot meets the limits, and no leftover could simply be added to a new one.
pub spec fn Catalog.is_finished(self, limits: Limits) -> Bool {
  every index, lot in @lots {
    lot.meets(limits)
      and (@numbering.is_kept(index)
        or every bale in @leftovers { not is_valid_lot(lot.bales + [bale], limits) })
  }
}

// Whether the lot that has this number has a bale with this brand and id.
spec fn Catalog.has_in_lot(self, number: Int, name: (Text, Text)) -> Bool {
  any index, lot in @lots {
    number == @numbering.number_of(index)
      and any bale in lot.bales { (bale.brand, bale.id) == name }
  }
}

// Returns the number of each bale's lot, or none for a leftover. A brand and an id name one bale.
pub fn Catalog.lot_numbers(self, bales: [Bale]) -> List<Int?> {
  claim result.size == bales.size
  claim every at, bale in bales {
    if result[at] is some(number) {
      @has_in_lot(number, (bale.brand, bale.id))
    } else {
      every lot in @lots { not lot.bales.has(bale) }
    }
  }

  var numbers = Map<(Text, Text), Int>()
  for index, lot in @lots {
    for at, bale in lot.bales {
      invariant every name, number in numbers { @has_in_lot(number, name) }
      invariant every done in @lots[..index] {
        every other in done.bales { numbers.has((other.brand, other.id)) }
      }

      invariant every other in lot.bales[..at] { numbers.has((other.brand, other.id)) }

      numbers[(bale.brand, bale.id)] = @numbering.number_of(index)
    }
  }

  bales.map(bale => numbers.get((bale.brand, bale.id)))
}

pub fn build_catalog(bales: [Bale], limits: Limits) -> Catalog {
  claim result.is_finished(limits) and result.numbering.kept.size == 0
  claim result.withdrawn.size == 0
  claim every index in 0..result.lots.size { result.numbering.number_of(index) == index + 1 }
  claim every bale: Bale { result.times_listed(bale) == bales.count_of(bale) }

  Lotting { lots, leftovers } = take group_bales(bales, limits)
  numbering = Numbering { new_count: lots.size }
  Catalog { lots, leftovers, numbering }
}
