// Turns a plan into a catalog. Whatever the plan says, no bale is lost and no bad lot gets through.
import ./lots { Lot, is_valid_lot }
import ./withdrawals { Withdrawal }
import ./wool { Bale, Limits, LotNumber, max_lot_number }

// For each bale, the index of its lot, or none if it's left over.
pub data Plan { lot_count: Size, lot_of: List<Size?> }

// The positions that `lot_of` gives to a lot, or for none, to the leftovers.
pub spec fn positions_in(lot: Int?, lot_of: [Size?]) -> [Int] {
  claim every at in result { 0 <= at < lot_of.size and lot_of[at] == lot }
  claim every at in 0..lot_of.size {
    if lot_of[at] == lot { result.has(at) }
  }

  claim result.all_distinct(at => at)

  if lot_of.size == 0 { return [] }
  last = lot_of.size - 1
  earlier = positions_in(lot, lot_of[..last])
  if lot_of[last] == lot { earlier + [last] } else { earlier }
}

pub spec fn bales_in(lot: Int?, lot_of: [Size?], bales: [Bale]) -> [Bale] {
  require lot_of.size <= bales.size

  positions_in(lot, lot_of).map(at => bales[at])
}

pub spec fn Plan.is_valid(self, bales: [Bale], limits: Limits) -> Bool {
  @lot_of.size == bales.size
    and (every lot in @lot_of {
      if lot is some(index) { index < @lot_count }
    })
    and every index in 0..@lot_count { is_valid_lot(bales_in(index, @lot_of, bales), limits) }
}

// A catalog's lots are in order of number. The new ones are together and have consecutive numbers.
// Those that were kept from an earlier catalog may come before them or after.
pub data Numbering {
  kept: List<LotNumber> = [],
  first_new: Size = 1,  // The number of the first new lot.
  new_at: Size = 0,     // Its index, which is how many kept lots come before it.
  new_count: Size = 0,
} where new_at <= kept.size

pub data OutOfNumbers { first_new: Int, new_lots: Int }

// `kept` is in rising order.
pub fn Numbering.of(take kept: List<LotNumber>, first_new: Size, new_count: Size) -> Numbering {
  claim fails == (first_new + new_count - 1 > max_lot_number)
  claim if succeeds {
    result.kept == old kept and result.first_new == first_new and result.new_count == new_count
  }

  if first_new + new_count - 1 > max_lot_number {
    fail OutOfNumbers { first_new, new_lots: new_count }
  }

  new_at = kept.find_where(number => number >= first_new) else kept.size
  Numbering { kept, first_new, new_at, new_count }
}

pub fn Numbering.is_kept(self, index: Int) -> Bool {
  index < @new_at or @new_at + @new_count <= index < @kept.size + @new_count
}

pub fn Numbering.number_of(self, index: Size) -> Int {
  claim never panics

  if not @is_kept(index) { return @first_new + (index - @new_at) }
  if index < @new_at { @kept[index] } else { @kept[index - @new_count] }
}

pub data Catalog {
  lots: List<Lot>,
  leftovers: List<Bale>,
  numbering: Numbering,
  withdrawn: List<Withdrawal> = [],
  is_rerun: Bool = false,
}

pub spec fn Catalog.times_listed(self, bale: Bale) -> Int {
  @lots.sum(lot => lot.bales.count_of(bale)) + @leftovers.count_of(bale)
}

pub spec fn Catalog.bales(self) -> [Bale] { @lots.flat_map(lot => lot.bales) + @leftovers }

// Whether every lot meets the limits, and no leftover could simply be added to a new one.
pub spec fn Catalog.is_finished(self, limits: Limits) -> Bool {
  every index, lot in @lots {
    lot.meets(limits)
      and (@numbering.is_kept(index)
        or every bale in @leftovers { not is_valid_lot(lot.bales + [bale], limits) })
  }
}

// Whether the lot that has this number has a bale with this brand and id.
spec fn Catalog.has_in_lot(self, number: Int, name: (Text, Text)) -> Bool {
  any index, lot in @lots {
    number == @numbering.number_of(index)
      and any bale in lot.bales { (bale.brand, bale.id) == name }
  }
}

// Returns the number of each bale's lot, or none for a leftover. A brand and an id name one bale.
pub fn Catalog.lot_numbers(self, bales: [Bale]) -> List<Int?> {
  claim result.size == bales.size
  claim every at, bale in bales {
    if result[at] is some(number) {
      @has_in_lot(number, (bale.brand, bale.id))
    } else {
      every lot in @lots { not lot.bales.has(bale) }
    }
  }

  var numbers = Map<(Text, Text), Int>()
  for index, lot in @lots {
    for at, bale in lot.bales {
      invariant every name, number in numbers { @has_in_lot(number, name) }
      invariant every done in @lots[..index] {
        every other in done.bales { numbers.has((other.brand, other.id)) }
      }

      invariant every other in lot.bales[..at] { numbers.has((other.brand, other.id)) }

      numbers[(bale.brand, bale.id)] = @numbering.number_of(index)
    }
  }

  bales.map(bale => numbers.get((bale.brand, bale.id)))
}

pub fn Catalog.of(bales: [Bale], plan: Plan, limits: Limits) -> Catalog {
  require plan.lot_of.size == bales.size
  proved require plan.is_valid(bales, limits)
  claim never panics
  claim result.lots.size == plan.lot_count
    and result.leftovers == bales_in(none, plan.lot_of, bales)
  claim result.numbering == Numbering { new_count: plan.lot_count } and result.withdrawn.size == 0
  claim every index, lot in result.lots { lot.bales == bales_in(index, plan.lot_of, bales) }
  claim every lot in result.lots { lot.meets(limits) }
  claim every bale: Bale { result.times_listed(bale) == bales.count_of(bale) }

  var groups = List.filled(plan.lot_count, List<Bale>()), leftovers = List<Bale>()
  for at, bale in bales {
    invariant leftovers == bales_in(none, plan.lot_of[..at], bales)
    invariant groups.size == plan.lot_count
      and every index, group in groups { group == bales_in(index, plan.lot_of[..at], bales) }
    invariant every other: Bale {
      groups.sum(group => group.count_of(other)) + leftovers.count_of(other)
        == bales[..at].count_of(other)
    }

    if plan.lot_of[at] is some(index) { groups[index].push(bale) } else { leftovers.push(bale) }
  }

  var finished = List<Lot>()
  for at, group in groups {
    invariant finished.size == at and every index, lot in finished { lot.bales == groups[index] }
    invariant every other: Bale {
      finished.sum(lot => lot.bales.count_of(other))
        == groups[..at].sum(done => done.count_of(other))
    }

    prove is_valid_lot(group, limits)
    finished.push(Lot.of(group, limits) else panic("the plan has a lot that breaks the limits"))
  }

  Catalog { lots: finished, leftovers, numbering: Numbering { new_count: plan.lot_count } }
}
