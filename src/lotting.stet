// Turns a plan into lots. Whatever the plan says, no bale is lost and no bad lot gets through.
import ./lots { Lot, is_valid_lot }
import ./wool { Bale, Limits }

// For each bale, the index of its lot, or none if it's left over.
pub data Plan { lot_count: Size, lot_of: List<Size?> }

// The positions that `lot_of` gives to a lot, or for none, to the leftovers.
pub spec fn positions_in(lot: Int?, lot_of: [Size?]) -> [Int] {
  claim every at in result { 0 <= at < lot_of.size and lot_of[at] == lot }
  claim every at in 0..lot_of.size {
    if lot_of[at] == lot { result.has(at) }
  }

  claim result.all_distinct(at => at)

  if lot_of.size == 0 { return [] }
  last = lot_of.size - 1
  earlier = positions_in(lot, lot_of[..last])
  if lot_of[last] == lot { earlier + [last] } else { earlier }
}

pub spec fn bales_in(lot: Int?, lot_of: [Size?], bales: [Bale]) -> [Bale] {
  require lot_of.size <= bales.size

  positions_in(lot, lot_of).map(at => bales[at])
}

pub spec fn Plan.is_valid(self, bales: [Bale], limits: Limits) -> Bool {
  @lot_of.size == bales.size
    and (every lot in @lot_of {
      if lot is some(index) { index < @lot_count }
    })
    and every index in 0..@lot_count { is_valid_lot(bales_in(index, @lot_of, bales), limits) }
}

// Some bales' lots, which have no numbers yet, and their leftovers.
pub data Lotting { lots: List<Lot>, leftovers: List<Bale> }

pub spec fn Lotting.times_listed(self, bale: Bale) -> Int {
  @lots.sum(lot => lot.bales.count_of(bale)) + @leftovers.count_of(bale)
}

// Whether every lot meets the limits, and no leftover could simply be added to one.
pub spec fn Lotting.is_finished(self, limits: Limits) -> Bool {
  every lot in @lots {
    lot.meets(limits) and every bale in @leftovers { not is_valid_lot(lot.bales + [bale], limits) }
  }
}

pub fn Lotting.of(bales: [Bale], plan: Plan, limits: Limits) -> Lotting {
  require plan.lot_of.size == bales.size
  proved require plan.is_valid(bales, limits)
  claim never panics
  claim result.lots.size == plan.lot_count
    and result.leftovers == bales_in(none, plan.lot_of, bales)
  claim every index, lot in result.lots { lot.bales == bales_in(index, plan.lot_of, bales) }
  claim every lot in result.lots { lot.meets(limits) }
  claim every bale: Bale { result.times_listed(bale) == bales.count_of(bale) }

  var groups = List.filled(plan.lot_count, List<Bale>()), leftovers = List<Bale>()
  for at, bale in bales {
    invariant leftovers == bales_in(none, plan.lot_of[..at], bales)
    invariant groups.size == plan.lot_count
      and every index, group in groups { group == bales_in(index, plan.lot_of[..at], bales) }
    invariant every other: Bale {
      groups.sum(group => group.count_of(other)) + leftovers.count_of(other)
        == bales[..at].count_of(other)
    }

    if plan.lot_of[at] is some(index) { groups[index].push(bale) } else { leftovers.push(bale) }
  }

  var finished = List<Lot>()
  for at, group in groups {
    invariant finished.size == at and every index, lot in finished { lot.bales == groups[index] }
    invariant every other: Bale {
      finished.sum(lot => lot.bales.count_of(other))
        == groups[..at].sum(done => done.count_of(other))
    }

    prove is_valid_lot(group, limits)
    finished.push(Lot.of(group, limits) else panic("the plan has a lot that breaks the limits"))
  }

  Lotting { lots: finished, leftovers }
}
