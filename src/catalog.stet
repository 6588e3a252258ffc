// Turns a plan into a catalog. Whatever the plan says, no bale is lost and no bad lot gets through.
import ./lots { Lot }
import ./wool { Bale, Limits }

// For each bale, the index of its lot, or none if it's left over.
pub data Plan { lot_count: Size, lot_of: List<Size?> }

pub data Catalog { lots: List<Lot>, leftovers: List<Bale> }

pub spec fn Catalog.times_listed(self, bale: Bale) -> Int {
  @lots.sum(lot => lot.bales.count_of(bale)) + @leftovers.count_of(bale)
}

pub fn Catalog.of(bales: [Bale], plan: Plan, limits: Limits) -> Catalog {
  require plan.lot_of.size == bales.size
  claim every lot in result.lots { lot.meets(limits) }
  claim every bale: Bale { result.times_listed(bale) == bales.count_of(bale) }

  var groups = List.filled(plan.lot_count, List<Bale>()), leftovers = List<Bale>()
  for at, bale in bales {
    invariant every other: Bale {
      groups.sum(group => group.count_of(other)) + leftovers.count_of(other)
        == bales[..at].count_of(other)
    }

    if plan.lot_of[at] is some(index) { groups[index].push(bale) } else { leftovers.push(bale) }
  }

  var finished = List<Lot>()
  for at, group in groups {
    invariant every other: Bale {
      finished.sum(lot => lot.bales.count_of(other))
        == groups[..at].sum(done => done.count_of(other))
    }

    finished.push(Lot.of(group, limits) else panic("the plan has a lot that breaks the limits"))
  }

  Catalog { lots: finished, leftovers }
}
