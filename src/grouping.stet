// Groups a whole sale. It has each pool searched, and gathers their lots into one plan.
part proofs/grouping

import ./lots { has_every_result, is_valid_lot, share_pool }
import ./lotting { Lotting, Plan, bales_in, positions_in }
import ./pools { pools_of }
import ./proofs/groups {
  are_positions_in, bales_at, fits_none, is_grouping, is_placed, order_is_ignored, same_bales,
}
import ./search { grown_or_best_lots }
import ./wool { Bale, Limits }

// Searches the pool that's at these positions, and returns its lots as positions in `bales`.
fn search_pool(pool: [Size], bales: [Bale], limits: Limits) -> List<List<Size>> {
  proved require are_positions_in(pool, bales)
  proved require every at in pool {
    share_pool(bales[at], bales[pool[0]]) and has_every_result(bales[at], limits)
  }

  claim is_grouping(result, bales, limits)
  claim every members in result {
    every at in members { pool.has(at) }
  }

  claim every at in pool {
    is_placed(at, result) or fits_none(bales[at], result, bales, limits)
  }

  found = grown_or_best_lots(pool.map(at => bales[at]), limits)
  in_sale = found.map(members => members.map(member => pool[member]))
  prove every index, members in found {
    bales_at(bales, in_sale[index]) == bales_at(bales_at(bales, pool), members)
  }

  prove every member, at in pool {
    if is_placed(member, found) { is_placed(at, in_sale) }
  }

  in_sale
}

// Returns the lots of the whole sale, pool by pool, as positions in `bales`.
fn search_every_pool(bales: [Bale], limits: Limits) -> List<List<Size>> {
  claim is_grouping(result, bales, limits)
  claim every at, bale in bales {
    is_placed(at, result) or fits_none(bale, result, bales, limits)
  }

  pools = pools_of(bales, limits)
  var found = List<List<Size>>()
  for _, pool in pools {
    invariant is_grouping(found, bales, limits)
    invariant every members in found {
      every at in members { not _rest.has(bales[at].pool()) }
    }

    invariant every at, bale in bales {
      is_placed(at, found) or fits_none(bale, found, bales, limits)
    }

    found.append(search_pool(pool, bales, limits))
  }

  found
}

// The search lists each lot's bales. This turns that around, to give each bale's lot.
fn make_plan(bales: [Bale], limits: Limits) -> Plan {
  claim result.is_valid(bales, limits)
  claim every bale in bales_in(none, result.lot_of, bales) {
    every index in 0..result.lot_count {
      not is_valid_lot(bales_in(index, result.lot_of, bales) + [bale], limits)
    }
  }

  found = search_every_pool(bales, limits)
  var lot_of = List<Size?>.filled(bales.size, none)
  for index, members in found {
    // No bale is in two lots, so no entry is ever overwritten.
    invariant lot_of.size == bales.size and indexes(lot_of, found[..index])

    spec before = lot_of
    for done, member in members {
      invariant every at in 0..bales.size {
        lot_of[at] == if members[..done].has(at) { some(index) } else { before[at] }
      }

      lot_of[member] = index
    }
  }

  proof plan_is_as_grouped(lot_of, found, bales, limits)
  Plan { lot_count: found.size, lot_of }
}

pub fn group_bales(bales: [Bale], limits: Limits) -> Lotting {
  claim result.is_finished(limits)
  claim every bale: Bale { result.times_listed(bale) == bales.count_of(bale) }

  Lotting.of(bales, make_plan(bales, limits), limits)
}
