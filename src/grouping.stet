// The search for lots. It aims for few leftovers, but only in a small pool does it try every
// possible grouping.
part small_pools, proofs/grouping, proofs/small_pools, proofs/strays

import ./blend { Blend }
import ./catalog { Catalog, Plan, bales_in, positions_in }
import ./growing { grown_lots }
import ./lots {
  all_within_limits, has_every_result, is_valid_lot, result_of, share_pool, weight_of,
  weighted_sum_of,
}
import ./proofs/groups {
  are_positions_in, bales_at, fits_none, is_grouping, is_one_pool, is_placed, keep_limits,
  order_is_ignored, placed_in, places_most, same_bales,
}
import ./strays { all_but_strays, omits_only_strays, are_near_on_all_tests, is_stray }
import ./wool { Bale, Limits, Pool }

fn count_placed(groups: [List<Size>]) -> Int {
  claim result == placed_in(groups)

  groups.sum(members => members.size)
}

// The grown lots are kept, unless the pool is small, strays aside, and another grouping places
// more.
fn lots_in_pool(take bales: List<Bale>, limits: Limits) -> List<List<Size>> {
  proved require is_one_pool(bales, limits)
  claim is_grouping(result, old bales, limits)
  claim every at, bale in old bales {
    is_placed(at, result) or fits_none(bale, result, old bales, limits)
  }

  claim if (old bales).count(bale => not is_stray(bale, old bales, limits)) <= 10 {
    places_most(result, old bales, limits)
  }

  usable = all_but_strays(bales, limits, small_pool) else return grown_lots(bales, limits)
  grown = grown_lots(bales, limits)
  if count_placed(grown) == usable.size {
    proof placing_all_but_strays_is_best(grown, usable, bales, limits)
    return grown
  }

  // Strays are left out only if they have to be, since that can change which best grouping is
  // found.
  tried: List<Size> = if bales.size > small_pool {
    usable
  } else {
    List.filled_by(bales.size, at => at)
  }

  found = best_lots(tried.map(at => bales[at]), limits)
  best = found.map(members => members.map(member => tried[member]))
  proof strays_change_nothing(best, found, tried, bales, limits)
  if count_placed(best) <= count_placed(grown) { return grown }
  proof best_has_no_room(best, bales, limits)
  best
}

// Working from the lowest results upward strands fewer bales between lots. Ties go by weight and
// id, so that the order of the file makes no difference.
fn search_order(bale: Bale, limits: Limits) -> (Text, Bool, List<Int>, Int, Text) {
  readings = List.filled_by(limits.tests.size, test => bale.reading(test).units)
  (bale.brand, bale.pool().is_declared, readings, bale.weight.units, bale.id)
}

// Searches the pool that's at these positions, and returns its lots as positions in `bales`.
fn lots_among(pool: [Size], bales: [Bale], limits: Limits) -> List<List<Size>> {
  proved require are_positions_in(pool, bales)
  proved require every at in pool {
    share_pool(bales[at], bales[pool[0]]) and has_every_result(bales[at], limits)
  }

  claim is_grouping(result, bales, limits)
  claim every members in result {
    every at in members { pool.has(at) }
  }

  claim every at in pool {
    is_placed(at, result) or fits_none(bales[at], result, bales, limits)
  }

  found = lots_in_pool(pool.map(at => bales[at]), limits)
  renumbered = found.map(members => members.map(member => pool[member]))
  prove every index, members in found {
    bales_at(bales, renumbered[index]) == bales_at(bales_at(bales, pool), members)
  }

  prove every member, at in pool {
    if is_placed(member, found) { is_placed(at, renumbered) }
  }

  renumbered
}

// The positions of each pool's fully tested bales, in the order in which they're searched.
fn pools_of(bales: [Bale], limits: Limits) -> Map<Pool, List<Size>> {
  claim every key, pool in result {
    are_positions_in(pool, bales) and every at in pool {
      bales[at].pool() == key and has_every_result(bales[at], limits)
    }
  }

  claim every at, bale in bales {
    if has_every_result(bale, limits) { result.get(bale.pool()) is some(pool) and pool.has(at) }
  }

  var tested = List<Size>()
  for at, bale in bales {
    invariant (every other in tested { other < at }) and tested.all_distinct(other => other)
    invariant every other in 0..at { tested.has(other) == has_every_result(bales[other], limits) }

    if bale.is_fully_tested(limits) { tested.push(at) }
  }

  tested.sort_by(at => search_order(bales[at], limits))
  prove are_positions_in(tested, bales)
  prove every at, bale in bales { tested.has(at) == has_every_result(bale, limits) }
  pools = tested.group_by(at => bales[at].pool())
  prove every key, pool in pools { pool == tested.filter(at => bales[at].pool() == key) }
  prove every key, pool in pools { are_positions_in(pool, bales) } by {
    pool_has_no_repeats(tested, bales, key)
  }

  pools
}

fn find_lots(bales: [Bale], limits: Limits) -> List<List<Size>> {
  claim is_grouping(result, bales, limits)
  claim every at, bale in bales {
    is_placed(at, result) or fits_none(bale, result, bales, limits)
  }

  pools = pools_of(bales, limits)
  var found = List<List<Size>>()
  for _, pool in pools {
    invariant is_grouping(found, bales, limits)
    invariant every members in found {
      every at in members { not _rest.has(bales[at].pool()) }
    }

    invariant every at, bale in bales {
      is_placed(at, found) or fits_none(bale, found, bales, limits)
    }

    found.append(lots_among(pool, bales, limits))
  }

  found
}

fn plan_lots(bales: [Bale], limits: Limits) -> Plan {
  claim result.is_valid(bales, limits)
  claim every bale in bales_in(none, result.lot_of, bales) {
    every index in 0..result.lot_count {
      not is_valid_lot(bales_in(index, result.lot_of, bales) + [bale], limits)
    }
  }

  found = find_lots(bales, limits)
  var lot_of = List<Size?>.filled(bales.size, none)
  for index, members in found {
    // No bale is in two lots, so no entry is ever overwritten.
    invariant lot_of.size == bales.size and indexes(lot_of, found[..index])

    spec before = lot_of
    for done, member in members {
      invariant every at in 0..bales.size {
        lot_of[at] == if members[..done].has(at) { some(index) } else { before[at] }
      }

      lot_of[member] = index
    }
  }

  proof plan_is_as_grouped(lot_of, found, bales, limits)
  Plan { lot_count: found.size, lot_of }
}

pub fn build_catalog(bales: [Bale], limits: Limits) -> Catalog {
  claim result.is_finished(limits) and result.numbering.kept.size == 0
  claim result.withdrawn.size == 0
  claim every index in 0..result.lots.size { result.numbering.number_of(index) == index + 1 }
  claim every bale: Bale { result.times_listed(bale) == bales.count_of(bale) }

  Catalog.of(bales, plan_lots(bales, limits), limits)
}
