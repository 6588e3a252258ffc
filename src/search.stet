// Chooses the search for one pool. Lots are always grown, and a small pool's other groupings are
// tried as well.
part proofs/search

import ./growing { grown_lots }
import ./lots { is_valid_lot }
import ./proofs/groups {
  are_positions_in, bales_at, fits_none, is_grouping, is_one_pool, is_placed, placed_in,
  places_most,
}
import ./small_pools { best_lots, small_pool }
import ./strays { all_but_strays, are_near_on_all_tests, is_stray, omits_only_strays }
import ./wool { Bale, Limits }

pub fn count_placed(groups: [List<Size>]) -> Int {
  claim result == placed_in(groups)

  groups.sum(members => members.size)
}

// Tries every grouping of a pool that's small, or would be without its strays.
fn best_lots_of_pool(non_strays: [Size], bales: [Bale], limits: Limits) -> List<List<Size>> {
  proved require is_one_pool(bales, limits)
  proved require non_strays.size <= small_pool and omits_only_strays(non_strays, bales, limits)
  claim is_grouping(result, bales, limits) and places_most(result, bales, limits)

  // Leaving strays out places just as many bales, but may choose another of the best groupings. So
  // a pool that's small enough is searched whole.
  if bales.size <= small_pool { return best_lots(bales, limits) }

  found = best_lots(non_strays.map(at => bales[at]), limits)
  in_pool = found.map(members => members.map(member => non_strays[member]))
  proof strays_change_nothing(in_pool, found, non_strays, bales, limits)
  in_pool
}

// The grown lots are kept, unless the pool is small, strays aside, and another grouping places
// more.
pub fn grown_or_best_lots(take bales: List<Bale>, limits: Limits) -> List<List<Size>> {
  proved require is_one_pool(bales, limits)
  claim is_grouping(result, old bales, limits)
  claim every at, bale in old bales {
    is_placed(at, result) or fits_none(bale, result, old bales, limits)
  }

  claim if (old bales).count(bale => not is_stray(bale, old bales, limits)) <= 10 {
    places_most(result, old bales, limits)
  }

  non_strays = all_but_strays(bales, limits, small_pool) else return grown_lots(bales, limits)
  grown = grown_lots(bales, limits)
  if count_placed(grown) == non_strays.size {
    proof placing_all_but_strays_is_best(grown, non_strays, bales, limits)
    return grown
  }

  best = best_lots_of_pool(non_strays, bales, limits)
  if count_placed(best) <= count_placed(grown) { return grown }
  proof best_has_no_room(best, bales, limits)
  best
}
