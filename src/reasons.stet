// Works out why each leftover is in no lot. It looks only at the finished catalog, so a reason
// doesn't depend on the order in which the search tried things.
part proofs/reasons

import ./catalog { Catalog }
import ./lots {
  Lot, all_within_limits, find_outlier, has_every_result, is_valid_lot, is_within, result_of,
  share_pool,
}
import ./numbering { NumberedLot }
import ./strays { are_near, are_near_on_all_tests, is_near, near_count_if_stray }
import ./wool { Bale, Limits, Pool }

// A test is given by its index, and a lot by its number. A count of bales includes the leftover
// itself.
pub type Reason =
  // With these four, no grouping of the pool could have placed the bale.
  | untested(tests: List<Int>)
  | too_few_bales(count: Int)
  | too_few_near(test: Int, count: Int)
  | too_few_near_on_all_tests(count: Int)
  // With these, the search found no place for it.
  | nearest_lot_is_full(lot: Int)
  | nearest_lot_is_published(lot: Int)
  | upsets_nearest_lot(lot: Int, test: Int, outlier_id: Text)
  | no_lot_found

// The bales that share this one's pool and are fully tested, wherever they ended up.
pub spec fn peers_of(bale: Bale, bales: [Bale], limits: Limits) -> [Bale] {
  bales.filter(peer => share_pool(peer, bale) and has_every_result(peer, limits))
}

// What the first four reasons assert about a bale and its peers.
pub spec fn Reason.rules_out_any_lot(self, bale: Bale, peers: [Bale], limits: Limits) -> Bool {
  is_tested = has_every_result(bale, limits)
  match self {
    :untested(tests) => {
      not is_tested and every test: Int {
        tests.has(test) == (0 <= test < limits.tests.size and not bale.has_result(test))
      }
    }
    :too_few_bales(count) => is_tested and count == peers.size and count < limits.min_bales
    :too_few_near(test, count) => {
      is_tested
        and 0 <= test < limits.tests.size
        and count == peers.count(peer => are_near(bale, peer, test, limits))
        and count < limits.min_bales
    }
    :too_few_near_on_all_tests(count) => {
      is_tested
        and count == peers.count(peer => are_near_on_all_tests(bale, peer, limits))
        and count < limits.min_bales
    }
    else => false
  }
}

// A clerk who reads one of those won't try to place the bale by hand. So however the bales are
// grouped, there must be no lot that holds it.
pub proof fn no_grouping_could_place(
  bale: Bale,
  reason: Reason,
  group: [Bale],
  bales: [Bale],
  limits: Limits,
) {
  require reason.rules_out_any_lot(bale, peers_of(bale, bales, limits), limits)
  require group.has(bale), is_drawn_from(group, bales)
  claim not is_valid_lot(group, limits)

  if is_valid_lot(group, limits) {
    peers = peers_of(bale, bales, limits)
    prove every other in group { are_near_on_all_tests(bale, other, limits) }

    count_covers(group, peers, peer => are_near_on_all_tests(bale, peer, limits))
  }
}

pub spec fn is_drawn_from(group: [Bale], bales: [Bale]) -> Bool {
  every bale in group { group.count_of(bale) <= bales.count_of(bale) }
}

// What the next three assert about a bale and the lot that they name.
pub spec fn Reason.rules_out_lot(self, bale: Bale, entry: NumberedLot, limits: Limits) -> Bool {
  lot = entry.lot
  joined = [bale] + lot.bales
  match self {
    :nearest_lot_is_full(named) => {
      named == entry.number
        and lot.bales.size == limits.max_bales
        and all_within_limits(joined, limits)
    }
    :nearest_lot_is_published(named) => {
      named == entry.number
        and entry.is_kept
        and lot.bales.size < limits.max_bales
        and all_within_limits(joined, limits)
    }
    :upsets_nearest_lot(named, test, outlier_id) => {
      named == entry.number and 0 <= test < limits.tests.size and any outlier in joined {
        outlier.id == outlier_id
          and not is_within(outlier, joined, test, limits.tests[test].tolerance.units)
      }
    }
    else => false
  }
}

// Whether the lot that a reason names is the nearest is left to the tests.
pub spec fn Reason.is_true_of(self, bale: Bale, catalog: Catalog, limits: Limits) -> Bool {
  match self {
    :untested(_) | :too_few_bales(_) | :too_few_near(_, _) | :too_few_near_on_all_tests(_) =>
      @rules_out_any_lot(bale, peers_of(bale, catalog.bales(), limits), limits)
    :nearest_lot_is_full(_) | :nearest_lot_is_published(_) | :upsets_nearest_lot(_, _, _) => {
      has_every_result(bale, limits) and any entry in catalog.entries {
        is_pool_of(entry.lot, bale) and @rules_out_lot(bale, entry, limits)
      }
    }
    :no_lot_found => every entry in catalog.entries { not is_pool_of(entry.lot, bale) }
  }
}

pub spec fn is_pool_of(lot: Lot, bale: Bale) -> Bool {
  lot.bales.size > 0 and share_pool(lot.bales[0], bale)
}

// A pool's fully tested bales, whether they're in lots or not, and the indexes of its lots.
data Peers { bales: List<Bale> = [], lots: List<Int> = [] }

fn peers_by_pool(catalog: Catalog, limits: Limits) -> Map<Pool, Peers> {
  proved require catalog.is_finished(limits)
  claim every bale in catalog.leftovers { result.has(bale.pool()) }
  claim are_peers(result, catalog.bales(), catalog.entries, limits)

  var pools = Map<Pool, Peers>()
  for index, entry in catalog.entries {
    invariant are_peers(
      pools,
      catalog.entries[..index].flat_map(done => done.lot.bales),
      catalog.entries[..index],
      limits,
    )

    proof lot_is_in_one_pool(entry.lot, limits)
    edit peers = pools.get_or_insert(entry.lot.bales[0].pool(), Peers {})
    peers.lots.push(index)
    peers.bales.extend(entry.lot.bales)
  }

  for at, bale in catalog.leftovers {
    invariant every done in catalog.leftovers[..at] { pools.has(done.pool()) }
    invariant are_peers(
      pools,
      catalog.entries.flat_map(entry => entry.lot.bales) + catalog.leftovers[..at],
      catalog.entries,
      limits,
    )

    edit peers = pools.get_or_insert(bale.pool(), Peers {})
    if bale.is_fully_tested(limits) { peers.bales.push(bale) }
  }

  pools
}

fn why_no_lot_is_possible(bale: Bale, peers: [Bale], limits: Limits) -> Reason? {
  proved require every peer in peers { has_every_result(peer, limits) }
  claim never panics
  claim if result is some(reason) {
    reason.rules_out_any_lot(bale, peers, limits)
  } else {
    has_every_result(bale, limits)
  }

  missing = bale.missing_tests(limits)
  if not missing.is_empty() { return :untested(missing) }
  if peers.size < limits.min_bales { return :too_few_bales(peers.size) }

  // If one test is enough to make it a stray, that test is named.
  for test in 0..limits.tests.size {
    count = peers.count(peer => is_near(bale, peer, test, limits))
    if count < limits.min_bales { return :too_few_near(test, count) }
  }

  :too_few_near_on_all_tests(try near_count_if_stray(bale, peers, limits))
}

// How many tolerances the bale is from the lot's average, on the test where it's furthest. A gap on
// a test with no tolerance is beyond any number of those, so it comes first, in thousandths.
fn distance(bale: Bale, lot: Lot, limits: Limits) -> (Int, F64) {
  proved require lot.meets(limits) and has_every_result(bale, limits)
  claim never panics

  var exact_gap = 0, furthest = 0.0
  for test, lab_test in limits.tests {
    prove (result_of(lot.bales[0], test) - lot.averages[test].units).abs()
      <= lab_test.tolerance.units
    gap = (bale.reading(test).units - lot.averages[test].units).abs()
    if lab_test.tolerance == 0 {
      exact_gap = max(exact_gap, gap)
    } else {
      furthest = max(furthest, F64(gap) / F64(lab_test.tolerance.units))
    }
  }

  (exact_gap, furthest)
}

// Tolerance comes before size, so that a lot is only called full if more room would have helped.
fn why_not_in_lot(bale: Bale, entry: NumberedLot, limits: Limits) -> Reason {
  proved require entry.lot.meets(limits) and is_pool_of(entry.lot, bale)
  proved require has_every_result(bale, limits)
  proved require entry.is_kept or not is_valid_lot(entry.lot.bales + [bale], limits)
  claim never panics
  claim result.rules_out_lot(bale, entry, limits)

  joined = [bale] + entry.lot.bales
  for test, lab_test in limits.tests {
    if find_outlier(joined, test, lab_test.tolerance) is some(at) {
      return :upsets_nearest_lot(entry.number, test, joined[at].id)
    }
  }

  if entry.lot.bales.size == limits.max_bales { return :nearest_lot_is_full(entry.number) }
  if not entry.is_kept { panic("the search left out a bale that fits a lot") }
  :nearest_lot_is_published(entry.number)
}

fn reason_for(bale: Bale, peers: Peers, catalog: Catalog, limits: Limits) -> Reason {
  proved require catalog.is_finished(limits) and catalog.leftovers.has(bale)
  proved require peers.are_of(bale.pool(), catalog.bales(), catalog.entries, limits)
  claim never panics
  claim result.is_true_of(bale, catalog, limits)

  if why_no_lot_is_possible(bale, peers.bales, limits) is some(reason) { return reason }

  // Of equally near lots this takes the first, which has the lowest number.
  nearest = peers.lots.min_by(index => distance(bale, catalog.entries[index].lot, limits))
    else return :no_lot_found
  why_not_in_lot(bale, catalog.entries[nearest], limits)
}

// Returns a reason for each leftover, in the same order.
pub fn explain(catalog: Catalog, limits: Limits) -> List<Reason> {
  proved require catalog.is_finished(limits)
  claim never panics
  claim result.size == catalog.leftovers.size
  claim every at, reason in result { reason.is_true_of(catalog.leftovers[at], catalog, limits) }

  pools = peers_by_pool(catalog, limits)
  var found = List<Reason>()
  for bale in catalog.leftovers {
    peers = pools.get(bale.pool()) else panic("every leftover's pool was added")
    found.push(reason_for(bale, peers, catalog, limits))
  }

  found
}
