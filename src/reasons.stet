// Works out why each leftover is in no lot. It looks only at the finished catalog, so a reason
// doesn't depend on the order in which the search tried things.
import ./catalog { Catalog }
import ./lots { Lot, find_outlier }
import ./wool { Bale, Limits, Pool }

// Tests and lots are given by their indexes. A count of bales includes the leftover itself.
pub type Reason =
  // With these four, no grouping of the pool could have placed the bale.
  | untested(tests: List<Int>)
  | too_few_bales(count: Int)
  | too_few_near(test: Int, count: Int)
  | too_few_near_on_all_tests(count: Int)
  // With these, the search found no place for it.
  | nearest_lot_is_full(lot: Int)
  | upsets_nearest_lot(lot: Int, test: Int, outlier_id: Text)
  | no_lot_found

// A pool's fully tested bales, whether they're in lots or not, and the indexes of its lots.
data Peers { bales: List<Bale> = [], lots: List<Int> = [] }

fn peers_by_pool(catalog: Catalog, limits: Limits) -> Map<Pool, Peers> {
  var pools = Map<Pool, Peers>()
  for index, lot in catalog.lots {
    edit peers = pools.get_or_insert(lot.bales[0].pool(), Peers {})
    peers.lots.push(index)
    peers.bales.extend(lot.bales)
  }

  for bale in catalog.leftovers {
    edit peers = pools.get_or_insert(bale.pool(), Peers {})
    if bale.is_fully_tested(limits) { peers.bales.push(bale) }
  }

  pools
}

// Two bales in one lot are both within tolerance of its average, so within twice that of each
// other.
fn is_near(a: Bale, b: Bale, test: Int, limits: Limits) -> Bool {
  (a.reading(test).units - b.reading(test).units).abs() <= 2 * limits.tests[test].tolerance.units
}

fn why_no_lot_is_possible(bale: Bale, peers: [Bale], limits: Limits) -> Reason? {
  tests = List.filled_by(limits.tests.size, test => test)
  missing = tests.filter(test => not bale.has_result(test))
  if not missing.is_empty() { return :untested(missing) }
  if peers.size < limits.min_bales { return :too_few_bales(peers.size) }

  for test in tests {
    count = peers.count(peer => is_near(bale, peer, test, limits))
    if count < limits.min_bales { return :too_few_near(test, count) }
  }

  count = peers.count(peer => tests.all(test => is_near(bale, peer, test, limits)))
  if count < limits.min_bales { :too_few_near_on_all_tests(count) } else { none }
}

// How many tolerances the bale is from the lot's average, on the test where it's furthest.
fn distance(bale: Bale, lot: Lot, limits: Limits) -> F64 {
  var furthest = 0.0
  for test, lab_test in limits.tests {
    gap = (bale.reading(test).units - lot.averages[test].units).abs()
    if gap > 0 {
      furthest = max(furthest, F64(gap) / F64(lab_test.tolerance.units))
    }
  }

  furthest
}

// Tolerance comes before size, so that a lot is only called full if more room would have helped.
fn why_not_in_lot(bale: Bale, lot: Lot, index: Int, limits: Limits) -> Reason {
  joined = [bale] + lot.bales
  for test, lab_test in limits.tests {
    if find_outlier(joined, test, lab_test.tolerance) is some(at) {
      return :upsets_nearest_lot(index, test, joined[at].id)
    }
  }

  if lot.bales.size < limits.max_bales { panic("the search left out a bale that fits a lot") }
  :nearest_lot_is_full(index)
}

// Returns a reason for each leftover, in the same order.
pub fn explain(catalog: Catalog, limits: Limits) -> List<Reason> {
  claim result.size == catalog.leftovers.size

  pools = peers_by_pool(catalog, limits)
  catalog.leftovers.map(bale => {
    peers = pools.get(bale.pool()) else panic("every leftover's pool was added")
    if why_no_lot_is_possible(bale, peers.bales, limits) is some(reason) { return reason }
    nearest = peers.lots.min_by(index => distance(bale, catalog.lots[index], limits))
      else return :no_lot_found
    why_not_in_lot(bale, catalog.lots[nearest], nearest, limits)
  })
}
