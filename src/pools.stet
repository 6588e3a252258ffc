// Splits a sale into its pools, which are searched one at a time.
import ./lots { has_every_result }
import ./proofs/groups { are_positions_in }
import ./wool { Bale, Limits, Pool }

// Working from the lowest results upward strands fewer bales between lots. Ties go by weight and
// id, so that the order of the file makes no difference.
fn search_order(bale: Bale, limits: Limits) -> (Text, Bool, List<Int>, Int, Text) {
  readings = List.filled_by(limits.tests.size, test => bale.reading(test).units)
  (bale.brand, bale.pool().is_declared, readings, bale.weight.units, bale.id)
}

proof fn pool_has_no_repeats(positions: [Size], bales: [Bale], pool: Pool) {
  require are_positions_in(positions, bales)
  claim are_positions_in(positions.filter(at => bales[at].pool() == pool), bales)
}

// The positions of each pool's fully tested bales, in the order in which they're searched.
pub fn pools_of(bales: [Bale], limits: Limits) -> Map<Pool, List<Size>> {
  claim every key, pool in result {
    are_positions_in(pool, bales) and every at in pool {
      bales[at].pool() == key and has_every_result(bales[at], limits)
    }
  }

  claim every at, bale in bales {
    if has_every_result(bale, limits) { result.get(bale.pool()) is some(pool) and pool.has(at) }
  }

  var tested = List<Size>()
  for at, bale in bales {
    invariant (every other in tested { other < at }) and tested.all_distinct(other => other)
    invariant every other in 0..at { tested.has(other) == has_every_result(bales[other], limits) }

    if bale.is_fully_tested(limits) { tested.push(at) }
  }

  tested.sort_by(at => search_order(bales[at], limits))
  prove are_positions_in(tested, bales)
  prove every at, bale in bales { tested.has(at) == has_every_result(bale, limits) }
  pools = tested.group_by(at => bales[at].pool())
  prove every key, pool in pools { pool == tested.filter(at => bales[at].pool() == key) }
  prove every key, pool in pools { are_positions_in(pool, bales) } by {
    pool_has_no_repeats(tested, bales, key)
  }

  pools
}
