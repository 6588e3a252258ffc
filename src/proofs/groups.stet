// The terms and lemmas that the search's proofs share. A group is some of a list's bales, given by
// their positions in it.
import ../lots {
  all_within_limits, has_every_result, is_valid_lot, share_pool, weight_of, weighted_sum_of,
}
import ../wool { Bale, Limits }

pub spec fn bales_at(bales: [Bale], positions: [Size]) -> [Bale] {
  require every at in positions { at < bales.size }

  positions.map(at => bales[at])
}

pub spec fn are_positions_in(positions: [Size], bales: [Bale]) -> Bool {
  (every at in positions { at < bales.size }) and positions.all_distinct(at => at)
}

pub spec fn is_one_pool(bales: [Bale], limits: Limits) -> Bool {
  every bale in bales {
    share_pool(bale, bales[0]) and has_every_result(bale, limits)
  }
}

// Whether these bales are a lot, given that they're fully tested and in one pool.
pub spec fn keep_limits(members: [Size], bales: [Bale], limits: Limits) -> Bool {
  are_positions_in(members, bales)
    and limits.min_bales <= members.size <= limits.max_bales
    and all_within_limits(bales_at(bales, members), limits)
}

// Whether each list of positions is a lot, and no bale is in two of them.
pub spec fn is_grouping(groups: [List<Size>], bales: [Bale], limits: Limits) -> Bool {
  (every members in groups {
    are_positions_in(members, bales) and is_valid_lot(bales_at(bales, members), limits)
  })
    and every index, members in groups {
      every earlier in 0..index {
        every at in members { not groups[earlier].has(at) }
      }
    }
}

pub spec fn is_placed(at: Int, groups: [List<Size>]) -> Bool {
  any members in groups { members.has(at) }
}

pub spec fn fits_none(bale: Bale, groups: [List<Size>], bales: [Bale], limits: Limits) -> Bool {
  every members in groups {
    are_positions_in(members, bales) and not is_valid_lot(bales_at(bales, members) + [bale], limits)
  }
}

pub spec fn placed_in(groups: [List<Size>]) -> Int { groups.sum(members => members.size) }

pub spec fn places_most(groups: [List<Size>], bales: [Bale], limits: Limits) -> Bool {
  every other: [List<Size>] {
    if is_grouping(other, bales, limits) { placed_in(other) <= placed_in(groups) }
  }
}

pub proof fn same_bales(a: [Int], b: [Int], bales: [Bale]) {
  require a.all_distinct(at => at), b.all_distinct(at => at)
  require every at in a { 0 <= at < bales.size and b.has(at) }, every at in b { a.has(at) }
  claim is_permutation(a.map(at => bales[at]), b.map(at => bales[at]))

  prove every at in a + b { a.count_of(at) == b.count_of(at) }

  permutation_map(a, b, at => bales[at])
}

pub proof fn order_is_ignored(a: [Bale], b: [Bale], limits: Limits) {
  require is_permutation(a, b)
  claim if is_valid_lot(a, limits) { is_valid_lot(b, limits) }

  prove weight_of(a) == weight_of(b)
  prove every test in 0..limits.tests.size { weighted_sum_of(a, test) == weighted_sum_of(b, test) }
}
