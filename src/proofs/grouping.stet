// The terms and lemmas for the proof that the search is right.
part of grouping

spec fn bales_at(bales: [Bale], positions: [Size]) -> [Bale] {
  require every at in positions { at < bales.size }

  positions.map(at => bales[at])
}

spec fn are_positions_in(positions: [Size], bales: [Bale]) -> Bool {
  (every at in positions { at < bales.size }) and positions.all_distinct(at => at)
}

spec fn is_one_pool(bales: [Bale], limits: Limits) -> Bool {
  every bale in bales {
    share_pool(bale, bales[0]) and has_every_result(bale, limits)
  }
}

// Whether these bales are a lot, given that they're fully tested and in one pool.
spec fn keep_limits(members: [Size], bales: [Bale], limits: Limits) -> Bool {
  are_positions_in(members, bales)
    and limits.min_bales <= members.size <= limits.max_bales
    and all_within_limits(bales_at(bales, members), limits)
}

spec fn would_take(members: [Size], at: Int, bales: [Bale], limits: Limits) -> Bool {
  are_positions_in(members, bales)
    and 0 <= at < bales.size
    and members.size < limits.max_bales
    and all_within_limits(bales_at(bales, members) + [bales[at]], limits)
}

spec fn is_blend_of(blend: Blend, members: [Size], bales: [Bale], limits: Limits) -> Bool {
  are_positions_in(members, bales)
    and blend.bales == bales_at(bales, members)
    and blend.limits == limits
}

spec fn Draft.is_lot(self, bales: [Bale], limits: Limits) -> Bool {
  keep_limits(@members, bales, limits) and is_blend_of(@blend, @members, bales, limits)
}

// Every draft is a lot, and `lot_of` says which one holds each bale. The bales in `taken` are on
// their way to a new lot, so no draft holds them, whatever `lot_of` says.
spec fn Search.is_sound_without(self, taken: [Size]) -> Bool {
  @lot_of.size == @bales.size
    and (every lot in @lot_of {
      if lot is some(index) { index < @drafts.size }
    })
    and (every draft in @drafts { draft.is_lot(@bales, @limits) })
    and every index, draft in @drafts {
      every at in 0..@bales.size {
        draft.members.has(at) == (@lot_of[at] == index and not taken.has(at))
      }
    }
}

spec fn Search.is_sound(self) -> Bool { @is_sound_without([]) }

spec fn Search.is_free(self, at: Int) -> Bool { 0 <= at < @lot_of.size and @lot_of[at] is none }

spec fn Search.has_no_place_for(self, at: Int) -> Bool {
  every draft in @drafts { not would_take(draft.members, at, @bales, @limits) }
}

spec fn left_after(members: [Size], taken: [Size]) -> [Size] {
  members.filter(member => not taken.has(member))
}

proof fn left_after_one_more(members: [Size], taken: [Size], at: Size) {
  claim left_after(members, taken + [at])
    == left_after(members, taken).filter(member => member != at)

  if members.size > 0 { left_after_one_more(members[..members.size - 1], taken, at) }
}

proof fn loses_one_at_most(members: [Size], at: Size) {
  require members.all_distinct(member => member)
  claim members.filter(member => member != at).size == members.size - Int(members.has(at))

  if members.size > 0 { loses_one_at_most(members[..members.size - 1], at) }
}

// Whether every lot would still be one without these bales.
spec fn Search.could_lose(self, taken: [Size]) -> Bool {
  every draft in @drafts {
    keep_limits(left_after(draft.members, taken), @bales, @limits)
  }
}

spec fn Search.are_remnants(self, remnants: Remnants, taken: [Size]) -> Bool {
  every index, draft in @drafts {
    (remnants.get(index) else draft).members == left_after(draft.members, taken)
  }
}

// Whether each list of positions is a lot, and no bale is in two of them.
spec fn is_grouping(groups: [List<Size>], bales: [Bale], limits: Limits) -> Bool {
  (every members in groups {
    are_positions_in(members, bales) and is_valid_lot(bales_at(bales, members), limits)
  })
    and every index, members in groups {
      every earlier in 0..index {
        every at in members { not groups[earlier].has(at) }
      }
    }
}

spec fn is_placed(at: Int, groups: [List<Size>]) -> Bool {
  any members in groups { members.has(at) }
}

spec fn fits_none(bale: Bale, groups: [List<Size>], bales: [Bale], limits: Limits) -> Bool {
  every members in groups {
    are_positions_in(members, bales) and not is_valid_lot(bales_at(bales, members) + [bale], limits)
  }
}

proof fn pool_has_no_repeats(positions: [Size], bales: [Bale], pool: Pool) {
  require are_positions_in(positions, bales)
  claim are_positions_in(positions.filter(at => bales[at].pool() == pool), bales)
}

// Whether `lot_of` gives the index of the group that holds each position.
spec fn indexes(lot_of: [Size?], groups: [List<Size>]) -> Bool {
  (every lot in lot_of {
    if lot is some(index) { index < groups.size }
  })
    and every index, members in groups {
      every at, lot in lot_of { members.has(at) == (lot == index) }
    }
}

proof fn same_bales(a: [Int], b: [Int], bales: [Bale]) {
  require a.all_distinct(at => at), b.all_distinct(at => at)
  require every at in a { 0 <= at < bales.size and b.has(at) }, every at in b { a.has(at) }
  claim is_permutation(a.map(at => bales[at]), b.map(at => bales[at]))

  prove every at in a + b { a.count_of(at) == b.count_of(at) }

  permutation_map(a, b, at => bales[at])
}

proof fn order_is_ignored(a: [Bale], b: [Bale], limits: Limits) {
  require is_permutation(a, b)
  claim if is_valid_lot(a, limits) { is_valid_lot(b, limits) }

  prove weight_of(a) == weight_of(b)
  prove every test in 0..limits.tests.size { weighted_sum_of(a, test) == weighted_sum_of(b, test) }
}

// A plan gives each lot its bales in the file's order, and not the search's. That changes nothing.
proof fn plan_is_as_grouped(lot_of: [Size?], groups: [List<Size>], bales: [Bale], limits: Limits) {
  require lot_of.size == bales.size, indexes(lot_of, groups), is_grouping(groups, bales, limits)
  require every at, bale in bales {
    is_placed(at, groups) or fits_none(bale, groups, bales, limits)
  }

  claim every index in 0..groups.size { is_valid_lot(bales_in(index, lot_of, bales), limits) }
  claim every bale in bales_in(none, lot_of, bales) {
    every index in 0..groups.size {
      not is_valid_lot(bales_in(index, lot_of, bales) + [bale], limits)
    }
  }

  prove every index, members in groups {
    is_permutation(bales_in(index, lot_of, bales), bales_at(bales, members))
  } by {
    same_bales(positions_in(index, lot_of), members, bales)
  }

  prove every index, members in groups { is_valid_lot(bales_in(index, lot_of, bales), limits) } by {
    order_is_ignored(bales_at(bales, members), bales_in(index, lot_of, bales), limits)
  }

  prove every bale in bales_in(none, lot_of, bales) {
    every index, members in groups {
      not is_valid_lot(bales_in(index, lot_of, bales) + [bale], limits)
    }
  } by {
    order_is_ignored(
      bales_in(index, lot_of, bales) + [bale],
      bales_at(bales, members) + [bale],
      limits,
    )
  }
}
