// The terms and lemmas for the proof that the search is right.
part of grouping

spec fn bales_at(bales: [Bale], positions: [Size]) -> [Bale] {
  require every at in positions { at < bales.size }

  positions.map(at => bales[at])
}

spec fn are_positions_in(positions: [Size], bales: [Bale]) -> Bool {
  (every at in positions { at < bales.size }) and positions.all_distinct(at => at)
}

// Whether these bales are a lot, given that they're fully tested and in one pool.
spec fn keep_limits(members: [Size], bales: [Bale], limits: Limits) -> Bool {
  are_positions_in(members, bales)
    and limits.min_bales <= members.size <= limits.max_bales
    and all_within_limits(bales_at(bales, members), limits)
}

spec fn would_take(members: [Size], at: Int, bales: [Bale], limits: Limits) -> Bool {
  are_positions_in(members, bales)
    and 0 <= at < bales.size
    and members.size < limits.max_bales
    and all_within_limits(bales_at(bales, members) + [bales[at]], limits)
}

spec fn is_blend_of(blend: Blend, members: [Size], bales: [Bale], limits: Limits) -> Bool {
  are_positions_in(members, bales)
    and blend.bales == bales_at(bales, members)
    and blend.limits == limits
}

spec fn Draft.is_lot(self, bales: [Bale], limits: Limits) -> Bool {
  keep_limits(@members, bales, limits) and is_blend_of(@blend, @members, bales, limits)
}

// Every draft is a lot, and `lot_of` says which one holds each bale. The bales in `taken` are on
// their way to a new lot, so no draft holds them, whatever `lot_of` says.
spec fn Search.is_sound_without(self, taken: [Size]) -> Bool {
  @lot_of.size == @bales.size
    and (every lot in @lot_of {
      if lot is some(index) { index < @drafts.size }
    })
    and (every draft in @drafts { draft.is_lot(@bales, @limits) })
    and every index, draft in @drafts {
      every at in 0..@bales.size {
        draft.members.has(at) == (@lot_of[at] == index and not taken.has(at))
      }
    }
}

spec fn Search.is_sound(self) -> Bool { @is_sound_without([]) }

spec fn Search.is_free(self, at: Int) -> Bool { 0 <= at < @lot_of.size and @lot_of[at] is none }

spec fn Search.has_no_place_for(self, at: Int) -> Bool {
  every draft in @drafts { not would_take(draft.members, at, @bales, @limits) }
}

spec fn left_after(members: [Size], taken: [Size]) -> [Size] {
  members.filter(member => not taken.has(member))
}

// Whether every lot would still be one without these bales.
spec fn Search.could_lose(self, taken: [Size]) -> Bool {
  every draft in @drafts {
    keep_limits(left_after(draft.members, taken), @bales, @limits)
  }
}

// Whether each list of positions is a lot, and no bale is in two of them.
spec fn is_grouping(groups: [List<Size>], bales: [Bale], limits: Limits) -> Bool {
  (every members in groups {
    are_positions_in(members, bales) and is_valid_lot(bales_at(bales, members), limits)
  })
    and every index, members in groups {
      every earlier in 0..index {
        every at in members { not groups[earlier].has(at) }
      }
    }
}

spec fn is_placed(at: Int, groups: [List<Size>]) -> Bool {
  any members in groups { members.has(at) }
}

spec fn fits_none(bale: Bale, groups: [List<Size>], bales: [Bale], limits: Limits) -> Bool {
  every members in groups {
    are_positions_in(members, bales) and not is_valid_lot(bales_at(bales, members) + [bale], limits)
  }
}

proof fn pool_has_no_repeats(positions: [Size], bales: [Bale], pool: Pool) {
  require are_positions_in(positions, bales)
  claim are_positions_in(positions.filter(at => bales[at].pool() == pool), bales)
}
