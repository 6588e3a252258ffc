// The terms and lemmas for the proof that growing and borrowing keep every lot within the limits.
part of growing

spec fn would_take(members: [Size], at: Int, bales: [Bale], limits: Limits) -> Bool {
  are_positions_in(members, bales)
    and 0 <= at < bales.size
    and members.size < limits.max_bales
    and all_within_limits(bales_at(bales, members) + [bales[at]], limits)
}

spec fn Draft.is_lot(self, bales: [Bale], limits: Limits) -> Bool {
  keep_limits(@members, bales, limits) and is_blend_of(@blend, @members, bales, limits)
}

// Every draft is a lot, and `lot_of` says which one holds each bale. The bales in `taken` are on
// their way to a new lot, so no draft holds them, whatever `lot_of` says.
spec fn Search.is_sound_without(self, taken: [Size]) -> Bool {
  @lot_of.size == @bales.size
    and (every lot in @lot_of {
      if lot is some(index) { index < @drafts.size }
    })
    and (every draft in @drafts { draft.is_lot(@bales, @limits) })
    and every index, draft in @drafts {
      every at in 0..@bales.size {
        draft.members.has(at) == (@lot_of[at] == index and not taken.has(at))
      }
    }
}

spec fn Search.is_sound(self) -> Bool { @is_sound_without([]) }

spec fn Search.is_free(self, at: Int) -> Bool { 0 <= at < @lot_of.size and @lot_of[at] is none }

spec fn Search.has_no_place_for(self, at: Int) -> Bool {
  every draft in @drafts { not would_take(draft.members, at, @bales, @limits) }
}

spec fn left_after(members: [Size], taken: [Size]) -> [Size] {
  members.filter(member => not taken.has(member))
}

proof fn left_after_one_more(members: [Size], taken: [Size], at: Size) {
  claim left_after(members, taken + [at])
    == left_after(members, taken).filter(member => member != at)

  if members.size > 0 { left_after_one_more(members[..members.size - 1], taken, at) }
}

proof fn loses_one_at_most(members: [Size], at: Size) {
  require members.all_distinct(member => member)
  claim members.filter(member => member != at).size == members.size - Int(members.has(at))

  if members.size > 0 { loses_one_at_most(members[..members.size - 1], at) }
}

// Whether every lot would still be one without these bales.
spec fn Search.could_lose(self, taken: [Size]) -> Bool {
  every draft in @drafts {
    keep_limits(left_after(draft.members, taken), @bales, @limits)
  }
}

spec fn Search.are_remnants(self, remnants: Remnants, taken: [Size]) -> Bool {
  every index, draft in @drafts {
    remnant = remnants.get(index) else draft
    remnant.members == left_after(draft.members, taken) and remnant.is_lot(@bales, @limits)
  }
}
