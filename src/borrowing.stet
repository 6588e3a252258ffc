// Makes a new lot around a leftover, from other leftovers and from bales that lots can spare.
part of growing

// What would be left of each lot that has lent bales to a growing group, by the lot's index.
type Remnants = Map<Size, Draft>

// What would be left of this lot if it lent the bale at `at`, or none if that wouldn't be a lot.
fn Draft.without(self, at: Size, bales: [Bale], limits: Limits) -> Draft? {
  proved require @is_lot(bales, limits) and at < bales.size
  claim if result is some(rest) {
    rest.members == @members.filter(member => member != at) and rest.is_lot(bales, limits)
  }

  if @members.size == limits.min_bales { return none }

  // A lot that's at the edge of a tolerance may refuse thousands of bales, so that has to be quick.
  if @blend.surely_needs(bales[at]) { return none }
  members = @members.filter(member => member != at)
  proof loses_one_at_most(@members, at)
  blend = Blend.of(members, bales, limits)
  if blend.is_within_tolerance() { Draft { members, blend } } else { none }
}

// Borrows the first candidate that's free, or that its lot can spare as well as those in `taken`.
// It records what's left of that lot in `remnants`, and returns the candidate's index.
fn Search.borrow_first(self, candidates: [Size], taken: [Size], edit remnants: Remnants) -> Size? {
  proved require @is_sound() and are_positions_in(candidates, @bales)
  proved require @could_lose(taken) and @are_remnants(remnants, taken)
  claim if result is some(nth) {
    nth < candidates.size
      and @could_lose(taken + [candidates[nth]])
      and @are_remnants(remnants, taken + [candidates[nth]])
  }

  claim result is not none or identical(remnants, old remnants)

  for nth, at in candidates {
    // Only the bale's own lot is affected.
    prove every other, draft in @drafts {
      if @lot_of[at] != other {
        left_after(draft.members, taken + [at]) == left_after(draft.members, taken)
      }
    } by {
      filter_same(
        draft.members,
        member => not (taken + [at]).has(member),
        member => not taken.has(member),
      )
    }

    index = @lot_of[at] else return nth
    lender = remnants.get(index) else @drafts[index]
    if lender.without(at, @bales, @limits) is some(rest) {
      proof left_after_one_more(@drafts[index].members, taken, at)
      remnants[index] = rest
      return nth
    }
  }

  none
}

// The most of these bales that could be taken without leaving any lot too small.
fn Search.most_available(self, candidates: [Size]) -> Int {
  var available = 0
  for lot, members in candidates.group_by(at => @lot_of[at]) {
    available += match lot {
      some(index) => min(members.size, @drafts[index].members.size - @limits.min_bales)
      none => members.size
    }
  }

  available
}

// A lot that can't spare a bale sometimes can once it has lent another. Asking again at every step
// places a few more bales in small lots, but takes minutes in groups of well over this size.
const large_group = 30

// Grows a group as `largest_lot_from` does, but also from bales that other lots can spare, and
// stops as soon as it's a lot.
fn Search.borrowed_lot_from(self, seed: Size) -> List<Size>? {
  proved require @is_sound() and @is_free(seed)
  claim if result is some(lot) { keep_limits(lot, @bales, @limits) and @could_lose(lot) }

  var members: List<Size> = [seed], blend = Blend.new(@bales[seed], @limits)
  var candidates = @neighbors(seed, blend)
  if 1 + @most_available(candidates) < @limits.min_bales { return none }

  var remnants = Remnants()
  while members.size < @limits.min_bales or not blend.is_within_tolerance() {
    invariant is_blend_of(blend, members, @bales, @limits) and are_positions_in(candidates, @bales)
    invariant every at in candidates { not members.has(at) }

    // Every lot can spare all that has been taken from it so far.
    invariant members.size <= @limits.max_bales and @could_lose(members)

    // What's left of each lender is on record, so that it needn't be worked out again.
    invariant @are_remnants(remnants, members)

    if members.size == @limits.max_bales { return none }
    if members.size + candidates.size < @limits.min_bales { return none }
    if not blend.could_recover(candidates, @bales) { return none }
    spec unsorted = candidates
    candidates.sort_by(at => blend.strain_with(@bales[at]))
    proof permutation_distinct(candidates, unsorted, at => at)
    prove are_positions_in(candidates, @bales) and every at in candidates { not members.has(at) }
    best = try @borrow_first(candidates, members, edit remnants)
    chosen = candidates.remove(best)
    if members.size >= large_group { candidates.remove_range(0, best) }  // Those were refused.
    members.push(chosen)
    blend.add(@bales[chosen])
    candidates.retain(at => blend.can_reach(@bales[at]))
  }

  members
}

// Makes a new lot around a free bale. Returns false if it finds none.
fn Search.borrow_lot(edit self, seed: Size) -> Bool {
  proved require @is_sound() and @is_free(seed)
  claim @is_sound() and @bales == old @bales and @limits == old @limits
  claim result or identical(self, old self)

  members = @borrowed_lot_from(seed) else return false
  lenders = Set.of(members.filter_map(member => @lot_of[member]))
  for index in lenders {
    invariant @drafts.size == old @drafts.size
    invariant every draft in @drafts { draft.is_lot(@bales, @limits) }
    invariant every other, draft in @drafts {
      before = (old @drafts)[other].members
      draft.members
        == if lenders.has(other) and not _rest.has(other) {
          left_after(before, members)
        } else {
          before
        }
    }

    @drafts[index] = @draft(@drafts[index].members.filter(member => not members.has(member)))
  }

  @add_lot(members)
  true
}
