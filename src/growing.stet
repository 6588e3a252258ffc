// The search that suits a pool of any size. It grows each lot from one bale, and then finds places
// for the leftovers. It aims to leave few over, but a better grouping may exist.
part borrowing, proofs/growing

import ./blend { Blend, is_blend_of }
import ./lots { all_within_limits }
import ./proofs/groups {
  are_positions_in, bales_at, fits_none, is_grouping, is_one_pool, is_placed, keep_limits,
}
import ./wool { Bale, Limits }

// The search of one pool. A bale is known by its position in `bales`.
type Search { bales: List<Bale>, limits: Limits, drafts: List<Draft> = [], lot_of: List<Size?> }

// A lot that the search may still change. One is only made from bales that keep the limits.
data Draft { members: List<Size>, blend: Blend }

fn Search.draft(self, members: [Size]) -> Draft {
  proved require keep_limits(members, @bales, @limits)
  claim result.members == members and result.is_lot(@bales, @limits)

  Draft { members, blend: Blend.of(members, @bales, @limits) }
}

fn Search.add_lot(edit self, members: [Size]) {
  proved require @is_sound_without(members) and keep_limits(members, @bales, @limits)
  claim @is_sound() and @bales == old @bales and @limits == old @limits

  for done, member in members {
    invariant every at in 0..@bales.size {
      @lot_of[at] == if members[..done].has(at) { some(@drafts.size) } else { (old @lot_of)[at] }
    }

    @lot_of[member] = @drafts.size
  }

  @drafts.push(@draft(members))
}

// The other bales that aren't too far from `seed` to share a lot with it. `blend` is the seed's.
fn Search.neighbors(self, seed: Size, blend: Blend) -> List<Size> {
  claim are_positions_in(result, @bales) and not result.has(seed)

  var found = List<Size>()
  for at, bale in @bales {
    if at != seed and blend.can_reach(bale) { found.push(at) }
  }

  found
}

// Grows a group from `seed`, each time by the free bale that keeps it tightest, and returns the
// largest lot along the way. It carries on through a group that's out of tolerance, as long as
// later bales may pull the average back.
fn Search.largest_lot_from(self, seed: Size) -> List<Size>? {
  proved require @is_sound() and @is_free(seed)
  claim if result is some(lot) {
    keep_limits(lot, @bales, @limits) and every at in lot { @is_free(at) }
  }

  var members: List<Size> = [seed], blend = Blend.new(@bales[seed], @limits), lot_size = 1
  var candidates = @neighbors(seed, blend).filter(at => @lot_of[at] is none)
  while members.size < @limits.max_bales {
    invariant is_blend_of(blend, members, @bales, @limits) and are_positions_in(candidates, @bales)
    invariant every at in candidates { @is_free(at) and not members.has(at) }
    invariant every at in members { @is_free(at) }
    invariant 1 <= lot_size <= members.size <= @limits.max_bales

    // The group may be out of tolerance, but the part of it that will be kept isn't.
    invariant all_within_limits(bales_at(@bales, members[..lot_size]), @limits)

    if members.size + candidates.size < @limits.min_bales { return none }
    best = candidates.find_min_by(at => blend.strain_with(@bales[at])) else break
    chosen = candidates.remove(best)
    members.push(chosen)
    blend.add(@bales[chosen])
    candidates.retain(at => blend.can_reach(@bales[at]))
    if blend.is_within_tolerance() { lot_size = members.size }
    if not blend.could_recover(candidates, @bales) { break }
  }

  if lot_size < @limits.min_bales { return none }
  members.truncate(lot_size)
  members
}

fn Search.make_lots(edit self) {
  proved require @is_sound()
  claim @is_sound() and @bales == old @bales and @limits == old @limits

  for seed in 0..@bales.size {
    if @lot_of[seed] is none and @largest_lot_from(seed) is some(members) { @add_lot(members) }
  }
}

// Adds a free bale to the lot that it suits best. Returns false if no lot can take it.
fn Search.join_lot(edit self, at: Size) -> Bool {
  proved require @is_sound() and @is_free(at)
  claim @is_sound() and @bales == old @bales and @limits == old @limits
  claim result or (identical(self, old self) and @has_no_place_for(at))

  bale = @bales[at]
  var open = List<Size>()
  for index, draft in @drafts {
    invariant every other in open {
      other < index and would_take(@drafts[other].members, at, @bales, @limits)
    }

    invariant open.size > 0
      or every other in 0..index { not would_take(@drafts[other].members, at, @bales, @limits) }

    has_room = draft.members.size < @limits.max_bales
    if has_room and draft.blend.is_within_tolerance_with(bale) { open.push(index) }
  }

  best = open.min_by(index => @drafts[index].blend.strain_with(bale)) else return false
  @drafts[best].members.push(at)
  @drafts[best].blend.add(bale)
  @lot_of[at] = best
  true
}

// Placing one bale can make room for another, so this goes on until a whole round places none. No
// bale is ever freed, so it ends.
fn Search.place_leftovers(edit self) {
  proved require @is_sound()
  claim @is_sound() and @bales == old @bales and @limits == old @limits
  claim every at in 0..@bales.size {
    if @is_free(at) { @has_no_place_for(at) }
  }

  loop {
    var has_placed = false
    for at in 0..@bales.size {
      invariant has_placed or every done in 0..at {
        if @is_free(done) { @has_no_place_for(done) }
      }

      if @lot_of[at] is none and (@join_lot(at) or @borrow_lot(at)) { has_placed = true }
    }

    if not has_placed { return }
  }
}

// Returns the members of each lot, as positions in `bales`.
pub fn grown_lots(take bales: List<Bale>, limits: Limits) -> List<List<Size>> {
  proved require is_one_pool(bales, limits)
  claim is_grouping(result, old bales, limits)
  claim every at, bale in old bales {
    is_placed(at, result) or fits_none(bale, result, old bales, limits)
  }

  lot_of = List<Size?>.filled(bales.size, none)
  var search = Search { bales, limits, lot_of }
  search.make_lots()
  search.place_leftovers()
  found = search.drafts.map(draft => draft.members)
  prove every at, lot in search.lot_of {
    if lot is some(index) { found[index].has(at) }
  }

  found
}
