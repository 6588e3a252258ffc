// The search for lots. It aims for few leftovers, but only in a small pool does it try every
// possible grouping.
part small_pools, proofs/grouping, proofs/small_pools, proofs/strays

import ./blend { Blend }
import ./catalog { Catalog, Plan, bales_in, positions_in }
import ./lots {
  all_within_limits, has_every_result, is_valid_lot, result_of, share_pool, weight_of,
  weighted_sum_of,
}
import ./strays { all_but_strays, omits_only_strays, are_near_on_all_tests, is_stray }
import ./wool { Bale, Limits, Pool }

// The search of one pool. A bale is known by its position in `bales`.
type Search { bales: List<Bale>, limits: Limits, drafts: List<Draft> = [], lot_of: List<Size?> }

// A lot that the search may still change. It's always within the limits.
data Draft { members: List<Size>, blend: Blend }

fn blend_of(members: [Size], bales: [Bale], limits: Limits) -> Blend {
  proved require are_positions_in(members, bales)
  claim is_blend_of(result, members, bales, limits)

  var blend = Blend.new(bales[members[0]], limits)
  for member in members[1..] { blend.add(bales[member]) }

  blend
}

fn Search.draft(self, members: [Size]) -> Draft {
  proved require are_positions_in(members, @bales)
  claim result.members == members and is_blend_of(result.blend, members, @bales, @limits)

  Draft { members, blend: blend_of(members, @bales, @limits) }
}

fn Search.add_lot(edit self, members: [Size]) {
  proved require @is_sound_without(members) and keep_limits(members, @bales, @limits)
  claim @is_sound() and @bales == old @bales and @limits == old @limits

  for done, member in members {
    invariant every at in 0..@bales.size {
      @lot_of[at] == if members[..done].has(at) { some(@drafts.size) } else { (old @lot_of)[at] }
    }

    @lot_of[member] = @drafts.size
  }

  @drafts.push(@draft(members))
}

// The other bales that aren't too far from `seed` to share a lot with it. `blend` is the seed's.
fn Search.neighbors(self, seed: Size, blend: Blend) -> List<Size> {
  claim are_positions_in(result, @bales) and not result.has(seed)

  var found = List<Size>()
  for at, bale in @bales {
    if at != seed and blend.can_reach(bale) { found.push(at) }
  }

  found
}

// Grows a group from `seed`, each time by the free bale that keeps it tightest, and returns the
// largest lot along the way. It carries on through a group that's out of tolerance, as long as
// later bales may pull the average back.
fn Search.largest_lot_from(self, seed: Size) -> List<Size>? {
  proved require @is_sound() and @is_free(seed)
  claim if result is some(lot) {
    keep_limits(lot, @bales, @limits) and every at in lot { @is_free(at) }
  }

  var members: List<Size> = [seed], blend = Blend.new(@bales[seed], @limits), lot_size = 1
  var candidates = @neighbors(seed, blend).filter(at => @lot_of[at] is none)
  while members.size < @limits.max_bales {
    invariant is_blend_of(blend, members, @bales, @limits) and are_positions_in(candidates, @bales)
    invariant every at in candidates { @is_free(at) and not members.has(at) }
    invariant every at in members { @is_free(at) }
    invariant 1 <= lot_size <= members.size <= @limits.max_bales

    // The group may be out of tolerance, but the part of it that will be kept isn't.
    invariant all_within_limits(bales_at(@bales, members[..lot_size]), @limits)

    if members.size + candidates.size < @limits.min_bales { return none }
    best = candidates.find_min_by(at => blend.strain_with(@bales[at])) else break
    chosen = candidates.remove(best)
    members.push(chosen)
    blend.add(@bales[chosen])
    candidates.retain(at => blend.can_reach(@bales[at]))
    if blend.is_within_tolerance() { lot_size = members.size }
    if not blend.could_recover(candidates, @bales) { break }
  }

  if lot_size < @limits.min_bales { return none }
  members.truncate(lot_size)
  members
}

fn Search.make_lots(edit self) {
  proved require @is_sound()
  claim @is_sound() and @bales == old @bales and @limits == old @limits

  for seed in 0..@bales.size {
    if @lot_of[seed] is none and @largest_lot_from(seed) is some(members) { @add_lot(members) }
  }
}

// Adds a free bale to the lot that it suits best. Returns false if no lot can take it.
fn Search.join_lot(edit self, at: Size) -> Bool {
  proved require @is_sound() and @is_free(at)
  claim @is_sound() and @bales == old @bales and @limits == old @limits
  claim result or (identical(self, old self) and @has_no_place_for(at))

  bale = @bales[at]
  var open = List<Size>()
  for index, draft in @drafts {
    invariant every other in open {
      other < index and would_take(@drafts[other].members, at, @bales, @limits)
    }

    invariant open.size > 0
      or every other in 0..index { not would_take(@drafts[other].members, at, @bales, @limits) }

    has_room = draft.members.size < @limits.max_bales
    if has_room and draft.blend.is_within_tolerance_with(bale) { open.push(index) }
  }

  best = open.min_by(index => @drafts[index].blend.strain_with(bale)) else return false
  @drafts[best].members.push(at)
  @drafts[best].blend.add(bale)
  @lot_of[at] = best
  true
}

// What would be left of each lot that has lent bales to a growing group, by the lot's index.
type Remnants = Map<Size, Draft>

// Takes a bale if it's free, or its lot would still be one after losing both it and `taken`.
fn Search.borrow_bale(self, at: Size, taken: [Size], edit remnants: Remnants) -> Bool {
  proved require @is_sound() and @could_lose(taken) and at < @bales.size
  proved require @are_remnants(remnants, taken)
  claim if result {
    @could_lose(taken + [at]) and @are_remnants(remnants, taken + [at])
  }

  claim result or identical(remnants, old remnants)

  // Only the bale's own lot is affected.
  prove every other, draft in @drafts {
    if @lot_of[at] != other {
      left_after(draft.members, taken + [at]) == left_after(draft.members, taken)
    }
  } by {
    filter_same(
      draft.members,
      member => not (taken + [at]).has(member),
      member => not taken.has(member),
    )
  }

  index = @lot_of[at] else return true
  lender = remnants.get(index) else @drafts[index]
  if lender.members.size == @limits.min_bales { return false }

  // A lot that's at the edge of a tolerance may refuse thousands of bales, so that has to be quick.
  if lender.blend.surely_needs(@bales[at]) { return false }
  rest = @draft(lender.members.filter(member => member != at))
  proof left_after_one_more(@drafts[index].members, taken, at)
  proof loses_one_at_most(lender.members, at)
  if not rest.blend.is_within_tolerance() { return false }
  remnants[index] = rest
  true
}

// The most of these bales that could be taken without leaving any lot too small.
fn Search.most_available(self, candidates: [Size]) -> Int {
  var available = 0
  for lot, members in candidates.group_by(at => @lot_of[at]) {
    available += match lot {
      some(index) => min(members.size, @drafts[index].members.size - @limits.min_bales)
      none => members.size
    }
  }

  available
}

// A lot that can't spare a bale sometimes can once it has lent another. Asking again at every step
// places a few more bales in small lots, but takes minutes in groups of well over this size.
const large_group = 30

// Grows a group as `largest_lot_from` does, but also from bales that other lots can spare, and
// stops as soon as it's a lot.
fn Search.borrowed_lot_from(self, seed: Size) -> List<Size>? {
  proved require @is_sound() and @is_free(seed)
  claim if result is some(lot) { keep_limits(lot, @bales, @limits) and @could_lose(lot) }

  var members: List<Size> = [seed], blend = Blend.new(@bales[seed], @limits)
  var candidates = @neighbors(seed, blend)
  if 1 + @most_available(candidates) < @limits.min_bales { return none }

  var remnants = Remnants()
  while members.size < @limits.min_bales or not blend.is_within_tolerance() {
    invariant is_blend_of(blend, members, @bales, @limits) and are_positions_in(candidates, @bales)
    invariant every at in candidates { not members.has(at) }

    // Every lot can spare all that has been taken from it so far.
    invariant members.size <= @limits.max_bales and @could_lose(members)
    invariant @are_remnants(remnants, members)

    if members.size == @limits.max_bales { return none }
    if members.size + candidates.size < @limits.min_bales { return none }
    if not blend.could_recover(candidates, @bales) { return none }
    spec unsorted = candidates
    candidates.sort_by(at => blend.strain_with(@bales[at]))
    proof permutation_distinct(candidates, unsorted, at => at)
    prove are_positions_in(candidates, @bales) and every at in candidates { not members.has(at) }
    best = try candidates.find_where(at => @borrow_bale(at, members, edit remnants))
    chosen = candidates.remove(best)
    if members.size >= large_group { candidates.remove_range(0, best) }  // Those were refused.
    members.push(chosen)
    blend.add(@bales[chosen])
    candidates.retain(at => blend.can_reach(@bales[at]))
  }

  members
}

// Makes a new lot around a free bale. Returns false if it finds none.
fn Search.borrow_lot(edit self, seed: Size) -> Bool {
  proved require @is_sound() and @is_free(seed)
  claim @is_sound() and @bales == old @bales and @limits == old @limits
  claim result or identical(self, old self)

  members = @borrowed_lot_from(seed) else return false
  lenders = Set.of(members.filter_map(member => @lot_of[member]))
  for index in lenders {
    invariant @drafts.size == old @drafts.size
    invariant every draft in @drafts { draft.is_lot(@bales, @limits) }
    invariant every other, draft in @drafts {
      before = (old @drafts)[other].members
      draft.members
        == if lenders.has(other) and not _rest.has(other) {
          left_after(before, members)
        } else {
          before
        }
    }

    @drafts[index] = @draft(@drafts[index].members.filter(member => not members.has(member)))
  }

  @add_lot(members)
  true
}

// Placing one bale can make room for another, so this goes on until a whole round places none. No
// bale is ever freed, so it ends.
fn Search.place_leftovers(edit self) {
  proved require @is_sound()
  claim @is_sound() and @bales == old @bales and @limits == old @limits
  claim every at in 0..@bales.size {
    if @is_free(at) { @has_no_place_for(at) }
  }

  loop {
    var has_placed = false
    for at in 0..@bales.size {
      invariant has_placed or every done in 0..at {
        if @is_free(done) { @has_no_place_for(done) }
      }

      if @lot_of[at] is none and (@join_lot(at) or @borrow_lot(at)) { has_placed = true }
    }

    if not has_placed { return }
  }
}

// Returns the members of each lot, as positions in `bales`.
fn grown_lots(take bales: List<Bale>, limits: Limits) -> List<List<Size>> {
  proved require is_one_pool(bales, limits)
  claim is_grouping(result, old bales, limits)
  claim every at, bale in old bales {
    is_placed(at, result) or fits_none(bale, result, old bales, limits)
  }

  lot_of = List<Size?>.filled(bales.size, none)
  var search = Search { bales, limits, lot_of }
  search.make_lots()
  search.place_leftovers()
  found = search.drafts.map(draft => draft.members)
  prove every at, lot in search.lot_of {
    if lot is some(index) { found[index].has(at) }
  }

  found
}

fn count_placed(groups: [List<Size>]) -> Int {
  claim result == placed_in(groups)

  groups.sum(members => members.size)
}

// The grown lots are kept, unless the pool is small, strays aside, and another grouping places
// more.
fn lots_in_pool(take bales: List<Bale>, limits: Limits) -> List<List<Size>> {
  proved require is_one_pool(bales, limits)
  claim is_grouping(result, old bales, limits)
  claim every at, bale in old bales {
    is_placed(at, result) or fits_none(bale, result, old bales, limits)
  }

  claim if (old bales).count(bale => not is_stray(bale, old bales, limits)) <= 10 {
    places_most(result, old bales, limits)
  }

  usable = all_but_strays(bales, limits, small_pool) else return grown_lots(bales, limits)
  grown = grown_lots(bales, limits)
  if count_placed(grown) == usable.size {
    proof placing_all_but_strays_is_best(grown, usable, bales, limits)
    return grown
  }

  // Strays are left out only if they have to be, since that can change which best grouping is
  // found.
  tried: List<Size> = if bales.size > small_pool {
    usable
  } else {
    List.filled_by(bales.size, at => at)
  }

  found = best_lots(tried.map(at => bales[at]), limits)
  best = found.map(members => members.map(member => tried[member]))
  proof strays_change_nothing(best, found, tried, bales, limits)
  if count_placed(best) <= count_placed(grown) { return grown }
  proof best_has_no_room(best, bales, limits)
  best
}

// Working from the lowest results upward strands fewer bales between lots. Ties go by weight and
// id, so that the order of the file makes no difference.
fn search_order(bale: Bale, limits: Limits) -> (Text, Bool, List<Int>, Int, Text) {
  readings = List.filled_by(limits.tests.size, test => bale.reading(test).units)
  (bale.brand, bale.pool().is_declared, readings, bale.weight.units, bale.id)
}

// Searches the pool that's at these positions, and returns its lots as positions in `bales`.
fn lots_among(pool: [Size], bales: [Bale], limits: Limits) -> List<List<Size>> {
  proved require are_positions_in(pool, bales)
  proved require every at in pool {
    share_pool(bales[at], bales[pool[0]]) and has_every_result(bales[at], limits)
  }

  claim is_grouping(result, bales, limits)
  claim every members in result {
    every at in members { pool.has(at) }
  }

  claim every at in pool {
    is_placed(at, result) or fits_none(bales[at], result, bales, limits)
  }

  found = lots_in_pool(pool.map(at => bales[at]), limits)
  renumbered = found.map(members => members.map(member => pool[member]))
  prove every index, members in found {
    bales_at(bales, renumbered[index]) == bales_at(bales_at(bales, pool), members)
  }

  prove every member, at in pool {
    if is_placed(member, found) { is_placed(at, renumbered) }
  }

  renumbered
}

// The positions of each pool's fully tested bales, in the order in which they're searched.
fn pools_of(bales: [Bale], limits: Limits) -> Map<Pool, List<Size>> {
  claim every key, pool in result {
    are_positions_in(pool, bales) and every at in pool {
      bales[at].pool() == key and has_every_result(bales[at], limits)
    }
  }

  claim every at, bale in bales {
    if has_every_result(bale, limits) { result.get(bale.pool()) is some(pool) and pool.has(at) }
  }

  var tested = List<Size>()
  for at, bale in bales {
    invariant (every other in tested { other < at }) and tested.all_distinct(other => other)
    invariant every other in 0..at { tested.has(other) == has_every_result(bales[other], limits) }

    if bale.is_fully_tested(limits) { tested.push(at) }
  }

  tested.sort_by(at => search_order(bales[at], limits))
  prove are_positions_in(tested, bales)
  prove every at, bale in bales { tested.has(at) == has_every_result(bale, limits) }
  pools = tested.group_by(at => bales[at].pool())
  prove every key, pool in pools { pool == tested.filter(at => bales[at].pool() == key) }
  prove every key, pool in pools { are_positions_in(pool, bales) } by {
    pool_has_no_repeats(tested, bales, key)
  }

  pools
}

fn find_lots(bales: [Bale], limits: Limits) -> List<List<Size>> {
  claim is_grouping(result, bales, limits)
  claim every at, bale in bales {
    is_placed(at, result) or fits_none(bale, result, bales, limits)
  }

  pools = pools_of(bales, limits)
  var found = List<List<Size>>()
  for _, pool in pools {
    invariant is_grouping(found, bales, limits)
    invariant every members in found {
      every at in members { not _rest.has(bales[at].pool()) }
    }

    invariant every at, bale in bales {
      is_placed(at, found) or fits_none(bale, found, bales, limits)
    }

    found.append(lots_among(pool, bales, limits))
  }

  found
}

fn plan_lots(bales: [Bale], limits: Limits) -> Plan {
  claim result.is_valid(bales, limits)
  claim every bale in bales_in(none, result.lot_of, bales) {
    every index in 0..result.lot_count {
      not is_valid_lot(bales_in(index, result.lot_of, bales) + [bale], limits)
    }
  }

  found = find_lots(bales, limits)
  var lot_of = List<Size?>.filled(bales.size, none)
  for index, members in found {
    // No bale is in two lots, so no entry is ever overwritten.
    invariant lot_of.size == bales.size and indexes(lot_of, found[..index])

    spec before = lot_of
    for done, member in members {
      invariant every at in 0..bales.size {
        lot_of[at] == if members[..done].has(at) { some(index) } else { before[at] }
      }

      lot_of[member] = index
    }
  }

  proof plan_is_as_grouped(lot_of, found, bales, limits)
  Plan { lot_count: found.size, lot_of }
}

pub fn build_catalog(bales: [Bale], limits: Limits) -> Catalog {
  claim result.is_finished(limits) and result.numbering.kept.size == 0
  claim result.withdrawn.size == 0
  claim every index in 0..result.lots.size { result.numbering.number_of(index) == index + 1 }
  claim every bale: Bale { result.times_listed(bale) == bales.count_of(bale) }

  Catalog.of(bales, plan_lots(bales, limits), limits)
}
