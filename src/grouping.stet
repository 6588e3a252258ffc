// The search for lots. It aims for few leftovers, but doesn't try every possible grouping.
import ./blend { Blend }
import ./catalog { Plan }
import ./wool { Bale, Limits }

// The search of one pool. A bale is known by its position in `bales`.
type Search { bales: List<Bale>, limits: Limits, drafts: List<Draft> = [], lot_of: List<Size?> }

// A lot that the search may still change. It's always within the limits.
data Draft { members: List<Size>, blend: Blend }

fn Search.draft(self, members: [Size]) -> Draft {
  var blend = Blend.new(@bales[members[0]], @limits)
  for member in members[1..] { blend.add(@bales[member]) }
  Draft { members, blend }
}

fn Search.add_lot(edit self, members: [Size]) {
  for member in members { @lot_of[member] = @drafts.size }
  @drafts.push(@draft(members))
}

// Grows a group from `seed`, each time by the free bale that keeps it tightest, and returns the
// largest lot along the way. It carries on through a group that's out of tolerance, since a later
// bale may pull the average back.
fn Search.largest_lot_from(self, seed: Size) -> List<Size>? {
  var members: List<Size> = [seed], blend = Blend.new(@bales[seed], @limits), lot_size = 1
  var candidates = List<Size>()
  for at, bale in @bales {
    if at != seed and @lot_of[at] is none and blend.can_reach(bale) { candidates.push(at) }
  }

  while members.size < @limits.max_bales {
    best = candidates.find_min_by(at => blend.strain_with(@bales[at])) else break
    chosen = candidates.remove(best)
    members.push(chosen)
    blend.add(@bales[chosen])
    if blend.is_within_tolerance() { lot_size = members.size }
    candidates.retain(at => blend.can_reach(@bales[at]))
  }

  if lot_size < @limits.min_bales { return none }
  members.truncate(lot_size)
  members
}

fn Search.make_lots(edit self) {
  for seed in 0..@bales.size {
    if @lot_of[seed] is none and @largest_lot_from(seed) is some(members) { @add_lot(members) }
  }
}

// Returns the members of each lot, as positions in `bales`.
fn lots_in_pool(take bales: List<Bale>, limits: Limits) -> List<List<Size>> {
  lot_of = List<Size?>.filled(bales.size, none)
  var search = Search { bales, limits, lot_of }
  search.make_lots()
  search.drafts.map(draft => draft.members)
}

// Working from the lowest results upward strands fewer bales between lots. Ties go by weight and
// id, so that the order of the file makes no difference.
fn search_order(bale: Bale, limits: Limits) -> (Text, Bool, List<Int>, Int, Text) {
  readings = List.filled_by(limits.tests.size, test => bale.reading(test).units)
  (bale.brand, bale.pool().is_declared, readings, bale.weight.units, bale.id)
}

pub fn plan_lots(bales: [Bale], limits: Limits) -> Plan {
  var tested = List<Size>()
  for at, bale in bales {
    if bale.is_fully_tested(limits) { tested.push(at) }
  }

  tested.sort_by(at => search_order(bales[at], limits))

  var plan = Plan { lot_count: 0, lot_of: List<Size?>.filled(bales.size, none) }
  for pool in tested.chunks_by(at => bales[at].pool()) {
    for members in lots_in_pool(pool.map(at => bales[at]), limits) {
      for member in members { plan.lot_of[pool[member]] = plan.lot_count }
      plan.lot_count += 1
    }
  }

  plan
}
