// The search that tries every grouping. Its time triples with each bale, so it's for small pools.
part proofs/small_pools

import ./blend { Blend }
import ./proofs/groups {
  are_positions_in, bales_at, is_grouping, is_one_pool, keep_limits, order_is_ignored, placed_in,
  places_most, same_bales,
}
import ./wool { Bale, Limits }

pub const small_pool = 10

// Some of a small pool's bales, with one bit for each position.
type Subset = u32

fn members_of(subset: Subset) -> List<Size> {
  claim result == positions_of(subset, small_pool)

  var members = List<Size>()
  for at in 0..small_pool {
    if ((subset >> at) & 1) == 1 { members.push(at) }
  }

  members
}

// How many bales these would place as one lot: all of them, or none if they aren't a lot.
fn placed_as_lot(members: [Size], bales: [Bale], limits: Limits) -> Size {
  proved require are_positions_in(members, bales)
  claim result == if keep_limits(members, bales, limits) { members.size } else { 0 }

  if not (limits.min_bales <= members.size <= limits.max_bales) { return 0 }
  if Blend.of(members, bales, limits).is_within_tolerance() { members.size } else { 0 }
}

// The best grouping of a subset. It places `placed` bales, by setting `first` apart as a lot or as
// leftovers, and grouping the rest in their own best way.
data Split { placed: Int, first: Subset }

// Returns the best split of each subset, given how many bales each would place as one lot.
fn best_splits(as_lot: [Size]) -> List<Split> {
  proved require 1 <= as_lot.size <= 1 << small_pool
  claim result.size == as_lot.size and are_best_splits(result, as_lot)

  var splits: List<Split> = [Split { placed: 0, first: 0 }]
  for index in 1..as_lot.size {
    invariant splits.size == index and are_best_splits(splits, as_lot)

    subset = Subset(index)
    var best = Split { placed: as_lot[subset], first: subset }, first = subset
    while first != 0 {
      invariant is_part_of(first, subset) and best.is_split_of(subset, splits, as_lot)
      invariant every tried: Subset {
        if tried > first and is_part_of(tried, subset) {
          placed_by(tried, subset, splits, as_lot) <= best.placed
        }
      }

      proof parts_count_down(first, subset)
      placed = as_lot[first] + splits[subset ^ first].placed
      if placed > best.placed { best = Split { placed, first } }
      first = (first - 1) & subset  // This counts down through the parts of `subset`.
    }

    splits.push(best)
  }

  splits
}

// Returns lots that place as many of these bales as any could.
pub fn best_lots(bales: [Bale], limits: Limits) -> List<List<Size>> {
  proved require bales.size <= small_pool and is_one_pool(bales, limits)
  claim is_grouping(result, bales, limits) and places_most(result, bales, limits)

  var as_lot = List<Size>()
  for subset in 0..1 << bales.size {
    invariant as_lot.size == subset and rates_subsets(as_lot, bales, limits)

    as_lot.push(placed_as_lot(members_of(Subset(subset)), bales, limits))
  }

  splits = best_splits(as_lot)
  whole = Subset(as_lot.size - 1)
  var found = List<List<Size>>(), rest = whole
  while rest != 0 {
    invariant rest <= whole and is_grouping(found, bales, limits)
    invariant placed_in(found) + splits[rest].placed == splits[whole].placed
    invariant every members in found {
      every at in members { not has_bit32(rest, at) }
    }

    first = splits[rest].first
    proof part_splits_subset(first, rest)
    if as_lot[first] > 0 { found.push(members_of(first)) }
    rest ^= first
  }

  prove every other: [List<Size>] {
    if is_grouping(other, bales, limits) { placed_in(other) <= splits[whole].placed }
  } by {
    whole_has_every_bale(whole, bales)
    no_grouping_beats_split(other, whole, splits, as_lot, bales, limits)
  }

  found
}
