// The terms and lemmas for the proof that no grouping of a small pool places more bales.
part of small_pools

// The positions below `end` that are in the subset.
spec fn positions_of(subset: Subset, end: Int) -> [Size] {
  require end <= small_pool
  decreases end
  claim result.all_distinct(at => at)
  claim every at in result { at < end and has_bit32(subset, at) }
  claim every at in 0..end {
    if has_bit32(subset, at) { result.has(at) }
  }

  if end <= 0 { return [] }
  earlier = positions_of(subset, end - 1)
  if has_bit32(subset, end - 1) { earlier + [end - 1] } else { earlier }
}

spec fn subset_of(members: [Size]) -> Subset {
  require every at in members { at < small_pool }
  claim every at in 0..32 { has_bit32(result, at) == members.has(at) }

  last = members.last() else return 0
  proof set_bit_if32(subset_of(members[..members.size - 1]), last, true)
  subset_of(members[..members.size - 1]) | (u32(1) <<% last)
}

spec fn is_part_of(part: Subset, subset: Subset) -> Bool { (part & subset) == part }

proof fn part_splits_subset(part: Subset, subset: Subset) {
  require is_part_of(part, subset)
  claim part <= subset and (subset ^ part) == subset - part
  claim every at in 0..32 {
    has_bit32(subset ^ part, at) == (has_bit32(subset, at) and not has_bit32(part, at))
  }

  claim every at in 0..32 {
    if has_bit32(part, at) { has_bit32(subset, at) }
  }
}

proof fn parts_count_down(part: Subset, subset: Subset) {
  require part != 0, is_part_of(part, subset)
  claim is_part_of((part - 1) & subset, subset)
  claim every other: Subset {
    if is_part_of(other, subset) and other < part { other <= ((part - 1) & subset) }
  }
}

proof fn whole_has_every_bale(whole: Subset, bales: [Bale]) {
  require bales.size <= small_pool, whole == (1 << bales.size) - 1
  claim every at in 0..32 {
    if at < bales.size { has_bit32(whole, at) }
  }
}

// Whether `as_lot` says how many bales each subset would place as one lot.
spec fn rates_subsets(as_lot: [Size], bales: [Bale], limits: Limits) -> Bool {
  as_lot.size <= 1 << small_pool and every subset, placed in as_lot {
    members = positions_of(Subset(subset), small_pool)
    placed == if keep_limits(members, bales, limits) { members.size } else { 0 }
  }
}

// How many bales of `subset` are placed by setting `first` apart, and splitting the rest.
spec fn placed_by(first: Subset, subset: Subset, splits: [Split], as_lot: [Size]) -> Int {
  (as_lot.get(first) else 0) + (splits.get(subset ^ first)?.placed else 0)
}

spec fn Split.is_split_of(self, subset: Subset, splits: [Split], as_lot: [Size]) -> Bool {
  @first != 0
    and is_part_of(@first, subset)
    and (subset ^ @first) < subset
    and @placed == placed_by(@first, subset, splits, as_lot)
}

spec fn are_best_splits(splits: [Split], as_lot: [Size]) -> Bool {
  1 <= splits.size <= 1 << small_pool
    and splits[0].placed == 0
    and (every split in splits { split.placed >= 0 })
    and every subset in 1..splits.size {
      splits[subset].is_split_of(Subset(subset), splits, as_lot) and every first: Subset {
        if first != 0 and is_part_of(first, Subset(subset)) {
          placed_by(first, Subset(subset), splits, as_lot) <= splits[subset].placed
        }
      }
    }
}

// Any grouping sets one lot apart and groups the rest, and that split was tried.
proof fn no_grouping_beats_split(
  groups: [List<Size>],
  subset: Subset,
  splits: [Split],
  as_lot: [Size],
  bales: [Bale],
  limits: Limits,
) {
  require bales.size <= small_pool, subset < splits.size, splits.size == as_lot.size
  require rates_subsets(as_lot, bales, limits), are_best_splits(splits, as_lot)
  require is_grouping(groups, bales, limits)
  require every members in groups {
    every at in members { has_bit32(subset, at) }
  }

  decreases groups.size
  claim placed_in(groups) <= splits[subset].placed

  if groups.last() is some(last) {
    first = subset_of(last)
    part_splits_subset(first, subset)
    prove first != 0
    members = positions_of(first, small_pool)
    same_bales(last, members, bales)
    order_is_ignored(bales_at(bales, last), bales_at(bales, members), limits)
    no_grouping_beats_split(
      groups[..groups.size - 1],
      subset ^ first,
      splits,
      as_lot,
      bales,
      limits,
    )
    prove placed_by(first, subset, splits, as_lot) <= splits[subset].placed
  }
}
