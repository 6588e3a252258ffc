// The lemmas for the proof that the chosen search leaves no room for a leftover, and that leaving a
// pool's strays out of it loses nothing.
part of search

proof fn no_more_than_all(groups: [List<Size>], bales: [Bale], limits: Limits) {
  require is_grouping(groups, bales, limits)
  claim placed_in(groups) <= bales.size

  listed_once(groups, bales, limits)
  pigeonhole_in_range(groups.flat_map(members => members), at => at, 0, bales.size)
}

proof fn listed_once(groups: [List<Size>], bales: [Bale], limits: Limits) {
  require is_grouping(groups, bales, limits)
  claim are_positions_in(groups.flat_map(members => members), bales)
  claim groups.flat_map(members => members).size == placed_in(groups)
  claim every at in groups.flat_map(members => members) { is_placed(at, groups) }

  if groups.size > 0 { listed_once(groups[..groups.size - 1], bales, limits) }
}

// If a leftover fitted one of the lots, adding it would place more.
proof fn best_has_no_room(groups: [List<Size>], bales: [Bale], limits: Limits) {
  require bales.size <= 1 << 48  // That's the most that a list holds.
  require is_grouping(groups, bales, limits), places_most(groups, bales, limits)
  claim every at, bale in bales {
    is_placed(at, groups) or fits_none(bale, groups, bales, limits)
  }

  prove every at, bale in bales {
    every index, members in groups {
      if not is_placed(at, groups) { not is_valid_lot(bales_at(bales, members) + [bale], limits) }
    }
  } by {
    leftover_does_not_fit(at, index, groups, bales, limits)
  }
}

proof fn leftover_does_not_fit(
  at: Size,
  index: Size,
  groups: [List<Size>],
  bales: [Bale],
  limits: Limits,
) {
  require bales.size <= 1 << 48  // That's the most that a list holds.
  require is_grouping(groups, bales, limits), places_most(groups, bales, limits)
  require at < bales.size, index < groups.size, not is_placed(at, groups)
  claim not is_valid_lot(bales_at(bales, groups[index]) + [bales[at]], limits)

  if is_valid_lot(bales_at(bales, groups[index]) + [bales[at]], limits) {
    larger = groups.with_item_at(index, groups[index] + [at])

    // This would be a better grouping than the best.
    prove is_grouping(larger, bales, limits) and placed_in(larger) == placed_in(groups) + 1
    no_more_than_all(larger, bales, limits)
  }
}

proof fn near_bales_are_counted(bale: Bale, near: [Size], bales: [Bale], limits: Limits) {
  require are_positions_in(near, bales)
  require every at in near { are_near_on_all_tests(bale, bales[at], limits) }
  claim near.size <= bales.count(peer => are_near_on_all_tests(bale, peer, limits))
  decreases bales.size

  if bales.size > 0 {
    last = bales.size - 1
    rest = if near.find_where(at => at == last) is some(index) { near.without(index) } else { near }
    near_bales_are_counted(bale, rest, bales[..last], limits)
  }
}

proof fn lot_has_no_stray(members: [Size], at: Size, bales: [Bale], limits: Limits) {
  require are_positions_in(members, bales), is_valid_lot(bales_at(bales, members), limits)
  require members.has(at)
  claim not is_stray(bales[at], bales, limits)

  // The lot's own bales are all near it, and there are at least the minimum of them.
  prove every other in bales_at(bales, members) { are_near_on_all_tests(bales[at], other, limits) }

  near_bales_are_counted(bales[at], members, bales, limits)
}

// Whether `outer` and `inner` are the same groups, as positions in a pool and as indexes of
// `non_strays`.
spec fn are_same_groups(outer: [List<Size>], inner: [List<Size>], non_strays: [Size]) -> Bool {
  outer.size == inner.size and every index, members in inner {
    outer[index].size == members.size and every nth, member in members {
      member < non_strays.size and outer[index][nth] == non_strays[member]
    }
  }
}

proof fn same_groups_are_alike(
  outer: [List<Size>],
  inner: [List<Size>],
  non_strays: [Size],
  bales: [Bale],
  limits: Limits,
) {
  require are_positions_in(non_strays, bales), are_same_groups(outer, inner, non_strays)
  claim placed_in(outer) == placed_in(inner)
  claim if is_grouping(outer, bales, limits) {
    is_grouping(inner, bales_at(bales, non_strays), limits)
  }

  claim if is_grouping(inner, bales_at(bales, non_strays), limits) {
    is_grouping(outer, bales, limits)
  }

  prove every index, members in inner {
    bales_at(bales, outer[index]) == bales_at(bales_at(bales, non_strays), members)
  }
}

spec fn as_indexes_of(non_strays: [Size], groups: [List<Size>]) -> [List<Size>] {
  require non_strays.size <= small_pool

  groups.map(members => members.map(at => non_strays.find(at) else 0))
}

// Any grouping of a pool is also a grouping of those of its bales that aren't strays.
proof fn grouping_has_no_stray(
  groups: [List<Size>],
  non_strays: [Size],
  bales: [Bale],
  limits: Limits,
) {
  require non_strays.size <= small_pool,
    omits_only_strays(non_strays, bales, limits),
    is_grouping(groups, bales, limits)
  claim is_grouping(as_indexes_of(non_strays, groups), bales_at(bales, non_strays), limits)
  claim placed_in(as_indexes_of(non_strays, groups)) == placed_in(groups)

  prove every members in groups {
    every at in members { non_strays.has(at) }
  } by {
    lot_has_no_stray(members, at, bales, limits)
  }

  same_groups_are_alike(groups, as_indexes_of(non_strays, groups), non_strays, bales, limits)
}

proof fn placing_all_but_strays_is_best(
  groups: [List<Size>],
  non_strays: [Size],
  bales: [Bale],
  limits: Limits,
) {
  require non_strays.size <= small_pool,
    omits_only_strays(non_strays, bales, limits),
    placed_in(groups) == non_strays.size
  claim places_most(groups, bales, limits)

  prove every other: [List<Size>] {
    if is_grouping(other, bales, limits) { placed_in(other) <= non_strays.size }
  } by {
    grouping_has_no_stray(other, non_strays, bales, limits)
    no_more_than_all(as_indexes_of(non_strays, other), bales_at(bales, non_strays), limits)
  }
}

// A best grouping of the bales that aren't strays is a best grouping of the whole pool.
proof fn strays_change_nothing(
  outer: [List<Size>],
  inner: [List<Size>],
  non_strays: [Size],
  bales: [Bale],
  limits: Limits,
) {
  require non_strays.size <= small_pool,
    omits_only_strays(non_strays, bales, limits),
    are_same_groups(outer, inner, non_strays)
  require is_grouping(inner, bales_at(bales, non_strays), limits),
    places_most(inner, bales_at(bales, non_strays), limits)
  claim is_grouping(outer, bales, limits) and places_most(outer, bales, limits)

  prove every other: [List<Size>] {
    if is_grouping(other, bales, limits) { placed_in(other) <= placed_in(inner) }
  } by {
    grouping_has_no_stray(other, non_strays, bales, limits)
  }
}
