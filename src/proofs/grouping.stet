// The terms and lemmas for the proof that a plan has just the lots that were found.
part of grouping

// Whether `lot_of` gives the index of the group that holds each position.
spec fn indexes(lot_of: [Size?], groups: [List<Size>]) -> Bool {
  (every lot in lot_of {
    if lot is some(index) { index < groups.size }
  })
    and every index, members in groups {
      every at, lot in lot_of { members.has(at) == (lot == index) }
    }
}

// A plan gives each lot its bales in the file's order, and not the search's. That changes nothing.
proof fn plan_is_as_grouped(lot_of: [Size?], groups: [List<Size>], bales: [Bale], limits: Limits) {
  require lot_of.size == bales.size, indexes(lot_of, groups), is_grouping(groups, bales, limits)
  require every at, bale in bales {
    is_placed(at, groups) or fits_none(bale, groups, bales, limits)
  }

  claim every index in 0..groups.size { is_valid_lot(bales_in(index, lot_of, bales), limits) }
  claim every bale in bales_in(none, lot_of, bales) {
    every index in 0..groups.size {
      not is_valid_lot(bales_in(index, lot_of, bales) + [bale], limits)
    }
  }

  prove every index, members in groups {
    is_permutation(bales_in(index, lot_of, bales), bales_at(bales, members))
  } by {
    same_bales(positions_in(index, lot_of), members, bales)
  }

  prove every index, members in groups { is_valid_lot(bales_in(index, lot_of, bales), limits) } by {
    order_is_ignored(bales_at(bales, members), bales_in(index, lot_of, bales), limits)
  }

  prove every bale in bales_in(none, lot_of, bales) {
    every index, members in groups {
      not is_valid_lot(bales_in(index, lot_of, bales) + [bale], limits)
    }
  } by {
    order_is_ignored(
      bales_in(index, lot_of, bales) + [bale],
      bales_at(bales, members) + [bale],
      limits,
    )
  }
}
