// The terms and lemmas for the proof that the reasons are true.
part of reasons

spec fn is_in_pool(bale: Bale, pool: Pool) -> Bool {
  bale.brand == pool.brand and (bale.declarations.size > 0) == pool.is_declared
}

spec fn tested_in(pool: Pool, bales: [Bale], limits: Limits) -> [Bale] {
  bales.filter(bale => is_in_pool(bale, pool) and has_every_result(bale, limits))
}

spec fn holds_pool(lot: Lot, pool: Pool) -> Bool {
  lot.bales.size > 0 and is_in_pool(lot.bales[0], pool)
}

spec fn Peers.are_of(self, pool: Pool, bales: [Bale], sold: [NumberedLot], limits: Limits) -> Bool {
  @bales == tested_in(pool, bales, limits)
    and (every index in @lots { 0 <= index < sold.size and holds_pool(sold[index].lot, pool) })
    and every index, entry in sold {
      if holds_pool(entry.lot, pool) { @lots.has(index) }
    }
}

spec fn are_peers(
  pools: Map<Pool, Peers>,
  bales: [Bale],
  sold: [NumberedLot],
  limits: Limits,
) -> Bool {
  every pool: Pool {
    (pools.get(pool) else Peers {}).are_of(pool, bales, sold, limits)
  }
}

proof fn lot_is_in_one_pool(lot: Lot, limits: Limits) {
  require lot.meets(limits)
  claim every pool: Pool {
    tested_in(pool, lot.bales, limits) == if holds_pool(lot, pool) { lot.bales } else { [] }
  }
}

proof fn count_covers(group: [Bale], bales: [Bale], passes: fn(Bale) -> Bool) {
  require is_drawn_from(group, bales), every bale in group { passes(bale) }
  claim group.size <= bales.count(passes)
  decreases group.size

  if group.last() is some(last) and bales.find(last) is some(at) {
    count_covers(group[..group.size - 1], bales.without(at), passes)
  }
}
