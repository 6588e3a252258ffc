import ./lots { Lot }
import ./samples { bale, micron_limits }

fn entry_of(number: Int, bales: [Bale], is_kept: Bool = false) -> NumberedLot {
  lot = Lot.of(bales, micron_limits(1, 4)) else panic("expected a lot")
  NumberedLot { number, is_kept, lot }
}

test "a bale's lot number is found by both its brand and its id" {
  bales = [bale(18, id: "2"), bale(18, brand: "B"), bale(18), bale(18, brand: "C")]
  (low, high, is_kept) = each((1, 2, false), (4, 10, true))
  catalog = Catalog {
    entries: [entry_of(low, [bales[1]], is_kept), entry_of(high, [bales[0], bales[2]])],
    leftovers: [bales[3]],
  }

  expect catalog.lot_numbers(bales) == [some(high), some(low), some(high), none]
}
