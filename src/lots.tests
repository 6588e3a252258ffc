import ./samples { bale, micron_and_strength_limits, micron_limits }

fn is_lot(bales: [Bale]) -> Bool { Lot.of(bales, micron_limits(2, 4)) is not none }

fn lot_of(bales: [Bale]) -> Lot {
  Lot.of(bales, micron_limits(2, 4)) else panic("expected a lot")
}

test "results are averaged by weight" {
  lot = lot_of([bale(18, weight: 300), bale(19, weight: 100)])
  expect lot.averages[0] == 18.25 and lot.weight() == 400
}

test "an average is rounded to the nearest thousandth" {
  expect lot_of([bale(18), bale(19), bale(19)]).averages[0] == 18.667
  expect lot_of([bale(-1), bale(-2), bale(-2)]).averages[0] == -1.667
  expect lot_of([bale(0), bale(0.001)]).averages[0] == 0.001
}

test "a bale may be at the tolerance, but not past it by any amount" {
  expect is_lot([bale(18), bale(20)])
  expect not is_lot([bale(18), bale(20.001)])

  // This average rounds to 19.000, but is a hair below it.
  expect not is_lot([bale(18, weight: 100.001), bale(20)])
}

test "a good average doesn't hide a bad bale" {
  expect not is_lot([bale(17), bale(19), bale(19), bale(21)])
  expect not is_lot([bale(18), bale(18), bale(18), bale(19.5)])
}

test "every test counts" {
  limits = micron_and_strength_limits(2, 4, strength: 5)
  sound = Bale { ..bale(18), results: [18, 40] }
  expect Lot.of([sound, Bale { ..sound, results: [18, 30] }], limits) is not none
  expect Lot.of([sound, Bale { ..sound, results: [18, 29] }], limits) is none
}

test "a lot has one brand, every result and a size within the limits" {
  expect not is_lot([bale(18), bale(18, brand: "B")])
  expect not is_lot([bale(0), bale(none)])

  size = each(0..=5)
  expect is_lot(List.filled(size, bale(18))) == (2 <= size <= 4)
}

test "a clean bale and a declared one aren't a lot" {
  expect not is_lot([bale(18), bale(18, declared: "twine")])
  expect not is_lot([bale(18, declared: "twine"), bale(18, declared: "twine"), bale(18)])
}

test "a lot carries each declaration once" {
  lot = lot_of([
    bale(18, declared: "dark fibers"),
    bale(18, declared: "twine"),
    bale(18, declared: "twine;dark fibers"),
  ])
  expect lot.declarations == ["dark fibers", "twine"]
}

test "the largest numbers don't overflow" {
  heaviest = bale(each(1_000_000, -1_000_000), weight: 1_000_000)
  lot = Lot.of(List.filled(1000, heaviest), micron_limits(1, 1000, tolerance: 1_000_000))
  expect lot?.averages == some([heaviest.reading(0)])
}
