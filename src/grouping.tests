import ./catalog { Catalog }
import ./samples { Sample, SampleLimits, bale, bales_from, micron_limits }

fn catalog_of(bales: [Bale], limits: Limits) -> Catalog {
  Catalog.of(bales, plan_lots(bales, limits), limits)
}

// Shows each lot's microns, and then the leftovers', as in "18 18.5 | 21 21 / 30".
fn grouped(bales: [Bale], min_bales: Int, max_bales: Int) -> Text {
  catalog = catalog_of(bales, micron_limits(min_bales, max_bales))
  "{catalog.lots.map(lot => microns(lot.bales)).join(" | ")} / {microns(catalog.leftovers)}".trim()
}

fn microns(bales: [Bale]) -> Text {
  bales.map(bale => bale.results[0]?.text().without_trailing_zeros() else "?").join(" ")
}

test "bales with close results share a lot" {
  bales = [bale(21), bale(18), bale(30), bale(21.5), bale(none), bale(18.5)]
  expect grouped(bales, 2, 4) == "18 18.5 | 21 21.5 / 30 ?"
  expect grouped([], 2, 4) == "/"
}

test "brands are kept apart, and so are declared and clean bales" {
  bales = [
    bale(18.1, brand: "B"),
    bale(18.2, declared: "twine"),
    bale(18.3),
    bale(18.4, brand: "B"),
    bale(18.5, declared: "dark fibers"),
    bale(18.6),
  ]
  expect grouped(bales, 1, 6) == "18.3 18.6 | 18.2 18.5 | 18.1 18.4 /"
}

test "a bale that would drag the average away from another is kept out" {
  expect grouped([bale(18), bale(18), bale(19.9, weight: 300)], 2, 4) == "18 18 / 19.9"
}

test "a lot is found even if every smaller one is out of tolerance" {
  expect grouped([bale(18), bale(18), bale(20), bale(20)], 4, 4) == "18 18 20 20 /"
}

// `Catalog.of` panics at a lot that breaks the limits.
test "every plan is valid, and keeps clean bales out of declared lots" (
  samples: List<Sample>,
  sample_limits: SampleLimits,
) {
  for lot in catalog_of(bales_from(samples), sample_limits.limits()).lots {
    expect lot.declarations.is_empty() or lot.bales.all(bale => not bale.declarations.is_empty())
  }
}

test "the order of the bales doesn't change the lots" (
  samples: List<Sample>,
  sample_limits: SampleLimits,
) {
  bales = bales_from(samples)
  limits = sample_limits.limits()
  expect plan_lots(bales.reversed(), limits).lot_of == plan_lots(bales, limits).lot_of.reversed()
}
