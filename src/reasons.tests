import random
import ./catalog { build_catalog }
import ./reruns { rebuild_catalog }
import ./samples {
  Sample, SampleLimits, bale, bales_from, drawn_rerun, micron_and_strength_limits, micron_limits,
}
import ./wool { Amount }

fn reasons_for(bales: [Bale], limits: Limits) -> List<Reason> {
  explain(build_catalog(bales, limits), limits)
}

test "only tested bales of the same brand and kind are counted" {
  bales = [bale(18), bale(none), bale(18, brand: "B"), bale(18, declared: "twine")]
  expect reasons_for(bales, micron_limits(2, 4))
    == [:too_few_bales(1), :untested([0]), :too_few_bales(1), :too_few_bales(1)]
}

test "a bale far from the rest names the test" {
  expect reasons_for([bale(18), bale(18), bale(20.001)], micron_limits(2, 4))
    == [:too_few_near(0, 1)]
}

test "a bale may be near some on each test, and near none on all of them" {
  limits = micron_and_strength_limits(2, 4, strength: 1)
  bales = [
    Bale { ..bale(0), results: [18, 30] },
    Bale { ..bale(0), results: [18, 40] },
    Bale { ..bale(0), results: [25, 30] },
  ]
  expect reasons_for(bales, limits)
    == [:too_few_near_on_all_tests(1), :too_few_near(1, 1), :too_few_near(0, 1)]
}

test "the nearest lot may be full" {
  bales = [bale(10), bale(10), bale(18), bale(18), bale(18)]
  expect reasons_for(bales, micron_limits(2, 2, tolerance: each(0, 1))) == [:nearest_lot_is_full(2)]
}

test "the reason names the bale that would be out of tolerance" {
  pair = [bale(18, id: "1"), bale(18, id: "2")]
  expect reasons_for(pair + [bale(19.9, id: "light")], micron_limits(2, 4))
    == [:upsets_nearest_lot(1, 0, "light")]
  expect reasons_for(pair + [bale(19.9, weight: 300, id: "heavy")], micron_limits(2, 4))
    == [:upsets_nearest_lot(1, 0, "1")]
}

test "a tolerance of 0 doesn't make every lot equally far" {
  limits = micron_and_strength_limits(2, 4, micron: 0, strength: 1)
  bales = List.filled(2, Bale { ..bale(0), results: [10, 40] })
    + List.filled(2, Bale { ..bale(0), results: [19.9, 11] })
    + [Bale { ..bale(0), results: [20, 10] }, Bale { ..bale(0, weight: 101), results: [20, 12] }]
  expect reasons_for(bales, limits)
    == [:upsets_nearest_lot(2, 0, "1"), :upsets_nearest_lot(2, 0, "1")]
}

// How far a bale is from a lot, in whole numbers: its largest gap on a test with no tolerance, and
// then on the others, where 6000 is one tolerance. The sample tolerances all divide that.
fn exact_distance(leftover: Bale, lot: Lot, limits: Limits) -> (Int, Int) {
  var exact = 0, scaled = 0
  for test, lab_test in limits.tests {
    gap = (leftover.reading(test).units - lot.averages[test].units).abs()
    tolerance = lab_test.tolerance.units
    if tolerance == 0 {
      exact = max(exact, gap)
    } else {
      scaled = max(scaled, gap * (6000 / tolerance))
    }
  }

  (exact, scaled)
}

fn lot_numbered(number: Int, catalog: Catalog) -> Lot {
  [entry] = catalog.entries.filter(other => other.number == number)
    else panic("just one lot should have the number {number}")
  entry.lot
}

test "the lot that a reason names is the nearest in its pool" {
  limits = SampleLimits {
    extra_min: 1,
    extra_max: each(0, 2),
    micron: each(0..=3),
    strength: each(0..=3),
  }.limits()

  var rng = random.new(1), named = 0
  for _ in 0..20 {
    bales = List.filled_by(31, _ => Bale {
      ..bale(0, weight: Amount.units(1000 * (100 + rng.below(3)))),
      results: [Amount.units(500 * rng.below(5)), Amount.units(1000 * rng.below(9))],
    })

    catalog = build_catalog(bales, limits)
    for at, reason in explain(catalog, limits) {
      if reason is :nearest_lot_is_full(number) | :upsets_nearest_lot(number, _, _) {
        leftover = catalog.leftovers[at]
        nearest = exact_distance(leftover, lot_numbered(number, catalog), limits)
        expect catalog.entries.all(entry => nearest <= exact_distance(leftover, entry.lot, limits))
        named += 1
      }
    }
  }

  expect named > 0 or limits.max_bales > 2
}

test "near bales may have no average that suits them all" {
  expect reasons_for([bale(18), bale(20, weight: 101)], micron_limits(2, 4))
    == [:no_lot_found, :no_lot_found]
}

// Whether `group` is a lot, or can become one with some of `others`. This tries every subset.
fn can_complete(group: [Bale], others: [Bale], limits: Limits) -> Bool {
  if Lot.of(group, limits) is not none { return true }
  if group.size >= limits.max_bales { return false }
  for at, other in others {
    if can_complete(group + [other], others[at + 1..], limits) { return true }
  }

  false
}

fn expect_true_reasons(catalog: Catalog, bales: [Bale], limits: Limits) {
  for at, reason in explain(catalog, limits) {
    leftover = catalog.leftovers[at]
    others = bales.filter(other => other != leftover and other.pool() == leftover.pool())
    match reason {
      :untested(tests) => expect tests == [1] and leftover.results[1] is none
      :too_few_bales(count) | :too_few_near(_, count) | :too_few_near_on_all_tests(count) => {
        expect count < limits.min_bales and not can_complete([leftover], others, limits)
      }
      :nearest_lot_is_full(number) => {
        joined = lot_numbered(number, catalog).bales + [leftover]
        expect joined.size == limits.max_bales + 1
        expect Lot.of(joined, Limits { ..limits, max_bales: joined.size }) is not none
      }
      :nearest_lot_is_published(number) => {
        lot = lot_numbered(number, catalog)
        expect lot.bales.all(member => member.published_lot == number)
        expect Lot.of(lot.bales + [leftover], limits) is not none
      }
      :upsets_nearest_lot(number, test, outlier_id) => {
        joined = lot_numbered(number, catalog).bales + [leftover]
        outlier = joined.first_where(member => member.id == outlier_id) else panic("no such bale")
        pull = joined.sum(member => {
          member.weight.units * (member.reading(test).units - outlier.reading(test).units)
        })

        expect pull.abs()
          > joined.sum(member => member.weight.units) * limits.tests[test].tolerance.units
      }
      :no_lot_found =>
        expect catalog.entries.all(entry => entry.lot.bales[0].pool() != leftover.pool())
    }
  }
}

test "every reason is true" (samples: List<Sample>, sample_limits: SampleLimits) {
  bales = bales_from(samples.first_items(12))
  limits = sample_limits.limits()
  expect_true_reasons(build_catalog(bales, limits), bales, limits)
}

test "every reason is true in a rerun" (seed: u32, sample_limits: SampleLimits) {
  var rng = random.new(seed)
  limits = sample_limits.limits()
  bales = drawn_rerun(edit rng, limits).first_items(12)
  expect_true_reasons(rebuild_catalog(bales, limits), bales, limits)

  // The new lots come first, in a block that no published lot is in.
  moved = bales.map(member => Bale {
    ..member,
    published_lot: member.published_lot.map(number => number + 100),
  })

  expect_true_reasons(rebuild_catalog(moved, limits, 1), moved, limits)
}

fn rerun_reasons(bales: [Bale], max_bales: Int) -> List<Reason> {
  limits = micron_limits(2, max_bales)
  explain(rebuild_catalog(bales, limits), limits)
}

test "a kept lot is only called published if it suits the bale and has room" {
  lot = List.filled(2, bale(18, lot: 7))
  expect rerun_reasons(lot + [bale(18)], 3) == [:nearest_lot_is_published(7)]
  expect rerun_reasons(lot + [bale(18)], 2) == [:nearest_lot_is_full(7)]
  expect rerun_reasons(lot + [bale(19.9, id: "late")], 3) == [:upsets_nearest_lot(7, 0, "late")]
}

test "of equally near lots, the one with the lowest number is named" {
  (first, second) = each((9, 2), (2, 9))
  bales =
    List.filled(2, bale(18, lot: first)) + List.filled(2, bale(19, lot: second)) + [bale(18.5)]
  expect rerun_reasons(bales, 3) == [:nearest_lot_is_published(2)]

  // Here the tie is between a kept lot and a new one.
  expect rerun_reasons(List.filled(2, bale(18, lot: 9)) + List.filled(3, bale(18)), 2)
    == [:nearest_lot_is_full(9)]

  // A new lot with a lower number is named before a kept one.
  limits = micron_limits(2, 2)
  catalog = rebuild_catalog(List.filled(2, bale(18, lot: 9)) + List.filled(3, bale(18)), limits, 3)
  expect explain(catalog, limits) == [:nearest_lot_is_full(3)]
}
