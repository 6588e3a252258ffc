import random
import ./catalog { build_catalog }
import ./growing { grown_lots }
import ./lots { Lot }
import ./report
import ./samples { Sample, SampleLimits, Slack, bale, bales_from, micron_limits }
import ./search { count_placed, drawn_clip, drawn_limits, most_placeable }
import ./wool { Amount, Reading, Tolerance, Weight }

// Shows each lot's microns, and then the leftovers', as in "18 18.5 | 21 21 / 30".
fn grouped(bales: [Bale], min_bales: Int, max_bales: Int) -> Text {
  limits = micron_limits(min_bales, max_bales)
  lotting = group_bales(bales, limits)

  // These examples are small, but have to work without trying every grouping.
  expect placed_by_growing(bales, limits) == bales.size - lotting.leftovers.size
  "{lotting.lots.map(lot => microns(lot.bales)).join(" | ")} / {microns(lotting.leftovers)}".trim()
}

// How many bales would be placed if every pool were searched as a large one is.
fn placed_by_growing(bales: [Bale], limits: Limits) -> Int {
  pools_of(bales, limits)
    .values()
    .sum(pool => count_placed(grown_lots(pool.map(at => bales[at]), limits)))
}

fn microns(bales: [Bale]) -> Text {
  bales.map(bale => bale.results[0]?.text().without_trailing_zeros() else "?").join(" ")
}

test "bales with close results share a lot" {
  bales = [bale(21), bale(18), bale(30), bale(21.5), bale(none), bale(18.5)]
  expect grouped(bales, 2, 4) == "18 18.5 | 21 21.5 / 30 ?"
  expect grouped([], 2, 4) == "/"
}

test "brands are kept apart, and so are declared and clean bales" {
  bales = [
    bale(18.1, brand: "B"),
    bale(18.2, declared: "twine"),
    bale(18.3),
    bale(18.4, brand: "B"),
    bale(18.5, declared: "dark fibers"),
    bale(18.6),
  ]
  expect grouped(bales, 1, 6) == "18.3 18.6 | 18.2 18.5 | 18.1 18.4 /"
}

test "a bale that would drag the average away from another is kept out" {
  expect grouped([bale(18), bale(18), bale(19.9, weight: 300)], 2, 4) == "18 18 / 19.9"
}

test "a lot is found even if every smaller one is out of tolerance" {
  expect grouped([bale(18), bale(18), bale(20), bale(20)], 4, 4) == "18 18 20 20 /"
}

test "a full lot gives up bales so that a leftover gets a lot" {
  bales = [bale(18), bale(18.1), bale(18.2), bale(18.3), bale(18.4), bale(18.5)]
  expect grouped(bales, 3, 5) == "18 18.1 18.2 | 18.3 18.4 18.5 /"
}

test "a lot keeps a bale that its average depends on" {
  // Without 19.5, the first lot's average would be too far from 19.4.
  bales = [bale(18, weight: 300), bale(19.4), bale(19.5), bale(21.5)]
  expect grouped(bales, 2, 3) == "18 19.4 19.5 / 21.5"
}

test "alike bales are left over only when no split of them fits the limits" {
  count = each(0..=20)
  min_bales = each(1..=6)
  max_bales = min_bales + each(0..=2)
  lotting = group_bales(List.filled(count, bale(18)), micron_limits(min_bales, max_bales))
  expect lotting.leftovers.size == max(0, count - count / min_bales * max_bales)
  expect placed_by_growing(List.filled(count, bale(18)), micron_limits(min_bales, max_bales))
    == count - lotting.leftovers.size
}

test "a minimum that's out of reach is given up on quickly" {
  bales = List.filled(1000, bale(18))
  expect group_bales(bales, micron_limits(1001, 1001)).leftovers.size == 1000
  expect group_bales(bales, micron_limits(600, 700)).leftovers.size == 300
}

test "no leftover could have joined a lot in its pool" (
  samples: List<Sample>,
  sample_limits: SampleLimits,
) {
  limits = sample_limits.limits()
  lotting = group_bales(bales_from(samples), limits)
  for leftover in lotting.leftovers {
    for lot in lotting.lots.filter(lot => lot.bales[0].pool() == leftover.pool()) {
      expect Lot.of(lot.bales + [leftover], limits) is none
    }
  }
}

// The proofs leave the search's overflow checks to run time, so this tries the whole range.
test "any numbers and any limits give a catalog" (
  rows: List<(Reading?, Weight)>,
  tolerance: Tolerance,
  min_bales: Slack,
  has_no_maximum: Bool,
) {
  bales = rows.map(((micron, weight)) => bale(micron, weight))
  max_bales = if has_no_maximum { Int.max_value() } else { 4 }
  limits = micron_limits(1 + min_bales, max_bales, tolerance)
  text = report.catalog_text(build_catalog(bales, limits), limits)
  expect text.starts_with("{bales.size.with_noun("bale")}: ")
}

test "the search doesn't overflow on the largest numbers" {
  bales = List.filled_by(
    200,
    at => bale(if at % 2 == 0 { 1_000_000 } else { -1_000_000 }, weight: 1_000_000),
  )
  expect group_bales(bales, micron_limits(200, 200, tolerance: 1_000_000)).lots.size == 1
  expect group_bales(bales, micron_limits(Int.max_value(), Int.max_value())).lots.is_empty()
}

test "growing lots places nearly as many bales as the best possible grouping" {
  var rng = random.new(1), placed = 0, possible = 0
  for _ in 0..200 {
    clip = List.filled_by(
      10,
      _ => bale(
        Amount.units(18_000 + 100 * rng.below(40)),
        weight: Amount.units(1000 * (120 + rng.below(85))),
      ),
    )
    min_bales = 2 + rng.below(3)
    limits = micron_limits(min_bales, min_bales + rng.below(4), tolerance: 0.6)
    placed += placed_by_growing(clip, limits)
    possible += most_placeable(clip, limits)
  }

  expect possible * 98 <= placed * 100 and placed <= possible
}

test "of ten or fewer tested bales of one kind, as many are placed as any grouping could" (
  seed: u32,
) {
  var rng = random.new(seed)
  limits = drawn_limits(edit rng)
  clips = [
    drawn_clip(edit rng, 10),
    drawn_clip(edit rng, 1 + rng.below(10), declared: "twine"),
    drawn_clip(edit rng, 1 + rng.below(10), brand: "B"),
  ]
  var sale = clips.flat_map(clip => clip) + [bale(none, id: "untested")]
  rng.shuffle(edit sale)
  lotting = group_bales(sale, limits)
  for clip in clips {
    expect clip.count(member => not lotting.leftovers.has(member)) == most_placeable(clip, limits)
  }

  expect make_plan(sale.reversed(), limits).lot_of == make_plan(sale, limits).lot_of.reversed()
}

// `Lotting.of` panics at a lot that breaks the limits.
test "every plan is valid, and keeps clean bales out of declared lots" (
  samples: List<Sample>,
  sample_limits: SampleLimits,
) {
  for lot in group_bales(bales_from(samples), sample_limits.limits()).lots {
    expect lot.declarations.is_empty() or lot.bales.all(bale => not bale.declarations.is_empty())
  }
}

test "the order of the bales doesn't change the lots" (
  samples: List<Sample>,
  sample_limits: SampleLimits,
) {
  bales = bales_from(samples)
  limits = sample_limits.limits()
  expect make_plan(bales.reversed(), limits).lot_of == make_plan(bales, limits).lot_of.reversed()
}
