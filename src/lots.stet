// What makes a group of bales a lot. `Lot.of` is the only way to make one.
import ./wool { Amount, Bale, Limits, Reading, Tolerance }

pub type Lot {
  pub readonly brand: Text,
  pub readonly bales: List<Bale>,
  pub readonly averages: List<Amount>,  // One for each test, by weight, to the nearest thousandth.
  pub readonly declarations: List<Text>,
}
  claim every bale in @bales { bale.brand == @brand }
  claim every bale in @bales {
    every declared in bale.declarations { @declarations.has(declared) }
  }
  // It declares nothing else, and nothing twice.
  claim every declared in @declarations {
    any bale in @bales { bale.declarations.has(declared) }
  }
  claim @declarations.all_distinct(declared => declared)
  // A clean bale is never sold under another's declaration.
  claim every bale in @bales { bale.declarations.is_empty() == @declarations.is_empty() }

// The specification works in thousandths, with exact arithmetic.
pub spec fn result_of(bale: Bale, test: Int) -> Int {
  if bale.results.get(test) is some(some(reading)) { reading.units } else { 0 }
}

pub spec fn weight_of(bales: [Bale]) -> Int { bales.sum(bale => bale.weight.units) }

pub spec fn weighted_sum_of(bales: [Bale], test: Int) -> Int {
  bales.sum(bale => bale.weight.units * result_of(bale, test))
}

// A list holds at most 2^48 items, so with these bounds no total overflows an i128.
proof fn totals_are_bounded(bales: [Bale], test: Int) {
  claim bales.size <= weight_of(bales) <= 1_000_000_000 * bales.size
  claim weighted_sum_of(bales, test).abs() <= 1_000_000_000 * weight_of(bales)
}

// This is |result - average| <= tolerance, multiplied through by the total weight.
pub spec fn is_within(bale: Bale, bales: [Bale], test: Int, tolerance: Int) -> Bool {
  (result_of(bale, test) - tolerance) * weight_of(bales)
    <= weighted_sum_of(bales, test)
    <= (result_of(bale, test) + tolerance) * weight_of(bales)
}

pub spec fn all_within(bales: [Bale], test: Int, tolerance: Int) -> Bool {
  every bale in bales { is_within(bale, bales, test, tolerance) }
}

pub spec fn all_within_limits(bales: [Bale], limits: Limits) -> Bool {
  every test in 0..limits.tests.size { all_within(bales, test, limits.tests[test].tolerance.units) }
}

// Whether two bales have the same brand, and are both declared or both clean.
pub spec fn share_pool(a: Bale, b: Bale) -> Bool {
  a.brand == b.brand and (a.declarations.size == 0) == (b.declarations.size == 0)
}

pub spec fn has_every_result(bale: Bale, limits: Limits) -> Bool {
  every test in 0..limits.tests.size { bale.has_result(test) }
}

pub spec fn is_valid_lot(bales: [Bale], limits: Limits) -> Bool {
  limits.min_bales <= bales.size <= limits.max_bales
    and (every bale in bales {
      share_pool(bale, bales[0]) and has_every_result(bale, limits)
    })
    and all_within_limits(bales, limits)
}

// An exact average by weight, in thousandths, kept as a fraction.
data Average { weighted_sum: i128, weight: i128 }

fn Average.of(bales: [Bale], test: Int) -> Average {
  proved require every bale in bales { bale.has_result(test) }
  claim never panics
  claim result.weight == weight_of(bales) and result.weighted_sum == weighted_sum_of(bales, test)

  var weighted_sum: i128 = 0, weight: i128 = 0
  for bale in bales {
    weight += bale.weight.units
    weighted_sum += bale.weight.units * bale.reading(test).units
  }

  Average { weighted_sum, weight }
}

fn Average.is_within_tolerance_of(self, reading: Reading, tolerance: Tolerance) -> Bool {
  (reading.units - tolerance.units) * @weight
    <= @weighted_sum
    <= (reading.units + tolerance.units) * @weight
}

// Rounds to the nearest thousandth, and upward from a half.
fn Average.rounded(self) -> Amount {
  require @weight > 0
  proved require @weight <= 1 << 80 and @weighted_sum.abs() <= 1_000_000_000 * @weight
  claim never panics
  claim (2 * result.units - 1) * @weight <= 2 * @weighted_sum < (2 * result.units + 1) * @weight

  Amount.units(Int((2 * @weighted_sum + @weight).floor_div(2 * @weight)))
}

// Returns the position of a bale that's out of tolerance of the average of all these bales.
pub fn find_outlier(bales: [Bale], test: Int, tolerance: Tolerance) -> Int? {
  proved require every bale in bales { bale.has_result(test) }
  claim never panics
  claim (result is none) == all_within(bales, test, tolerance.units)
  claim if result is some(at) {
    0 <= at < bales.size and not is_within(bales[at], bales, test, tolerance.units)
  }

  proof totals_are_bounded(bales, test)
  average = Average.of(bales, test)
  bales.find_where(bale => not average.is_within_tolerance_of(bale.reading(test), tolerance))
}

// This is |result - average|, multiplied by the total weight.
spec fn gap_of(bale: Bale, bales: [Bale], test: Int) -> Int {
  (result_of(bale, test) * weight_of(bales) - weighted_sum_of(bales, test)).abs()
}

pub spec fn is_furthest(bale: Bale, bales: [Bale], test: Int) -> Bool {
  every other in bales { gap_of(other, bales, test) <= gap_of(bale, bales, test) }
}

// Returns the position of the bale that's furthest from the exact average, or the first of several.
pub fn find_furthest(bales: [Bale], test: Int) -> Int {
  proved require bales.size > 0 and every bale in bales { bale.has_result(test) }
  claim never panics
  claim 0 <= result < bales.size and is_furthest(bales[result], bales, test)

  proof totals_are_bounded(bales, test)
  average = Average.of(bales, test)
  bales.find_max_by(
    bale => (bale.reading(test).units * average.weight - average.weighted_sum).abs()
  ) else panic("there's at least one bale")
}

fn declarations_on(bales: [Bale]) -> List<Text> {
  claim every bale in bales {
    every declared in bale.declarations { result.has(declared) }
  }

  claim every declared in result {
    any bale in bales { bale.declarations.has(declared) }
  }

  claim result.all_distinct(declared => declared)

  var declarations = List<Text>()
  for bale in bales {
    for declared in bale.declarations { declarations.push_unique(declared) }
  }

  declarations
}

// The average in the catalog is the true one to the nearest thousandth, and a buyer who checks any
// bale against that rounded figure also finds it within tolerance.
pub spec fn shows_fair_average(bales: [Bale], test: Int, tolerance: Int, shown: Int) -> Bool {
  (2 * shown - 1) * weight_of(bales)
      <= 2 * weighted_sum_of(bales, test)
      < (2 * shown + 1) * weight_of(bales)
    and every bale in bales { -tolerance <= result_of(bale, test) - shown <= tolerance }
}

pub spec fn Lot.meets(self, limits: Limits) -> Bool {
  is_valid_lot(@bales, limits)
    and @averages.size == limits.tests.size
    and every test in 0..limits.tests.size {
      shows_fair_average(@bales, test, limits.tests[test].tolerance.units, @averages[test].units)
    }
}

// Returns none if these bales can't be sold as one lot.
pub fn Lot.of(bales: [Bale], limits: Limits) -> Lot? {
  claim never panics
  claim (result is not none) == is_valid_lot(bales, limits)
  claim if result is some(lot) { lot.bales == bales and lot.meets(limits) }

  if not (limits.min_bales <= bales.size <= limits.max_bales) { return none }
  pool = bales[0].pool()
  if not bales.all(bale => bale.pool() == pool and bale.is_fully_tested(limits)) { return none }

  var averages = List<Amount>()
  for test, lab_test in limits.tests {
    if find_outlier(bales, test, lab_test.tolerance) is not none { return none }
    proof totals_are_bounded(bales, test)
    averages.push(Average.of(bales, test).rounded())
  }

  Lot { brand: pool.brand, bales, averages, declarations: declarations_on(bales) }
}

pub fn Lot.weight(self) -> Amount {
  claim result.units == weight_of(@bales)

  @bales.sum(bale => bale.weight)
}
