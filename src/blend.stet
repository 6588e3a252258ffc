// Running totals for a group of bales, so that the search can try one more without rereading the
// rest. They only guide the search. `Lot.of` judges each finished lot from its own bales.
import ./wool { Bale, Limits }

// One test's totals, in thousandths.
data Spread { tolerance: Int, lowest: Int, highest: Int, weighted_sum: i128 }

fn Spread.including(self, bale: Bale, test: Int) -> Spread {
  reading = bale.reading(test).units
  Spread {
    tolerance: @tolerance,
    lowest: min(@lowest, reading),
    highest: max(@highest, reading),
    weighted_sum: @weighted_sum + reading * bale.weight.units,
  }
}

// How far the furthest bale is from the average, times the total weight.
fn Spread.deviation(self, weight: i128) -> i128 {
  max(@weighted_sum - weight * @lowest, weight * @highest - @weighted_sum)
}

fn Spread.is_within_tolerance(self, weight: i128) -> Bool {
  @deviation(weight) <= weight * @tolerance
}

pub type Blend { weight: i128, spreads: List<Spread> }

pub fn Blend.new(first: Bale, limits: Limits) -> Blend {
  var spreads = List<Spread>()
  for test, lab_test in limits.tests {
    reading = first.reading(test).units
    spreads.push(Spread {
      tolerance: lab_test.tolerance.units,
      lowest: reading,
      highest: reading,
      weighted_sum: reading * first.weight.units,
    })
  }

  Blend { weight: first.weight.units, spreads }
}

pub fn Blend.add(edit self, bale: Bale) {
  @weight += bale.weight.units
  for test, edit spread in @spreads { spread = spread.including(bale, test) }
}

pub fn Blend.is_within_tolerance(self) -> Bool {
  @spreads.all(spread => spread.is_within_tolerance(@weight))
}

pub fn Blend.is_within_tolerance_with(self, bale: Bale) -> Bool {
  for test, spread in @spreads {
    if not spread.including(bale, test).is_within_tolerance(@weight + bale.weight.units) {
      return false
    }
  }

  true
}

// Two results that are more than twice the tolerance apart can't both be near any average. So if
// this is false, it stays false whatever else is added.
pub fn Blend.can_reach(self, bale: Bale) -> Bool {
  for test, spread in @spreads {
    wider = spread.including(bale, test)
    if wider.highest - wider.lowest > 2 * wider.tolerance { return false }
  }

  true
}

// The largest share of a tolerance that any bale would use if this one were added. It's only for
// ranking, so a float will do. A test with no tolerance is left to `can_reach`.
pub fn Blend.strain_with(self, bale: Bale) -> F64 {
  weight = @weight + bale.weight.units
  var strain = 0.0
  for test, spread in @spreads {
    if spread.tolerance == 0 { continue }
    deviation = spread.including(bale, test).deviation(weight)
    strain = max(strain, F64(deviation) / F64(weight * spread.tolerance))
  }

  strain
}
