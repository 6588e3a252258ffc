// Running totals for a group of bales, so that the search can try one more without rereading the
// rest. They're proved to judge tolerance just as `Lot.of` does from the bales themselves.
import ./lots { all_within, all_within_limits, result_of, weight_of, weighted_sum_of }
import ./proofs/groups { are_positions_in, bales_at }
import ./wool { Bale, Limits }

// One test's totals, in thousandths.
data Spread {
  tolerance: Int,
  lowest: Int,
  highest: Int,
  weighted_sum: i128,
  is_lowest_shared: Bool = false,  // Whether two or more bales have that result.
  is_highest_shared: Bool = false,
}

spec fn Spread.sums_up(self, bales: [Bale], test: Int) -> Bool {
  @weighted_sum == weighted_sum_of(bales, test)
    and (every bale in bales { @lowest <= result_of(bale, test) <= @highest })
    and (any bale in bales { result_of(bale, test) == @lowest })
    and any bale in bales { result_of(bale, test) == @highest }
}

spec fn Spread.is_within(self, weight: Int) -> Bool {
  (@highest - @tolerance) * weight <= @weighted_sum <= (@lowest + @tolerance) * weight
}

// If the lowest and the highest results are within tolerance, so are those between.
proof fn extremes_decide(spread: Spread, bales: [Bale], test: Int) {
  require spread.sums_up(bales, test)
  claim spread.is_within(weight_of(bales)) == all_within(bales, test, spread.tolerance)
}

fn Spread.including(self, bale: Bale, test: Int) -> Spread {
  reading = bale.reading(test).units
  Spread {
    tolerance: @tolerance,
    lowest: min(@lowest, reading),
    highest: max(@highest, reading),
    weighted_sum: @weighted_sum + reading * bale.weight.units,
    is_lowest_shared: if reading > @lowest { @is_lowest_shared } else { reading == @lowest },
    is_highest_shared: if reading < @highest { @is_highest_shared } else { reading == @highest },
  }
}

// How far the furthest bale is from the average, times the total weight.
fn Spread.deviation(self, weight: i128) -> i128 {
  max(@weighted_sum - weight * @lowest, weight * @highest - @weighted_sum)
}

fn Spread.is_within_tolerance(self, weight: i128) -> Bool {
  claim result == @is_within(weight)

  @deviation(weight) <= weight * @tolerance
}

pub type Blend {
  weight: i128,
  spreads: List<Spread>,
  pub readonly bales: ProofOnly<List<Bale>>,
  pub readonly limits: ProofOnly<Limits>,
}
  claim @weight == weight_of(@bales)
  claim @spreads.size == @limits.tests.size and every test, spread in @spreads {
    spread.tolerance == @limits.tests[test].tolerance.units and spread.sums_up(@bales, test)
  }

pub fn Blend.new(first: Bale, limits: Limits) -> Blend {
  claim result.bales == [first] and result.limits == limits

  var spreads = List<Spread>()
  for test, lab_test in limits.tests {
    reading = first.reading(test).units
    spreads.push(Spread {
      tolerance: lab_test.tolerance.units,
      lowest: reading,
      highest: reading,
      weighted_sum: reading * first.weight.units,
    })
  }

  Blend {
    weight: first.weight.units,
    spreads,
    bales: proof_only([first]),
    limits: proof_only(limits),
  }
}

pub fn Blend.add(edit self, bale: Bale) {
  claim @bales == old @bales + [bale] and @limits == old @limits

  @bales = proof_only(@bales + [bale])
  @weight += bale.weight.units
  for test, edit spread in @spreads { spread = spread.including(bale, test) }
}

pub fn Blend.is_within_tolerance(self) -> Bool {
  claim result == all_within_limits(@bales, @limits)

  prove every test, spread in @spreads {
    spread.is_within(@weight) == all_within(@bales, test, spread.tolerance)
  }

  @spreads.all(spread => spread.is_within_tolerance(@weight))
}

pub fn Blend.is_within_tolerance_with(self, bale: Bale) -> Bool {
  claim result == all_within_limits(@bales + [bale], @limits)

  for test, spread in @spreads {
    invariant every done in 0..test { all_within(@bales + [bale], done, @spreads[done].tolerance) }

    wider = spread.including(bale, test)
    proof extremes_decide(wider, @bales + [bale], test)
    if not wider.is_within_tolerance(@weight + bale.weight.units) { return false }
  }

  true
}

// Whether the group would be out of tolerance without this one of its bales. The totals can't tell
// on a test where it alone has the lowest or the highest result, so only true is sure.
pub fn Blend.surely_needs(self, bale: Bale) -> Bool {
  for test, spread in @spreads {
    reading = bale.reading(test).units
    if reading == spread.lowest and not spread.is_lowest_shared { continue }
    if reading == spread.highest and not spread.is_highest_shared { continue }
    rest = Spread { ..spread, weighted_sum: spread.weighted_sum - reading * bale.weight.units }
    if not rest.is_within_tolerance(@weight - bale.weight.units) { return true }
  }

  false
}

// Two results that are more than twice the tolerance apart can't both be within tolerance of any
// average. So if this is false, it stays false whatever else is added.
pub fn Blend.can_reach(self, bale: Bale) -> Bool {
  for test, spread in @spreads {
    wider = spread.including(bale, test)
    if wider.highest - wider.lowest > 2 * wider.tolerance { return false }
  }

  true
}

// Whether adding some of the bales at `candidates` might bring the group within tolerance. It can't
// if the average stays too low for the highest result even with every bale that would pull it up,
// or too high for the lowest with every one that would pull it down.
pub fn Blend.could_recover(self, candidates: [Size], bales: [Bale]) -> Bool {
  for test, spread in @spreads {
    if spread.is_within_tolerance(@weight) { continue }

    // The average has to end up between these. How far it's outside them is multiplied by weight.
    floor = spread.highest - spread.tolerance
    ceiling = spread.lowest + spread.tolerance
    var shortfall = @weight * floor - spread.weighted_sum
    var excess = spread.weighted_sum - @weight * ceiling
    for at in candidates {
      reading = bales[at].reading(test).units
      shortfall -= bales[at].weight.units * max(reading - floor, 0)
      excess -= bales[at].weight.units * max(ceiling - reading, 0)
    }

    if shortfall > 0 or excess > 0 { return false }
  }

  true
}

// The largest share of a tolerance that any bale would use if this one were added. It's only for
// ranking, so a float will do. A test with no tolerance is left to `can_reach`.
pub fn Blend.strain_with(self, bale: Bale) -> F64 {
  weight = @weight + bale.weight.units
  var strain = 0.0
  for test, spread in @spreads {
    if spread.tolerance == 0 { continue }
    deviation = spread.including(bale, test).deviation(weight)
    strain = max(strain, F64(deviation) / F64(weight * spread.tolerance))
  }

  strain
}

pub spec fn is_blend_of(blend: Blend, members: [Size], bales: [Bale], limits: Limits) -> Bool {
  are_positions_in(members, bales)
    and blend.bales == bales_at(bales, members)
    and blend.limits == limits
}

pub fn Blend.of(members: [Size], bales: [Bale], limits: Limits) -> Blend {
  proved require are_positions_in(members, bales)
  claim is_blend_of(result, members, bales, limits)

  var blend = Blend.new(bales[members[0]], limits)
  for member in members[1..] { blend.add(bales[member]) }

  blend
}
