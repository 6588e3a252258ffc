// Which bales are too far from the others to be in any lot.
import ./lots { result_of }
import ./wool { Bale, Limits }

pub spec fn are_near(a: Bale, b: Bale, test: Int, limits: Limits) -> Bool {
  0 <= test < limits.tests.size
    and (result_of(a, test) - result_of(b, test)).abs() <= 2 * limits.tests[test].tolerance.units
}

pub spec fn are_near_on_all_tests(a: Bale, b: Bale, limits: Limits) -> Bool {
  every test in 0..limits.tests.size { are_near(a, b, test, limits) }
}

// `peers` are the bales that it might be lotted with, and itself.
pub spec fn is_stray(bale: Bale, peers: [Bale], limits: Limits) -> Bool {
  peers.count(peer => are_near_on_all_tests(bale, peer, limits)) < limits.min_bales
}

// Two bales in one lot are both within tolerance of its average, so within twice that of each
// other.
pub fn is_near(a: Bale, b: Bale, test: Int, limits: Limits) -> Bool {
  claim result == are_near(a, b, test, limits)

  (a.reading(test).units - b.reading(test).units).abs() <= 2 * limits.tests[test].tolerance.units
}
