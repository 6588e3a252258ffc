// Which bales are too far from the others to be in any lot. Two bales are near on a test if they're
// no more than twice its tolerance apart.
import ./lots { has_every_result, result_of }
import ./wool { Bale, Limits }

pub spec fn are_near(a: Bale, b: Bale, test: Int, limits: Limits) -> Bool {
  0 <= test < limits.tests.size
    and (result_of(a, test) - result_of(b, test)).abs() <= 2 * limits.tests[test].tolerance.units
}

pub spec fn are_near_on_all_tests(a: Bale, b: Bale, limits: Limits) -> Bool {
  every test in 0..limits.tests.size { are_near(a, b, test, limits) }
}

// `peers` are the bales that it might be lotted with, and itself.
pub spec fn is_stray(bale: Bale, peers: [Bale], limits: Limits) -> Bool {
  peers.count(peer => are_near_on_all_tests(bale, peer, limits)) < limits.min_bales
}

// Two bales in one lot are both within tolerance of its average, so within twice that of each
// other.
pub fn is_near(a: Bale, b: Bale, test: Int, limits: Limits) -> Bool {
  claim result == are_near(a, b, test, limits)

  (a.reading(test).units - b.reading(test).units).abs() <= 2 * limits.tests[test].tolerance.units
}

// For a stray, returns how many of its peers are near it on every test. For any other bale it
// returns none, as soon as it has found enough.
pub fn near_count_if_stray(bale: Bale, peers: [Bale], limits: Limits) -> Int? {
  proved require has_every_result(bale, limits)
  proved require every peer in peers { has_every_result(peer, limits) }
  claim never panics
  claim (result is not none) == is_stray(bale, peers, limits)
  claim if result is some(count) {
    count == peers.count(peer => are_near_on_all_tests(bale, peer, limits))
  }

  tests = List.filled_by(limits.tests.size, test => test)
  var count = 0
  for at, peer in peers {
    invariant count == peers[..at].count(done => are_near_on_all_tests(bale, done, limits))

    if tests.all(test => is_near(bale, peer, test, limits)) { count += 1 }
    if count == limits.min_bales { return none }
  }

  count
}

// Whether these include the positions of all the bales that aren't strays.
pub spec fn omits_only_strays(positions: [Size], bales: [Bale], limits: Limits) -> Bool {
  (every at in positions { at < bales.size })
    and positions.all_distinct(at => at)
    and every at, bale in bales { positions.has(at) or is_stray(bale, bales, limits) }
}

// Returns none as soon as there are more than `most`, so that a large pool costs little.
pub fn all_but_strays(bales: [Bale], limits: Limits, most: Size) -> List<Size>? {
  proved require every bale in bales { has_every_result(bale, limits) }
  claim (result is none) == (bales.count(bale => not is_stray(bale, bales, limits)) > most)
  claim if result is some(found) {
    found.size <= most and omits_only_strays(found, bales, limits)
  }

  claim if result is some(found) {
    every at in found { not is_stray(bales[at], bales, limits) }
  }

  var found = List<Size>()
  for at, bale in bales {
    invariant found.size == bales[..at].count(done => not is_stray(done, bales, limits)) <= most
    invariant (every done in found { done < at }) and found.all_distinct(done => done)

    if near_count_if_stray(bale, bales, limits) is none { found.push(at) }
    if found.size > most { return none }
  }

  found
}
