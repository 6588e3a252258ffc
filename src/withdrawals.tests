import ./samples { bale, micron_and_strength_limits, micron_limits }
import ./wool { Reading }

const limits = micron_and_strength_limits(2, 4)

fn tested(id: Str, micron: Reading?, strength: Reading?, declared: Str = "") -> Bale {
  Bale { ..bale(0, declared: declared, id: id), results: [micron, strength] }
}

test "each fault is given only if those before it don't apply" {
  var bales: List<Bale> = [tested("9", 18, 30), tested("8", 18, 30), tested("7", 18, 50)]
  expect fault_of(bales, limits) == :out_of_tolerance("7", 1)

  bales.push(tested("6", 21, 30))
  expect fault_of(bales, limits) == :out_of_tolerance("6", 0)

  bales.push(tested("5", 18, 30))
  expect fault_of(bales, limits) == :wrong_size(5)

  bales.extend([tested("4", 18, 30, "twine"), tested("3", 18, 30, "wire")])
  expect fault_of(bales, limits) == :mixed("4", "9")

  bales.extend([tested("2", 18, none), tested("1", none, none)])
  expect fault_of(bales, limits) == :untested("2", [1])
  expect fault_of(bales.reversed(), limits) == :untested("1", [0, 1])
}

test "a lot may be too small" {
  expect fault_of([tested("1", 18, 30)], limits) == :wrong_size(1)
}

fn micron_fault(bales: [Bale]) -> Fault { fault_of(bales, micron_limits(2, 4)) }

test "the bale that's named is the furthest from the average by weight" {
  // All three are out of tolerance.
  bales = [bale(16, id: "low"), bale(21, id: "high"), bale(20.5, weight: 200, id: "heavy")]
  expect micron_fault(bales.reversed()) == :out_of_tolerance("low", 0)
  expect micron_fault([bale(16, weight: 900, id: "heavy"), bale(21, id: "light")])
    == :out_of_tolerance("light", 0)
}

test "of equally far bales the first is named, and the average isn't rounded" {
  pair = [bale(21, id: "high"), bale(17, id: "low")]
  expect micron_fault(pair) == :out_of_tolerance("high", 0)
  expect micron_fault(pair.reversed()) == :out_of_tolerance("low", 0)

  // This average rounds to 19.000, but is a hair above it.
  expect micron_fault([bale(21, weight: 100.001, id: "high"), bale(17, id: "low")])
    == :out_of_tolerance("low", 0)
}

test "the largest numbers don't overflow" {
  bales = List.filled(1000, bale(1_000_000, weight: 1_000_000))
    + [bale(-1_000_000, weight: 1_000_000, id: "low")]
  expect fault_of(bales, micron_limits(1, 2000)) == :out_of_tolerance("low", 0)
}
