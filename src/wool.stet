// The bales, and the limits that the clerk sets on their lots.

// Numbers are exact decimals, so that rounding never decides whether a bale is within tolerance.
pub type Amount = Decimal(3)

// A million is far beyond any bale or lab result. It keeps a lot's weighted sums inside an i128.
pub type Weight = Amount where 0 < it <= 1_000_000
pub type Reading = Amount where -1_000_000 <= it <= 1_000_000
pub type Tolerance = Amount where 0 <= it <= 1_000_000

pub const max_lot_number = 999_999_999
pub type LotNumber = Int where 1 <= it <= max_lot_number

pub data Bale {
  id: Text,
  brand: Text,
  weight: Weight,
  results: List<Reading?>,  // One for each of the limits' tests, or none if the lab gave no result.
  declarations: List<Text>,
  published_lot: LotNumber? = none,  // Its lot in an earlier catalog of the sale.
}

pub data LabTest { name: Text, tolerance: Tolerance }

pub data Limits { min_bales: Int, max_bales: Int, tests: List<LabTest> }
  where 1 <= min_bales <= max_bales

// Bales can share a lot only if they're in the same pool. Declared bales have their own, so that a
// clean bale is never sold under another's declaration.
pub data Pool { brand: Text, is_declared: Bool }

pub fn Bale.pool(self) -> Pool {
  Pool { brand: @brand, is_declared: not @declarations.is_empty() }
}

pub fn Bale.has_result(self, test: Int) -> Bool {
  claim result == (0 <= test < @results.size and @results[test] is not none)

  @results.get(test) is some(some(_))
}

pub fn Bale.is_fully_tested(self, limits: Limits) -> Bool {
  claim result == every test in 0..limits.tests.size { @has_result(test) }

  for test in 0..limits.tests.size {
    if not @has_result(test) { return false }
  }

  true
}

pub fn Bale.missing_tests(self, limits: Limits) -> List<Int> {
  claim every test: Int {
    result.has(test) == (0 <= test < limits.tests.size and not @has_result(test))
  }

  List.filled_by(limits.tests.size, test => test).filter(test => not @has_result(test))
}

pub fn Bale.reading(self, test: Int) -> Reading {
  claim @results.get(test) == some(some(result))

  @results[test] else panic("only fully tested bales are compared")
}

pub spec fn published_lots_have_one_brand(bales: [Bale]) -> Bool {
  every a in bales {
    every b in bales {
      if a.published_lot is not none and a.published_lot == b.published_lot { a.brand == b.brand }
    }
  }
}
