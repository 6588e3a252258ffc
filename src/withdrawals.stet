// Works out why a published lot is no longer a lot.
import ./lots {
  find_furthest, find_outlier, has_every_result, is_furthest, is_valid_lot, is_within,
}
import ./wool { Bale, Limits, LotNumber }

pub data Withdrawal { number: LotNumber, brand: Text, fault: Fault }

// Tests are given by their indexes. A lot with several of these faults is said to have the first.
pub type Fault =
  | untested(id: Text, tests: List<Int>)
  | mixed(declared_id: Text, clean_id: Text)
  | wrong_size(count: Int)
  | out_of_tolerance(id: Text, test: Int)

// Which fault is chosen, and which of several equal bales is named, are left to the tests.
pub spec fn Fault.is_true_of(self, bales: [Bale], limits: Limits) -> Bool {
  match self {
    :untested(id, tests) => any bale in bales {
      bale.id == id and not has_every_result(bale, limits) and every test: Int {
        tests.has(test) == (0 <= test < limits.tests.size and not bale.has_result(test))
      }
    }
    :mixed(declared_id, clean_id) => {
      (any bale in bales { bale.id == declared_id and bale.declarations.size > 0 })
        and any bale in bales { bale.id == clean_id and bale.declarations.size == 0 }
    }
    :wrong_size(count) =>
      count == bales.size and not (limits.min_bales <= count <= limits.max_bales)
    :out_of_tolerance(id, test) => {
      0 <= test < limits.tests.size
        and (every bale in bales { has_every_result(bale, limits) })
        and any bale in bales {
          bale.id == id
            and is_furthest(bale, bales, test)
            and not is_within(bale, bales, test, limits.tests[test].tolerance.units)
        }
    }
  }
}

// `bales` are in the file's order.
pub fn fault_of(bales: [Bale], limits: Limits) -> Fault {
  proved require every bale in bales { bale.brand == bales[0].brand }
  proved require not is_valid_lot(bales, limits)
  claim never panics
  claim result.is_true_of(bales, limits)

  if bales.first_where(bale => not bale.is_fully_tested(limits)) is some(untested) {
    return :untested(untested.id, untested.missing_tests(limits))
  }

  if bales.first_where(bale => not bale.declarations.is_empty()) is some(declared)
      and bales.first_where(bale => bale.declarations.is_empty()) is some(clean) {
    return :mixed(declared.id, clean.id)
  }

  if not (limits.min_bales <= bales.size <= limits.max_bales) { return :wrong_size(bales.size) }
  for test, lab_test in limits.tests {
    if find_outlier(bales, test, lab_test.tolerance) is not none {
      return :out_of_tolerance(bales[find_furthest(bales, test)].id, test)
    }
  }

  panic("a lot that meets every rule was withdrawn")
}
