import ./lotting { Plan }
import ./samples { bale, micron_limits }

test "a bale's lot number is found by both its brand and its id" {
  bales = [bale(18, id: "2"), bale(18, brand: "B"), bale(18), bale(18, brand: "C")]
  plan = Plan { lot_count: 2, lot_of: [1, 0, 1, none] }
  Lotting { lots, leftovers } = take Lotting.of(bales, plan, micron_limits(1, 4))
  var catalog = Catalog { lots, leftovers, numbering: Numbering { new_count: 2 } }
  expect catalog.lot_numbers(bales) == [some(2), some(1), some(2), none]

  catalog.numbering = Numbering.of([4], 10, 1)
  expect catalog.lot_numbers(bales) == [some(10), some(4), some(10), none]
}

// Shows the numbers of two new lots and the kept lots 4 and 9, which are in brackets.
fn numbered_from(first_new: Size) -> Text {
  numbering = Numbering.of([4, 9], first_new, 2)
  List
    .filled_by(4, index => {
      number = numbering.number_of(index)
      if numbering.is_kept(index) { "[{number}]" } else { "{number}" }
    })
    .join(" ")
}

test "new lots may come before, between or after the kept ones" {
  expect numbered_from(2) == "2 3 [4] [9]"
  expect numbered_from(5) == "[4] 5 6 [9]"
  expect numbered_from(10) == "[4] [9] 10 11"
  expect numbered_from(999_999_998) == "[4] [9] 999999998 999999999"
  expect numbered_from(999_999_999) fails OutOfNumbers { first_new: 999_999_999, new_lots: 2 }
}
