// Gives new lots their numbers, in a first run and in a rerun alike.
import ./lots { Lot }
import ./wool { LotNumber, max_lot_number }

// A kept lot has the number that it was published under. Any other has one from `number_lots`.
pub data NumberedLot { number: Int, is_kept: Bool, lot: Lot }

pub data OutOfNumbers { first_new: Int, new_lots: Int }
pub data NumberTaken { first_new: Int, number: LotNumber }

// Whether `numbered` is just these lots, as new ones, numbered `first`, `first + 1` and so on.
pub spec fn are_numbered_from(first: Int, numbered: [NumberedLot], lots: [Lot]) -> Bool {
  numbered.map(entry => entry.lot) == lots
    and every nth, entry in numbered { entry.number == first + nth and not entry.is_kept }
}

// Numbers the lots from `first_lot`, or else from one above the highest published number.
pub fn number_lots(
  take lots: List<Lot>,
  first_lot: LotNumber?,
  published: [LotNumber],
) -> List<NumberedLot> {
  claim never panics
  claim are_numbered_from(first_lot else ((published.max() else 0) + 1), result, old lots)

  first = first_lot else ((published.max() else 0) + 1)
  var numbered = List<NumberedLot>()
  for nth, lot in take lots {
    numbered.push(NumberedLot { number: first + nth, is_kept: false, lot })
  }

  numbered
}

// Refuses what `number_lots` returned if any of its numbers is too high or is already published.
pub fn check_numbers(new_lots: [NumberedLot], published: [LotNumber]) {
  proved require every nth, entry in new_lots { entry.number == new_lots[0].number + nth }
  claim never panics
  claim succeeds == every entry in new_lots {
    entry.number <= max_lot_number and every number in published { number != entry.number }
  }

  if new_lots.is_empty() { return }
  first_new = new_lots[0].number
  last_new = new_lots[new_lots.size - 1].number
  if last_new > max_lot_number { fail OutOfNumbers { first_new, new_lots: new_lots.size } }

  taken = published.filter(number => first_new <= number <= last_new)
  if taken.min() is some(number) {
    prove new_lots[number - first_new].number == number
    fail NumberTaken { first_new, number }
  }
}
