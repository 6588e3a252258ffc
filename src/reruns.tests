import random
import ./catalog { OutOfNumbers }
import ./samples { SampleLimits, bale, drawn_rerun, micron_limits }
import ./wool { Reading }

fn in_lot(lot: LotNumber?, micron: Reading, id: Str) -> Bale {
  Bale { ..bale(micron, id: id), published_lot: lot }
}

fn ids(bales: [Bale]) -> Text { bales.map(member => member.id).join("") }

// Shows each lot's number and ids, and then the leftovers', as in "2:ab 8:cd / e".
fn relotted(bales: [Bale]) -> Text {
  catalog = rebuild_catalog(bales, micron_limits(2, 4))
  shown = List.filled_by(catalog.lots.size, index => {
    "{catalog.numbering.number_of(index)}:{ids(catalog.lots[index].bales)}"
  })

  "{shown.join(" ")} / {ids(catalog.leftovers)}".trim()
}

test "a kept lot takes no more bales, and lends none" {
  lot = [in_lot(7, 18, "a"), in_lot(7, 18, "b"), in_lot(7, 18, "c")]
  expect relotted(lot + [in_lot(none, 18, "d")]) == "7:abc / d"
}

test "new lots follow the highest number, even if that's withdrawn" {
  bales = [in_lot(12, 25, "a"), in_lot(3, 18, "b"), in_lot(none, 25, "c"), in_lot(3, 18, "d")]
  expect relotted(bales) == "3:bd 13:ac /"
  expect relotted([in_lot(none, 18, "a"), in_lot(none, 18, "b")]) == "1:ab /"
  expect relotted([]) == "/"
}

test "a new lot may have the last number, but none beyond it" {
  bales = [in_lot(999_999_998, 18, "a"), in_lot(none, 18, "b")]
  expect relotted(bales) == "999999999:ab /"
  expect relotted([in_lot(999_999_999, 18, "a"), in_lot(999_999_999, 18, "b")]) == "999999999:ab /"
  expect relotted(bales + [in_lot(none, 25, "c"), in_lot(none, 25, "d")]) fails OutOfNumbers {
    first_new: 999_999_999,
    new_lots: 2,
  }
}

test "a rerun agrees with a plain reading of the rules" (seed: u32, sample_limits: SampleLimits) {
  var rng = random.new(seed)
  limits = sample_limits.limits()
  bales = drawn_rerun(edit rng, limits)

  var expected = List<(Int, List<Bale>)>(), withdrawn = List<Int>(), rest = copy bales, highest = 0
  for number in 1..100 {
    group = bales.filter(member => member.published_lot == number)
    if group.is_empty() { continue }
    highest = number
    if Lot.of(group, limits) is none {
      withdrawn.push(number)
    } else {
      expected.push((number, group))
      rest.retain(member => not group.has(member))
    }
  }

  fresh = build_catalog(rest, limits)
  for index, lot in fresh.lots { expected.push((highest + 1 + index, lot.bales)) }

  catalog = rebuild_catalog(bales, limits)
  expect expected == List.filled_by(catalog.lots.size, index => {
    (catalog.numbering.number_of(index), catalog.lots[index].bales)
  })

  expect catalog.leftovers == fresh.leftovers
  expect catalog.withdrawn.map(withdrawal => Int(withdrawal.number)) == withdrawn
}
