import ./catalog { build_catalog }
import ./samples {
  Sample, SampleLimits, bale, bales_from, micron_and_strength_limits, micron_limits,
}

fn text_for(bales: [Bale], limits: Limits) -> Text {
  catalog_text(build_catalog(bales, limits), limits)
}

test "a catalog shows lots, declarations and leftovers" {
  bales = [
    bale(18, weight: 200, id: "1"),
    bale(18.5, weight: 99.5, id: "2"),
    bale(9, declared: "dark fibers", id: "3"),
    bale(10, declared: "twine;dark fibers", id: "4"),
    bale(none, declared: "wire", id: "5"),
  ]
  expect text_for(bales, micron_limits(2, 4)) == """
    5 bales: 4 in 2 lots, 1 left over
    Bales per lot: 2 to 4. Tolerances: micron 1.

    Lot 1: A, 2 bales
      bale       weight  micron
      1           200    18
      2            99.5  18.5
      whole lot   299.5  18.166

    Lot 2: A, 2 bales
      DECLARED: dark fibers
      DECLARED: twine
      bale       weight  micron  declarations
      3             100     9    dark fibers
      4             100    10    twine; dark fibers
      whole lot     200     9.5

    Leftover: A bale 5, weight 100
      DECLARED: wire
      It has no result for micron.

    """
}

test "large counts have commas" {
  bales = List.filled(1000, bale(18)) + List.filled(1000, bale(none))
  expect text_for(bales, micron_limits(1, 1)).lines()[0]
    == "2,000 bales: 1,000 in 1,000 lots, 1,000 left over"
}

fn worded(reason: Reason) -> Text { reason_text(reason, bale(22, id: "7"), micron_limits(4, 6)) }

test "each reason is put in words" {
  expect worded(:too_few_bales(3))
    == "A lot needs 4 bales, and its brand has only 3 undeclared and fully tested."
  expect worded(:too_few_near(0, 1))
    == "Its micron of 22 is too far from its brand's other undeclared and fully tested bales. "
      + "A lot needs 4 bales, and none is near enough to join it."
  expect worded(:too_few_near_on_all_tests(3))
    == "Its results, taken together, are too far from its brand's other undeclared and fully tested bales. "
      + "A lot needs 4 bales, and only 2 are near enough to join it."
  expect worded(:nearest_lot_is_full(1))
    == "It suits lot 1, but that's full, and no new lot was found for it."
  expect worded(:upsets_nearest_lot(2, 0, "7"))
    == "If it joined lot 2, the nearest, it would be more than 1 from the average micron. "
      + "No new lot was found for it."
  expect worded(:upsets_nearest_lot(2, 0, "3")).contains("bale 3 would be more than 1 from")
  expect worded(:no_lot_found).starts_with("A lot needs 4 bales, and no such group")
}

test "a reason names the right tests, and the right kind of bale" {
  limits = micron_and_strength_limits(3, 6, strength: 4.5)
  declared = Bale { ..bale(0, declared: "twine"), results: [18, 40] }
  expect reason_text(:untested([0, 1]), declared, limits)
    == "It has no result for micron, strength."
  expect reason_text(:too_few_near(1, 2), declared, limits)
    == "Its strength of 40 is too far from its brand's other declared and fully tested bales. "
      + "A lot needs 3 bales, and only 1 is near enough to join it."
  expect reason_text(:upsets_nearest_lot(1, 1, "3"), declared, limits)
    == "If it joined lot 1, the nearest, bale 3 would be more than 4.5 from the average strength. "
      + "No new lot was found for it."
  expect reason_text(:no_lot_found, declared, limits)
    == "A lot needs 3 bales, and no such group of its brand's declared bales was found with every "
      + "bale within tolerance of the average."
}

test "a result isn't called far from a bale that has the same one but lacks another" {
  limits = micron_and_strength_limits(2, 4, strength: 4)
  bales = [
    Bale { ..bale(0, id: "1"), results: [18, 40] },
    Bale { ..bale(0, id: "2"), results: [18, none] },
    Bale { ..bale(0, id: "3"), results: [25, 40] },
  ]
  expect text_for(bales, limits).contains(
    "Its micron of 18 is too far from its brand's other undeclared and fully tested bales."
  )
}

test "a terminal escape can't hide a declaration" {
  text = text_for(
    [bale(18, brand: "A\u{1b}[8m", declared: "twine\u{1b}[2K")],
    micron_limits(each(1, 2), 2),
  )
  expect text.contains("DECLARED: twine") and not text.contains("\u{1b}")
}

test "each bale is printed once, under its brand and its declarations" (
  samples: List<Sample>,
  sample_limits: SampleLimits,
) {
  bales = bales_from(samples)
  paragraphs = text_for(bales, sample_limits.limits()).split_text("\n\n").map(text => "{text}\n")
  for listed in bales {
    [home] = paragraphs.filter(text => {
      text.contains("\n  {listed.id} ")
        or text.starts_with("Leftover: {listed.brand} bale {listed.id},")
    }) else panic("bale {listed.id} should be printed once")

    expect home.lines()[0].contains(": {listed.brand}")
    expect listed.declarations.all(declared => home.contains("DECLARED: {declared}\n"))
  }
}

test "a direction mark in a table is shown, so two ids can't look the same" {
  text = text_for([bale(18, id: "7"), bale(18, id: "7\u{200e}")], micron_limits(2, 2))
  expect text.contains("\n  7             100      18\n  7\u{fffd}            100      18\n")
}

test "a number is printed exactly" (units: Int) {
  expect Amount.read(number(Amount.units(units))) == Amount.units(units)
}

test "a reason names a lot by its number" {
  reasons: List<Reason> = [
    :nearest_lot_is_published(1000),
    :nearest_lot_is_full(4),
    :upsets_nearest_lot(2002, 0, "1"),
  ]
  expect reasons.map(reason => reason_text(reason, bale(22), micron_limits(4, 6))) == [
    "It suits lot 1000, but that's published, and no new lot was found for it.",
    "It suits lot 4, but that's full, and no new lot was found for it.",
    "If it joined lot 2002, the nearest, it would be more than 1 from the average micron. "
      + "No new lot was found for it.",
  ]
}

test "each fault of a withdrawn lot is put in words" {
  limits = micron_and_strength_limits(2, 6, strength: 4.5)
  expect fault_text(:untested("5", [1]), limits) == "Bale 5 has no result for strength."
  expect fault_text(:mixed("5", "6"), limits) == "Bale 5 is declared, and bale 6 isn't."
  expect fault_text(:wrong_size(7), limits) == "It has 7 bales, and a lot needs 2 to 6."
  expect fault_text(:out_of_tolerance("6", 1), limits)
    == "Bale 6 is more than 4.5 from the average strength."
}
