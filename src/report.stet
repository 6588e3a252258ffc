// Writes the catalog as text for people to read.
import printf { replace_control_chars }
import ./catalog { Catalog }
import ./columns { Alignment, is_row }
import ./lots { Lot }
import ./reasons { Reason }
import ./withdrawals { Fault, Withdrawal }
import ./wool { Amount, Bale, Limits }

fn number(amount: Amount) -> Text { amount.text().without_trailing_zeros() }

fn bale_count(count: Int) -> Text { count.with_noun("bale", "bales") }

fn declaration_line(declared: Str) -> Text {
  claim result == "  DECLARED: " + declared

  "  DECLARED: {declared}"
}

fn heading_cells(lot: Lot, limits: Limits) -> List<Text> {
  claim result.size == 2 + limits.tests.size + Int(lot.declarations.size > 0)
  claim result[0] == "bale" and result[1] == "weight"
  claim every at, test in limits.tests { result[2 + at] == test.name }
  claim if lot.declarations.size > 0 { result[result.size - 1] == "declarations" }

  var cells: List<Text> = ["bale", "weight"]
  for test in limits.tests { cells.push(test.name) }
  if not lot.declarations.is_empty() { cells.push("declarations") }
  cells
}

fn bale_cells(bale: Bale, limits: Limits) -> List<Text> {
  claim result.size == 2 + limits.tests.size + Int(bale.declarations.size > 0)
  claim result[0] == bale.id and result[1] == number(bale.weight)
  claim every test in 0..limits.tests.size {
    bale.results.get(test) is some(some(reading)) and result[2 + test] == number(reading)
  }

  claim if bale.declarations.size > 0 { result[result.size - 1] == bale.declarations.join("; ") }

  var cells: List<Text> = [bale.id, number(bale.weight)]
  for test in 0..limits.tests.size { cells.push(number(bale.reading(test))) }
  if not bale.declarations.is_empty() { cells.push(bale.declarations.join("; ")) }
  cells
}

fn total_cells(lot: Lot) -> List<Text> {
  claim result.size == 2 + lot.averages.size
  claim result[0] == "whole lot" and result[1] == number(lot.weight())
  claim every test, average in lot.averages { result[2 + test] == number(average) }

  var cells: List<Text> = ["whole lot", number(lot.weight())]
  for average in lot.averages { cells.push(number(average)) }
  cells
}

// A row for each bale, and a last one with the lot's total weight and its averages.
fn lot_table(lot: Lot, limits: Limits) -> List<Text> {
  claim result.size == lot.bales.size + 2
  claim is_row(result[0], heading_cells(lot, limits))
  claim every at, bale in lot.bales { is_row(result[1 + at], bale_cells(bale, limits)) }
  claim is_row(result[result.size - 1], total_cells(lot))

  var rows: List<List<Text>> = [heading_cells(lot, limits)]
  for bale in lot.bales { rows.push(bale_cells(bale, limits)) }
  rows.push(total_cells(lot))
  numbers = List.filled(1 + limits.tests.size, Alignment.point)
  columns.lay_out(rows, [Alignment.left] + numbers + [Alignment.left])
}

fn lot_lines(lot: Lot, lot_number: Int, limits: Limits) -> List<Text> {
  claim every bale in lot.bales {
    every declared in bale.declarations { result.has(declaration_line(declared)) }
  }

  // A heading, the lot's own declarations and its table, and nothing else.
  claim result.size > lot.declarations.size
  claim result[0] == "Lot {lot_number}: {lot.brand}, {lot.bales.size.with_noun("bale", "bales")}"
  claim every at, declared in lot.declarations { result[1 + at] == declaration_line(declared) }
  claim result[1 + lot.declarations.size..] == lot_table(lot, limits)

  var lines: List<Text> = ["Lot {lot_number}: {lot.brand}, {bale_count(lot.bales.size)}"]
  for declared in lot.declarations { lines.push(declaration_line(declared)) }
  lines + lot_table(lot, limits)
}

fn test_names(tests: [Int], limits: Limits) -> Text {
  tests.map(test => limits.tests[test].name).join(", ")
}

fn fault_text(fault: Fault, limits: Limits) -> Text {
  match fault {
    :untested(id, tests) => "Bale {id} has no result for {test_names(tests, limits)}."
    :mixed(declared_id, clean_id) => "Bale {declared_id} is declared, and bale {clean_id} isn't."
    :wrong_size(count) =>
      "It has {bale_count(count)}, and a lot needs {limits.min_bales} to {limits.max_bales}."
    :out_of_tolerance(id, test) => {
      lab_test = limits.tests[test]
      "Bale {id} is more than {number(lab_test.tolerance)} from the average {lab_test.name}."
    }
  }
}

fn withdrawal_lines(withdrawal: Withdrawal, limits: Limits) -> List<Text> {
  [
    "Withdrawn: lot {withdrawal.number}, {withdrawal.brand}",
    "  {fault_text(withdrawal.fault, limits)}",
  ]
}

fn reason_text(reason: Reason, bale: Bale, limits: Limits) -> Text {
  // The number that's printed is the reason's, which is the one in that lot's heading.
  claim if reason is :nearest_lot_is_full(lot) | :nearest_lot_is_published(lot) {
    result.starts_with("It suits lot {lot},")
  }

  claim if reason is :upsets_nearest_lot(lot, _, _) {
    result.starts_with("If it joined lot {lot},")
  }

  kind = if bale.pool().is_declared { "declared" } else { "undeclared" }
  needs = "A lot needs {bale_count(limits.min_bales)}"
  match reason {
    :untested(tests) => "It has no result for {test_names(tests, limits)}."
    :too_few_bales(count) => "{needs}, and its brand has only {count} {kind} and fully tested."
    :too_few_near(test, count) => {
      "Its {limits.tests[test].name} of {number(bale.reading(test))} is too far from its brand's "
        + "other {kind} and fully tested bales. {needs}, and {near_count(count)} near enough to join it."
    }
    :too_few_near_on_all_tests(count) => {
      "Its results, taken together, are too far from its brand's other {kind} and fully tested "
        + "bales. {needs}, and {near_count(count)} near enough to join it."
    }
    :nearest_lot_is_full(lot) =>
      "It suits lot {lot}, but that's full, and no new lot was found for it."
    :nearest_lot_is_published(lot) =>
      "It suits lot {lot}, but that's published, and no new lot was found for it."
    :upsets_nearest_lot(lot, test, outlier_id) => {
      lab_test = limits.tests[test]
      outlier = if outlier_id == bale.id { "it" } else { "bale {outlier_id}" }
      "If it joined lot {lot}, the nearest, {outlier} would be more than "
        + "{number(lab_test.tolerance)} from the average {lab_test.name}. No new lot was found for it."
    }
    :no_lot_found => {
      "{needs}, and no such group of its brand's {kind} bales was found with every bale within "
        + "tolerance of the average."
    }
  }
}

// `count` includes the leftover itself.
fn near_count(count: Int) -> Text {
  match count {
    1 => "none is"
    2 => "only 1 is"
    else => "only {count - 1} are"
  }
}

fn leftover_lines(bale: Bale, reason: Reason, limits: Limits) -> List<Text> {
  claim every declared in bale.declarations { result.has(declaration_line(declared)) }

  // A heading, the bale's own declarations and its reason, and nothing else.
  claim result.size == bale.declarations.size + 2
  claim result[0] == "Leftover: {bale.brand} bale {bale.id}, weight {number(bale.weight)}"
  claim every at, declared in bale.declarations { result[1 + at] == declaration_line(declared) }
  claim result[result.size - 1] == "  {reason_text(reason, bale, limits)}"

  var lines: List<Text> = ["Leftover: {bale.brand} bale {bale.id}, weight {number(bale.weight)}"]
  for declared in bale.declarations { lines.push(declaration_line(declared)) }
  lines.push("  {reason_text(reason, bale, limits)}")
  lines
}

fn summary_lines(catalog: Catalog, limits: Limits) -> List<Text> {
  in_lots = catalog.entries.sum(entry => entry.lot.bales.size)
  tolerances = limits.tests.map(test => "{test.name} {number(test.tolerance)}")
  var lines: List<Text> = [
    "{bale_count(in_lots + catalog.leftovers.size)}: {in_lots.with_commas()} in "
      + "{catalog.entries.size.with_noun("lot", "lots")}, {catalog.leftovers.size.with_commas()} left over",
    "Bales per lot: {limits.min_bales} to {limits.max_bales}. Tolerances: {tolerances.join(", ")}.",
  ]
  if catalog.is_rerun {
    kept = catalog.entries.count(entry => entry.is_kept)
    lines.push(
      "Lots: {kept.with_commas()} kept, {catalog.withdrawn.size.with_commas()} withdrawn, "
        + "{(catalog.entries.size - kept).with_commas()} new."
    )
  }

  lines
}

// The file's text came from growers, so it mustn't be able to move the cursor and hide a line.
fn printed_line(line: Str) -> Text {
  claim result == replace_control_chars(line) + "\n"

  "{replace_control_chars(line)}\n"
}

fn paragraph(lines: [Text]) -> Text {
  claim result == lines.map(line => printed_line(line)).join("")
  claim shows(result, lines)

  printed = lines.map(line => printed_line(line))
  printed.join("")
}

// The summary, and then one paragraph for each withdrawn lot, each lot and each leftover.
fn paragraphs(catalog: Catalog, why: [Reason], limits: Limits) -> List<Text> {
  proved require why.size == catalog.leftovers.size
  spec before_lots = 1 + catalog.withdrawn.size  // How many paragraphs come before the lots.
  claim result.size == before_lots + catalog.entries.size + catalog.leftovers.size
  claim result[0] == paragraph(summary_lines(catalog, limits))
  claim every at, withdrawal in catalog.withdrawn {
    result[1 + at] == paragraph(withdrawal_lines(withdrawal, limits))
  }

  claim every index, entry in catalog.entries {
    result[before_lots + index] == paragraph(lot_lines(entry.lot, entry.number, limits))
  }

  claim every at, bale in catalog.leftovers {
    result[before_lots + catalog.entries.size + at]
      == paragraph(leftover_lines(bale, why[at], limits))
  }

  // These carry each paragraph's lines through to the claims of `catalog_text`.
  claim every index, entry in catalog.entries {
    shows(result[before_lots + index], lot_lines(entry.lot, entry.number, limits))
  }

  claim every at, bale in catalog.leftovers {
    shows(result[before_lots + catalog.entries.size + at], leftover_lines(bale, why[at], limits))
  }

  claim every entry in catalog.entries { lot_lines(entry.lot, entry.number, limits) returns _ }

  claim every at, bale in catalog.leftovers { leftover_lines(bale, why[at], limits) returns _ }

  var texts: List<Text> = [paragraph(summary_lines(catalog, limits))]
  for withdrawal in catalog.withdrawn {
    texts.push(paragraph(withdrawal_lines(withdrawal, limits)))
  }

  for entry in catalog.entries {
    texts.push(paragraph(lot_lines(entry.lot, entry.number, limits)))
  }

  for at, bale in catalog.leftovers { texts.push(paragraph(leftover_lines(bale, why[at], limits))) }

  texts
}

pub fn catalog_text(catalog: Catalog, limits: Limits) -> Text {
  proved require catalog.is_finished(limits)
  claim result == paragraphs(catalog, reasons.explain(catalog, limits), limits).join("\n")

  // However the page is put together, a buyer can find every line of each lot and leftover on it.
  claim every entry in catalog.entries { shows(result, lot_lines(entry.lot, entry.number, limits)) }

  claim every at, bale in catalog.leftovers {
    shows(result, leftover_lines(bale, reasons.explain(catalog, limits)[at], limits))
  }

  // Above all, nothing that a grower declared is left off it.
  claim every entry in catalog.entries {
    every bale in entry.lot.bales {
      every declared in bale.declarations {
        result.contains(printed_line(declaration_line(declared)))
      }
    }
  }

  claim every bale in catalog.leftovers {
    every declared in bale.declarations {
      result.contains(printed_line(declaration_line(declared)))
    }
  }

  texts = paragraphs(catalog, reasons.explain(catalog, limits), limits)
  texts.join("\n")
}

spec fn shows(page: [u8], lines: [Text]) -> Bool {
  every line in lines {
    printed_line(line) returns _ and page.contains(printed_line(line))
  }
}

proof fn part_shows(page: [u8], part: [u8], lines: [Text]) {
  about shows(page, lines), shows(part, lines)
  claim if page.contains(part) and shows(part, lines) { shows(page, lines) }
}
