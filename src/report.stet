// Writes the catalog as text for people to read.
import printf { replace_control_chars }
import ./catalog { Catalog }
import ./columns { Alignment }
import ./lots { Lot }
import ./reasons { Reason }
import ./wool { Amount, Bale, Limits }

fn number(amount: Amount) -> Text { amount.text().without_trailing_zeros() }

fn bale_count(count: Int) -> Text { count.with_noun("bale", "bales") }

fn declaration_line(declared: Str) -> Text { "  DECLARED: {declared}" }

fn heading_cells(lot: Lot, limits: Limits) -> List<Text> {
  var cells: List<Text> = ["bale", "weight"]
  for test in limits.tests { cells.push(test.name) }
  if not lot.declarations.is_empty() { cells.push("declarations") }
  cells
}

fn bale_cells(bale: Bale, limits: Limits) -> List<Text> {
  var cells: List<Text> = [bale.id, number(bale.weight)]
  for test in 0..limits.tests.size { cells.push(number(bale.reading(test))) }
  if not bale.declarations.is_empty() { cells.push(bale.declarations.join("; ")) }
  cells
}

fn total_cells(lot: Lot) -> List<Text> {
  var cells: List<Text> = ["whole lot", number(lot.weight())]
  for average in lot.averages { cells.push(number(average)) }
  cells
}

// A row for each bale, and a last one with the lot's total weight and its averages.
fn lot_table(lot: Lot, limits: Limits) -> List<Text> {
  var rows: List<List<Text>> = [heading_cells(lot, limits)]
  for bale in lot.bales { rows.push(bale_cells(bale, limits)) }
  rows.push(total_cells(lot))
  numbers = List.filled(1 + limits.tests.size, Alignment.point)
  columns.lay_out(rows, [Alignment.left] + numbers + [Alignment.left])
}

fn lot_lines(lot: Lot, index: Int, limits: Limits) -> List<Text> {
  claim every bale in lot.bales {
    every declared in bale.declarations { result.has(declaration_line(declared)) }
  }

  var lines: List<Text> = ["Lot {index + 1}: {lot.brand}, {bale_count(lot.bales.size)}"]
  for declared in lot.declarations { lines.push(declaration_line(declared)) }
  lines + lot_table(lot, limits)
}

fn reason_text(reason: Reason, bale: Bale, limits: Limits) -> Text {
  kind = if bale.pool().is_declared { "declared" } else { "undeclared" }
  needs = "A lot needs {bale_count(limits.min_bales)}"
  match reason {
    :untested(tests) =>
      "It has no result for {tests.map(test => limits.tests[test].name).join(", ")}."
    :too_few_bales(count) => "{needs}, and its brand has only {count} {kind} and fully tested."
    :too_few_near(test, count) => {
      "Its {limits.tests[test].name} of {number(bale.reading(test))} is too far from its brand's "
        + "other {kind} and fully tested bales. {needs}, and {near_count(count)} near enough to join it."
    }
    :too_few_near_on_all_tests(count) => {
      "Its results, taken together, are too far from its brand's other {kind} and fully tested "
        + "bales. {needs}, and {near_count(count)} near enough to join it."
    }
    :nearest_lot_is_full(lot) =>
      "It suits lot {lot + 1}, but that's full, and no new lot was found for it."
    :upsets_nearest_lot(lot, test, outlier_id) => {
      lab_test = limits.tests[test]
      outlier = if outlier_id == bale.id { "it" } else { "bale {outlier_id}" }
      "If it joined lot {lot + 1}, the nearest, {outlier} would be more than "
        + "{number(lab_test.tolerance)} from the average {lab_test.name}. No new lot was found for it."
    }
    :no_lot_found => {
      "{needs}, and no such group of its brand's {kind} bales was found with every bale within "
        + "tolerance of the average."
    }
  }
}

// `count` includes the leftover itself.
fn near_count(count: Int) -> Text {
  match count {
    1 => "none is"
    2 => "only 1 is"
    else => "only {count - 1} are"
  }
}

fn leftover_lines(bale: Bale, reason: Reason, limits: Limits) -> List<Text> {
  claim every declared in bale.declarations { result.has(declaration_line(declared)) }

  var lines: List<Text> = ["Leftover: {bale.brand} bale {bale.id}, weight {number(bale.weight)}"]
  for declared in bale.declarations { lines.push(declaration_line(declared)) }
  lines.push("  {reason_text(reason, bale, limits)}")
  lines
}

fn summary_lines(catalog: Catalog, limits: Limits) -> List<Text> {
  in_lots = catalog.lots.sum(lot => lot.bales.size)
  tolerances = limits.tests.map(test => "{test.name} {number(test.tolerance)}")
  [
    "{bale_count(in_lots + catalog.leftovers.size)}: {in_lots.with_commas()} in "
      + "{catalog.lots.size.with_noun("lot", "lots")}, {catalog.leftovers.size.with_commas()} left over",
    "Bales per lot: {limits.min_bales} to {limits.max_bales}. Tolerances: {tolerances.join(", ")}.",
  ]
}

// The file's text came from growers, so it mustn't be able to move the cursor and hide a line.
fn paragraph(lines: [Text]) -> Text {
  lines.map(line => "{replace_control_chars(line)}\n").join("")
}

pub fn catalog_text(catalog: Catalog, limits: Limits) -> Text {
  proved require catalog.is_finished(limits)

  var paragraphs: List<Text> = [paragraph(summary_lines(catalog, limits))]
  for index, lot in catalog.lots { paragraphs.push(paragraph(lot_lines(lot, index, limits))) }
  for at, reason in reasons.explain(catalog, limits) {
    paragraphs.push(paragraph(leftover_lines(catalog.leftovers[at], reason, limits)))
  }

  paragraphs.join("\n")
}
