// Reads the clerk's CSV file of bales. It refuses anything that could hide a bale, a declaration or
// a lab result, and doesn't guess. It also writes the file out again with each bale's lot.
import csv
import unicode
import ./wool {
  Amount, Bale, LabTest, LotNumber, Reading, Weight, max_lot_number, published_lots_have_one_brand,
}

// The columns that every file has. They can't be tests, and can't be ignored.
pub const fixed_columns: List<Text> = ["bale", "brand", "weight", "declarations"]

pub const lot_heading = "lot"

// What a column with that heading is for.
pub type LotColumn =
  | ordinary   // It's a test or is ignored, like any other.
  | blank      // It may be there, but has no numbers yet, since new ones would replace them.
  | published  // It has to be there, and gives each bale's published lot.

pub data InvalidFile { line: Int, problem: Problem }

pub type Problem =
  | not_csv(csv.ErrorKind)
  | missing_column(name: Text)
  | unknown_column(name: Text)
  | unexplained_lot_column
  | cell_without_heading
  | line_break_in_cell
  | blank(column: Text)
  | bad_weight(cell: Text)
  | bad_result(test: Text, cell: Text)
  | bad_lot(cell: Text)
  | unkept_lot(cell: Text)
  | respelled_brand(brand: Text, first: Mention)
  | repeated_bale(brand: Text, id: Text, first: Mention)
  | lot_of_other_brand(lot: LotNumber, first: Mention)

// Where a brand or an id is in the file, and how it's written there.
pub data Mention { line: Int, spelling: Text }

pub fn Problem.message(self) -> Text {
  match self {
    :not_csv(kind) => "{kind.message()}"
    :missing_column(name) => "there's no column called \"{name}\""
    :unknown_column(name) => "the column \"{name}\" needs either a --tolerance or an --ignore"
    :unexplained_lot_column => {
      "the column \"lot\" may hold published lots. Add --keep to keep them. "
        + "With --ignore lot, their numbers may go to other bales"
    }
    :cell_without_heading => "there's a value in a column that has no heading"
    :line_break_in_cell => "a cell runs over several lines. Is a closing quote missing?"
    :blank(column) => "the {column} is blank"
    :bad_weight(cell) =>
      "the weight \"{cell}\" must be above 0 and at most 1000000, with up to 3 decimals"
    :bad_result(test, cell) =>
      "the {test} \"{cell}\" must be a number from -1000000 to 1000000, with up to 3 decimals"
    :bad_lot(cell) => "the lot \"{cell}\" must be a whole number from 1 to {max_lot_number}"
    :unkept_lot(cell) =>
      "the bale is already in lot \"{cell}\". Add --keep, or clear the lot column to start again"
    :respelled_brand(brand, first) =>
      "the brand {brand} is written {first.spelling} on line {first.line}"
    :repeated_bale(brand, id, first) => {
      other_spelling = if first.spelling == id { "" } else { ", as {first.spelling}" }
      "{brand} bale {id} is already on line {first.line}{other_spelling}"
    }
    :lot_of_other_brand(lot, first) => "lot {lot} belongs to {first.spelling}, on line {first.line}"
  }
}

// Gives one spelling to texts that a clerk can't tell apart, as when a name is typed on one row and
// pasted on another. Otherwise a bale could be entered twice, or a farm split into two brands.
fn as_seen(text: Str) -> Text {
  var visible = ""
  for char in text.chars {
    if not unicode.is_default_ignorable(char) { visible.push_char(char) }
  }

  unicode.nfc(unicode.words(visible).join(" "))
}

fn looks_blank(text: Str) -> Bool { as_seen(text).is_empty() }

// Headings are also matched without regard to case.
pub fn column_key(name: Str) -> Text { unicode.name_key(as_seen(name)) }

// Brands that differ only in case are one farm.
fn farm_key(bale: Bale) -> Text { unicode.name_key(bale.brand) }

// Each farm numbers its own bales. Its ids that differ only in case or leading zeros are one bale.
fn bale_key(bale: Bale) -> (Text, Text) {
  (farm_key(bale), unicode.name_key(bale.id).trim_start_chars("0"))
}

// Whether no bale is here twice, and each farm's brand is written one way.
spec fn has_no_clash(bales: [Bale]) -> Bool {
  bales.all_distinct(bale => bale_key(bale)) and every a in bales {
    every b in bales {
      if farm_key(a) == farm_key(b) { a.brand == b.brand }
    }
  }
}

fn has_lots(headings: [Text], lot_column: LotColumn) -> Bool {
  match lot_column {
    :ordinary => false
    :blank => headings.has(lot_heading)
    :published => true
  }
}

fn check_headings(headings: [Text], tests: [LabTest], ignored: [Text], lot_column: LotColumn) {
  named = headings.filter(name => not name.is_empty())
  if Set.of(named).size < named.size { fail Problem.not_csv(:duplicate_column) }

  var needed = fixed_columns + tests.map(test => column_key(test.name))
  if has_lots(headings, lot_column) { needed.push(lot_heading) }
  for name in needed {
    if not headings.has(name) { fail Problem.missing_column(name) }
  }

  for name in named {
    is_known = needed.has(name) or ignored.any(other => column_key(other) == name)
    if is_known { continue }
    fail if name == lot_heading {
      Problem.unexplained_lot_column
    } else {
      Problem.unknown_column(name)
    }
  }
}

// The headings are column keys.
data Row { headings: [Text], cells: [Text] }

fn Row.cell(self, column: Str) -> Text {
  as_seen(@cells[@headings.find(column) else panic("the headings were checked")])
}

fn Row.required_cell(self, column: Str) -> Text {
  text = @cell(column)
  if text.is_empty() { fail Problem.blank(column) }
  text
}

fn read_weight(text: Str) -> Weight? { Weight.of(try Amount.read(text)) }

fn read_result(text: Str, test: Str) -> Reading? {
  if text.is_empty() { return none }
  amount = Amount.read(text) else fail Problem.bad_result(test, text)
  reading = Reading.of(amount) else fail Problem.bad_result(test, text)
  reading
}

// Any other entry is printed, even "no" or "n/a", since a wrong guess would hide contamination.
const nothing_to_declare: List<Text> = ["", "none", "nil"]

spec fn is_declaration(entry: Str) -> Bool {
  not entry.is_empty() and entry.lower_ascii() != "none" and entry.lower_ascii() != "nil"
}

fn read_declarations(text: Str) -> List<Text> {
  claim every part in text.split(';') {
    if is_declaration(unicode.trim(part)) { result.has(unicode.trim(part)) }
  }

  claim every declared in result {
    is_declaration(declared) and any part in text.split(';') { unicode.trim(part) == declared }
  }

  var declarations = List<Text>()
  for part in text.split(';') {
    entry = unicode.trim(part)
    if not nothing_to_declare.has(entry.lower_ascii()) { declarations.push_unique(entry) }
  }

  declarations
}

pub fn read_lot_number(text: Str) -> LotNumber? { LotNumber.of(try text.parse_digits(10)) }

fn read_published_lot(row: Row, lot_column: LotColumn) -> LotNumber? {
  if not has_lots(row.headings, lot_column) { return none }
  text = row.cell(lot_heading)
  if text.is_empty() { return none }
  if lot_column is :blank { fail Problem.unkept_lot(text) }
  number = read_lot_number(text) else fail Problem.bad_lot(text)
  number
}

fn read_bale(row: Row, tests: [LabTest], lot_column: LotColumn) -> Bale {
  if row.cells.size != row.headings.size { fail Problem.not_csv(:wrong_cell_count) }
  for at, text in row.cells {
    // An unclosed quote would otherwise swallow the bales on the lines below it.
    if text.has('\n') or text.has('\r') { fail Problem.line_break_in_cell }
    if row.headings[at].is_empty() and not looks_blank(text) { fail Problem.cell_without_heading }
  }

  weight = row.required_cell("weight")
  Bale {
    id: row.required_cell("bale"),
    brand: row.required_cell("brand"),
    weight: read_weight(weight) else fail Problem.bad_weight(weight),
    results: tests.map(test => read_result(row.cell(column_key(test.name)), test.name)),
    declarations: read_declarations(row.cell("declarations")),
    published_lot: read_published_lot(row, lot_column),
  }
}

fn strict_csv(text: Str) -> Text {
  csv.repair(text, ',', csv.Leniency { trim_around_quotes: true })
}

// Moves to the next row that isn't blank. Returns false if there's none.
fn next_row(edit reader: csv.Reader) -> Bool {
  while reader.next() {
    if not reader.row.all(text => looks_blank(text)) { return true }
  }

  false
}

fn read_rows(
  edit reader: csv.Reader,
  tests: [LabTest],
  ignored: [Text],
  lot_column: LotColumn,
) -> List<Bale> {
  claim if succeeds {
    has_no_clash(result) and published_lots_have_one_brand(result)
  }

  headings: List<Text> = if next_row(edit reader) {
    reader.row.map(name => column_key(name))
  } else {
    []
  }

  check_headings(headings, tests, ignored, lot_column)

  var bales = List<Bale>(), brands = Map<Text, Mention>(), ids = Map<(Text, Text), Mention>()
  var lot_brands = Map<LotNumber, Mention>()
  while next_row(edit reader) {
    invariant has_no_clash(bales) and every earlier in bales {
      ids.has(bale_key(earlier))
        and brands.get(farm_key(earlier)) is some(first)
        and first.spelling == earlier.brand
    }

    invariant every earlier in bales {
      if earlier.published_lot is some(lot) {
        lot_brands.get(lot) is some(first) and first.spelling == earlier.brand
      }
    }

    bale = read_bale(Row { headings, cells: reader.row }, tests, lot_column)
    key = bale_key(bale)
    brand = brands.get_or_insert(key.0, Mention { line: reader.line, spelling: bale.brand })
    if brand.spelling != bale.brand { fail Problem.respelled_brand(bale.brand, brand) }
    if ids.get(key) is some(first) { fail Problem.repeated_bale(bale.brand, bale.id, first) }
    ids[key] = Mention { line: reader.line, spelling: bale.id }
    if bale.published_lot is some(lot) {
      owner = lot_brands.get_or_insert(lot, Mention { line: reader.line, spelling: bale.brand })
      if owner.spelling != bale.brand { fail Problem.lot_of_other_brand(lot, owner) }
    }

    bales.push(bale)
  }

  bales
}

// Each bale's results are in the order of `tests`. `ignored` names the columns to pass over.
pub fn read_bales(
  text: Str,
  tests: [LabTest],
  ignored: [Text],
  lot_column: LotColumn = :ordinary,
) -> List<Bale> {
  // A brand and an id name one bale, so none can be sold twice under one name.
  claim if succeeds { result.all_distinct(bale => (bale.brand, bale.id)) }

  // Nor can it be sold twice, or its farm be split, under two spellings.
  claim if succeeds { has_no_clash(result) }

  claim if succeeds { published_lots_have_one_brand(result) }

  // A `named_reader` would take a blank row for the headings, and refuse one of another length.
  strict = strict_csv(text)
  var reader = csv.reader(strict, ',')
  read_rows(edit reader, tests, ignored, lot_column) catch e {
    fail match e {
      csv.ParseError(error) => InvalidFile { line: error.line, problem: :not_csv(error.kind) }
      Problem(problem) => InvalidFile { line: reader.line, problem }
    }
  }
}

// Returns a file that `read_bales` accepted, with `lots` in its lot column, one for each bale.
pub fn with_lots(text: Str, lots: [Int?]) -> Text {
  // A spreadsheet needs the byte-order mark to read accented letters as it wrote them.
  var saved = if text.starts_with("\u{feff}") { "\u{feff}" } else { "" }
  line_ending: csv.LineEnding = if text.contains("\r\n") { :crlf } else { :lf }
  strict = strict_csv(text)
  var reader = csv.reader(strict, ',')
  var cells = accepted_row(edit reader)
  column = cells.find_where(name => column_key(name) == lot_heading)
  if column is none { cells.insert(0, lot_heading) }
  csv.add_exact_row(edit saved, cells, ',', line_ending)

  for lot in lots {
    cells = accepted_row(edit reader)
    cell = if lot is some(number) { "{number}" } else { "" }
    if column is some(at) { cells[at] = cell } else { cells.insert(0, cell) }
    csv.add_exact_row(edit saved, cells, ',', line_ending)
  }

  saved
}

fn accepted_row(edit reader: csv.Reader) -> List<Text> {
  has_row = next_row(edit reader) catch _ { panic("the file was accepted") }
  if not has_row { panic("the file has its headings, and a row for each bale") }
  reader.row
}
