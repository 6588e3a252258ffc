// Turns one row's cells into a bale.
import unicode
import ../wool { Amount, Bale, LabTest, LotNumber, Reading, Weight }
import ./headings { LotColumn, has_lots, lot_heading }
import ./problems { Problem }
import ./spelling { as_seen, column_key, looks_blank }

// The headings are column keys.
pub data Row { headings: [Text], cells: [Text] }

fn Row.cell(self, column: Str) -> Text {
  as_seen(@cells[@headings.find(column) else panic("the headings were checked")])
}

fn Row.required_cell(self, column: Str) -> Text {
  text = @cell(column)
  if text.is_empty() { fail Problem.blank_cell(column) }
  text
}

fn read_weight(text: Str) -> Weight? { Weight.of(try Amount.read(text)) }

fn read_result(text: Str, test: Str) -> Reading? {
  if text.is_empty() { return none }
  amount = Amount.read(text) else fail Problem.bad_result(test, text)
  reading = Reading.of(amount) else fail Problem.bad_result(test, text)
  reading
}

// Any other entry is printed, even "no" or "n/a", since a wrong guess would hide contamination.
const nothing_to_declare: List<Text> = ["", "none", "nil"]

spec fn is_declaration(entry: Str) -> Bool {
  not entry.is_empty() and entry.lower_ascii() != "none" and entry.lower_ascii() != "nil"
}

fn read_declarations(text: Str) -> List<Text> {
  claim every part in text.split(';') {
    if is_declaration(unicode.trim(part)) { result.has(unicode.trim(part)) }
  }

  claim every declared in result {
    is_declaration(declared) and any part in text.split(';') { unicode.trim(part) == declared }
  }

  var declarations = List<Text>()
  for part in text.split(';') {
    entry = unicode.trim(part)
    if not nothing_to_declare.has(entry.lower_ascii()) { declarations.push_unique(entry) }
  }

  declarations
}

pub fn read_lot_number(text: Str) -> LotNumber? { LotNumber.of(try text.parse_digits(10)) }

fn read_published_lot(row: Row, lot_column: LotColumn) -> LotNumber? {
  if not has_lots(row.headings, lot_column) { return none }
  text = row.cell(lot_heading)
  if text.is_empty() { return none }
  if lot_column is :absent_or_empty { fail Problem.unkept_lot(text) }
  number = read_lot_number(text) else fail Problem.bad_lot(text)
  number
}

pub fn read_bale(row: Row, tests: [LabTest], lot_column: LotColumn) -> Bale {
  if row.cells.size != row.headings.size { fail Problem.not_csv(:wrong_cell_count) }
  for at, text in row.cells {
    // An unclosed quote would otherwise swallow the bales on the lines below it.
    if text.has('\n') or text.has('\r') { fail Problem.line_break_in_cell }
    if row.headings[at].is_empty() and not looks_blank(text) { fail Problem.cell_without_heading }
  }

  weight = row.required_cell("weight")
  Bale {
    id: row.required_cell("bale"),
    brand: row.required_cell("brand"),
    weight: read_weight(weight) else fail Problem.bad_weight(weight),
    results: tests.map(test => read_result(row.cell(column_key(test.name)), test.name)),
    declarations: read_declarations(row.cell("declarations")),
    published_lot: read_published_lot(row, lot_column),
  }
}
