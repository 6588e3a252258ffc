// The mistakes for which a file of bales is refused, and how each is put to the clerk.
import csv
import ../wool { LotNumber, max_lot_number }

pub data InvalidFile { line: Int, problem: Problem }

pub type Problem =
  | not_csv(csv.ErrorKind)
  | missing_column(name: Text)
  | unknown_column(name: Text)
  | unexplained_lot_column
  | cell_without_heading
  | line_break_in_cell
  | blank_cell(column: Text)
  | bad_weight(cell: Text)
  | bad_result(test: Text, cell: Text)
  | bad_lot(cell: Text)
  | unkept_lot(cell: Text)
  | respelled_brand(brand: Text, first: Mention)
  | repeated_bale(brand: Text, id: Text, first: Mention)
  | lot_of_other_brand(lot: LotNumber, first: Mention)

// Where a brand or an id is in the file, and how it's written there.
pub data Mention { line: Int, spelling: Text }

pub fn Problem.message(self) -> Text {
  match self {
    :not_csv(kind) => "{kind.message()}"
    :missing_column(name) => "there's no column called \"{name}\""
    :unknown_column(name) => "the column \"{name}\" needs either a --tolerance or an --ignore"
    :unexplained_lot_column => {
      "the column \"lot\" may hold published lots. Add --keep to keep them. "
        + "With --ignore lot, their numbers may go to other bales"
    }
    :cell_without_heading => "there's a value in a column that has no heading"
    :line_break_in_cell => "a cell runs over several lines. Is a closing quote missing?"
    :blank_cell(column) => "the {column} is blank"
    :bad_weight(cell) =>
      "the weight \"{cell}\" must be above 0 and at most 1000000, with up to 3 decimals"
    :bad_result(test, cell) =>
      "the {test} \"{cell}\" must be a number from -1000000 to 1000000, with up to 3 decimals"
    :bad_lot(cell) => "the lot \"{cell}\" must be a whole number from 1 to {max_lot_number}"
    :unkept_lot(cell) =>
      "the bale is already in lot \"{cell}\". Add --keep, or clear the lot column to start again"
    :respelled_brand(brand, first) =>
      "the brand {brand} is written {first.spelling} on line {first.line}"
    :repeated_bale(brand, id, first) => {
      other_spelling = if first.spelling == id { "" } else { ", as {first.spelling}" }
      "{brand} bale {id} is already on line {first.line}{other_spelling}"
    }
    :lot_of_other_brand(lot, first) => "lot {lot} belongs to {first.spelling}, on line {first.line}"
  }
}
