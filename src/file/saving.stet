// Writes the clerk's file out again, with each bale's lot.
import csv
import ./headings { lot_heading }
import ./rows { next_row, strict_csv }
import ./spelling { column_key }

// Returns a file that `read_bales` accepted, with `lots` in its lot column, one for each bale.
pub fn with_lots(text: Str, lots: [Int?]) -> Text {
  // A spreadsheet needs the byte-order mark to read accented letters as it wrote them.
  var saved = if text.starts_with("\u{feff}") { "\u{feff}" } else { "" }
  line_ending: csv.LineEnding = if text.contains("\r\n") { :crlf } else { :lf }
  strict = strict_csv(text)
  var reader = csv.reader(strict, ',')
  var cells = accepted_row(edit reader)
  column = cells.find_where(name => column_key(name) == lot_heading)
  if column is none { cells.insert(0, lot_heading) }
  csv.add_exact_row(edit saved, cells, ',', line_ending)

  for lot in lots {
    cells = accepted_row(edit reader)
    cell = if lot is some(number) { "{number}" } else { "" }
    if column is some(at) { cells[at] = cell } else { cells.insert(0, cell) }
    csv.add_exact_row(edit saved, cells, ',', line_ending)
  }

  saved
}

fn accepted_row(edit reader: csv.Reader) -> List<Text> {
  has_row = next_row(edit reader) catch _ { panic("the file was accepted") }
  if not has_row { panic("the file has its headings, and a row for each bale") }
  reader.row
}
