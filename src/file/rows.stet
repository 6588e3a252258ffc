// Finds a file's rows. Reading and saving share this, so they agree on which row is which bale.
import csv
import ./spelling { looks_blank }

pub fn strict_csv(text: Str) -> Text {
  csv.repair(text, ',', csv.Leniency { trim_around_quotes: true })
}

// Moves to the next row that isn't blank. Returns false if there's none.
pub fn next_row(edit reader: csv.Reader) -> Bool {
  while reader.next() {
    if not reader.row.all(text => looks_blank(text)) { return true }
  }

  false
}
