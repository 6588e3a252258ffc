// Which columns a file of bales has to have, and which it may.
import ../wool { LabTest }
import ./problems { Problem }
import ./spelling { column_key }

// The columns that every file has. They can't be tests, and can't be ignored.
pub const fixed_columns: List<Text> = ["bale", "brand", "weight", "declarations"]

pub const lot_heading = "lot"

// What this run expects of a column with that heading.
pub type LotColumn =
  | ordinary         // It's a test or is ignored, like any other.
  | absent_or_empty  // The run will save new numbers there, so there mustn't be any to replace.
  | published        // It has to be there, and gives each bale's published lot.

pub fn has_lots(headings: [Text], lot_column: LotColumn) -> Bool {
  match lot_column {
    :ordinary => false
    :absent_or_empty => headings.has(lot_heading)
    :published => true
  }
}

pub fn check_headings(headings: [Text], tests: [LabTest], ignored: [Text], lot_column: LotColumn) {
  named = headings.filter(name => not name.is_empty())
  if Set.of(named).size < named.size { fail Problem.not_csv(:duplicate_column) }

  var needed = fixed_columns + tests.map(test => column_key(test.name))
  if has_lots(headings, lot_column) { needed.push(lot_heading) }
  for name in needed {
    if not headings.has(name) { fail Problem.missing_column(name) }
  }

  for name in named {
    is_known = needed.has(name) or ignored.any(other => column_key(other) == name)
    if is_known { continue }
    fail if name == lot_heading {
      Problem.unexplained_lot_column
    } else {
      Problem.unknown_column(name)
    }
  }
}
