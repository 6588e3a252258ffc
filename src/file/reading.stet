// Reads the clerk's CSV file of bales. It refuses anything that could hide a bale, a declaration or
// a lab result, and doesn't guess.
import csv
import ../wool { Bale, LabTest, published_lots_have_one_brand }
import ./cells { Row, read_bale }
import ./clashes { Register, has_no_clash }
import ./headings { LotColumn, check_headings }
import ./problems { InvalidFile, Problem }
import ./rows { next_row, strict_csv }
import ./spelling { column_key }

fn read_rows(
  edit reader: csv.Reader,
  tests: [LabTest],
  ignored: [Text],
  lot_column: LotColumn,
) -> List<Bale> {
  claim if succeeds {
    has_no_clash(result) and published_lots_have_one_brand(result)
  }

  headings: List<Text> = if next_row(edit reader) {
    reader.row.map(name => column_key(name))
  } else {
    []
  }

  check_headings(headings, tests, ignored, lot_column)

  var register = Register.new()
  while next_row(edit reader) {
    invariant register.is_sound()

    register.add(read_bale(Row { headings, cells: reader.row }, tests, lot_column), reader.line)
  }

  register.into_bales()
}

// Each bale's results are in the order of `tests`. `ignored` names the columns to pass over.
pub fn read_bales(
  text: Str,
  tests: [LabTest],
  ignored: [Text],
  lot_column: LotColumn = :ordinary,
) -> List<Bale> {
  // A brand and an id name one bale, so none can be sold twice under one name.
  claim if succeeds { result.all_distinct(bale => (bale.brand, bale.id)) }

  // Nor can it be sold twice, or its farm be split, under two spellings.
  claim if succeeds { has_no_clash(result) }

  claim if succeeds { published_lots_have_one_brand(result) }

  // A `named_reader` would take a blank row for the headings, and refuse one of another length.
  strict = strict_csv(text)
  var reader = csv.reader(strict, ',')
  read_rows(edit reader, tests, ignored, lot_column) catch e {
    fail match e {
      csv.ParseError(error) => InvalidFile { line: error.line, problem: :not_csv(error.kind) }
      Problem(problem) => InvalidFile { line: reader.line, problem }
    }
  }
}
