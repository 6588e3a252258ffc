// Reads the clerk's CSV file of bales. It refuses anything that could hide a bale, a declaration or
// a lab result, and doesn't guess.
import csv
import ../wool { Bale, LabTest, LotNumber, published_lots_have_one_brand }
import ./cells { Row, read_bale }
import ./headings { LotColumn, check_headings }
import ./problems { InvalidFile, Mention, Problem }
import ./rows { next_row, strict_csv }
import ./spelling { bale_key, column_key, farm_key }

// Whether no bale is here twice, and each farm's brand is written one way.
spec fn has_no_clash(bales: [Bale]) -> Bool {
  bales.all_distinct(bale => bale_key(bale)) and every a in bales {
    every b in bales {
      if farm_key(a) == farm_key(b) { a.brand == b.brand }
    }
  }
}

fn read_rows(
  edit reader: csv.Reader,
  tests: [LabTest],
  ignored: [Text],
  lot_column: LotColumn,
) -> List<Bale> {
  claim if succeeds {
    has_no_clash(result) and published_lots_have_one_brand(result)
  }

  headings: List<Text> = if next_row(edit reader) {
    reader.row.map(name => column_key(name))
  } else {
    []
  }

  check_headings(headings, tests, ignored, lot_column)

  var bales = List<Bale>(), brands = Map<Text, Mention>(), ids = Map<(Text, Text), Mention>()
  var lot_brands = Map<LotNumber, Mention>()
  while next_row(edit reader) {
    invariant has_no_clash(bales) and every earlier in bales {
      ids.has(bale_key(earlier))
        and brands.get(farm_key(earlier)) is some(first)
        and first.spelling == earlier.brand
    }

    invariant every earlier in bales {
      if earlier.published_lot is some(lot) {
        lot_brands.get(lot) is some(first) and first.spelling == earlier.brand
      }
    }

    bale = read_bale(Row { headings, cells: reader.row }, tests, lot_column)
    key = bale_key(bale)
    brand = brands.get_or_insert(key.0, Mention { line: reader.line, spelling: bale.brand })
    if brand.spelling != bale.brand { fail Problem.respelled_brand(bale.brand, brand) }
    if ids.get(key) is some(first) { fail Problem.repeated_bale(bale.brand, bale.id, first) }
    ids[key] = Mention { line: reader.line, spelling: bale.id }
    if bale.published_lot is some(lot) {
      owner = lot_brands.get_or_insert(lot, Mention { line: reader.line, spelling: bale.brand })
      if owner.spelling != bale.brand { fail Problem.lot_of_other_brand(lot, owner) }
    }

    bales.push(bale)
  }

  bales
}

// Each bale's results are in the order of `tests`. `ignored` names the columns to pass over.
pub fn read_bales(
  text: Str,
  tests: [LabTest],
  ignored: [Text],
  lot_column: LotColumn = :ordinary,
) -> List<Bale> {
  // A brand and an id name one bale, so none can be sold twice under one name.
  claim if succeeds { result.all_distinct(bale => (bale.brand, bale.id)) }

  // Nor can it be sold twice, or its farm be split, under two spellings.
  claim if succeeds { has_no_clash(result) }

  claim if succeeds { published_lots_have_one_brand(result) }

  // A `named_reader` would take a blank row for the headings, and refuse one of another length.
  strict = strict_csv(text)
  var reader = csv.reader(strict, ',')
  read_rows(edit reader, tests, ignored, lot_column) catch e {
    fail match e {
      csv.ParseError(error) => InvalidFile { line: error.line, problem: :not_csv(error.kind) }
      Problem(problem) => InvalidFile { line: reader.line, problem }
    }
  }
}
