// The command: it reads the clerk's limits and the file of bales, and prints the catalog.
import cli
import io
import system
import unicode
import ./catalog { Catalog, build_catalog }
import ./file/cells { read_lot_number }
import ./file/headings { LotColumn, fixed_columns, lot_heading }
import ./file/reading { read_bales }
import ./file/saving { with_lots }
import ./file/spelling { column_key }
import ./grouping
import ./numbering { NumberTaken, OutOfNumbers }
import ./report
import ./reruns { rebuild_catalog }
import ./wool {
  Amount, Bale, LabTest, Limits, LotNumber, Tolerance, max_lot_number,
  published_lots_have_one_brand,
}

// Groups wool bales into auction lots, and prints the catalog and the leftovers.
data Options {
  file: cli.FileOrDash,  // a CSV file with bale, brand, weight, declarations and a column per test
  min_bales: BaleCount,  // the fewest bales in a lot
  max_bales: BaleCount,  // the most bales in a lot
  tolerances: List<(Text, Text)>,  // how far a bale may be from its lot's average; one per test
  ignored: List<Text>,  // a column that isn't a test
  first_lot: Text?,  // number the lots that this run makes N, N+1 and so on
  keep: Bool,  // keep the published lots that the file's lot column gives
  save: cli.File?,  // also write the file with each bale's lot number, under this new name
} where min_bales <= max_bales, "--min-bales is above --max-bales"

type BaleCount = Int where it >= 1, "has to be at least 1"

Options is cli.Cli {
  file as "FILE",
  tolerances as "-t --tolerance TEST=AMOUNT",
  ignored as "--ignore COLUMN",
  first_lot as "--first-lot N",
  save as "--save FILE"
}

fn Options.lot_column(self) -> LotColumn {
  if @keep { :published } else if @save is not none { :absent_or_empty } else { :ordinary }
}

data Failure { exit_code: u8, message: Text }

fn bad_option(message: Str) -> Failure { Failure { exit_code: 2, message } }

fn read_tolerance(text: Str) -> Tolerance? { Tolerance.of(try Amount.read(text.trim())) }

// A column can have only one role, so that no tolerance is silently overridden or ignored.
fn check_column_names(names: [Text], lot_column: LotColumn) {
  var seen = Set<Text>()
  for name in names {
    key = column_key(name)
    if key.is_empty() {
      fail bad_option("--tolerance and --ignore need a column's name")
    }

    if fixed_columns.has(key) or (key == lot_heading and lot_column is not :ordinary) {
      fail bad_option("the column \"{name}\" can't be a test or be ignored")
    }

    if not seen.add(key) { fail bad_option("the column \"{name}\" is named twice") }
  }
}

fn read_limits(options: Options) -> Limits {
  tests = options.tolerances.map(((name, amount)) => {
    tolerance = read_tolerance(amount) else fail bad_option(
      "the tolerance for {name} must be a number from 0 to 1000000, with up to 3 decimals"
    )
    LabTest { name: unicode.trim(name), tolerance }
  })

  if tests.is_empty() {
    fail bad_option("each test needs a --tolerance, such as micron=0.5")
  }

  check_column_names(tests.map(test => test.name) + options.ignored, options.lot_column())
  Limits { min_bales: options.min_bales, max_bales: options.max_bales, tests }
}

fn read_first_lot(options: Options) -> LotNumber? {
  text = try options.first_lot
  number = read_lot_number(text)
    else fail bad_option("--first-lot must be a whole number from 1 to {max_lot_number}")
  number
}

fn out_of_numbers(error: OutOfNumbers, first_lot: LotNumber?) -> Failure {
  cause = if first_lot is some(first) {
    "the first lot is {first}"
  } else {
    "the highest lot is {error.first_new - 1}"
  }

  new_lots = error.new_lots.with_noun("new lot", "new lots")
  Failure { exit_code: 1, message: "{cause}, so {new_lots} would pass {max_lot_number}" }
}

fn number_taken(error: NumberTaken) -> Failure {
  Failure {
    exit_code: 1,
    message: "the first lot is {error.first_new}, so a new lot would be number {error.number}, "
      + "which is already published",
  }
}

fn catalog_of(bales: [Bale], limits: Limits, should_keep: Bool, first_lot: LotNumber?) -> Catalog {
  proved require published_lots_have_one_brand(bales)
  claim if succeeds { result.is_finished(limits) }
  claim if succeeds and should_keep { result == rebuild_catalog(bales, limits, first_lot) }
  claim if succeeds and not should_keep { result == build_catalog(bales, limits, first_lot) }

  // A first run is refused only if its first lot leaves too few numbers.
  claim if not should_keep {
    fails
      == (first_lot is some(first)
        and first + grouping.group_bales(bales, limits).lots.size - 1 > max_lot_number)
  }

  {
    if should_keep {
      rebuild_catalog(bales, limits, first_lot)
    } else {
      build_catalog(bales, limits, first_lot)
    }
  } catch e {
    fail match e {
      OutOfNumbers(error) => out_of_numbers(error, first_lot)
      NumberTaken(error) => number_taken(error)
    }
  }
}

fn save_failure(error: io.Error) -> Failure {
  if error.reason is :exists {
    bad_option("{error}, and --save never overwrites")
  } else {
    Failure { exit_code: 3, message: "the file couldn't be saved: {error}" }
  }
}

// The save itself checks again. This spares the clerk a long search whose result can't be saved.
fn check_name_is_free(path: Path) {
  is_taken = io.exists(path) catch e { fail save_failure(e) }
  if is_taken { fail save_failure(io.error(path, :exists)) }
}

fn run(options: Options) {
  // What's printed is the catalog of the bales that were read, for the clerk's limits.
  claim if succeeds {
    any read_limits(_) returned limits {
      any read_bales(_, tests, _, _) returned bales {
        sale = catalog_of(bales, limits, options.keep, read_first_lot(options))
        tests == limits.tests and io.printed() == report.catalog_text(sale, limits).bytes
      }
    }
  }

  // The only write is by `save_new`, which never overwrites, and no catalog is printed if it fails.
  claim never uses files except [files.read, io.save_new]
  claim before io.with_stdout(_) { options.save is none or io.save_new returned _ }

  limits = read_limits(options)
  first_lot = read_first_lot(options)
  if options.save is some(file) { check_name_is_free(file.path()) }
  input = io.reader_or_stdin(options.file.path()).read_all() catch e {
    fail Failure { exit_code: 2, message: "{e}" }
  }

  text = input.utf8()
    else fail Failure { exit_code: 1, message: "the file isn't UTF-8. Save it as \"CSV UTF-8\"" }
  bales = read_bales(text, limits.tests, options.ignored, options.lot_column()) catch e {
    fail Failure { exit_code: 1, message: "line {e.line}: {e.problem.message()}" }
  }

  // The block frees a large catalog before its text is printed.
  output = {
    sale = catalog_of(bales, limits, options.keep, first_lot)
    if options.save is some(file) {
      saved = with_lots(text, sale.lot_numbers(bales))
      io.save_new(file.path(), saved) catch e { fail save_failure(e) }
    }

    report.catalog_text(sale, limits)
  }

  io.with_stdout(add => add(output)) catch e {
    fail Failure { exit_code: 3, message: "the catalog is incomplete: {e}" }
  }
}

fn main() -> u8 {
  options = cli.read<Options>("woollots", reject_repeats: true) catch e { return cli.report(e) }
  run(options) catch failure {
    return io.report(failure.exit_code, "woollots: {system.unquoted_line(failure.message)}")
  }

  0
}
