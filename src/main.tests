// These tests run the real main on a simulated machine. This file has the helpers, and the tests of
// input, output and exit codes. Those of each other subject have a file in command/.
import server/scenarios { CommandResult, main_host, run_command, start_command }

pub const bales_csv = """
  bale,brand,weight,micron,strength,shed,declarations
  1,GLENROY,200,18.0,40,north,
  2,GLENROY,100,18.6,34,north,
  3,GLENROY,150,18.2,20,south,
  4,KIA ORA,180,18.1,38,south,dark fibers

  """

// The options for lots of these sizes, and for the one test that every file here has.
pub fn lots_of(min_bales: Int, max_bales: Int) -> Text {
  "--min-bales {min_bales} --max-bales {max_bales} -t micron=0.5"
}

pub const bales_csv_options = "{lots_of(2, 4)} --tolerance Strength=5 --ignore shed"

pub fn with_tool(scene: fn()) {
  scenarios.run(main, autostart: false, files: [("bales.csv", bales_csv)], scene)
}

pub fn refused(exit_code: u8, message: Str) -> CommandResult {
  CommandResult { exit_code, stderr: "woollots: {message}\n" }
}

// Runs the tool once, on standard input, and expects just this catalog.
pub fn expect_catalog(options: Str, input: Str, stdout: Str) {
  with_tool(() => {
    expect run_command("- {options}", input: input) == CommandResult { stdout }
  })
}

// Runs it in the same way, and expects just this message, with no catalog and no file saved.
pub fn expect_refusal(options: Str, input: Str, exit_code: u8, message: Str) {
  with_tool(() => {
    expect run_command("- {options}", input: input) == refused(exit_code, message)
    expect_nothing_saved()
  })
}

pub fn expect_nothing_saved() {
  main_host().edit_disk(disk => { expect disk.files.keys() == ["bales.csv"] })
}

pub const micron_header = "bale,brand,weight,micron,declarations\n"
pub const strength_header = "bale,brand,weight,micron,strength,declarations\n"

const catalog_text = """
  4 bales: 2 in 1 lot, 2 left over
  Bales per lot: 2 to 4. Tolerances: micron 0.5, Strength 5.

  Lot 1: GLENROY, 2 bales
    bale       weight  micron  Strength
    1             200    18          40
    2             100    18.6        34
    whole lot     300    18.2        38

  Leftover: GLENROY bale 3, weight 150
    Its Strength of 20 is too far from its brand's other undeclared and fully tested bales. A lot needs 2 bales, and none is near enough to join it.

  Leftover: KIA ORA bale 4, weight 180
    DECLARED: dark fibers
    A lot needs 2 bales, and its brand has only 1 declared and fully tested.

  """

test "a file or standard input becomes a catalog" with scenarios {
  with_tool(() => {
    expect run_command("bales.csv {bales_csv_options}") == CommandResult { stdout: catalog_text }
    expect run_command("- {bales_csv_options}", input: bales_csv)
      == CommandResult { stdout: catalog_text }
  })
}

test "a file with no bales gives an empty catalog" with scenarios {
  with_tool(() => {
    outcome = run_command("- {bales_csv_options}", input: bales_csv.lines()[0])
    expect outcome.exit_code == 0
      and outcome.stdout.starts_with("0 bales: 0 in 0 lots, 0 left over")
  })
}

test "a mistake in the file exits with 1, and prints no catalog" with scenarios {
  with_tool(() => {
    expect run_command("- {bales_csv_options}", input: "{bales_csv}1,GLENROY,190,18,40,north,\n")
      == refused(1, "line 6: GLENROY bale 1 is already on line 2")
    expect run_command("bales.csv {lots_of(2, 4)} --ignore shed")
      == refused(1, `line 1: the column "strength" needs either a --tolerance or an --ignore`)
    expect run_command("- {bales_csv_options}", input: [0xff])
      == refused(1, `the file isn't UTF-8. Save it as "CSV UTF-8"`)
  })
}

test "a bad command line or a missing file exits with 2" with scenarios {
  with_tool(() => {
    expect run_command("x {bales_csv_options}") == refused(2, `"x": no such file or folder`)
    expect run_command("bales.csv --min-bales 2 --max-bales 4")
      == refused(2, "each test needs a --tolerance, such as micron=0.5")
    expect run_command("bales.csv {bales_csv_options} -t yield=-1") == refused(
      2,
      "the tolerance for yield must be a number from 0 to 1000000, with up to 3 decimals",
    )
    expect run_command("bales.csv {bales_csv_options} -t MICRON=9")
      == refused(2, `the column "MICRON" is named twice`)
    expect run_command("bales.csv {bales_csv_options} --ignore micron")
      == refused(2, `the column "micron" is named twice`)
    expect run_command("bales.csv {bales_csv_options} --ignore Declarations")
      == refused(2, `the column "Declarations" can't be a test or be ignored`)
    expect run_command("bales.csv {bales_csv_options} --ignore ' '")
      == refused(2, "--tolerance and --ignore need a column's name")
    expect run_command("bales.csv --min-bales 5 --max-bales 4 -t micron=1").stderr
      .contains("--min-bales is above --max-bales")
    expect run_command("bales.csv --min-bales 0 --max-bales 4 -t micron=1").exit_code == 2
  })
}

test "a reader that goes away ends the tool with 141" with scenarios {
  with_tool(() => {
    process = start_command("bales.csv {bales_csv_options}")
    process.close_output()
    expect process.wait_for_exit(1m) == 141
  })
}
