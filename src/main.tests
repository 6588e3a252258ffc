// These tests run the real main on a simulated machine.
import server/scenarios { CommandResult, run_command, start_command }

const bales_csv = """
  bale,brand,weight,micron,strength,shed,declarations
  1,GLENROY,200,18.0,40,north,
  2,GLENROY,100,18.6,34,north,
  3,GLENROY,150,18.2,20,south,
  4,KIA ORA,180,18.1,38,south,dark fibers

  """

const options = "--min-bales 2 --max-bales 4 -t micron=0.5 --tolerance Strength=5 --ignore shed"

const catalog_text = """
  4 bales: 2 in 1 lot, 2 left over
  Bales per lot: 2 to 4. Tolerances: micron 0.5, Strength 5.

  Lot 1: GLENROY, 2 bales
    bale       weight  micron  Strength
    1             200    18          40
    2             100    18.6        34
    whole lot     300    18.2        38

  Leftover: GLENROY bale 3, weight 150
    Its Strength of 20 is too far from its brand's other undeclared and fully tested bales. A lot needs 2 bales, and none is near enough to join it.

  Leftover: KIA ORA bale 4, weight 180
    DECLARED: dark fibers
    A lot needs 2 bales, and its brand has only 1 declared and fully tested.

  """

fn with_tool(scene: fn()) {
  scenarios.run(main, autostart: false, files: [("bales.csv", bales_csv)], scene)
}

fn refused(exit_code: u8, message: Str) -> CommandResult {
  CommandResult { exit_code, stderr: "woollots: {message}\n" }
}

test "a file or standard input becomes a catalog" with scenarios {
  with_tool(() => {
    expect run_command("bales.csv {options}") == CommandResult { stdout: catalog_text }
    expect run_command("- {options}", input: bales_csv) == CommandResult { stdout: catalog_text }
  })
}

test "a file with no bales gives an empty catalog" with scenarios {
  with_tool(() => {
    outcome = run_command("- {options}", input: bales_csv.lines()[0])
    expect outcome.exit_code == 0
      and outcome.stdout.starts_with("0 bales: 0 in 0 lots, 0 left over")
  })
}

test "a mistake in the file exits with 1, and prints no catalog" with scenarios {
  with_tool(() => {
    expect run_command("- {options}", input: "{bales_csv}1,GLENROY,190,18,40,north,\n")
      == refused(1, "line 6: GLENROY bale 1 is already on line 2")
    expect run_command("bales.csv --min-bales 2 --max-bales 4 -t micron=0.5 --ignore shed")
      == refused(1, `line 1: the column "strength" needs either a --tolerance or an --ignore`)
    expect run_command("- {options}", input: [0xff])
      == refused(1, `the file isn't UTF-8. Save it as "CSV UTF-8"`)
  })
}

test "a bad command line or a missing file exits with 2" with scenarios {
  with_tool(() => {
    expect run_command("x {options}") == refused(2, `"x": no such file or folder`)
    expect run_command("bales.csv --min-bales 2 --max-bales 4")
      == refused(2, "each test needs a --tolerance, such as micron=0.5")
    expect run_command("bales.csv {options} -t yield=-1") == refused(
      2,
      "the tolerance for yield must be a number from 0 to 1000000, with up to 3 decimals",
    )
    expect run_command("bales.csv {options} -t MICRON=9")
      == refused(2, `the column "MICRON" is named twice`)
    expect run_command("bales.csv {options} --ignore micron")
      == refused(2, `the column "micron" is named twice`)
    expect run_command("bales.csv {options} --ignore Declarations")
      == refused(2, `the column "Declarations" can't be a test or be ignored`)
    expect run_command("bales.csv {options} --ignore ' '")
      == refused(2, "--tolerance and --ignore need a column's name")
    expect run_command("bales.csv --min-bales 5 --max-bales 4 -t micron=1").stderr
      .contains("--min-bales is above --max-bales")
    expect run_command("bales.csv --min-bales 0 --max-bales 4 -t micron=1").exit_code == 2
  })
}

test "a reader that goes away ends the tool with 141" with scenarios {
  with_tool(() => {
    process = start_command("bales.csv {options}")
    process.close_output()
    expect process.wait_for_exit(1m) == 141
  })
}

const micron_header = "bale,brand,weight,micron,declarations\n"

test "a bale that's entered two ways is refused" with scenarios {
  (rows, message) = each(
    (
      "7,GLENROY,190,18.2,\n007,GLENROY,190,18.2,\n",
      "line 3: GLENROY bale 007 is already on line 2, as 7",
    ),
    (
      "7a,GLENROY,190,18.2,\n8,GLENROY,185,18.4,\n07A,GLENROY,190,18.2,dark fibers\n",
      "line 4: GLENROY bale 07A is already on line 2, as 7a",
    ),
    (
      "7,GLENROY,190,18.2,dark fibers\n8,GLENROY,185,18.4,dark fibers\n"
        + "7,Glenroy,190,18.2,\n9,Glenroy,181,18.3,\n",
      "line 4: the brand Glenroy is written GLENROY on line 2",
    ),
  )
  with_tool(() => {
    expect run_command("- --min-bales 2 --max-bales 6 -t micron=0.5", input: micron_header + rows)
      == refused(1, message)
  })
}

test "names keep their case and their zeros in the catalog" with scenarios {
  rows = """
    007,Glenroy,190,18.2,
    70,Glenroy,185,18.4,
    A7,Glenroy,181,18.3,
    A07,Glenroy,194,18.1,
    7,KIA ORA,195,18.3,
    """
  stdout = """
    5 bales: 4 in 1 lot, 1 left over
    Bales per lot: 4 to 6. Tolerances: micron 0.5.

    Lot 1: Glenroy, 4 bales
      bale       weight  micron
      007           190  18.2
      70            185  18.4
      A7            181  18.3
      A07           194  18.1
      whole lot     750  18.248

    Leftover: KIA ORA bale 7, weight 195
      A lot needs 4 bales, and its brand has only 1 undeclared and fully tested.

    """
  with_tool(() => {
    expect run_command("- --min-bales 4 --max-bales 6 -t micron=0.5", input: micron_header + rows)
      == CommandResult { stdout }
  })
}

fn expect_catalog(sizes: Str, rows: Str, stdout: Str) {
  input = "bale,brand,weight,micron,strength,declarations\n{rows}"
  with_tool(() => {
    expect run_command("- {sizes} -t micron=0.5 -t strength=4", input: input)
      == CommandResult { stdout }
  })
}

test "a small clip gets the one lot that it could make" with scenarios {
  rows = """
    1,GLENROY,170,18.7,39,
    2,GLENROY,197,18.4,31,
    3,GLENROY,194,19,36,
    4,GLENROY,199,18.4,28,
    5,GLENROY,161,18.1,38,
    """
  stdout = """
    5 bales: 3 in 1 lot, 2 left over
    Bales per lot: 3 to 6. Tolerances: micron 0.5, strength 4.

    Lot 1: GLENROY, 3 bales
      bale       weight  micron  strength
      2             197  18.4      31
      3             194  19        36
      5             161  18.1      38
      whole lot     552  18.523    34.799

    Leftover: GLENROY bale 1, weight 170
      If it joined lot 1, the nearest, bale 2 would be more than 4 from the average strength. No new lot was found for it.

    Leftover: GLENROY bale 4, weight 199
      If it joined lot 1, the nearest, bale 3 would be more than 0.5 from the average micron. No new lot was found for it.

    """
  expect_catalog("--min-bales 3 --max-bales 6", rows, stdout)
}

test "a small clip's declared bales make the largest lot that they could" with scenarios {
  rows = """
    1,GLENROY,154,18.1,36,dark fibers
    2,GLENROY,201,18.2,36,dark fibers
    3,GLENROY,186,19,40,baling twine
    4,GLENROY,190,19,36,dark fibers
    5,GLENROY,153,18.4,40,dark fibers
    6,GLENROY,150,18.1,43,branding paint
    """
  stdout = """
    6 bales: 5 in 1 lot, 1 left over
    Bales per lot: 3 to 6. Tolerances: micron 0.5, strength 4.

    Lot 1: GLENROY, 5 bales
      DECLARED: dark fibers
      DECLARED: baling twine
      bale       weight  micron  strength  declarations
      1             154  18.1      36      dark fibers
      2             201  18.2      36      dark fibers
      3             186  19        40      baling twine
      4             190  19        36      dark fibers
      5             153  18.4      40      dark fibers
      whole lot     884  18.557    37.534

    Leftover: GLENROY bale 6, weight 150
      DECLARED: branding paint
      If it joined lot 1, the nearest, bale 3 would be more than 0.5 from the average micron. No new lot was found for it.

    """
  expect_catalog("--min-bales 3 --max-bales 6", rows, stdout)
}

test "untested bales and those of the other kind don't stop a clip from counting as small"
    with scenarios {
  rows = """
    1,GLENROY,176,18.5,35,
    2,GLENROY,174,18.9,35,
    3,GLENROY,179,18.1,38,
    4,GLENROY,194,19,39,
    5,GLENROY,172,18.2,39,
    6,GLENROY,164,18.5,35,
    7,GLENROY,155,17.7,33,
    8,GLENROY,188,21.4,38,
    9,GLENROY,191,16.2,36,
    10,GLENROY,183,18.6,22,
    11,GLENROY,180,18.5,,
    12,GLENROY,177,18.5,37,dark fibers
    """
  stdout = """
    12 bales: 6 in 1 lot, 6 left over
    Bales per lot: 4 to 12. Tolerances: micron 0.5, strength 4.

    Lot 1: GLENROY, 6 bales
      bale       weight  micron  strength
      1             176  18.5       35
      2             174  18.9       35
      3             179  18.1       38
      4             194  19         39
      5             172  18.2       39
      6             164  18.5       35
      whole lot    1059  18.541     36.89

    Leftover: GLENROY bale 7, weight 155
      If it joined lot 1, the nearest, it would be more than 0.5 from the average micron. No new lot was found for it.

    Leftover: GLENROY bale 8, weight 188
      Its micron of 21.4 is too far from its brand's other undeclared and fully tested bales. A lot needs 4 bales, and none is near enough to join it.

    Leftover: GLENROY bale 9, weight 191
      Its micron of 16.2 is too far from its brand's other undeclared and fully tested bales. A lot needs 4 bales, and none is near enough to join it.

    Leftover: GLENROY bale 10, weight 183
      Its strength of 22 is too far from its brand's other undeclared and fully tested bales. A lot needs 4 bales, and none is near enough to join it.

    Leftover: GLENROY bale 11, weight 180
      It has no result for strength.

    Leftover: GLENROY bale 12, weight 177
      DECLARED: dark fibers
      A lot needs 4 bales, and its brand has only 1 declared and fully tested.

    """
  expect_catalog("--min-bales 4 --max-bales 12", rows, stdout)
}
