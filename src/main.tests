// These tests run the real main on a simulated machine.
import server/scenarios {
  CommandResult, check_all_or_nothing, check_concurrent, main_host, read_file, run_command,
  start_command, write_file,
}

const bales_csv = """
  bale,brand,weight,micron,strength,shed,declarations
  1,GLENROY,200,18.0,40,north,
  2,GLENROY,100,18.6,34,north,
  3,GLENROY,150,18.2,20,south,
  4,KIA ORA,180,18.1,38,south,dark fibers

  """

// The options for lots of these sizes, and for the one test that every file here has.
fn lots_of(min_bales: Int, max_bales: Int) -> Text {
  "--min-bales {min_bales} --max-bales {max_bales} -t micron=0.5"
}

const bales_csv_options = "{lots_of(2, 4)} --tolerance Strength=5 --ignore shed"

const catalog_text = """
  4 bales: 2 in 1 lot, 2 left over
  Bales per lot: 2 to 4. Tolerances: micron 0.5, Strength 5.

  Lot 1: GLENROY, 2 bales
    bale       weight  micron  Strength
    1             200    18          40
    2             100    18.6        34
    whole lot     300    18.2        38

  Leftover: GLENROY bale 3, weight 150
    Its Strength of 20 is too far from its brand's other undeclared and fully tested bales. A lot needs 2 bales, and none is near enough to join it.

  Leftover: KIA ORA bale 4, weight 180
    DECLARED: dark fibers
    A lot needs 2 bales, and its brand has only 1 declared and fully tested.

  """

fn with_tool(scene: fn()) {
  scenarios.run(main, autostart: false, files: [("bales.csv", bales_csv)], scene)
}

fn refused(exit_code: u8, message: Str) -> CommandResult {
  CommandResult { exit_code, stderr: "woollots: {message}\n" }
}

// Runs the tool once, on standard input, and expects just this catalog.
fn expect_catalog(options: Str, input: Str, stdout: Str) {
  with_tool(() => {
    expect run_command("- {options}", input: input) == CommandResult { stdout }
  })
}

// Runs it in the same way, and expects just this message, with no catalog and no file saved.
fn expect_refusal(options: Str, input: Str, exit_code: u8, message: Str) {
  with_tool(() => {
    expect run_command("- {options}", input: input) == refused(exit_code, message)
    expect_nothing_saved()
  })
}

fn expect_nothing_saved() {
  main_host().edit_disk(disk => { expect disk.files.keys() == ["bales.csv"] })
}

const micron_header = "bale,brand,weight,micron,declarations\n"
const strength_header = "bale,brand,weight,micron,strength,declarations\n"

test "a file or standard input becomes a catalog" with scenarios {
  with_tool(() => {
    expect run_command("bales.csv {bales_csv_options}") == CommandResult { stdout: catalog_text }
    expect run_command("- {bales_csv_options}", input: bales_csv)
      == CommandResult { stdout: catalog_text }
  })
}

test "a file with no bales gives an empty catalog" with scenarios {
  with_tool(() => {
    outcome = run_command("- {bales_csv_options}", input: bales_csv.lines()[0])
    expect outcome.exit_code == 0
      and outcome.stdout.starts_with("0 bales: 0 in 0 lots, 0 left over")
  })
}

test "a mistake in the file exits with 1, and prints no catalog" with scenarios {
  with_tool(() => {
    expect run_command("- {bales_csv_options}", input: "{bales_csv}1,GLENROY,190,18,40,north,\n")
      == refused(1, "line 6: GLENROY bale 1 is already on line 2")
    expect run_command("bales.csv {lots_of(2, 4)} --ignore shed")
      == refused(1, `line 1: the column "strength" needs either a --tolerance or an --ignore`)
    expect run_command("- {bales_csv_options}", input: [0xff])
      == refused(1, `the file isn't UTF-8. Save it as "CSV UTF-8"`)
  })
}

test "a bad command line or a missing file exits with 2" with scenarios {
  with_tool(() => {
    expect run_command("x {bales_csv_options}") == refused(2, `"x": no such file or folder`)
    expect run_command("bales.csv --min-bales 2 --max-bales 4")
      == refused(2, "each test needs a --tolerance, such as micron=0.5")
    expect run_command("bales.csv {bales_csv_options} -t yield=-1") == refused(
      2,
      "the tolerance for yield must be a number from 0 to 1000000, with up to 3 decimals",
    )
    expect run_command("bales.csv {bales_csv_options} -t MICRON=9")
      == refused(2, `the column "MICRON" is named twice`)
    expect run_command("bales.csv {bales_csv_options} --ignore micron")
      == refused(2, `the column "micron" is named twice`)
    expect run_command("bales.csv {bales_csv_options} --ignore Declarations")
      == refused(2, `the column "Declarations" can't be a test or be ignored`)
    expect run_command("bales.csv {bales_csv_options} --ignore ' '")
      == refused(2, "--tolerance and --ignore need a column's name")
    expect run_command("bales.csv --min-bales 5 --max-bales 4 -t micron=1").stderr
      .contains("--min-bales is above --max-bales")
    expect run_command("bales.csv --min-bales 0 --max-bales 4 -t micron=1").exit_code == 2
  })
}

test "a reader that goes away ends the tool with 141" with scenarios {
  with_tool(() => {
    process = start_command("bales.csv {bales_csv_options}")
    process.close_output()
    expect process.wait_for_exit(1m) == 141
  })
}

test "a bale that's entered two ways is refused" with scenarios {
  (rows, message) = each(
    (
      "7,GLENROY,190,18.2,\n007,GLENROY,190,18.2,\n",
      "line 3: GLENROY bale 007 is already on line 2, as 7",
    ),
    (
      "7a,GLENROY,190,18.2,\n8,GLENROY,185,18.4,\n07A,GLENROY,190,18.2,dark fibers\n",
      "line 4: GLENROY bale 07A is already on line 2, as 7a",
    ),
    (
      "7,GLENROY,190,18.2,dark fibers\n8,GLENROY,185,18.4,dark fibers\n"
        + "7,Glenroy,190,18.2,\n9,Glenroy,181,18.3,\n",
      "line 4: the brand Glenroy is written GLENROY on line 2",
    ),
  )
  expect_refusal(lots_of(2, 6), micron_header + rows, 1, message)
}

test "names keep their case and their zeros in the catalog" with scenarios {
  rows = """
    007,Glenroy,190,18.2,
    70,Glenroy,185,18.4,
    A7,Glenroy,181,18.3,
    A07,Glenroy,194,18.1,
    7,KIA ORA,195,18.3,
    """
  stdout = """
    5 bales: 4 in 1 lot, 1 left over
    Bales per lot: 4 to 6. Tolerances: micron 0.5.

    Lot 1: Glenroy, 4 bales
      bale       weight  micron
      007           190  18.2
      70            185  18.4
      A7            181  18.3
      A07           194  18.1
      whole lot     750  18.248

    Leftover: KIA ORA bale 7, weight 195
      A lot needs 4 bales, and its brand has only 1 undeclared and fully tested.

    """
  expect_catalog(lots_of(4, 6), micron_header + rows, stdout)
}

test "a small clip gets the one lot that it could make" with scenarios {
  rows = """
    1,GLENROY,170,18.7,39,
    2,GLENROY,197,18.4,31,
    3,GLENROY,194,19,36,
    4,GLENROY,199,18.4,28,
    5,GLENROY,161,18.1,38,
    """
  stdout = """
    5 bales: 3 in 1 lot, 2 left over
    Bales per lot: 3 to 6. Tolerances: micron 0.5, strength 4.

    Lot 1: GLENROY, 3 bales
      bale       weight  micron  strength
      2             197  18.4      31
      3             194  19        36
      5             161  18.1      38
      whole lot     552  18.523    34.799

    Leftover: GLENROY bale 1, weight 170
      If it joined lot 1, the nearest, bale 2 would be more than 4 from the average strength. No new lot was found for it.

    Leftover: GLENROY bale 4, weight 199
      If it joined lot 1, the nearest, bale 3 would be more than 0.5 from the average micron. No new lot was found for it.

    """
  expect_catalog("{lots_of(3, 6)} -t strength=4", strength_header + rows, stdout)
}

test "a small clip's declared bales make the largest lot that they could" with scenarios {
  rows = """
    1,GLENROY,154,18.1,36,dark fibers
    2,GLENROY,201,18.2,36,dark fibers
    3,GLENROY,186,19,40,baling twine
    4,GLENROY,190,19,36,dark fibers
    5,GLENROY,153,18.4,40,dark fibers
    6,GLENROY,150,18.1,43,branding paint
    """
  stdout = """
    6 bales: 5 in 1 lot, 1 left over
    Bales per lot: 3 to 6. Tolerances: micron 0.5, strength 4.

    Lot 1: GLENROY, 5 bales
      DECLARED: dark fibers
      DECLARED: baling twine
      bale       weight  micron  strength  declarations
      1             154  18.1      36      dark fibers
      2             201  18.2      36      dark fibers
      3             186  19        40      baling twine
      4             190  19        36      dark fibers
      5             153  18.4      40      dark fibers
      whole lot     884  18.557    37.534

    Leftover: GLENROY bale 6, weight 150
      DECLARED: branding paint
      If it joined lot 1, the nearest, bale 3 would be more than 0.5 from the average micron. No new lot was found for it.

    """
  expect_catalog("{lots_of(3, 6)} -t strength=4", strength_header + rows, stdout)
}

test "untested bales and those of the other kind don't stop a clip from counting as small"
    with scenarios {
  rows = """
    1,GLENROY,176,18.5,35,
    2,GLENROY,174,18.9,35,
    3,GLENROY,179,18.1,38,
    4,GLENROY,194,19,39,
    5,GLENROY,172,18.2,39,
    6,GLENROY,164,18.5,35,
    7,GLENROY,155,17.7,33,
    8,GLENROY,188,21.4,38,
    9,GLENROY,191,16.2,36,
    10,GLENROY,183,18.6,22,
    11,GLENROY,180,18.5,,
    12,GLENROY,177,18.5,37,dark fibers
    """
  stdout = """
    12 bales: 6 in 1 lot, 6 left over
    Bales per lot: 4 to 12. Tolerances: micron 0.5, strength 4.

    Lot 1: GLENROY, 6 bales
      bale       weight  micron  strength
      1             176  18.5       35
      2             174  18.9       35
      3             179  18.1       38
      4             194  19         39
      5             172  18.2       39
      6             164  18.5       35
      whole lot    1059  18.541     36.89

    Leftover: GLENROY bale 7, weight 155
      If it joined lot 1, the nearest, it would be more than 0.5 from the average micron. No new lot was found for it.

    Leftover: GLENROY bale 8, weight 188
      Its micron of 21.4 is too far from its brand's other undeclared and fully tested bales. A lot needs 4 bales, and none is near enough to join it.

    Leftover: GLENROY bale 9, weight 191
      Its micron of 16.2 is too far from its brand's other undeclared and fully tested bales. A lot needs 4 bales, and none is near enough to join it.

    Leftover: GLENROY bale 10, weight 183
      Its strength of 22 is too far from its brand's other undeclared and fully tested bales. A lot needs 4 bales, and none is near enough to join it.

    Leftover: GLENROY bale 11, weight 180
      It has no result for strength.

    Leftover: GLENROY bale 12, weight 177
      DECLARED: dark fibers
      A lot needs 4 bales, and its brand has only 1 declared and fully tested.

    """
  expect_catalog("{lots_of(4, 12)} -t strength=4", strength_header + rows, stdout)
}

// The first ten make a lot of six, but only if every grouping is tried. The last is a stray.
const clip_of_eleven = """
  1,GLENROY,179,19,36,
  2,GLENROY,181,19.5,35,
  3,GLENROY,161,18.4,32,
  4,GLENROY,198,18.3,32,
  5,GLENROY,162,19,38,
  6,GLENROY,169,18,39,
  7,GLENROY,197,18.2,36,
  8,GLENROY,203,18.8,31,
  9,GLENROY,191,18.7,28,
  10,GLENROY,182,19.2,42,
  11,GLENROY,180,30,35,
  """

test "an eleventh bale that fits nowhere doesn't cost a clip its lot" with scenarios {
  stdout = """
    11 bales: 6 in 1 lot, 5 left over
    Bales per lot: 5 to 8. Tolerances: micron 0.5, strength 4.

    Lot 1: GLENROY, 6 bales
      bale       weight  micron  strength
      1             179  19        36
      3             161  18.4      32
      4             198  18.3      32
      5             162  19        38
      7             197  18.2      36
      8             203  18.8      31
      whole lot    1100  18.606    34.066

    Leftover: GLENROY bale 2, weight 181
      If it joined lot 1, the nearest, it would be more than 0.5 from the average micron. No new lot was found for it.

    Leftover: GLENROY bale 6, weight 169
      If it joined lot 1, the nearest, it would be more than 0.5 from the average micron. No new lot was found for it.

    Leftover: GLENROY bale 9, weight 191
      If it joined lot 1, the nearest, it would be more than 4 from the average strength. No new lot was found for it.

    Leftover: GLENROY bale 10, weight 182
      If it joined lot 1, the nearest, it would be more than 0.5 from the average micron. No new lot was found for it.

    Leftover: GLENROY bale 11, weight 180
      Its micron of 30 is too far from its brand's other undeclared and fully tested bales. A lot needs 5 bales, and none is near enough to join it.

    """
  expect_catalog("{lots_of(5, 8)} -t strength=4", strength_header + clip_of_eleven, stdout)
}

test "a bale is a stray even if kept, untested, declared or other brands' bales are near"
    with scenarios {
  input = "lot,{strength_header}" + clip_of_eleven.lines().map(row => ",{row}\n").join("")
  (lot, brand, strength, declared) = each(
    ("1", "GLENROY", "35", ""),
    ("", "GLENROY", "", ""),
    ("", "GLENROY", "35", "wire"),
    ("", "ARDEN", "35", ""),
  )
  near = List.filled_by(5, at => "{lot},{12 + at},{brand},180,30,{strength},{declared}\n")
  command = "- {lots_of(5, 8)} -t strength=4 --keep"
  with_tool(() => {
    expect run_command(command, input: input + near.join("")).stdout
      .contains(": GLENROY, 6 bales\n")
  })
}

test "strays that are near each other don't stop a clip from counting as small" with scenarios {
  rows = """
    1,KIA ORA,201,18.6,42,
    2,KIA ORA,160,18.3,31,
    3,KIA ORA,157,18.8,35,
    4,KIA ORA,180,19,33,
    5,KIA ORA,203,18.9,33,
    6,KIA ORA,163,19,36,
    7,KIA ORA,162,18.2,36,
    8,KIA ORA,204,18.6,30,
    9,KIA ORA,200,17.9,29,
    10,KIA ORA,202,19.3,42,
    11,KIA ORA,171,21.2,30,
    12,KIA ORA,166,21.4,29,
    13,KIA ORA,174,21.3,31,
    """
  stdout = """
    13 bales: 7 in 1 lot, 6 left over
    Bales per lot: 4 to 12. Tolerances: micron 0.5, strength 4.

    Lot 1: KIA ORA, 7 bales
      bale       weight  micron  strength
      2             160  18.3       31
      3             157  18.8       35
      4             180  19         33
      5             203  18.9       33
      6             163  19         36
      7             162  18.2       36
      8             204  18.6       30
      whole lot    1229  18.695     33.29

    Leftover: KIA ORA bale 1, weight 201
      If it joined lot 1, the nearest, it would be more than 4 from the average strength. No new lot was found for it.

    Leftover: KIA ORA bale 9, weight 200
      If it joined lot 1, the nearest, it would be more than 0.5 from the average micron. No new lot was found for it.

    Leftover: KIA ORA bale 10, weight 202
      If it joined lot 1, the nearest, it would be more than 0.5 from the average micron. No new lot was found for it.

    Leftover: KIA ORA bale 11, weight 171
      Its micron of 21.2 is too far from its brand's other undeclared and fully tested bales. A lot needs 4 bales, and only 2 are near enough to join it.

    Leftover: KIA ORA bale 12, weight 166
      Its micron of 21.4 is too far from its brand's other undeclared and fully tested bales. A lot needs 4 bales, and only 2 are near enough to join it.

    Leftover: KIA ORA bale 13, weight 174
      Its micron of 21.3 is too far from its brand's other undeclared and fully tested bales. A lot needs 4 bales, and only 2 are near enough to join it.

    """
  expect_catalog("{lots_of(4, 12)} -t strength=4", strength_header + rows, stdout)
}

test "late bales get new lots, and leave the published ones alone" with scenarios {
  sale = """
    bale,brand,lot,weight,micron,strength,declarations
    1,GLENROY,007,192,18.2,38,
    2,GLENROY,7,185,18.6,41,
    1,KIA ORA,2,195,20.1,35,
    2,KIA ORA,2,190,20.3,36,
    3,KIA ORA,,180,20.2,37,
    3,GLENROY,,198,18.4,36,
    4,GLENROY,,170,18.3,39,
    1,ARDEN,,201,17.4,33,
    2,ARDEN,,199,17.6,34,

    """
  stdout = """
    9 bales: 8 in 4 lots, 1 left over
    Bales per lot: 2 to 4. Tolerances: micron 0.5, strength 4.
    Lots: 2 kept, 0 withdrawn, 2 new.

    Lot 2: KIA ORA, 2 bales
      bale       weight  micron  strength
      1             195  20.1      35
      2             190  20.3      36
      whole lot     385  20.199    35.494

    Lot 7: GLENROY, 2 bales
      bale       weight  micron  strength
      1             192  18.2      38
      2             185  18.6      41
      whole lot     377  18.396    39.472

    Lot 8: ARDEN, 2 bales
      bale       weight  micron  strength
      1             201    17.4    33
      2             199    17.6    34
      whole lot     400    17.5    33.498

    Lot 9: GLENROY, 2 bales
      bale       weight  micron  strength
      3             198  18.4      36
      4             170  18.3      39
      whole lot     368  18.354    37.386

    Leftover: KIA ORA bale 3, weight 180
      It suits lot 2, but that's published, and no new lot was found for it.

    """
  expect_catalog("{lots_of(2, 4)} -t strength=4 --keep", sale, stdout)
}

test "a retest withdraws its lot, whose number isn't used again" with scenarios {
  sale = """
    lot,bale,brand,weight,micron,strength,declarations
    1,1,GLENROY,192,21,38,
    1,2,GLENROY,185,21.4,41,
    2,3,GLENROY,198,18.2,36,
    2,4,GLENROY,170,18.4,39,
    2,5,GLENROY,188,19.9,37,

    """
  stdout = """
    5 bales: 4 in 2 lots, 1 left over
    Bales per lot: 2 to 4. Tolerances: micron 0.5, strength 4.
    Lots: 1 kept, 1 withdrawn, 1 new.

    Withdrawn: lot 2, GLENROY
      Bale 5 is more than 0.5 from the average micron.

    Lot 1: GLENROY, 2 bales
      bale       weight  micron  strength
      1             192  21        38
      2             185  21.4      41
      whole lot     377  21.196    39.472

    Lot 3: GLENROY, 2 bales
      bale       weight  micron  strength
      3             198  18.2      36
      4             170  18.4      39
      whole lot     368  18.292    37.386

    Leftover: GLENROY bale 5, weight 188
      Its micron of 19.9 is too far from its brand's other undeclared and fully tested bales. A lot needs 2 bales, and none is near enough to join it.

    """
  expect_catalog("{lots_of(2, 4)} -t strength=4 --keep", sale, stdout)
}

test "each withdrawn lot is listed with its reason, in order of number" with scenarios {
  sale = """
    lot,bale,brand,weight,micron,strength,declarations
    12,1,ARDEN,201,17.4,33,
    12,2,ARDEN,199,,,
    12,3,ARDEN,190,17.5,35,baling twine
    5,1,GLENROY,192,18.2,38,
    5,2,GLENROY,185,18.6,41,dark fibers
    5,3,GLENROY,198,18.4,36,
    9,1,KIA ORA,195,20.1,35,
    3,2,KIA ORA,190,20.3,36,dark fibers
    3,3,KIA ORA,180,20.2,37,dark fibers; branding paint

    """
  stdout = """
    9 bales: 4 in 2 lots, 5 left over
    Bales per lot: 2 to 4. Tolerances: micron 0.5, strength 4.
    Lots: 1 kept, 3 withdrawn, 1 new.

    Withdrawn: lot 5, GLENROY
      Bale 2 is declared, and bale 1 isn't.

    Withdrawn: lot 9, KIA ORA
      It has 1 bale, and a lot needs 2 to 4.

    Withdrawn: lot 12, ARDEN
      Bale 2 has no result for micron, strength.

    Lot 3: KIA ORA, 2 bales
      DECLARED: dark fibers
      DECLARED: branding paint
      bale       weight  micron  strength  declarations
      2             190  20.3      36      dark fibers
      3             180  20.2      37      dark fibers; branding paint
      whole lot     370  20.251    36.486

    Lot 13: GLENROY, 2 bales
      bale       weight  micron  strength
      1             192  18.2      38
      3             198  18.4      36
      whole lot     390  18.302    36.985

    Leftover: ARDEN bale 1, weight 201
      A lot needs 2 bales, and its brand has only 1 undeclared and fully tested.

    Leftover: ARDEN bale 2, weight 199
      It has no result for micron, strength.

    Leftover: ARDEN bale 3, weight 190
      DECLARED: baling twine
      A lot needs 2 bales, and its brand has only 1 declared and fully tested.

    Leftover: GLENROY bale 2, weight 185
      DECLARED: dark fibers
      A lot needs 2 bales, and its brand has only 1 declared and fully tested.

    Leftover: KIA ORA bale 1, weight 195
      A lot needs 2 bales, and its brand has only 1 undeclared and fully tested.

    """
  expect_catalog("{lots_of(2, 4)} -t strength=4 --keep", sale, stdout)
}

test "a mistake in the lot column exits with 1" with scenarios {
  (rows, message) = each(
    (
      "1,1,GLENROY,192,18.2,38,\n1,2,GLENROY,185,18.6,41,\n01,1,KIA ORA,195,18.4,39,\n",
      "line 4: lot 1 belongs to GLENROY, on line 2",
    ),
    (
      "4,1,GLENROY,192,18.2,38,\n4a,2,GLENROY,185,18.6,41,\n",
      `line 3: the lot "4a" must be a whole number from 1 to 999999999`,
    ),
    (
      "999999999,1,GLENROY,192,18.2,38,\n,2,GLENROY,185,18.6,41,\n",
      "the highest lot is 999999999, so 1 new lot would pass 999999999",
    ),
  )
  expect_refusal("{lots_of(2, 4)} -t strength=4 --keep", "lot,{strength_header}{rows}", 1, message)
}

test "--keep needs a lot column, which may be blank" with scenarios {
  with_tool(() => {
    expect run_command("bales.csv {bales_csv_options} --keep")
      == refused(1, `line 1: there's no column called "lot"`)
    input = "lot,{strength_header},1,A,100,18,30,\n,2,A,100,18,30,\n"
    expect run_command("- {lots_of(2, 4)} -t strength=4 --keep", input: input).stdout
      .contains("\nLots: 0 kept, 0 withdrawn, 1 new.\n\nLot 1: A, 2 bales\n")
  })
}

test "lot can be a test or be ignored, unless it holds lot numbers" with scenarios {
  command = "- {lots_of(2, 4)} -t strength=4 {each("--ignore Lot", "-t Lot=1")}"
  input = "lot,{strength_header}5,1,A,100,18,30,\n5,2,A,100,18,30,\n"
  with_tool(() => {
    expect run_command(command, input: input).stdout.contains(".\n\nLot 1: A, 2 bales\n")
    expect run_command("{command} {each("--keep", "--save sale.csv")}", input: input)
      == refused(2, `the column "Lot" can't be a test or be ignored`)
  })
}

const first_bales = """
  bale,brand,weight,micron,strength,shed,declarations
  1,KIA ORA,195,20.10,35,north,
  2,KIA ORA,190,20.3,36,north,
  1,GLENROY,192,18.20,38,"bay 2, east",
  2,GLENROY,185,18.6,41,,
  3,GLENROY,176,21.3,37,,
  4,GLENROY,181,18.5,37,,"dark fibers, a few"
  5,GLENROY,188,18.9,35,,"dark fibers, a few; baling twine"

  """

const first_sale = """
  lot,bale,brand,weight,micron,strength,shed,declarations
  3,1,KIA ORA,195,20.10,35,north,
  3,2,KIA ORA,190,20.3,36,north,
  1,1,GLENROY,192,18.20,38,"bay 2, east",
  1,2,GLENROY,185,18.6,41,,
  ,3,GLENROY,176,21.3,37,,
  2,4,GLENROY,181,18.5,37,,"dark fibers, a few"
  2,5,GLENROY,188,18.9,35,,"dark fibers, a few; baling twine"

  """

const first_catalog = """
  7 bales: 6 in 3 lots, 1 left over
  Bales per lot: 2 to 4. Tolerances: micron 0.5, strength 4.

  Lot 1: GLENROY, 2 bales
    bale       weight  micron  strength
    1             192  18.2      38
    2             185  18.6      41
    whole lot     377  18.396    39.472

  Lot 2: GLENROY, 2 bales
    DECLARED: dark fibers, a few
    DECLARED: baling twine
    bale       weight  micron  strength  declarations
    4             181  18.5      37      dark fibers, a few
    5             188  18.9      35      dark fibers, a few; baling twine
    whole lot     369  18.704    35.981

  Lot 3: KIA ORA, 2 bales
    bale       weight  micron  strength
    1             195  20.1      35
    2             190  20.3      36
    whole lot     385  20.199    35.494

  Leftover: GLENROY bale 3, weight 176
    Its micron of 21.3 is too far from its brand's other undeclared and fully tested bales. A lot needs 2 bales, and none is near enough to join it.

  """

test "a saved sale keeps every lot when it's run again" with scenarios {
  limits = "{lots_of(2, 4)} -t strength=4 --ignore shed"
  with_tool(() => {
    write_file("bales.csv", first_bales)
    expect run_command("bales.csv {limits} --save sale.csv")
      == CommandResult { stdout: first_catalog }
    expect read_file("sale.csv") == first_sale

    stdout =
      first_catalog.replace("strength 4.\n", "strength 4.\nLots: 3 kept, 0 withdrawn, 0 new.\n")
    expect run_command("sale.csv {limits} --keep") == CommandResult { stdout }
    expect run_command("sale.csv {limits} --keep --save again.csv") == CommandResult { stdout }
    expect read_file("again.csv") == first_sale
  })
}

test "a rerun saves the lots that it printed" with scenarios {
  input = "lot,{strength_header}04,1,A,100,18,30,\n4,2,A,100,25,30,\n,3,A,100,25,30,\n"
  with_tool(() => {
    expect run_command(
      "- {lots_of(2, 4)} -t strength=4 --keep --save sale.csv",
      input: input,
    ).stdout.contains("\nLot 5: A, 2 bales\n")
    expect read_file("sale.csv")
      == "lot,{strength_header},1,A,100,18,30,\n5,2,A,100,25,30,\n5,3,A,100,25,30,\n"
  })
}

test "--save without --keep fills a blank lot column, but replaces no number" with scenarios {
  command = "- {lots_of(2, 4)} -t strength=4 --save sale.csv"
  with_tool(() => {
    expect run_command(command, input: "lot,{strength_header},1,A,100,18,30,\n7,2,A,100,18,30,\n")
      == refused(
        1,
        `line 3: the bale is already in lot "7". Add --keep, or clear the lot column to start again`,
      )
    expect read_file("sale.csv") is none
    expect run_command(
      command,
      input: "lot,{strength_header},1,A,100,18,30,\n,2,A,100,18,30,\n",
    ).exit_code == 0
    expect read_file("sale.csv") == "lot,{strength_header}1,1,A,100,18,30,\n1,2,A,100,18,30,\n"
  })
}

test "--save never overwrites" with scenarios {
  command = each("sale.csv --keep", "bales.csv", "missing.csv")
  with_tool(() => {
    write_file("sale.csv", first_sale)
    expect run_command("{command} {lots_of(2, 4)} -t strength=4 --ignore shed --save bales.csv")
      == refused(2, `"bales.csv": it already exists, and --save never overwrites`)
    expect read_file("bales.csv") == bales_csv
  })
}

test "a full disk exits with 3, prints no catalog and leaves no file" with scenarios {
  with_tool(() => {
    main_host().edit_disk(disk => { disk.free_bytes = 20 })
    outcome = run_command("bales.csv {bales_csv_options} --save sale.csv")
    expect outcome.exit_code == 3 and outcome.stdout == ""
    expect outcome.stderr.starts_with(`woollots: the file couldn't be saved: "sale.csv"`)
    expect_nothing_saved()
  })
}

test "a save is whole or absent, whatever fails" with scenarios {
  with_tool(() => check_all_or_nothing("bales.csv {bales_csv_options} --save sale.csv"))
}

test "of two runs that save under one name, only one does" with scenarios {
  with_tool(() => {
    write_file("other.csv", first_bales)
    check_concurrent(
      "bales.csv {bales_csv_options} --save sale.csv",
      "other.csv {bales_csv_options} --save sale.csv",
    )
  })
}

test "--first-lot numbers the lots, and the reasons that name them" with scenarios {
  input = """
    bale,brand,weight,micron,declarations
    1,KIA ORA,190,18.0,
    2,KIA ORA,190,18.1,
    3,KIA ORA,190,18.2,
    4,KIA ORA,190,19.1,
    1,GLENROY,192,18.2,
    2,GLENROY,185,18.6,
    3,GLENROY,198,18.4,
    4,GLENROY,181,18.5,dark fibers
    5,GLENROY,188,18.9,dark fibers
    6,GLENROY,179,18.7,baling twine

    """
  stdout = """
    10 bales: 9 in 3 lots, 1 left over
    Bales per lot: 3 to 6. Tolerances: micron 0.5.

    Lot 501: GLENROY, 3 bales
      bale       weight  micron
      1             192  18.2
      2             185  18.6
      3             198  18.4
      whole lot     575  18.398

    Lot 502: GLENROY, 3 bales
      DECLARED: dark fibers
      DECLARED: baling twine
      bale       weight  micron  declarations
      4             181  18.5    dark fibers
      5             188  18.9    dark fibers
      6             179  18.7    baling twine
      whole lot     548  18.703

    Lot 503: KIA ORA, 3 bales
      bale       weight  micron
      1             190    18
      2             190    18.1
      3             190    18.2
      whole lot     570    18.1

    Leftover: KIA ORA bale 4, weight 190
      If it joined lot 503, the nearest, it would be more than 0.5 from the average micron. No new lot was found for it.

    """
  expect_catalog("{lots_of(3, 6)} --first-lot 501", input, stdout)
}

const two_lots_csv = """
  bale,brand,weight,micron,declarations
  1,GLENROY,192,18.2,
  2,GLENROY,185,18.6,
  1,KIA ORA,195,20.1,
  2,KIA ORA,190,20.3,
  3,KIA ORA,188,,

  """

test "a sale that's saved with --first-lot keeps those numbers" with scenarios {
  stdout = """
    5 bales: 4 in 2 lots, 1 left over
    Bales per lot: 2 to 6. Tolerances: micron 0.5.

    Lot 999: GLENROY, 2 bales
      bale       weight  micron
      1             192  18.2
      2             185  18.6
      whole lot     377  18.396

    Lot 1000: KIA ORA, 2 bales
      bale       weight  micron
      1             195  20.1
      2             190  20.3
      whole lot     385  20.199

    Leftover: KIA ORA bale 3, weight 188
      It has no result for micron.

    """
  saved = """
    lot,bale,brand,weight,micron,declarations
    999,1,GLENROY,192,18.2,
    999,2,GLENROY,185,18.6,
    1000,1,KIA ORA,195,20.1,
    1000,2,KIA ORA,190,20.3,
    ,3,KIA ORA,188,,

    """
  with_tool(() => {
    write_file("bales.csv", two_lots_csv)
    expect run_command("bales.csv {lots_of(2, 6)} --first-lot 0999 --save sale.csv")
      == CommandResult { stdout }
    expect read_file("sale.csv") == saved
    expect run_command("sale.csv {lots_of(2, 6)} --keep") == CommandResult {
      stdout: stdout.replace("0.5.\n", "0.5.\nLots: 2 kept, 0 withdrawn, 0 new.\n"),
    }
  })
}

const late_sale = """
  lot,bale,brand,weight,micron,declarations
  501,1,GLENROY,192,18.2,
  501,2,GLENROY,185,18.6,
  502,1,KIA ORA,195,20.1,
  502,2,KIA ORA,190,21.9,
  ,3,KIA ORA,188,20.2,
  ,3,GLENROY,183,18.4,
  ,1,WILLOW,180,17.0,
  ,2,WILLOW,184,17.4,

  """

test "late lots can have a second block of numbers" with scenarios {
  stdout = """
    8 bales: 6 in 3 lots, 2 left over
    Bales per lot: 2 to 6. Tolerances: micron 0.5.
    Lots: 1 kept, 1 withdrawn, 2 new.

    Withdrawn: lot 502, KIA ORA
      Bale 2 is more than 0.5 from the average micron.

    Lot 501: GLENROY, 2 bales
      bale       weight  micron
      1             192  18.2
      2             185  18.6
      whole lot     377  18.396

    Lot 801: KIA ORA, 2 bales
      bale       weight  micron
      1             195  20.1
      3             188  20.2
      whole lot     383  20.149

    Lot 802: WILLOW, 2 bales
      bale       weight  micron
      1             180  17
      2             184  17.4
      whole lot     364  17.202

    Leftover: KIA ORA bale 2, weight 190
      Its micron of 21.9 is too far from its brand's other undeclared and fully tested bales. A lot needs 2 bales, and none is near enough to join it.

    Leftover: GLENROY bale 3, weight 183
      It suits lot 501, but that's published, and no new lot was found for it.

    """
  expect_catalog("{lots_of(2, 6)} --keep --first-lot 801", late_sale, stdout)
}

test "a second block may be below the first, and is then printed before it" with scenarios {
  with_tool(() => {
    outcome =
      run_command("- {lots_of(2, 6)} --keep --first-lot 499 --save sale.csv", input: late_sale)
    expect outcome.stdout.lines().filter(line => line.contains("ot ") and line.contains(":")) == [
      "Withdrawn: lot 502, KIA ORA",
      "Lot 499: KIA ORA, 2 bales",
      "Lot 500: WILLOW, 2 bales",
      "Lot 501: GLENROY, 2 bales",
    ]
    expect outcome.stdout.contains("\nLots: 1 kept, 1 withdrawn, 2 new.\n")
    expect outcome.stdout.contains("It suits lot 501, but that's published")
    saved = read_file("sale.csv") else panic("the sale wasn't saved")
    expect saved.lines().map(line => line.cut(',').0)
      == ["lot", "501", "501", "499", "", "499", "", "500", "500"]
  })
}

test "--first-lot never gives a published number to a new lot" with scenarios {
  (first, taken) = each((500, 501), (501, 501), (502, 502))
  expect_refusal(
    "{lots_of(2, 6)} --keep --first-lot {first} --save sale.csv",
    late_sale,
    1,
    "the first lot is {first}, so a new lot would be number {taken}, which is already published",
  )
}

test "--first-lot may reach the last number" with scenarios {
  input = "{micron_header}1,GLENROY,192,18.2,\n2,GLENROY,185,18.6,\n"
  stdout = """
    2 bales: 2 in 1 lot, 0 left over
    Bales per lot: 2 to 6. Tolerances: micron 0.5.

    Lot 999999999: GLENROY, 2 bales
      bale       weight  micron
      1             192  18.2
      2             185  18.6
      whole lot     377  18.396

    """
  expect_catalog("{lots_of(2, 6)} --first-lot 999999999", input, stdout)
}

test "lots that would pass the last number are neither printed nor saved" with scenarios {
  // In the third, the one number that's left is also published.
  (input, keep) = each(
    (two_lots_csv, ""),
    (late_sale, "--keep"),
    (late_sale.replace("502,", "999999999,"), "--keep"),
  )
  save = each("", "--save sale.csv")
  expect_refusal(
    "{lots_of(2, 6)} --first-lot 999999999 {keep} {save}",
    input,
    1,
    "the first lot is 999999999, so 2 new lots would pass 999999999",
  )
}

test "a --first-lot that isn't a lot number is a bad option" with scenarios {
  first = each(
    "0",
    "1000000000",
    "99999999999999999999",
    "-5",
    "+5",
    "5.0",
    "1,000",
    "1_000",
    "5a",
    "' 5'",
    "''",
  )
  expect_refusal(
    "{lots_of(2, 6)} --first-lot {first}",
    two_lots_csv,
    2,
    "--first-lot must be a whole number from 1 to 999999999",
  )
}

test "--first-lot needs one value, once" with scenarios {
  with_tool(() => {
    outcome = run_command("bales.csv {bales_csv_options} --first-lot {each("", "5 --first-lot 5")}")
    expect outcome.exit_code == 2
      and outcome.stdout == ""
      and outcome.stderr.contains("--first-lot")
  })
}

test "going on from the newest saved file keeps a lot that's below a withdrawn one" with scenarios {
  sale = "lot,{micron_header}501,1,A,100,18,\n501,2,A,100,21,\n,1,B,100,18,\n,2,B,100,18,\n"
  saved = "lot,{micron_header},1,A,100,18,\n,2,A,100,21,\n101,1,B,100,18,\n101,2,B,100,18,\n"
  late = ",1,AA,100,18,\n,2,AA,100,18,\n"
  stdout = """
    6 bales: 4 in 2 lots, 2 left over
    Bales per lot: 2 to 4. Tolerances: micron 0.5.
    Lots: 1 kept, 0 withdrawn, 1 new.

    Lot 101: B, 2 bales
      bale       weight  micron
      1             100      18
      2             100      18
      whole lot     200      18

    Lot 102: AA, 2 bales
      bale       weight  micron
      1             100      18
      2             100      18
      whole lot     200      18

    Leftover: A bale 1, weight 100
      Its micron of 18 is too far from its brand's other undeclared and fully tested bales. A lot needs 2 bales, and none is near enough to join it.

    Leftover: A bale 2, weight 100
      Its micron of 21 is too far from its brand's other undeclared and fully tested bales. A lot needs 2 bales, and none is near enough to join it.

    """
  with_tool(() => {
    first = run_command("- {lots_of(2, 4)} --keep --first-lot 101 --save next.csv", input: sale)
    expect first.stdout.contains("\nWithdrawn: lot 501, A\n") and read_file("next.csv") == saved
    expect run_command("- {lots_of(2, 4)} --keep --first-lot 102", input: saved + late)
      == CommandResult { stdout }
  })
}

test "a bale that's marked none or nil is sold with the clean bales" with scenarios {
  input = """
    bale,brand,weight,micron,declarations
    1,GLENROY,192,18.2,none
    2,GLENROY,185,18.4,dark fibers
    3,GLENROY,198,18.3,
    4,GLENROY,181,18.5,NIL

    """
  stdout = """
    4 bales: 3 in 1 lot, 1 left over
    Bales per lot: 2 to 4. Tolerances: micron 0.5.

    Lot 1: GLENROY, 3 bales
      bale       weight  micron
      1             192   18.2
      3             198   18.3
      4             181   18.5
      whole lot     571   18.33

    Leftover: GLENROY bale 2, weight 185
      DECLARED: dark fibers
      A lot needs 2 bales, and its brand has only 1 declared and fully tested.

    """
  expect_catalog(lots_of(2, 4), input, stdout)
}

test "every entry but a bare none or nil is still a declaration" with scenarios {
  input = """
    bale,brand,weight,micron,declarations
    1,GLENROY,192,18.2,Nil; wire
    2,GLENROY,185,18.4,none seen
    3,GLENROY,198,18.3,n/a
    4,GLENROY,181,18.5,None; nil

    """
  stdout = """
    4 bales: 3 in 1 lot, 1 left over
    Bales per lot: 2 to 4. Tolerances: micron 0.5.

    Lot 1: GLENROY, 3 bales
      DECLARED: wire
      DECLARED: none seen
      DECLARED: n/a
      bale       weight  micron  declarations
      1             192  18.2    wire
      2             185  18.4    none seen
      3             198  18.3    n/a
      whole lot     575  18.299

    Leftover: GLENROY bale 4, weight 181
      A lot needs 2 bales, and its brand has only 1 undeclared and fully tested.

    """
  expect_catalog(lots_of(2, 4), input, stdout)
}

test "a published lot is judged with none and nil as clean" with scenarios {
  input = """
    lot,bale,brand,weight,micron,declarations
    1,1,GLENROY,192,18.2,none
    1,2,GLENROY,185,18.4,dark fibers
    ,3,GLENROY,198,18.3,
    2,1,KIA ORA,195,20.1,nil
    2,2,KIA ORA,190,20.3,nil

    """
  stdout = """
    5 bales: 4 in 2 lots, 1 left over
    Bales per lot: 2 to 4. Tolerances: micron 0.5.
    Lots: 1 kept, 1 withdrawn, 1 new.

    Withdrawn: lot 1, GLENROY
      Bale 2 is declared, and bale 1 isn't.

    Lot 2: KIA ORA, 2 bales
      bale       weight  micron
      1             195  20.1
      2             190  20.3
      whole lot     385  20.199

    Lot 3: GLENROY, 2 bales
      bale       weight  micron
      1             192  18.2
      3             198  18.3
      whole lot     390  18.251

    Leftover: GLENROY bale 2, weight 185
      DECLARED: dark fibers
      A lot needs 2 bales, and its brand has only 1 declared and fully tested.

    """
  expect_catalog("{lots_of(2, 4)} --keep", input, stdout)
}

const sale_with_late_brand = """
  lot,bale,brand,weight,micron,declarations
  1,1,GLENROY,192,18.2,
  1,2,GLENROY,185,18.4,
  ,1,ARDEN,201,17.4,
  ,2,ARDEN,199,17.6,

  """

test "forgetting --keep is refused with advice to add it" with scenarios {
  message = `line 1: the column "lot" may hold published lots. Add --keep to keep them. `
    + "With --ignore lot, their numbers may go to other bales"
  expect_refusal(lots_of(2, 4), sale_with_late_brand, 1, message)
}

test "--ignore lot numbers the sale afresh" with scenarios {
  stdout = """
    4 bales: 4 in 2 lots, 0 left over
    Bales per lot: 2 to 4. Tolerances: micron 0.5.

    Lot 1: ARDEN, 2 bales
      bale       weight  micron
      1             201    17.4
      2             199    17.6
      whole lot     400    17.5

    Lot 2: GLENROY, 2 bales
      bale       weight  micron
      1             192  18.2
      2             185  18.4
      whole lot     377  18.298

    """
  expect_catalog("{lots_of(2, 4)} --ignore lot", sale_with_late_brand, stdout)
}

test "a spreadsheet's untidy export becomes a tidy catalog" with scenarios {
  input = "\u{feff},,,,,\r\n"
    + "Brand, BALE ,Declarations,Weight,Color,MICRON\r\n"
    + "KIA ORA,1,,190.50,-1.001,18.0\r\n\r\n"
    + " KIA\u{a0} ORA ,2, ,190.5,-1.002,19\r\n"
    + "ARDEN,1, \"twine, blue\" ,180,0.25,17\r\n"
    + "ARDEN,2,wire;;wire,180,-0.25,17.001"
  stdout = """
    4 bales: 4 in 2 lots, 0 left over
    Bales per lot: 2 to 4. Tolerances: micron 0.5, color 0.5.

    Lot 1: ARDEN, 2 bales
      DECLARED: twine, blue
      DECLARED: wire
      bale       weight  micron  color  declarations
      1             180  17       0.25  twine, blue
      2             180  17.001  -0.25  wire
      whole lot     360  17.001   0

    Lot 2: KIA ORA, 2 bales
      bale       weight  micron   color
      1           190.5    18    -1.001
      2           190.5    19    -1.002
      whole lot   381      18.5  -1.001

    """
  expect_catalog("{lots_of(2, 4)} -t color=0.5", input, stdout)
}

test "a sale with no lots gives each bale its own reason" with scenarios {
  input = """
    bale,brand,weight,micron,grade,declarations
    1,ARDEN,190,18,1,
    2,ARDEN,185,18.2,2,
    3,ARDEN,180,21,1,
    1,GLENROY,190,18,1,
    2,GLENROY,191,19,1,

    """
  stdout = """
    5 bales: 0 in 0 lots, 5 left over
    Bales per lot: 2 to 4. Tolerances: micron 0.5, grade 0.

    Leftover: ARDEN bale 1, weight 190
      Its results, taken together, are too far from its brand's other undeclared and fully tested bales. A lot needs 2 bales, and none is near enough to join it.

    Leftover: ARDEN bale 2, weight 185
      Its grade of 2 is too far from its brand's other undeclared and fully tested bales. A lot needs 2 bales, and none is near enough to join it.

    Leftover: ARDEN bale 3, weight 180
      Its micron of 21 is too far from its brand's other undeclared and fully tested bales. A lot needs 2 bales, and none is near enough to join it.

    Leftover: GLENROY bale 1, weight 190
      A lot needs 2 bales, and no such group of its brand's undeclared bales was found with every bale within tolerance of the average.

    Leftover: GLENROY bale 2, weight 191
      A lot needs 2 bales, and no such group of its brand's undeclared bales was found with every bale within tolerance of the average.

    """
  expect_catalog("{lots_of(2, 4)} -t grade=0", input, stdout)
}

const sale_with_gap = """
  lot,bale,brand,weight,micron,declarations
  4,1,GLENROY,190,18.6,
  4,2,GLENROY,190,18.6,
  7,3,GLENROY,190,18.2,
  7,4,GLENROY,190,18.2,
  ,5,GLENROY,184,18.4,
  ,1,ARDEN,201,17.4,
  ,2,ARDEN,199,17.6,
  ,1,WILLOW,180,20,
  ,2,WILLOW,184,20.2,

  """

test "new lots may fill a gap between the kept ones" with scenarios {
  stdout = """
    9 bales: 8 in 4 lots, 1 left over
    Bales per lot: 2 to 2. Tolerances: micron 0.5.
    Lots: 2 kept, 0 withdrawn, 2 new.

    Lot 4: GLENROY, 2 bales
      bale       weight  micron
      1             190    18.6
      2             190    18.6
      whole lot     380    18.6

    Lot 5: ARDEN, 2 bales
      bale       weight  micron
      1             201    17.4
      2             199    17.6
      whole lot     400    17.5

    Lot 6: WILLOW, 2 bales
      bale       weight  micron
      1             180  20
      2             184  20.2
      whole lot     364  20.101

    Lot 7: GLENROY, 2 bales
      bale       weight  micron
      3             190    18.2
      4             190    18.2
      whole lot     380    18.2

    Leftover: GLENROY bale 5, weight 184
      It suits lot 4, but that's full, and no new lot was found for it.

    """
  expect_catalog("{lots_of(2, 2)} --keep --first-lot 5", sale_with_gap, stdout)
}

test "new lots that don't fit in a gap are refused" with scenarios {
  expect_refusal(
    "{lots_of(2, 2)} --keep --first-lot 6",
    sale_with_gap,
    1,
    "the first lot is 6, so a new lot would be number 7, which is already published",
  )
}

test "--save without --keep refuses a published sale, and writes no file" with scenarios {
  expect_refusal(
    "{lots_of(2, 2)} --save sale.csv",
    sale_with_gap,
    1,
    `line 2: the bale is already in lot "4". Add --keep, or clear the lot column to start again`,
  )
}

// Bale 9 is a stray. A search that left it out would choose another grouping that places seven.
test "of a small clip's best groupings, the same one is always chosen" with scenarios {
  input = """
    bale,brand,weight,micron,strength,declarations
    1,GLENROY,179,19.3,31,
    2,GLENROY,191,18.5,30,
    3,GLENROY,163,18.8,33,
    4,GLENROY,162,18.6,33,
    5,GLENROY,189,18.4,28,
    6,GLENROY,166,18.7,36,
    7,GLENROY,161,18,38,
    8,GLENROY,155,18.8,37,
    9,GLENROY,180,22.5,35,

    """
  stdout = """
    9 bales: 7 in 2 lots, 2 left over
    Bales per lot: 3 to 6. Tolerances: micron 0.5, strength 4.

    Lot 1: GLENROY, 3 bales
      bale       weight  micron  strength
      6             166  18.7       36
      7             161  18         38
      8             155  18.8       37
      whole lot     482  18.498     36.99

    Lot 2: GLENROY, 4 bales
      bale       weight  micron  strength
      2             191  18.5      30
      3             163  18.8      33
      4             162  18.6      33
      5             189  18.4      28
      whole lot     705  18.566    30.847

    Leftover: GLENROY bale 1, weight 179
      If it joined lot 2, the nearest, it would be more than 0.5 from the average micron. No new lot was found for it.

    Leftover: GLENROY bale 9, weight 180
      Its micron of 22.5 is too far from its brand's other undeclared and fully tested bales. A lot needs 3 bales, and none is near enough to join it.

    """
  expect_catalog("{lots_of(3, 6)} -t strength=4", input, stdout)
}

test "a clip of over ten bales gets the lots that are grown and borrowed" with scenarios {
  input = """
    bale,brand,weight,micron,strength,declarations
    1,GLENROY,152,18.4,39,
    2,GLENROY,193,18.6,36,
    3,GLENROY,171,18.3,37,
    4,GLENROY,163,18.3,30,
    5,GLENROY,181,18.3,38,
    6,GLENROY,157,18.7,34,
    7,GLENROY,177,19.1,40,
    8,GLENROY,166,19.2,40,
    9,GLENROY,173,18.5,32,
    10,GLENROY,178,18.5,40,
    11,GLENROY,191,19.1,33,
    12,GLENROY,156,18.6,26,
    13,GLENROY,193,18.3,33,
    14,GLENROY,192,18.3,35,

    """
  stdout = """
    14 bales: 13 in 3 lots, 1 left over
    Bales per lot: 4 to 6. Tolerances: micron 0.5, strength 4.

    Lot 1: GLENROY, 4 bales
      bale       weight  micron  strength
      4             163  18.3      30
      9             173  18.5      32
      13            193  18.3      33
      14            192  18.3      35
      whole lot     721  18.348    32.614

    Lot 2: GLENROY, 4 bales
      bale       weight  micron  strength
      1             152  18.4      39
      3             171  18.3      37
      5             181  18.3      38
      10            178  18.5      40
      whole lot     682  18.374    38.494

    Lot 3: GLENROY, 5 bales
      bale       weight  micron  strength
      2             193  18.6      36
      6             157  18.7      34
      7             177  19.1      40
      8             166  19.2      40
      11            191  19.1      33
      whole lot     884  18.939    36.549

    Leftover: GLENROY bale 12, weight 156
      If it joined lot 1, the nearest, it would be more than 4 from the average strength. No new lot was found for it.

    """
  expect_catalog("{lots_of(4, 6)} -t strength=4", input, stdout)
}
