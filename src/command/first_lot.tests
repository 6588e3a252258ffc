// Numbering the new lots with --first-lot.
import server/scenarios { CommandResult, read_file, run_command, write_file }
import ../main {
  bales_csv_options, expect_catalog, expect_refusal, lots_of, micron_header, refused, with_tool,
}

test "--first-lot numbers the lots, and the reasons that name them" with scenarios {
  input = """
    bale,brand,weight,micron,declarations
    1,KIA ORA,190,18.0,
    2,KIA ORA,190,18.1,
    3,KIA ORA,190,18.2,
    4,KIA ORA,190,19.1,
    1,GLENROY,192,18.2,
    2,GLENROY,185,18.6,
    3,GLENROY,198,18.4,
    4,GLENROY,181,18.5,dark fibers
    5,GLENROY,188,18.9,dark fibers
    6,GLENROY,179,18.7,baling twine

    """
  stdout = """
    10 bales: 9 in 3 lots, 1 left over
    Bales per lot: 3 to 6. Tolerances: micron 0.5.

    Lot 501: GLENROY, 3 bales
      bale       weight  micron
      1             192  18.2
      2             185  18.6
      3             198  18.4
      whole lot     575  18.398

    Lot 502: GLENROY, 3 bales
      DECLARED: dark fibers
      DECLARED: baling twine
      bale       weight  micron  declarations
      4             181  18.5    dark fibers
      5             188  18.9    dark fibers
      6             179  18.7    baling twine
      whole lot     548  18.703

    Lot 503: KIA ORA, 3 bales
      bale       weight  micron
      1             190    18
      2             190    18.1
      3             190    18.2
      whole lot     570    18.1

    Leftover: KIA ORA bale 4, weight 190
      If it joined lot 503, the nearest, it would be more than 0.5 from the average micron. No new lot was found for it.

    """
  expect_catalog("{lots_of(3, 6)} --first-lot 501", input, stdout)
}

const two_lots_csv = """
  bale,brand,weight,micron,declarations
  1,GLENROY,192,18.2,
  2,GLENROY,185,18.6,
  1,KIA ORA,195,20.1,
  2,KIA ORA,190,20.3,
  3,KIA ORA,188,,

  """

test "a sale that's saved with --first-lot keeps those numbers" with scenarios {
  stdout = """
    5 bales: 4 in 2 lots, 1 left over
    Bales per lot: 2 to 6. Tolerances: micron 0.5.

    Lot 999: GLENROY, 2 bales
      bale       weight  micron
      1             192  18.2
      2             185  18.6
      whole lot     377  18.396

    Lot 1000: KIA ORA, 2 bales
      bale       weight  micron
      1             195  20.1
      2             190  20.3
      whole lot     385  20.199

    Leftover: KIA ORA bale 3, weight 188
      It has no result for micron.

    """
  saved = """
    lot,bale,brand,weight,micron,declarations
    999,1,GLENROY,192,18.2,
    999,2,GLENROY,185,18.6,
    1000,1,KIA ORA,195,20.1,
    1000,2,KIA ORA,190,20.3,
    ,3,KIA ORA,188,,

    """
  with_tool(() => {
    write_file("bales.csv", two_lots_csv)
    expect run_command("bales.csv {lots_of(2, 6)} --first-lot 0999 --save sale.csv")
      == CommandResult { stdout }
    expect read_file("sale.csv") == saved
    expect run_command("sale.csv {lots_of(2, 6)} --keep") == CommandResult {
      stdout: stdout.replace("0.5.\n", "0.5.\nLots: 2 kept, 0 withdrawn, 0 new.\n"),
    }
  })
}

const late_sale = """
  lot,bale,brand,weight,micron,declarations
  501,1,GLENROY,192,18.2,
  501,2,GLENROY,185,18.6,
  502,1,KIA ORA,195,20.1,
  502,2,KIA ORA,190,21.9,
  ,3,KIA ORA,188,20.2,
  ,3,GLENROY,183,18.4,
  ,1,WILLOW,180,17.0,
  ,2,WILLOW,184,17.4,

  """

test "late lots can have a second block of numbers" with scenarios {
  stdout = """
    8 bales: 6 in 3 lots, 2 left over
    Bales per lot: 2 to 6. Tolerances: micron 0.5.
    Lots: 1 kept, 1 withdrawn, 2 new.

    Withdrawn: lot 502, KIA ORA
      Bale 2 is more than 0.5 from the average micron.

    Lot 501: GLENROY, 2 bales
      bale       weight  micron
      1             192  18.2
      2             185  18.6
      whole lot     377  18.396

    Lot 801: KIA ORA, 2 bales
      bale       weight  micron
      1             195  20.1
      3             188  20.2
      whole lot     383  20.149

    Lot 802: WILLOW, 2 bales
      bale       weight  micron
      1             180  17
      2             184  17.4
      whole lot     364  17.202

    Leftover: KIA ORA bale 2, weight 190
      Its micron of 21.9 is too far from its brand's other undeclared and fully tested bales. A lot needs 2 bales, and none is near enough to join it.

    Leftover: GLENROY bale 3, weight 183
      It suits lot 501, but that's published, and no new lot was found for it.

    """
  expect_catalog("{lots_of(2, 6)} --keep --first-lot 801", late_sale, stdout)
}

test "a second block may be below the first, and is then printed before it" with scenarios {
  with_tool(() => {
    outcome =
      run_command("- {lots_of(2, 6)} --keep --first-lot 499 --save sale.csv", input: late_sale)
    expect outcome.stdout.lines().filter(line => line.contains("ot ") and line.contains(":")) == [
      "Withdrawn: lot 502, KIA ORA",
      "Lot 499: KIA ORA, 2 bales",
      "Lot 500: WILLOW, 2 bales",
      "Lot 501: GLENROY, 2 bales",
    ]
    expect outcome.stdout.contains("\nLots: 1 kept, 1 withdrawn, 2 new.\n")
    expect outcome.stdout.contains("It suits lot 501, but that's published")
    saved = read_file("sale.csv") else panic("the sale wasn't saved")
    expect saved.lines().map(line => line.cut(',').0)
      == ["lot", "501", "501", "499", "", "499", "", "500", "500"]
  })
}

test "--first-lot never gives a published number to a new lot" with scenarios {
  (first, taken) = each((500, 501), (501, 501), (502, 502))
  expect_refusal(
    "{lots_of(2, 6)} --keep --first-lot {first} --save sale.csv",
    late_sale,
    1,
    "the first lot is {first}, so a new lot would be number {taken}, which is already published",
  )
}

pub const sale_with_gap = """
  lot,bale,brand,weight,micron,declarations
  4,1,GLENROY,190,18.6,
  4,2,GLENROY,190,18.6,
  7,3,GLENROY,190,18.2,
  7,4,GLENROY,190,18.2,
  ,5,GLENROY,184,18.4,
  ,1,ARDEN,201,17.4,
  ,2,ARDEN,199,17.6,
  ,1,WILLOW,180,20,
  ,2,WILLOW,184,20.2,

  """

test "new lots may fill a gap between the kept ones" with scenarios {
  stdout = """
    9 bales: 8 in 4 lots, 1 left over
    Bales per lot: 2 to 2. Tolerances: micron 0.5.
    Lots: 2 kept, 0 withdrawn, 2 new.

    Lot 4: GLENROY, 2 bales
      bale       weight  micron
      1             190    18.6
      2             190    18.6
      whole lot     380    18.6

    Lot 5: ARDEN, 2 bales
      bale       weight  micron
      1             201    17.4
      2             199    17.6
      whole lot     400    17.5

    Lot 6: WILLOW, 2 bales
      bale       weight  micron
      1             180  20
      2             184  20.2
      whole lot     364  20.101

    Lot 7: GLENROY, 2 bales
      bale       weight  micron
      3             190    18.2
      4             190    18.2
      whole lot     380    18.2

    Leftover: GLENROY bale 5, weight 184
      It suits lot 4, but that's full, and no new lot was found for it.

    """
  expect_catalog("{lots_of(2, 2)} --keep --first-lot 5", sale_with_gap, stdout)
}

test "new lots that don't fit in a gap are refused" with scenarios {
  expect_refusal(
    "{lots_of(2, 2)} --keep --first-lot 6",
    sale_with_gap,
    1,
    "the first lot is 6, so a new lot would be number 7, which is already published",
  )
}

test "--first-lot may reach the last number" with scenarios {
  input = "{micron_header}1,GLENROY,192,18.2,\n2,GLENROY,185,18.6,\n"
  stdout = """
    2 bales: 2 in 1 lot, 0 left over
    Bales per lot: 2 to 6. Tolerances: micron 0.5.

    Lot 999999999: GLENROY, 2 bales
      bale       weight  micron
      1             192  18.2
      2             185  18.6
      whole lot     377  18.396

    """
  expect_catalog("{lots_of(2, 6)} --first-lot 999999999", input, stdout)
}

test "lots that would pass the last number are neither printed nor saved" with scenarios {
  // In the third, the one number that's left is also published.
  (input, keep) = each(
    (two_lots_csv, ""),
    (late_sale, "--keep"),
    (late_sale.replace("502,", "999999999,"), "--keep"),
  )
  save = each("", "--save sale.csv")
  expect_refusal(
    "{lots_of(2, 6)} --first-lot 999999999 {keep} {save}",
    input,
    1,
    "the first lot is 999999999, so 2 new lots would pass 999999999",
  )
}

test "a --first-lot that isn't a lot number is a bad option" with scenarios {
  first = each(
    "0",
    "1000000000",
    "99999999999999999999",
    "-5",
    "+5",
    "5.0",
    "1,000",
    "1_000",
    "5a",
    "' 5'",
    "''",
  )
  expect_refusal(
    "{lots_of(2, 6)} --first-lot {first}",
    two_lots_csv,
    2,
    "--first-lot must be a whole number from 1 to 999999999",
  )
}

test "--first-lot needs one value, once" with scenarios {
  with_tool(() => {
    outcome = run_command("bales.csv {bales_csv_options} --first-lot {each("", "5 --first-lot 5")}")
    expect outcome.exit_code == 2
      and outcome.stdout == ""
      and outcome.stderr.contains("--first-lot")
  })
}
