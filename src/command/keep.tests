// Running a published sale again with --keep, and what happens to a lot column without it.
import server/scenarios { run_command }
import ../main {
  bales_csv_options, expect_catalog, expect_refusal, lots_of, refused, strength_header, with_tool,
}

test "late bales get new lots, and leave the published ones alone" with scenarios {
  sale = """
    bale,brand,lot,weight,micron,strength,declarations
    1,GLENROY,007,192,18.2,38,
    2,GLENROY,7,185,18.6,41,
    1,KIA ORA,2,195,20.1,35,
    2,KIA ORA,2,190,20.3,36,
    3,KIA ORA,,180,20.2,37,
    3,GLENROY,,198,18.4,36,
    4,GLENROY,,170,18.3,39,
    1,ARDEN,,201,17.4,33,
    2,ARDEN,,199,17.6,34,

    """
  stdout = """
    9 bales: 8 in 4 lots, 1 left over
    Bales per lot: 2 to 4. Tolerances: micron 0.5, strength 4.
    Lots: 2 kept, 0 withdrawn, 2 new.

    Lot 2: KIA ORA, 2 bales
      bale       weight  micron  strength
      1             195  20.1      35
      2             190  20.3      36
      whole lot     385  20.199    35.494

    Lot 7: GLENROY, 2 bales
      bale       weight  micron  strength
      1             192  18.2      38
      2             185  18.6      41
      whole lot     377  18.396    39.472

    Lot 8: ARDEN, 2 bales
      bale       weight  micron  strength
      1             201    17.4    33
      2             199    17.6    34
      whole lot     400    17.5    33.498

    Lot 9: GLENROY, 2 bales
      bale       weight  micron  strength
      3             198  18.4      36
      4             170  18.3      39
      whole lot     368  18.354    37.386

    Leftover: KIA ORA bale 3, weight 180
      It suits lot 2, but that's published, and no new lot was found for it.

    """
  expect_catalog("{lots_of(2, 4)} -t strength=4 --keep", sale, stdout)
}

test "a retest withdraws its lot, whose number isn't used again" with scenarios {
  sale = """
    lot,bale,brand,weight,micron,strength,declarations
    1,1,GLENROY,192,21,38,
    1,2,GLENROY,185,21.4,41,
    2,3,GLENROY,198,18.2,36,
    2,4,GLENROY,170,18.4,39,
    2,5,GLENROY,188,19.9,37,

    """
  stdout = """
    5 bales: 4 in 2 lots, 1 left over
    Bales per lot: 2 to 4. Tolerances: micron 0.5, strength 4.
    Lots: 1 kept, 1 withdrawn, 1 new.

    Withdrawn: lot 2, GLENROY
      Bale 5 is more than 0.5 from the average micron.

    Lot 1: GLENROY, 2 bales
      bale       weight  micron  strength
      1             192  21        38
      2             185  21.4      41
      whole lot     377  21.196    39.472

    Lot 3: GLENROY, 2 bales
      bale       weight  micron  strength
      3             198  18.2      36
      4             170  18.4      39
      whole lot     368  18.292    37.386

    Leftover: GLENROY bale 5, weight 188
      Its micron of 19.9 is too far from its brand's other undeclared and fully tested bales. A lot needs 2 bales, and none is near enough to join it.

    """
  expect_catalog("{lots_of(2, 4)} -t strength=4 --keep", sale, stdout)
}

test "each withdrawn lot is listed with its reason, in order of number" with scenarios {
  sale = """
    lot,bale,brand,weight,micron,strength,declarations
    12,1,ARDEN,201,17.4,33,
    12,2,ARDEN,199,,,
    12,3,ARDEN,190,17.5,35,baling twine
    5,1,GLENROY,192,18.2,38,
    5,2,GLENROY,185,18.6,41,dark fibers
    5,3,GLENROY,198,18.4,36,
    9,1,KIA ORA,195,20.1,35,
    3,2,KIA ORA,190,20.3,36,dark fibers
    3,3,KIA ORA,180,20.2,37,dark fibers; branding paint

    """
  stdout = """
    9 bales: 4 in 2 lots, 5 left over
    Bales per lot: 2 to 4. Tolerances: micron 0.5, strength 4.
    Lots: 1 kept, 3 withdrawn, 1 new.

    Withdrawn: lot 5, GLENROY
      Bale 2 is declared, and bale 1 isn't.

    Withdrawn: lot 9, KIA ORA
      It has 1 bale, and a lot needs 2 to 4.

    Withdrawn: lot 12, ARDEN
      Bale 2 has no result for micron, strength.

    Lot 3: KIA ORA, 2 bales
      DECLARED: dark fibers
      DECLARED: branding paint
      bale       weight  micron  strength  declarations
      2             190  20.3      36      dark fibers
      3             180  20.2      37      dark fibers; branding paint
      whole lot     370  20.251    36.486

    Lot 13: GLENROY, 2 bales
      bale       weight  micron  strength
      1             192  18.2      38
      3             198  18.4      36
      whole lot     390  18.302    36.985

    Leftover: ARDEN bale 1, weight 201
      A lot needs 2 bales, and its brand has only 1 undeclared and fully tested.

    Leftover: ARDEN bale 2, weight 199
      It has no result for micron, strength.

    Leftover: ARDEN bale 3, weight 190
      DECLARED: baling twine
      A lot needs 2 bales, and its brand has only 1 declared and fully tested.

    Leftover: GLENROY bale 2, weight 185
      DECLARED: dark fibers
      A lot needs 2 bales, and its brand has only 1 declared and fully tested.

    Leftover: KIA ORA bale 1, weight 195
      A lot needs 2 bales, and its brand has only 1 undeclared and fully tested.

    """
  expect_catalog("{lots_of(2, 4)} -t strength=4 --keep", sale, stdout)
}

test "a published lot is judged with none and nil as clean" with scenarios {
  input = """
    lot,bale,brand,weight,micron,declarations
    1,1,GLENROY,192,18.2,none
    1,2,GLENROY,185,18.4,dark fibers
    ,3,GLENROY,198,18.3,
    2,1,KIA ORA,195,20.1,nil
    2,2,KIA ORA,190,20.3,nil

    """
  stdout = """
    5 bales: 4 in 2 lots, 1 left over
    Bales per lot: 2 to 4. Tolerances: micron 0.5.
    Lots: 1 kept, 1 withdrawn, 1 new.

    Withdrawn: lot 1, GLENROY
      Bale 2 is declared, and bale 1 isn't.

    Lot 2: KIA ORA, 2 bales
      bale       weight  micron
      1             195  20.1
      2             190  20.3
      whole lot     385  20.199

    Lot 3: GLENROY, 2 bales
      bale       weight  micron
      1             192  18.2
      3             198  18.3
      whole lot     390  18.251

    Leftover: GLENROY bale 2, weight 185
      DECLARED: dark fibers
      A lot needs 2 bales, and its brand has only 1 declared and fully tested.

    """
  expect_catalog("{lots_of(2, 4)} --keep", input, stdout)
}

test "a mistake in the lot column exits with 1" with scenarios {
  (rows, message) = each(
    (
      "1,1,GLENROY,192,18.2,38,\n1,2,GLENROY,185,18.6,41,\n01,1,KIA ORA,195,18.4,39,\n",
      "line 4: lot 1 belongs to GLENROY, on line 2",
    ),
    (
      "4,1,GLENROY,192,18.2,38,\n4a,2,GLENROY,185,18.6,41,\n",
      `line 3: the lot "4a" must be a whole number from 1 to 999999999`,
    ),
    (
      "999999999,1,GLENROY,192,18.2,38,\n,2,GLENROY,185,18.6,41,\n",
      "the highest lot is 999999999, so 1 new lot would pass 999999999",
    ),
  )
  expect_refusal("{lots_of(2, 4)} -t strength=4 --keep", "lot,{strength_header}{rows}", 1, message)
}

test "--keep needs a lot column, which may be blank" with scenarios {
  with_tool(() => {
    expect run_command("bales.csv {bales_csv_options} --keep")
      == refused(1, `line 1: there's no column called "lot"`)
    input = "lot,{strength_header},1,A,100,18,30,\n,2,A,100,18,30,\n"
    expect run_command("- {lots_of(2, 4)} -t strength=4 --keep", input: input).stdout
      .contains("\nLots: 0 kept, 0 withdrawn, 1 new.\n\nLot 1: A, 2 bales\n")
  })
}

test "lot can be a test or be ignored, unless it holds lot numbers" with scenarios {
  command = "- {lots_of(2, 4)} -t strength=4 {each("--ignore Lot", "-t Lot=1")}"
  input = "lot,{strength_header}5,1,A,100,18,30,\n5,2,A,100,18,30,\n"
  with_tool(() => {
    expect run_command(command, input: input).stdout.contains(".\n\nLot 1: A, 2 bales\n")
    expect run_command("{command} {each("--keep", "--save sale.csv")}", input: input)
      == refused(2, `the column "Lot" can't be a test or be ignored`)
  })
}

const sale_with_late_brand = """
  lot,bale,brand,weight,micron,declarations
  1,1,GLENROY,192,18.2,
  1,2,GLENROY,185,18.4,
  ,1,ARDEN,201,17.4,
  ,2,ARDEN,199,17.6,

  """

test "forgetting --keep is refused with advice to add it" with scenarios {
  message = `line 1: the column "lot" may hold published lots. Add --keep to keep them. `
    + "With --ignore lot, their numbers may go to other bales"
  expect_refusal(lots_of(2, 4), sale_with_late_brand, 1, message)
}

test "--ignore lot numbers the sale afresh" with scenarios {
  stdout = """
    4 bales: 4 in 2 lots, 0 left over
    Bales per lot: 2 to 4. Tolerances: micron 0.5.

    Lot 1: ARDEN, 2 bales
      bale       weight  micron
      1             201    17.4
      2             199    17.6
      whole lot     400    17.5

    Lot 2: GLENROY, 2 bales
      bale       weight  micron
      1             192  18.2
      2             185  18.4
      whole lot     377  18.298

    """
  expect_catalog("{lots_of(2, 4)} --ignore lot", sale_with_late_brand, stdout)
}
