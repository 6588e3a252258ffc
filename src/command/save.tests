// Saving a sale with --save, and going on from the saved file.
import server/scenarios {
  CommandResult, check_all_or_nothing, check_concurrent, main_host, read_file, run_command,
  write_file,
}
import ../main {
  bales_csv, bales_csv_options, expect_nothing_saved, expect_refusal, lots_of, micron_header,
  refused, strength_header, with_tool,
}
import ./first_lot { sale_with_gap }

const first_bales = """
  bale,brand,weight,micron,strength,shed,declarations
  1,KIA ORA,195,20.10,35,north,
  2,KIA ORA,190,20.3,36,north,
  1,GLENROY,192,18.20,38,"bay 2, east",
  2,GLENROY,185,18.6,41,,
  3,GLENROY,176,21.3,37,,
  4,GLENROY,181,18.5,37,,"dark fibers, a few"
  5,GLENROY,188,18.9,35,,"dark fibers, a few; baling twine"

  """

const first_sale = """
  lot,bale,brand,weight,micron,strength,shed,declarations
  3,1,KIA ORA,195,20.10,35,north,
  3,2,KIA ORA,190,20.3,36,north,
  1,1,GLENROY,192,18.20,38,"bay 2, east",
  1,2,GLENROY,185,18.6,41,,
  ,3,GLENROY,176,21.3,37,,
  2,4,GLENROY,181,18.5,37,,"dark fibers, a few"
  2,5,GLENROY,188,18.9,35,,"dark fibers, a few; baling twine"

  """

const first_catalog = """
  7 bales: 6 in 3 lots, 1 left over
  Bales per lot: 2 to 4. Tolerances: micron 0.5, strength 4.

  Lot 1: GLENROY, 2 bales
    bale       weight  micron  strength
    1             192  18.2      38
    2             185  18.6      41
    whole lot     377  18.396    39.472

  Lot 2: GLENROY, 2 bales
    DECLARED: dark fibers, a few
    DECLARED: baling twine
    bale       weight  micron  strength  declarations
    4             181  18.5      37      dark fibers, a few
    5             188  18.9      35      dark fibers, a few; baling twine
    whole lot     369  18.704    35.981

  Lot 3: KIA ORA, 2 bales
    bale       weight  micron  strength
    1             195  20.1      35
    2             190  20.3      36
    whole lot     385  20.199    35.494

  Leftover: GLENROY bale 3, weight 176
    Its micron of 21.3 is too far from its brand's other undeclared and fully tested bales. A lot needs 2 bales, and none is near enough to join it.

  """

test "a saved sale keeps every lot when it's run again" with scenarios {
  limits = "{lots_of(2, 4)} -t strength=4 --ignore shed"
  with_tool(() => {
    write_file("bales.csv", first_bales)
    expect run_command("bales.csv {limits} --save sale.csv")
      == CommandResult { stdout: first_catalog }
    expect read_file("sale.csv") == first_sale

    stdout =
      first_catalog.replace("strength 4.\n", "strength 4.\nLots: 3 kept, 0 withdrawn, 0 new.\n")
    expect run_command("sale.csv {limits} --keep") == CommandResult { stdout }
    expect run_command("sale.csv {limits} --keep --save again.csv") == CommandResult { stdout }
    expect read_file("again.csv") == first_sale
  })
}

test "a rerun saves the lots that it printed" with scenarios {
  input = "lot,{strength_header}04,1,A,100,18,30,\n4,2,A,100,25,30,\n,3,A,100,25,30,\n"
  with_tool(() => {
    expect run_command(
      "- {lots_of(2, 4)} -t strength=4 --keep --save sale.csv",
      input: input,
    ).stdout.contains("\nLot 5: A, 2 bales\n")
    expect read_file("sale.csv")
      == "lot,{strength_header},1,A,100,18,30,\n5,2,A,100,25,30,\n5,3,A,100,25,30,\n"
  })
}

test "going on from the newest saved file keeps a lot that's below a withdrawn one" with scenarios {
  sale = "lot,{micron_header}501,1,A,100,18,\n501,2,A,100,21,\n,1,B,100,18,\n,2,B,100,18,\n"
  saved = "lot,{micron_header},1,A,100,18,\n,2,A,100,21,\n101,1,B,100,18,\n101,2,B,100,18,\n"
  late = ",1,AA,100,18,\n,2,AA,100,18,\n"
  stdout = """
    6 bales: 4 in 2 lots, 2 left over
    Bales per lot: 2 to 4. Tolerances: micron 0.5.
    Lots: 1 kept, 0 withdrawn, 1 new.

    Lot 101: B, 2 bales
      bale       weight  micron
      1             100      18
      2             100      18
      whole lot     200      18

    Lot 102: AA, 2 bales
      bale       weight  micron
      1             100      18
      2             100      18
      whole lot     200      18

    Leftover: A bale 1, weight 100
      Its micron of 18 is too far from its brand's other undeclared and fully tested bales. A lot needs 2 bales, and none is near enough to join it.

    Leftover: A bale 2, weight 100
      Its micron of 21 is too far from its brand's other undeclared and fully tested bales. A lot needs 2 bales, and none is near enough to join it.

    """
  with_tool(() => {
    first = run_command("- {lots_of(2, 4)} --keep --first-lot 101 --save next.csv", input: sale)
    expect first.stdout.contains("\nWithdrawn: lot 501, A\n") and read_file("next.csv") == saved
    expect run_command("- {lots_of(2, 4)} --keep --first-lot 102", input: saved + late)
      == CommandResult { stdout }
  })
}

test "--save without --keep fills a blank lot column, but replaces no number" with scenarios {
  command = "- {lots_of(2, 4)} -t strength=4 --save sale.csv"
  with_tool(() => {
    expect run_command(command, input: "lot,{strength_header},1,A,100,18,30,\n7,2,A,100,18,30,\n")
      == refused(
        1,
        `line 3: the bale is already in lot "7". Add --keep, or clear the lot column to start again`,
      )
    expect read_file("sale.csv") is none
    expect run_command(
      command,
      input: "lot,{strength_header},1,A,100,18,30,\n,2,A,100,18,30,\n",
    ).exit_code == 0
    expect read_file("sale.csv") == "lot,{strength_header}1,1,A,100,18,30,\n1,2,A,100,18,30,\n"
  })
}

test "--save without --keep refuses a published sale, and writes no file" with scenarios {
  expect_refusal(
    "{lots_of(2, 2)} --save sale.csv",
    sale_with_gap,
    1,
    `line 2: the bale is already in lot "4". Add --keep, or clear the lot column to start again`,
  )
}

test "--save never overwrites" with scenarios {
  command = each("sale.csv --keep", "bales.csv", "missing.csv")
  with_tool(() => {
    write_file("sale.csv", first_sale)
    expect run_command("{command} {lots_of(2, 4)} -t strength=4 --ignore shed --save bales.csv")
      == refused(2, `"bales.csv": it already exists, and --save never overwrites`)
    expect read_file("bales.csv") == bales_csv
  })
}

test "a full disk exits with 3, prints no catalog and leaves no file" with scenarios {
  with_tool(() => {
    main_host().edit_disk(disk => { disk.free_bytes = 20 })
    outcome = run_command("bales.csv {bales_csv_options} --save sale.csv")
    expect outcome.exit_code == 3 and outcome.stdout == ""
    expect outcome.stderr.starts_with(`woollots: the file couldn't be saved: "sale.csv"`)
    expect_nothing_saved()
  })
}

test "a save is whole or absent, whatever fails" with scenarios {
  with_tool(() => check_all_or_nothing("bales.csv {bales_csv_options} --save sale.csv"))
}

test "of two runs that save under one name, only one does" with scenarios {
  with_tool(() => {
    write_file("other.csv", first_bales)
    check_concurrent(
      "bales.csv {bales_csv_options} --save sale.csv",
      "other.csv {bales_csv_options} --save sale.csv",
    )
  })
}
