// How the command reads what a clerk typed: names, declarations and untidy files.
import server/scenarios
import ../main { expect_catalog, expect_refusal, lots_of, micron_header, refused }

test "a spreadsheet's untidy export becomes a tidy catalog" with scenarios {
  input = "\u{feff},,,,,\r\n"
    + "Brand, BALE ,Declarations,Weight,Color,MICRON\r\n"
    + "KIA ORA,1,,190.50,-1.001,18.0\r\n\r\n"
    + " KIA\u{a0} ORA ,2, ,190.5,-1.002,19\r\n"
    + "ARDEN,1, \"twine, blue\" ,180,0.25,17\r\n"
    + "ARDEN,2,wire;;wire,180,-0.25,17.001"
  stdout = """
    4 bales: 4 in 2 lots, 0 left over
    Bales per lot: 2 to 4. Tolerances: micron 0.5, color 0.5.

    Lot 1: ARDEN, 2 bales
      DECLARED: twine, blue
      DECLARED: wire
      bale       weight  micron  color  declarations
      1             180  17       0.25  twine, blue
      2             180  17.001  -0.25  wire
      whole lot     360  17.001   0

    Lot 2: KIA ORA, 2 bales
      bale       weight  micron   color
      1           190.5    18    -1.001
      2           190.5    19    -1.002
      whole lot   381      18.5  -1.001

    """
  expect_catalog("{lots_of(2, 4)} -t color=0.5", input, stdout)
}

test "a bale that's entered two ways is refused" with scenarios {
  (rows, message) = each(
    (
      "7,GLENROY,190,18.2,\n007,GLENROY,190,18.2,\n",
      "line 3: GLENROY bale 007 is already on line 2, as 7",
    ),
    (
      "7a,GLENROY,190,18.2,\n8,GLENROY,185,18.4,\n07A,GLENROY,190,18.2,dark fibers\n",
      "line 4: GLENROY bale 07A is already on line 2, as 7a",
    ),
    (
      "7,GLENROY,190,18.2,dark fibers\n8,GLENROY,185,18.4,dark fibers\n"
        + "7,Glenroy,190,18.2,\n9,Glenroy,181,18.3,\n",
      "line 4: the brand Glenroy is written GLENROY on line 2",
    ),
  )
  expect_refusal(lots_of(2, 6), micron_header + rows, 1, message)
}

test "names keep their case and their zeros in the catalog" with scenarios {
  rows = """
    007,Glenroy,190,18.2,
    70,Glenroy,185,18.4,
    A7,Glenroy,181,18.3,
    A07,Glenroy,194,18.1,
    7,KIA ORA,195,18.3,
    """
  stdout = """
    5 bales: 4 in 1 lot, 1 left over
    Bales per lot: 4 to 6. Tolerances: micron 0.5.

    Lot 1: Glenroy, 4 bales
      bale       weight  micron
      007           190  18.2
      70            185  18.4
      A7            181  18.3
      A07           194  18.1
      whole lot     750  18.248

    Leftover: KIA ORA bale 7, weight 195
      A lot needs 4 bales, and its brand has only 1 undeclared and fully tested.

    """
  expect_catalog(lots_of(4, 6), micron_header + rows, stdout)
}

test "a bale that's marked none or nil is sold with the clean bales" with scenarios {
  input = """
    bale,brand,weight,micron,declarations
    1,GLENROY,192,18.2,none
    2,GLENROY,185,18.4,dark fibers
    3,GLENROY,198,18.3,
    4,GLENROY,181,18.5,NIL

    """
  stdout = """
    4 bales: 3 in 1 lot, 1 left over
    Bales per lot: 2 to 4. Tolerances: micron 0.5.

    Lot 1: GLENROY, 3 bales
      bale       weight  micron
      1             192   18.2
      3             198   18.3
      4             181   18.5
      whole lot     571   18.33

    Leftover: GLENROY bale 2, weight 185
      DECLARED: dark fibers
      A lot needs 2 bales, and its brand has only 1 declared and fully tested.

    """
  expect_catalog(lots_of(2, 4), input, stdout)
}

test "every entry but a bare none or nil is still a declaration" with scenarios {
  input = """
    bale,brand,weight,micron,declarations
    1,GLENROY,192,18.2,Nil; wire
    2,GLENROY,185,18.4,none seen
    3,GLENROY,198,18.3,n/a
    4,GLENROY,181,18.5,None; nil

    """
  stdout = """
    4 bales: 3 in 1 lot, 1 left over
    Bales per lot: 2 to 4. Tolerances: micron 0.5.

    Lot 1: GLENROY, 3 bales
      DECLARED: wire
      DECLARED: none seen
      DECLARED: n/a
      bale       weight  micron  declarations
      1             192  18.2    wire
      2             185  18.4    none seen
      3             198  18.3    n/a
      whole lot     575  18.299

    Leftover: GLENROY bale 4, weight 181
      A lot needs 2 bales, and its brand has only 1 undeclared and fully tested.

    """
  expect_catalog(lots_of(2, 4), input, stdout)
}
