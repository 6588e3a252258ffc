// Which lots the command makes in a first run, and what it says of the leftovers.
import server/scenarios { run_command }
import ../main { expect_catalog, lots_of, strength_header, with_tool }

test "a sale with no lots gives each bale its own reason" with scenarios {
  input = """
    bale,brand,weight,micron,grade,declarations
    1,ARDEN,190,18,1,
    2,ARDEN,185,18.2,2,
    3,ARDEN,180,21,1,
    1,GLENROY,190,18,1,
    2,GLENROY,191,19,1,

    """
  stdout = """
    5 bales: 0 in 0 lots, 5 left over
    Bales per lot: 2 to 4. Tolerances: micron 0.5, grade 0.

    Leftover: ARDEN bale 1, weight 190
      Its results, taken together, are too far from its brand's other undeclared and fully tested bales. A lot needs 2 bales, and none is near enough to join it.

    Leftover: ARDEN bale 2, weight 185
      Its grade of 2 is too far from its brand's other undeclared and fully tested bales. A lot needs 2 bales, and none is near enough to join it.

    Leftover: ARDEN bale 3, weight 180
      Its micron of 21 is too far from its brand's other undeclared and fully tested bales. A lot needs 2 bales, and none is near enough to join it.

    Leftover: GLENROY bale 1, weight 190
      A lot needs 2 bales, and no such group of its brand's undeclared bales was found with every bale within tolerance of the average.

    Leftover: GLENROY bale 2, weight 191
      A lot needs 2 bales, and no such group of its brand's undeclared bales was found with every bale within tolerance of the average.

    """
  expect_catalog("{lots_of(2, 4)} -t grade=0", input, stdout)
}

test "a small clip gets the one lot that it could make" with scenarios {
  rows = """
    1,GLENROY,170,18.7,39,
    2,GLENROY,197,18.4,31,
    3,GLENROY,194,19,36,
    4,GLENROY,199,18.4,28,
    5,GLENROY,161,18.1,38,
    """
  stdout = """
    5 bales: 3 in 1 lot, 2 left over
    Bales per lot: 3 to 6. Tolerances: micron 0.5, strength 4.

    Lot 1: GLENROY, 3 bales
      bale       weight  micron  strength
      2             197  18.4      31
      3             194  19        36
      5             161  18.1      38
      whole lot     552  18.523    34.799

    Leftover: GLENROY bale 1, weight 170
      If it joined lot 1, the nearest, bale 2 would be more than 4 from the average strength. No new lot was found for it.

    Leftover: GLENROY bale 4, weight 199
      If it joined lot 1, the nearest, bale 3 would be more than 0.5 from the average micron. No new lot was found for it.

    """
  expect_catalog("{lots_of(3, 6)} -t strength=4", strength_header + rows, stdout)
}

test "a small clip's declared bales make the largest lot that they could" with scenarios {
  rows = """
    1,GLENROY,154,18.1,36,dark fibers
    2,GLENROY,201,18.2,36,dark fibers
    3,GLENROY,186,19,40,baling twine
    4,GLENROY,190,19,36,dark fibers
    5,GLENROY,153,18.4,40,dark fibers
    6,GLENROY,150,18.1,43,branding paint
    """
  stdout = """
    6 bales: 5 in 1 lot, 1 left over
    Bales per lot: 3 to 6. Tolerances: micron 0.5, strength 4.

    Lot 1: GLENROY, 5 bales
      DECLARED: dark fibers
      DECLARED: baling twine
      bale       weight  micron  strength  declarations
      1             154  18.1      36      dark fibers
      2             201  18.2      36      dark fibers
      3             186  19        40      baling twine
      4             190  19        36      dark fibers
      5             153  18.4      40      dark fibers
      whole lot     884  18.557    37.534

    Leftover: GLENROY bale 6, weight 150
      DECLARED: branding paint
      If it joined lot 1, the nearest, bale 3 would be more than 0.5 from the average micron. No new lot was found for it.

    """
  expect_catalog("{lots_of(3, 6)} -t strength=4", strength_header + rows, stdout)
}

// Bale 9 is a stray. A search that left it out would choose another grouping that places seven.
test "of a small clip's best groupings, the same one is always chosen" with scenarios {
  input = """
    bale,brand,weight,micron,strength,declarations
    1,GLENROY,179,19.3,31,
    2,GLENROY,191,18.5,30,
    3,GLENROY,163,18.8,33,
    4,GLENROY,162,18.6,33,
    5,GLENROY,189,18.4,28,
    6,GLENROY,166,18.7,36,
    7,GLENROY,161,18,38,
    8,GLENROY,155,18.8,37,
    9,GLENROY,180,22.5,35,

    """
  stdout = """
    9 bales: 7 in 2 lots, 2 left over
    Bales per lot: 3 to 6. Tolerances: micron 0.5, strength 4.

    Lot 1: GLENROY, 3 bales
      bale       weight  micron  strength
      6             166  18.7       36
      7             161  18         38
      8             155  18.8       37
      whole lot     482  18.498     36.99

    Lot 2: GLENROY, 4 bales
      bale       weight  micron  strength
      2             191  18.5      30
      3             163  18.8      33
      4             162  18.6      33
      5             189  18.4      28
      whole lot     705  18.566    30.847

    Leftover: GLENROY bale 1, weight 179
      If it joined lot 2, the nearest, it would be more than 0.5 from the average micron. No new lot was found for it.

    Leftover: GLENROY bale 9, weight 180
      Its micron of 22.5 is too far from its brand's other undeclared and fully tested bales. A lot needs 3 bales, and none is near enough to join it.

    """
  expect_catalog("{lots_of(3, 6)} -t strength=4", input, stdout)
}

test "untested bales and those of the other kind don't stop a clip from counting as small"
    with scenarios {
  rows = """
    1,GLENROY,176,18.5,35,
    2,GLENROY,174,18.9,35,
    3,GLENROY,179,18.1,38,
    4,GLENROY,194,19,39,
    5,GLENROY,172,18.2,39,
    6,GLENROY,164,18.5,35,
    7,GLENROY,155,17.7,33,
    8,GLENROY,188,21.4,38,
    9,GLENROY,191,16.2,36,
    10,GLENROY,183,18.6,22,
    11,GLENROY,180,18.5,,
    12,GLENROY,177,18.5,37,dark fibers
    """
  stdout = """
    12 bales: 6 in 1 lot, 6 left over
    Bales per lot: 4 to 12. Tolerances: micron 0.5, strength 4.

    Lot 1: GLENROY, 6 bales
      bale       weight  micron  strength
      1             176  18.5       35
      2             174  18.9       35
      3             179  18.1       38
      4             194  19         39
      5             172  18.2       39
      6             164  18.5       35
      whole lot    1059  18.541     36.89

    Leftover: GLENROY bale 7, weight 155
      If it joined lot 1, the nearest, it would be more than 0.5 from the average micron. No new lot was found for it.

    Leftover: GLENROY bale 8, weight 188
      Its micron of 21.4 is too far from its brand's other undeclared and fully tested bales. A lot needs 4 bales, and none is near enough to join it.

    Leftover: GLENROY bale 9, weight 191
      Its micron of 16.2 is too far from its brand's other undeclared and fully tested bales. A lot needs 4 bales, and none is near enough to join it.

    Leftover: GLENROY bale 10, weight 183
      Its strength of 22 is too far from its brand's other undeclared and fully tested bales. A lot needs 4 bales, and none is near enough to join it.

    Leftover: GLENROY bale 11, weight 180
      It has no result for strength.

    Leftover: GLENROY bale 12, weight 177
      DECLARED: dark fibers
      A lot needs 4 bales, and its brand has only 1 declared and fully tested.

    """
  expect_catalog("{lots_of(4, 12)} -t strength=4", strength_header + rows, stdout)
}

// The first ten make a lot of six, but only if every grouping is tried. The last is a stray.
const clip_of_eleven = """
  1,GLENROY,179,19,36,
  2,GLENROY,181,19.5,35,
  3,GLENROY,161,18.4,32,
  4,GLENROY,198,18.3,32,
  5,GLENROY,162,19,38,
  6,GLENROY,169,18,39,
  7,GLENROY,197,18.2,36,
  8,GLENROY,203,18.8,31,
  9,GLENROY,191,18.7,28,
  10,GLENROY,182,19.2,42,
  11,GLENROY,180,30,35,
  """

test "an eleventh bale that fits nowhere doesn't cost a clip its lot" with scenarios {
  stdout = """
    11 bales: 6 in 1 lot, 5 left over
    Bales per lot: 5 to 8. Tolerances: micron 0.5, strength 4.

    Lot 1: GLENROY, 6 bales
      bale       weight  micron  strength
      1             179  19        36
      3             161  18.4      32
      4             198  18.3      32
      5             162  19        38
      7             197  18.2      36
      8             203  18.8      31
      whole lot    1100  18.606    34.066

    Leftover: GLENROY bale 2, weight 181
      If it joined lot 1, the nearest, it would be more than 0.5 from the average micron. No new lot was found for it.

    Leftover: GLENROY bale 6, weight 169
      If it joined lot 1, the nearest, it would be more than 0.5 from the average micron. No new lot was found for it.

    Leftover: GLENROY bale 9, weight 191
      If it joined lot 1, the nearest, it would be more than 4 from the average strength. No new lot was found for it.

    Leftover: GLENROY bale 10, weight 182
      If it joined lot 1, the nearest, it would be more than 0.5 from the average micron. No new lot was found for it.

    Leftover: GLENROY bale 11, weight 180
      Its micron of 30 is too far from its brand's other undeclared and fully tested bales. A lot needs 5 bales, and none is near enough to join it.

    """
  expect_catalog("{lots_of(5, 8)} -t strength=4", strength_header + clip_of_eleven, stdout)
}

test "a bale is a stray even if kept, untested, declared or other brands' bales are near"
    with scenarios {
  input = "lot,{strength_header}" + clip_of_eleven.lines().map(row => ",{row}\n").join("")
  (lot, brand, strength, declared) = each(
    ("1", "GLENROY", "35", ""),
    ("", "GLENROY", "", ""),
    ("", "GLENROY", "35", "wire"),
    ("", "ARDEN", "35", ""),
  )
  near = List.filled_by(5, at => "{lot},{12 + at},{brand},180,30,{strength},{declared}\n")
  command = "- {lots_of(5, 8)} -t strength=4 --keep"
  with_tool(() => {
    expect run_command(command, input: input + near.join("")).stdout
      .contains(": GLENROY, 6 bales\n")
  })
}

test "strays that are near each other don't stop a clip from counting as small" with scenarios {
  rows = """
    1,KIA ORA,201,18.6,42,
    2,KIA ORA,160,18.3,31,
    3,KIA ORA,157,18.8,35,
    4,KIA ORA,180,19,33,
    5,KIA ORA,203,18.9,33,
    6,KIA ORA,163,19,36,
    7,KIA ORA,162,18.2,36,
    8,KIA ORA,204,18.6,30,
    9,KIA ORA,200,17.9,29,
    10,KIA ORA,202,19.3,42,
    11,KIA ORA,171,21.2,30,
    12,KIA ORA,166,21.4,29,
    13,KIA ORA,174,21.3,31,
    """
  stdout = """
    13 bales: 7 in 1 lot, 6 left over
    Bales per lot: 4 to 12. Tolerances: micron 0.5, strength 4.

    Lot 1: KIA ORA, 7 bales
      bale       weight  micron  strength
      2             160  18.3       31
      3             157  18.8       35
      4             180  19         33
      5             203  18.9       33
      6             163  19         36
      7             162  18.2       36
      8             204  18.6       30
      whole lot    1229  18.695     33.29

    Leftover: KIA ORA bale 1, weight 201
      If it joined lot 1, the nearest, it would be more than 4 from the average strength. No new lot was found for it.

    Leftover: KIA ORA bale 9, weight 200
      If it joined lot 1, the nearest, it would be more than 0.5 from the average micron. No new lot was found for it.

    Leftover: KIA ORA bale 10, weight 202
      If it joined lot 1, the nearest, it would be more than 0.5 from the average micron. No new lot was found for it.

    Leftover: KIA ORA bale 11, weight 171
      Its micron of 21.2 is too far from its brand's other undeclared and fully tested bales. A lot needs 4 bales, and only 2 are near enough to join it.

    Leftover: KIA ORA bale 12, weight 166
      Its micron of 21.4 is too far from its brand's other undeclared and fully tested bales. A lot needs 4 bales, and only 2 are near enough to join it.

    Leftover: KIA ORA bale 13, weight 174
      Its micron of 21.3 is too far from its brand's other undeclared and fully tested bales. A lot needs 4 bales, and only 2 are near enough to join it.

    """
  expect_catalog("{lots_of(4, 12)} -t strength=4", strength_header + rows, stdout)
}

test "a clip of over ten bales gets the lots that are grown and borrowed" with scenarios {
  input = """
    bale,brand,weight,micron,strength,declarations
    1,GLENROY,152,18.4,39,
    2,GLENROY,193,18.6,36,
    3,GLENROY,171,18.3,37,
    4,GLENROY,163,18.3,30,
    5,GLENROY,181,18.3,38,
    6,GLENROY,157,18.7,34,
    7,GLENROY,177,19.1,40,
    8,GLENROY,166,19.2,40,
    9,GLENROY,173,18.5,32,
    10,GLENROY,178,18.5,40,
    11,GLENROY,191,19.1,33,
    12,GLENROY,156,18.6,26,
    13,GLENROY,193,18.3,33,
    14,GLENROY,192,18.3,35,

    """
  stdout = """
    14 bales: 13 in 3 lots, 1 left over
    Bales per lot: 4 to 6. Tolerances: micron 0.5, strength 4.

    Lot 1: GLENROY, 4 bales
      bale       weight  micron  strength
      4             163  18.3      30
      9             173  18.5      32
      13            193  18.3      33
      14            192  18.3      35
      whole lot     721  18.348    32.614

    Lot 2: GLENROY, 4 bales
      bale       weight  micron  strength
      1             152  18.4      39
      3             171  18.3      37
      5             181  18.3      38
      10            178  18.5      40
      whole lot     682  18.374    38.494

    Lot 3: GLENROY, 5 bales
      bale       weight  micron  strength
      2             193  18.6      36
      6             157  18.7      34
      7             177  19.1      40
      8             166  19.2      40
      11            191  19.1      33
      whole lot     884  18.939    36.549

    Leftover: GLENROY bale 12, weight 156
      If it joined lot 1, the nearest, it would be more than 4 from the average strength. No new lot was found for it.

    """
  expect_catalog("{lots_of(4, 6)} -t strength=4", input, stdout)
}
