# woollots

Groups wool bales into auction lots. Each lot has one brand, shows every declaration on its bales,
and has every bale within tolerance of its average by weight. Each leftover comes with a reason.

## Running it
    stet build
    tmp/main examples/bales.csv --min-bales 2 --max-bales 6 -t micron=0.5 -t strength=4

That prints:

    8 bales: 5 in 2 lots, 3 left over
    Bales per lot: 2 to 6. Tolerances: micron 0.5, strength 4.

    Lot 1: GLENROY, 3 bales
      bale       weight  micron  strength
      1             192  18.2      38
      2             185  18.6      41
      3             198  18.4      36
      whole lot     575  18.398    38.277

    Lot 2: GLENROY, 2 bales
      DECLARED: dark fibers
      DECLARED: baling twine
      bale       weight  micron  strength  declarations
      5             181  18.5      37      dark fibers
      6             188  18.9      35      dark fibers; baling twine
      whole lot     369  18.704    35.981

    Leftover: GLENROY bale 4, weight 176
      Its micron of 21.3 is too far from its brand's other undeclared and fully tested bales. A lot needs 2 bales, and none is near enough to join it.

    Leftover: KIA ORA bale 1, weight 195
      A lot needs 2 bales, and its brand has only 1 undeclared and fully tested.

    Leftover: KIA ORA bale 2, weight 190
      It has no result for strength.

The file is CSV in UTF-8, or `-` for standard input. Its columns may come in any order:

| Column | Holds |
|-|-|
| `bale` | the bale's id, which is unique within its brand |
| `brand` | the farm's mark |
| `weight` | the weight, in any one unit |
| `declarations` | declared contamination, separated by `;`. Leave it blank if there's none |
| any other | a lab result. Give it a `-t NAME=AMOUNT`, or `--ignore NAME` if it isn't a test |

Numbers may have three decimals, and go up to a million. A bale with a blank result is left over.
Declared bales get lots of their own, so a clean bale is never sold under another's declaration.

It exits with 0 if it printed a catalog, even one with leftovers. It exits with 1 for a mistake in
the file, 2 for a bad option or a file that can't be read, and 3 if the catalog couldn't be written.

## How it groups
It grows each lot from the bale with the lowest results, adding whichever bale keeps the lot
tightest. Then it places leftovers, in lots with room or in new lots of bales that others can spare.
It doesn't try every grouping, so a better one may exist. On small test clips it places over 98% as
many bales as the best one does.

A million bales, at 100 to a brand, take about 6 s and 600 MB. Time grows with the square of a
brand's size, so 50,000 of one brand take 9 s. A minimum of hundreds of bales a lot can take minutes.

## What's proved, and what isn't
**Proved,** of any catalog that's built from the bales that were read:
- Each bale is in exactly one lot, or among the leftovers.
- A lot carries every declaration on its bales. The lines that are made for a lot or a leftover
  include one for each of its declarations.
- A lot's average is the average by weight, to the nearest thousandth.

**Checked on every run,** by a check that's proved to accept exactly the valid lots: each lot has one
brand and a size within the limits, and each of its bales has every result, within tolerance of both
the exact average and the rounded one. If the search proposed any other lot, the program would stop
and print no catalog.

**Only tested:** reading the file and the options; laying out and printing the catalog; that the
search proposes only valid lots, keeps declared bales apart and leaves few bales over; and that the
leftovers' reasons are true. test/audit.sh checks a printed catalog of 100,000 bales against its input.
