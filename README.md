# woollots

This command is for a wool broker's clerk who is getting a sale ready for auction. You give it a file
of bales, the smallest and largest size of a lot, and a tolerance for each lab test. It groups the
bales into lots, and prints the catalog.

Each lot has one brand, and shows all the contamination that was declared on its bales. Every bale in
it is within tolerance of the lot's average by weight. A bale that's in no lot is listed as a
leftover, with the reason.

To run a sale, you need only the sections as far as "When a run fails". The rest say
[what's proved and what's only tested](#whats-proved-and-whats-only-tested), how long large sales
take, and where a programmer will find things.

## Making a catalog
The file examples/bales.csv has eight bales from two farms:

    bale,brand,weight,micron,strength,declarations
    1,GLENROY,192,18.2,38,
    2,GLENROY,185,18.6,41,
    3,GLENROY,198,18.4,36,
    4,GLENROY,176,21.3,39,
    5,GLENROY,181,18.5,37,dark fibers
    6,GLENROY,188,18.9,35,dark fibers; baling twine
    1,KIA ORA,195,18.3,40,
    2,KIA ORA,190,18.1,,

From this folder, build the program once, and then run it:

    stet build
    tmp/main examples/bales.csv --min-bales 2 --max-bales 6 -t micron=0.5 -t strength=4

That asks for lots of 2 to 6 bales. Each `-t` gives a test's tolerance in that test's own unit, so
every bale has to be within 0.5 of its lot's average micron, and within 4 of its average strength.
It prints:

    8 bales: 5 in 2 lots, 3 left over
    Bales per lot: 2 to 6. Tolerances: micron 0.5, strength 4.

    Lot 1: GLENROY, 3 bales
      bale       weight  micron  strength
      1             192  18.2      38
      2             185  18.6      41
      3             198  18.4      36
      whole lot     575  18.398    38.277

    Lot 2: GLENROY, 2 bales
      DECLARED: dark fibers
      DECLARED: baling twine
      bale       weight  micron  strength  declarations
      5             181  18.5      37      dark fibers
      6             188  18.9      35      dark fibers; baling twine
      whole lot     369  18.704    35.981

    Leftover: GLENROY bale 4, weight 176
      Its micron of 21.3 is too far from its brand's other undeclared and fully tested bales. A lot needs 2 bales, and none is near enough to join it.

    Leftover: KIA ORA bale 1, weight 195
      A lot needs 2 bales, and its brand has only 1 undeclared and fully tested.

    Leftover: KIA ORA bale 2, weight 190
      It has no result for strength.

**If you're going to publish the catalog, add `--save`,** as "Saving a sale, and running it again"
explains.

## The file of bales
The file is CSV in UTF-8. To read it from standard input, give `-` as its name. It has these columns,
in any order:

| Column | Holds |
|-|-|
| `bale` | the bale's id, which is unique within its brand |
| `brand` | the farm's mark |
| `weight` | the weight, in any one unit |
| `declarations` | declared contamination, separated by `;`. For a clean bale, a blank, `none` or `nil` |
| `lot` | with `--keep`, the bale's published lot, from 1 to 999999999. Leave it blank if there's none |
| any other | a lab result. Give it a `-t NAME=AMOUNT`, or `--ignore NAME` if it isn't a test |

Numbers may have three decimals, and go up to a million. A bale with a blank result is left over.
Declared bales get lots of their own, so a clean bale is never sold under another's declaration.

An entry in the declarations that's just `none` or `nil`, in any case, declares nothing and isn't
printed, so `nil; wire` declares only wire. **Every other entry is a declaration,** even `none seen`,
`n/a` or `no`, and puts its bale with the declared ones. A saved file keeps the cell as it was written.

A file is refused if two brands differ only in case, as `GLENROY` and `Glenroy` do, or if two ids of
one brand differ only in case or in zeros at their very start, as `7a` and `07A` do. Names keep their
case and their zeros in the catalog.

**Nothing else that looks different is taken for the same name, so a bale that's entered in two such
ways can be sold twice.** `7` and `70` are two bales, and so are `A7` and `A07`, and `7` and `7.0`.
`KIA ORA` and `KIAORA` are two brands. So are `O'NEIL` with a straight apostrophe and `O’NEIL` with a
curly one.

**A file that was cut short may be accepted,** since it needn't end with a line break. Check the
count of bales on the catalog's first line against your own. A cut inside the last row's last cell
leaves that count right, so check that bale too: it may have lost a declaration or a digit.

## How many bales get a lot
The program groups each brand's fully tested bales of one kind (declared or not) by themselves. With
`--keep`, it leaves out those that are in a kept lot. The order of the file's rows doesn't change the
lots.

One of those bales is a *stray* if fewer than the minimum of them, counting itself and other strays,
are within twice the tolerance of it on every test. No lot could hold it.

Where ten or fewer of them aren't strays, the program places as many as any grouping could. **Above
ten bales, a better grouping may exist.** There, looser limits or another order of the `-t` options
may even place fewer bales, so compare the first line of each catalog if you try several.

A minimum of several hundred bales works, but may take minutes.

## Saving a sale, and running it again
When you make a catalog to publish, add `--save`:

    tmp/main examples/bales.csv --min-bales 2 --max-bales 6 -t micron=0.5 -t strength=4 --save sale.csv

That also writes sale.csv, which is your file with each bale's lot number in a `lot` column. It never
overwrites a file. Enter retests there, and add late bales with a blank lot. You may also type lot
numbers by hand. In examples/rerun.csv, bale 5 has been retested, and bales 7 and 8 came late. Run it
with `--keep`, and save the new lots under a new name:

    tmp/main examples/rerun.csv --min-bales 2 --max-bales 6 -t micron=0.5 -t strength=4 \
      --keep --save sale-2.csv

That prints:

    10 bales: 5 in 2 lots, 5 left over
    Bales per lot: 2 to 6. Tolerances: micron 0.5, strength 4.
    Lots: 1 kept, 1 withdrawn, 1 new.

    Withdrawn: lot 2, GLENROY
      Bale 5 is more than 0.5 from the average micron.

    Lot 1: GLENROY, 3 bales
      bale       weight  micron  strength
      1             192  18.2      38
      2             185  18.6      41
      3             198  18.4      36
      whole lot     575  18.398    38.277

    Lot 3: GLENROY, 2 bales
      DECLARED: dark fibers
      DECLARED: baling twine
      bale       weight  micron  strength  declarations
      6             188  18.9      35      dark fibers; baling twine
      8             179  18.7      36      dark fibers
      whole lot     367  18.802    35.488

    Leftover: GLENROY bale 4, weight 176
      Its micron of 21.3 is too far from its brand's other undeclared and fully tested bales. A lot needs 2 bales, and none is near enough to join it.

    Leftover: GLENROY bale 5, weight 181
      DECLARED: dark fibers
      Its micron of 17.5 is too far from its brand's other declared and fully tested bales. A lot needs 2 bales, and none is near enough to join it.

    Leftover: KIA ORA bale 1, weight 195
      A lot needs 2 bales, and its brand has only 1 undeclared and fully tested.

    Leftover: KIA ORA bale 2, weight 190
      It has no result for strength.

    Leftover: GLENROY bale 7, weight 183
      It suits lot 1, but that's published, and no new lot was found for it.

A published lot that still meets every rule keeps its number and its bales. Any other is withdrawn,
and its bales are lotted again with those that had no lot, as if they were the whole file. New lots
are numbered from one above the file's highest number, kept or withdrawn, unless you give
`--first-lot`.

**A kept lot that gains a declaration, loses a row or has a new average isn't marked as changed.**
The catalog shows the lot as it is now, and counts it as kept. So compare any lot whose rows you've
edited with the one that you published.

Without `--keep`, `--save` refuses a file that already has lot numbers. With neither, a file that has
a `lot` column is refused, with advice to add `--keep`. `--ignore lot` gets past that, but may give
the published numbers to other bales.

**Save every run that you publish, and always go on from the newest saved file.** An older file
doesn't know of the lots made since, so their bales could be published twice.

**Once the highest number has been withdrawn, give `--first-lot` numbers that were never published,**
on every later run. A saved file doesn't remember withdrawn numbers, so the program can't stop one
from going to other bales. Whenever you give `--first-lot N`, check N, N+1 and so on against all of
your earlier catalogs.

## Starting at another number
If the sale gives you a block of lot numbers, add `--first-lot N`, where N is from 1 to 999999999:

    tmp/main examples/bales.csv --min-bales 2 --max-bales 6 -t micron=0.5 -t strength=4 --first-lot 501

That makes the same lots as the first example, as lots 501 and 502. The reasons use those numbers,
and so does a file that `--save` writes. The program doesn't know where your block ends, so check
the last lot's number.

With `--keep`, it numbers only the new lots, as when you're given a second block for late ones. That
block may be below the first. Lots are printed in order of number either way.

Nothing is printed or saved, and it exits with 1, if the new lots would pass 999999999, or if one
would get a number that's in the file's `lot` column, whether that lot is kept or withdrawn.

## When a run fails
The program says what went wrong, and its exit code tells what kind of trouble it was:

| Code | Meaning |
|-|-|
| 0 | It printed a catalog, which may have leftovers. |
| 1 | The file has a mistake, or the new lots can't be numbered. |
| 2 | An option is bad, the file can't be read, or the name given to `--save` is taken. |
| 3 | The catalog or the saved file couldn't be written. |
| 141 | Whatever was reading the catalog stopped early, as `head` does. There's no message. |

**If printing fails after `--save`, the saved file won't show that run's withdrawals.** The file is
saved before the catalog is printed, and stays, but it no longer has the withdrawn lots' numbers. To
get the lost catalog, run the file that was read again, with the same options but no `--save`.

**A save that's killed may leave a hidden file beside the name given,** with a name that ends in
`.saving~`. You can delete it. No partly written file is left under the name itself.

## What's proved, and what's only tested
A rule that's proved holds for any bales and any limits. One that's only tested has held on the cases
that were tried.

The proofs start once the file and the options have been read, and end at the printed catalog. They
take the library's sort on trust. Three gaps apply to every rule below:
- **Reading is only tested.** That includes that each row becomes a bale with the right brand, weight,
  results, declarations and lot number, and which spellings count as the same name. The one proved
  step is that splitting a cell of declarations gives every entry but a blank, `none` or `nil`, and
  nothing else.
- **The proofs are about runs that print a whole catalog.** That a good file with good options gets
  one is only tested, and so are the error messages and the exit codes.
- **Wording is only tested.** That covers the summary and its counts, the sentences that give reasons,
  writing each weight and result with the right digits, and lining up the columns.

**Proved of the lots,** both kept and new:
- Each bale is in exactly one lot, or among the leftovers.
- No two bales have the same brand and id, even ignoring case and the id's leading zeros. No two
  brands differ only in case.
- A lot has one brand and a size within the limits. Its bales are all declared or all clean.
- Each of its bales has every result, and is within tolerance of the lot's exact average by weight.
  It's also within tolerance of the average that's shown, which is rounded to the nearest thousandth.
- A lot carries every declaration on its bales, once, and no other.

**Proved of the search for new lots:**
- No leftover could simply be added to a new lot.
- Given a brand's fully tested bales of one kind (declared or not), of which ten or fewer aren't strays,
  the search places as many as any grouping of them all could. Handing it just those bales, and putting
  all its lots in the catalog, are only tested. For eleven or more, that it leaves few over is only
  tested.

**Proved of a run with `--keep`:**
- Each lot number in the file is either kept, with exactly the bales that the file gives it, or
  withdrawn. No new lot gets such a number. The program knows nothing of earlier catalogs beyond that
  file, so it can't tell if a row or a number has gone from it.
- Lots are in order of number, no two share one, and none is above 999999999.
- A lot is withdrawn only if it breaks a rule, and the facts behind its reason are true. Which rule
  and bale are named, when several could be, is only tested.
- The bales that are in no kept lot are lotted as if they were the whole file. Without `--first-lot`,
  their lots are numbered on from the file's highest number.

**Proved of `--first-lot`,** with or without `--keep`:
- It doesn't change which bales are lotted together, or which are left over.
- The new lots are numbered N, N+1 and so on, and none is above 999999999.

**Proved of `--save`:**
- The program writes to a file only through the library's call that never overwrites. It prints the
  catalog only once that has succeeded.
- The lot number that it finds for each bale is the one in that lot's heading.
- What ends up in the saved file is only tested. So is that a run of that file keeps every lot, and
  that a crash or a full disk leaves no partly written file under its name.

**Proved of a leftover's reason:**
- The facts behind it are true: which results are missing, how many bales there are or are near, that
  a lot would suit the bale but is full or is published, which bale would be out of tolerance, or
  that its brand has no lot of its kind.
- If it names a lot, it uses the number in that lot's heading. That this lot is the nearest is only
  tested.
- If it's that a result is missing, or that too few bales are there or are near, then no grouping
  could place the bale.

**Proved of the printed catalog:**
- It's the summary, and then one paragraph for each withdrawn lot, lot and leftover.
- A lot's paragraph is its number, brand and size, its declarations, and a table. The table has the
  headings, one row for each bale with its own weight, results and declarations, and a row with the
  lot's weight and averages.
- A leftover's paragraph is its brand, id and weight, its declarations and its reason.
- So every declaration on every bale is printed, with any control characters replaced.
- What a withdrawn lot's paragraph says is only tested, even that it gives the right lot number.

**Checked at run time:** the search and the printing check for overflow and for an index that's out
of range. If a check failed, the program would stop and print no catalog. None has in tests, which
include the largest numbers allowed. Nothing proves that the search ends, or how soon.

**Also tested:** that the order of the rows doesn't change the lots. And test/audit.sh checks a printed
catalog of 100,000 bales against its input, with none of the program's code: each row, average and
declaration, and each reason's truth. It does the same for a rerun after retests and late bales, and for
both with `--first-lot`, and checks each saved file.

## How it searches, and how long it takes
It grows each lot from the bale with the lowest results, adding whichever bale keeps the lot
tightest. Then it places leftovers, in lots with room or in new lots of bales that others can spare.
Where ten or fewer bales aren't strays, it then tries every grouping, and takes one of the best only
if that places more.

On clips of ten bales with one lab test, growing lots alone places over 98% as many bales as the best
grouping does. With two tests that was measured at about 96%, and with three at 93%.

100,000 bales in clips of ten take about 3 s with three tests, and a million about 30 s.
A million bales, at 100 to a brand, take about 6 s and 700 MB. Time grows with the square of a
brand's size, so 50,000 of one brand take from 10 s to about 90 s, and longest if they're all alike.
Saving those million bales, or running them again with their lots kept, takes about 7 s and 800 MB.

Time also grows with the minimum. For 5,000 of one brand with three tests, a minimum of up to 100
takes up to 10 s, whatever the maximum. One of 200 takes up to 35 s, and one of 500 about two minutes.

**One kind of clip is slower:** an even one with many odd bales that are just within twice the tolerance
of the rest, and almost enough for a lot of their own. A large lot is tried around each of them. With
80 to 100 such bales among 5,000, and a minimum of 100, that has taken up to 30 s.

## Finding your way in the code
A run goes through these modules in src/, from top to bottom. NOTES.md has the rules that they keep.

| Job | Where |
|-|-|
| Read the options, and run the rest | main.stet |
| Read the file of bales | file/, starting at reading.stet |
| Say what a bale and a lot are | wool.stet and lots.stet |
| With `--keep`, keep or withdraw each published lot | reruns.stet and withdrawals.stet |
| Split the bales by brand and kind, and plan their lots | grouping.stet and pools.stet |
| Choose the search for each of those pools | search.stet and strays.stet |
| Search a pool | growing.stet, borrowing.stet, small_pools.stet and blend.stet |
| Turn the plan into lots, and number them | lotting.stet, numbering.stet and catalog.stet |
| With `--save`, write the file again | file/saving.stet |
| Explain the leftovers, and print the catalog | reasons.stet, report.stet and columns.stet |

Claims are at the top of the functions that they're about, and src/proofs/ has the longer lemmas. A
module's tests are beside it. Those that run the whole command are in src/main.tests and, by subject,
in src/command/. The scripts in test/ run the built program: run.sh tries real files and exit codes,
audit.sh checks large catalogs, and the three named speed_ time it.

Before a change lands, `stet prove --thorough` and `stet test --thorough --scripts` have to pass. The
scripts need awk and python3.
