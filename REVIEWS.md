# Reviews

## 2027-01-06, at 708ea84
I found no wrong answer in the program. One piece of advice in README.md leads to a wrong catalog.

### What I tried
- About 7,000 drawn files, each run up to three times through `--save`, `--keep` and `--first-lot`,
  with retests, late bales, ties, tolerances of 0 and the largest numbers. A separate checker, with
  exact fractions, agreed on every lot, average, declaration, withdrawal, nearest lot, refusal and
  saved lot number, and on how many bales can be placed of ten or fewer.
- Odd files: stray quotes, byte-order marks, control characters, odd numbers, names that look alike,
  the same content twice, files cut short, and the catalog piped back in. Odd values of `--first-lot`.
- Saving onto links, folders and the input, six runs saving under one name at once, a name taken
  during the run, and a full or closed output. Nothing was overwritten.
- A million bales saved (8 s) and rerun (4 s), 50,000 of one brand (up to 33 s), and 5,000 of one
  brand in a dozen spreads, with minimums up to 100 (up to 8 s).

The runs below use `--min-bales 2 --max-bales 4 -t micron=0.5` unless they say otherwise.

### Bug: README.md's way round a forgotten number puts bales in two published lots
README.md says that if a run withdraws the highest lot and makes no new one above it, you should
"make your next changes in the file that it read". It also allows a block below the first.

    lot,bale,brand,weight,micron,declarations
    501,1,A,100,18,
    501,2,A,100,21,
    ,1,B,100,18,
    ,2,B,100,18,

1. Run that with `--keep --first-lot 101 --save next.csv`. Lot 501 is withdrawn, and B's bales are
   published as lot 101. No new lot is above 501, so the advice applies.
2. Add the late bales `,1,AA,100,18,` and `,2,AA,100,18,` to the file that it read. Run that with
   `--keep --first-lot 102`, a number that has never been published.

**Right answer:** lot 101 is kept, since it still meets every rule, and AA's bales are lot 102. No
bale may be sold twice (rule 4 in NOTES.md). Adding the late bales to next.csv gives that answer.

**What happened:** exit 0, with B's bales as lot 103, and lot 101 neither kept nor withdrawn. Without
`--first-lot` in step 2, they're lot 503. Each catalog is right for the file that it was given.

### Gaps for the owner to decide
I saw each of these. README.md or NOTES.md names them, or they follow from what those say.
1. **A file that's cut short can sell a declared bale as clean.** If the last row `2,A,100,18,dark`
   is cut after its last comma, the bale joins a clean lot, and the count of bales is still right.
2. **A lot that has lost a row is still called kept.** I cut a saved file with lots of three bales and
   two after its second bale. It printed `1 kept, 0 withdrawn`, with two bales in lot 1 and no word of
   lot 2. The count of bales is the only sign.
3. **A withdrawn number can go to another farm.** A run withdrew its highest lot, 2, and made no new
   one. I added two bales of another brand to its saved file, and they became lot 2. The owner has
   settled this, but the bug above is in the way round it.
4. **Forgetting `--keep` leads the clerk toward renumbering.** A saved file that's run with neither
   `--keep` nor `--save` gets `the column "lot" needs either a --tolerance or an --ignore`. With
   `--ignore lot` and a late brand, the published number 2 went to that brand, with no warning.
5. **A bale that's entered in two ways is sold twice.** Besides README.md's `A7` and `A07`, that goes
   for `7` and `7.0`, and for the brand `O'NEIL` with a straight and a curly apostrophe. Those two are
   easy to get from a spreadsheet or by pasting, and the apostrophes are hard to tell apart.
6. **`none` is a declaration.** A bale marked `none` shared a lot with one marked `dark fibers`, and so
   was sold under that declaration, while a clean bale with the same results was left over.
7. **From eleven bales up, bales are left over that could be sold.** I built 300 clips from two valid
   lots of six each, and ran them in lots of 6 to 8, with a second test, `strength=4`. Of 3,600 bales,
   154 were left over, and in the worst clip 6 of 12. Also, an unchanged saved file of a million bales,
   run with `--keep` and the same limits (lots of 4 to 12), made two more lots from its leftovers.

## 2027-01-06, a second look, at 5068ce4
I found no wrong answer, lost data or panic. Some large clips take a minute where README.md says 10 s.
The bug above is still in README.md.

### What I tried
- About 1,250 runs on 5,000 or 10,000 bales of one brand, mostly even clips with a few strays and no
  real maximum. Also 100,000 bales in clips of ten with 8 tests (2 s) and with 30 (9 s).
- Sets of 3,000 drawn clips, changing one thing at a time: one more bale, the maximum, a tolerance or
  the order of the tests. I compared how many bales were placed, and didn't audit the lots again.
- Other programs' files: CR line endings, semicolons, tabs, UTF-16, ditto marks, formulas, wrapped
  headings and blank columns. Test names with symbols, and odd or huge limits.
- Saves that were killed or interrupted, ran into a limit on file size, or had odd names. None left
  part of a file under its name. Closed input and output, and changes to a published lot's bales.

### Bug: 5,000 bales of one brand can take a minute, with a minimum of 50
This Python prints an even clip, with 25 bales that are a little coarser than the rest:

    import random
    r = random.Random(27)
    print("bale,brand,weight,micron,strength,yield,declarations")
    for i in range(1, 5001):
        micron = r.gauss(18.85 if i <= 25 else 18, 0.1)
        print(f"{i},A,{r.randint(120, 204)},{micron:.1f},{r.gauss(35, 1):.0f},{r.gauss(68, 1.2):.1f},")

Run it with `--min-bales 50 --max-bales 9999 -t micron=0.5 -t strength=4 -t yield=3`.

**Right answer:** a catalog in 10 s at most. README.md says that time grows with the minimum, and that
"for 5,000 of one brand, a minimum of 100 takes up to 10 s".

**What happened:** it took about a minute, and placed 4,972 bales. With a minimum of 100 it took 5 s.
With a minimum of 50 and a maximum of 1000 it took just over 1 s, and placed 4,976. Of 369 such clips,
with a minimum of 50 or 100, 18 took over 10 s, and this was the slowest. It's a small bug, since I saw
it only where a lot could hold thousands of bales.

### More gaps for the owner to decide
I saw each of these.

8. **A lot that gains a declaration is called kept, with no notice of the change.** I saved README.md's
   first example, added `; wire` to bale 5's declarations, and ran it with `--keep`. It printed
   `2 kept, 0 withdrawn, 0 new`. Lot 2 does show `DECLARED: wire`, but nothing tells the clerk that the
   published page is out of date. The same goes for a retest that moves a kept lot's average.
9. **If the printing fails, a withdrawal can go unannounced.** I ran README.md's rerun with its output on
   a full disk. It exited with 3, and the file was saved. The same command is then refused, since the
   name is taken. Running the saved file instead prints `2 kept, 0 withdrawn, 0 new`, with no word of
   lot 2. Running the file that was read, without `--save`, is the way to get the lost catalog.
10. **One bale that fits nowhere can cost a farm its only lot.** This is gap 7 at its edge. These ten,
    as weight/micron/strength, make a lot of six, in lots of 5 to 8 with `micron=0.5` and `strength=4`:

        179/19/36  181/19.5/35  161/18.4/32  198/18.3/32  162/19/38
        169/18/39  197/18.2/36  203/18.8/31  191/18.7/28  182/19.2/42

    Add 180/30/35, and all eleven are left over. That bale meant fewer were placed in 796 of 3,000
    drawn clips of ten.
11. **Looser limits can sell fewer bales.** Of 3,000 clips of twelve, in lots of 4 to 6, 127 placed fewer
    with a maximum of 12 (at worst 8, down from 12). With micron's tolerance at 0.6 in place of 0.5,
    116 did. Just swapping the two `-t` options placed fewer in 448.
12. **Ctrl-C or a kill during a save leaves a hidden file,** such as `.NAME.af63ee4c86020b22.saving~`.
    Rule 13 in NOTES.md says that no partly written file is left, and README.md only that none is left
    under the name. The next save under that name cleared it.
