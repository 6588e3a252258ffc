# Reviews

## 2027-01-06, at 708ea84
I found no wrong answer in the program. One piece of advice in README.md leads to a wrong catalog.

### What I tried
- About 7,000 drawn files, each run up to three times through `--save`, `--keep` and `--first-lot`,
  with retests, late bales, ties, tolerances of 0 and the largest numbers. A separate checker, with
  exact fractions, agreed on every lot, average, declaration, withdrawal, nearest lot, refusal and
  saved lot number, and on how many bales can be placed of ten or fewer.
- Odd files: stray quotes, byte-order marks, control characters, odd numbers, names that look alike,
  the same content twice, files cut short, and the catalog piped back in. Odd values of `--first-lot`.
- Saving onto links, folders and the input, six runs saving under one name at once, a name taken
  during the run, and a full or closed output. Nothing was overwritten.
- A million bales saved (8 s) and rerun (4 s), 50,000 of one brand (up to 33 s), and 5,000 of one
  brand in a dozen spreads, with minimums up to 100 (up to 8 s).

The runs below use `--min-bales 2 --max-bales 4 -t micron=0.5` unless they say otherwise.

### Bug: README.md's way round a forgotten number puts bales in two published lots
README.md says that if a run withdraws the highest lot and makes no new one above it, you should
"make your next changes in the file that it read". It also allows a block below the first.

    lot,bale,brand,weight,micron,declarations
    501,1,A,100,18,
    501,2,A,100,21,
    ,1,B,100,18,
    ,2,B,100,18,

1. Run that with `--keep --first-lot 101 --save next.csv`. Lot 501 is withdrawn, and B's bales are
   published as lot 101. No new lot is above 501, so the advice applies.
2. Add the late bales `,1,AA,100,18,` and `,2,AA,100,18,` to the file that it read. Run that with
   `--keep --first-lot 102`, a number that has never been published.

**Right answer:** lot 101 is kept, since it still meets every rule, and AA's bales are lot 102. No
bale may be sold twice (rule 4 in NOTES.md). Adding the late bales to next.csv gives that answer.

**What happened:** exit 0, with B's bales as lot 103, and lot 101 neither kept nor withdrawn. Without
`--first-lot` in step 2, they're lot 503. Each catalog is right for the file that it was given.

### Gaps for the owner to decide
I saw each of these. README.md or NOTES.md names them, or they follow from what those say.
1. **A file that's cut short can sell a declared bale as clean.** If the last row `2,A,100,18,dark`
   is cut after its last comma, the bale joins a clean lot, and the count of bales is still right.
2. **A lot that has lost a row is still called kept.** I cut a saved file with lots of three bales and
   two after its second bale. It printed `1 kept, 0 withdrawn`, with two bales in lot 1 and no word of
   lot 2. The count of bales is the only sign.
3. **A withdrawn number can go to another farm.** A run withdrew its highest lot, 2, and made no new
   one. I added two bales of another brand to its saved file, and they became lot 2. The owner has
   settled this, but the bug above is in the way round it.
4. **Forgetting `--keep` leads the clerk toward renumbering.** A saved file that's run with neither
   `--keep` nor `--save` gets `the column "lot" needs either a --tolerance or an --ignore`. With
   `--ignore lot` and a late brand, the published number 2 went to that brand, with no warning.
5. **A bale that's entered in two ways is sold twice.** Besides README.md's `A7` and `A07`, that goes
   for `7` and `7.0`, and for the brand `O'NEIL` with a straight and a curly apostrophe. Those two are
   easy to get from a spreadsheet or by pasting, and the apostrophes are hard to tell apart.
6. **`none` is a declaration.** A bale marked `none` shared a lot with one marked `dark fibers`, and so
   was sold under that declaration, while a clean bale with the same results was left over.
7. **From eleven bales up, bales are left over that could be sold.** I built 300 clips from two valid
   lots of six each, and ran them in lots of 6 to 8, with a second test, `strength=4`. Of 3,600 bales,
   154 were left over, and in the worst clip 6 of 12. Also, an unchanged saved file of a million bales,
   run with `--keep` and the same limits (lots of 4 to 12), made two more lots from its leftovers.
