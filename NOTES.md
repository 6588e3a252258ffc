# Notes

## Open questions about the spec
None.

## Rules that must always hold
1. Every bale in a lot is within tolerance of that lot's final average, on every test.
2. The average that a buyer reads is the average by weight of the lot's bales.
3. Whatever a grower declared on a bale appears on its lot, and nothing else is declared there. Every
   entry is a declaration but a bare `none` or `nil`, in any case.
4. No bale is lost or sold twice: each is in exactly one lot, or among the leftovers.
5. A lot holds one brand only, and a clean bale never shares one with a declared bale.
6. No lot is smaller or larger than the clerk's limits.
7. Every leftover and every withdrawn lot comes with a reason, and the reason is true.
8. No leftover could simply be added to a new lot of its brand and kind (declared or not).
9. No bale is sold twice, and no farm is split in two, over a capital letter or a bale number's
   leading zeros. Such a file is refused.
10. Of a brand's ten or fewer fully tested bales of one kind, no other grouping would leave fewer
    over. Each kind is counted apart, and a bale that lacks a result or is in a kept lot isn't
    counted. Nor is a stray: a bale with fewer than the minimum of those bales, itself and other
    strays included, within twice the tolerance of it on every test.
11. With `--keep` or `--save`, each lot number in a file that's accepted is either printed with
    exactly the bales that the file gives it, or listed as withdrawn. It's never given to other
    bales.
12. A published lot is kept just when it meets every rule of a lot, on this run's results and
    limits. So a saved file, run with `--keep` and the same limits, keeps every lot.
13. `--save` never overwrites, and leaves no partly written file. If it fails, no catalog is printed.
14. `--first-lot` never changes which bales are lotted together, or which are left over.
15. A lot has the same number wherever it's named: in its heading, in a reason and in the saved file.

## Other rules that a user would notice
- A lot's size is counted in bales. Nothing limits its weight.
- A tolerance is an amount in the test's own unit, the same above the average as below it. A bale
  exactly at the tolerance is within it.
- A file needn't end with a line break, so one that was cut short may be accepted.
- A minimum of several hundred bales works, but may take minutes.
- Ten or fewer bales, strays aside, are regrouped only if that places more of them. Among the
  groupings that place the most, none is preferred for its number of lots or their weight.
- Declared bales of one brand may share a lot even if they declare different things.
- A leftover's reason speaks of one lot at most: the one whose averages are nearest to its results.
  That's measured in tolerances, on the test where it's furthest. A test with a tolerance of 0 comes
  before the others, and is measured in its own unit. Of equally near lots, it's the lowest number.
- A leftover's reason counts kept lots and their bales too. If the nearest lot is kept, suits the
  bale and has room, the reason says that it's published.
- Two bales count as "near enough" if they're no more than twice the tolerance apart. A bale
  that lacks a result is never counted.
- New lots are numbered by brand, with clean lots before declared ones. The order of the file's rows
  doesn't change them, but the order of the `-t` options may. Leftovers are in the file's order.
- With `--keep`, the bales that are in no kept lot are lotted as if they were the whole file. Their
  lots are numbered from `--first-lot`, or else from one above the file's highest number, kept or
  withdrawn.
- `--first-lot` may be below the file's numbers, or in a gap between them. Lots are printed in order
  of number, so new ones may come before kept ones.
- A run is refused if a new lot would get a number that the file has, and the lowest such number is
  named. Passing 999999999 is reported before that. A run that makes no new lot is refused for neither.
- `--first-lot` takes only digits, with no sign or spaces. A bad one is reported before the file is
  read.
- A withdrawn lot gets the first of these reasons that applies: its first bale that lacks a result,
  its first declared bale and its first clean one, its size, or the first test that it fails. That
  names the bale furthest from the exact average, and on a tie the first in the file.
- A lot number is digits, worth 1 to 999999999. A file is refused if it has anything else there, if a
  number is on two brands, or if its new lots would pass 999999999. A row's bad lot number is
  reported before a clash of its names, and a number on two brands after one.
- With `--keep` or `--save`, `lot` can't be a test or be ignored. Without them it has to be one or
  the other, like any column, but its refusal advises `--keep`. The first unexplained column is named.
- A saved file has the text of every other heading and cell, spaces included, and no blank rows. It
  has a byte-order mark or CR LF line endings if the file that was read had them.
- If the name given to `--save` is taken, that's reported before any mistake in the file. The file is
  saved before the catalog is printed, and stays if the printing fails.
- Headings are matched in any case, spaces around a cell are dropped, and blank rows are skipped.
- A cell or a heading is read as it looks. Invisible characters are dropped, any run of spaces or
  tabs is one plain space, and an accented letter is the same however it's stored.
- The first mistake refuses the whole file: a missing or unexplained column, a blank id, brand or
  weight, a bad number, a brand that's written two ways, a repeated bale, or a line break in a cell.
  No number is rounded on reading.
- A clash of names is reported on the first row that has one, with the earliest row that it clashes
  with. If the row has both a respelled brand and a repeated bale, the brand is reported.
- Brands and ids are matched in any case just as headings are, by Unicode's default rules. Accents
  count. Zeros are passed over at the start of any id, so `0A` is `A`, and `00` is `0`.
- A weight is above 0. A result may be negative, and a tolerance may be 0. There's at least one test.
- Other control characters from the file are printed as U+FFFD.
