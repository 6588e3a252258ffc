# Notes

## Open questions about the spec
None.

## Rules that must always hold
1. Every bale in a lot is within tolerance of that lot's final average, on every test. The average
   that a buyer reads is the average by weight of the lot's bales.
2. Whatever a grower declared on a bale appears on its lot, and nothing else is declared there. Every
   entry is a declaration but a bare `none` or `nil`, in any case.
3. No bale is lost or sold twice: each is in exactly one lot, or among the leftovers. A file is
   refused if a capital letter or an id's leading zeros would sell a bale twice or split a farm in two.
4. A lot holds one brand only, and a clean bale never shares one with a declared bale.
5. No lot is smaller or larger than the clerk's limits.
6. Every leftover and every withdrawn lot comes with a reason, and the reason is true.
7. No leftover could simply be added to a new lot of its brand and kind (declared or not).
8. Of a brand's ten or fewer fully tested bales of one kind, no other grouping would leave fewer
   over. Bales in kept lots don't count toward the ten, and nor do strays, as README.md defines them.
9. With `--keep` or `--save`, a published lot is kept just when it meets every rule of a lot, on this
   run's results and limits. It's then printed with exactly the bales that the file gives it, and is
   otherwise listed as withdrawn. Either way, its number is never given to other bales. So a saved
   file, run with `--keep` and the same limits, keeps every lot.
10. `--save` never overwrites, and leaves no partly written file under the name given. If it fails,
    no catalog is printed.
11. A lot has the same number wherever it's named: in its heading, in a reason and in the saved file.
12. `--first-lot` never changes which bales are lotted together, or which are left over.

## Other rules that a user would notice
### Lots
- A lot's size is counted in bales. Nothing limits its weight.
- A tolerance is the same above the average as below it, and a bale exactly at the tolerance is
  within it.
- Declared bales of one brand may share a lot even if they declare different things.
- Among the groupings that place the most bales, none is preferred for its number of lots or their
  weight.
- New lots are numbered by brand, with clean lots before declared ones. Leftovers are in the file's
  order.

### Reasons
- A leftover's reason speaks of one lot at most: the one whose averages are nearest to its results.
  That's measured in tolerances, on the test where it's furthest. A test with a tolerance of 0 comes
  before the others, and is measured in its own unit. Of equally near lots, it's the lowest number.
- A leftover's reason counts kept lots and their bales too. If the nearest lot is kept, suits the
  bale and has room, the reason says that it's published.
- Two bales count as "near enough" if they're no more than twice the tolerance apart. A bale that
  lacks a result is never counted.
- A withdrawn lot gets the first of these reasons that applies: its first bale that lacks a result,
  its first declared bale and its first clean one, its size, or the first test that it fails. That
  names the bale furthest from the exact average, and on a tie the first in the file.

### Options
- There's at least one test, and its tolerance may be 0.
- `--first-lot` takes only digits, with no sign or spaces. It may be in a gap between the file's
  numbers.
- With `--keep` or `--save`, `lot` can't be a test or be ignored. Without them it may be either.

### Reading the file
- Headings are matched in any case, spaces around a cell are dropped, and blank rows are skipped.
- A cell or a heading is read as it looks. Invisible characters are dropped, any run of spaces or
  tabs is one plain space, and an accented letter is the same however it's stored. Other control
  characters are printed as U+FFFD.
- Brands and ids are matched in any case just as headings are, by Unicode's default rules. Accents
  count. Zeros are passed over at the start of any id, so `0A` is `A`, and `00` is `0`.
- A weight is above 0, a result may be negative, and a lot number is only digits. No number is
  rounded on reading.

### Which mistake is reported
- A bad `--first-lot`, or a `--save` name that's taken, is reported before the file is read.
- The first mistake refuses the whole file: a missing or unexplained column, a blank id, brand or
  weight, a bad number, a line break in a cell, or a clash with an earlier row. Of several unexplained
  columns, the first is named.
- A row's bad lot number is reported before its clashes. Those are reported in this order: a brand
  that's written two ways, a repeated bale, and a lot number that's on two brands. The message names
  the earliest row that it clashes with.
- New lots that would pass 999999999 are reported before those that would get a number that the file
  has, of which the lowest is named. A run that makes no new lot is refused for neither.

### The saved file
- It has the text of every heading and cell outside the `lot` column, spaces included, and no blank
  rows. It has a byte-order mark or CR LF line endings if the file that was read had them.
