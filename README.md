# collate

`collate` is a command for editors of medieval astronomical tables, in which each row adds a constant
written in base sixty. You give it your transcriptions of the manuscript copies. It tries truncation and
rounding to recover the range of constants behind them, tells isolated slips from mistakes carried into
later rows, and lists the errors that the copies share.

These commands build it, and collate the three copies in sample/. The report is shortened at each `...`.

    stet build
    tmp/main sample/A.txt sample/B.txt sample/C.txt

```
Rounding habit: rounding
Constants are for a step of 1 in the argument.

Under rounding
Constant: 12;11,26,41,15 to 12;11,26,41,29 (shortest: 12;11,26,41,15)
Copy  Accepted  Carrying  Slips  Lost  Errors
A           14         0      1     0  slip at row 4 (48;15,47)
B            9         5      1     0  slip at row 4 (48;15,47); +0;01,00 carried from row 11
C            8         4      1     1  slip at row 8 (97;31,43); +0;01,00 carried from row 11

Under truncation
Constant: 12;11,26,43,39 to 12;11,26,43,59 (shortest: 12;11,26,43,39)
...

Annotated table, by rounding
Row  Recomputed  A                             B                             C
  1  12;11,27    12;11,27                      12;11,27                      12;11,27
  2  24;22,53    24;22,53                      24;2?,53 [read 24;22,53]      24;22,53
  3  36;34,20    36;34,20                      36;34,20                      36;34,20
  4  48;45,47    48;15,47 [slip for 48;45,47]  48;15,47 [slip for 48;45,47]  ? [read 48;45,47]
...
 11  134;05,54   134;05,54                     134;06,54 [carries +0;01,00]  134;06,54 [carries +0;01,00]
...

Shared errors
Error                         In    Perhaps in
slip at row 4 (48;15,47)      A, B
+0;01,00 carried from row 11  B, C
```

## Transcribing a copy
Each copy is a text file, and is called by the file's name. A line has a row's argument (a whole
number of days or years, say) and then its entry. Arguments have to rise, but may have gaps, and
copies needn't have the same rows. Every entry needs the same number of places after the semicolon.

    1  12;11,27       # degrees, minutes and seconds, and then a comment
    2  24;2?,53       # one digit can't be read
    3  36;?,20        # one place can't be read
    4  ?              # nothing can be read
    5  1,00;57,13     # the whole part may be in sixties,
    6  2s 13;08,40    # or in signs of 30 degrees

| Option | Meaning |
|-|-|
| `--modulus 24` | Entries wrap round to zero here, and not at 360. If they never wrap, give a number above them all. |
| `--epoch 1320` | The table counts from this argument, and not from 0. Its entry there is the radix, or starting value. |
| `--radix '107;30,40'` | The exact value at the epoch. It has as many places as the entries, or up to six more. |
| `--find-radix` | Seek the radix along with the constant. The epoch is then the lowest argument, unless it's given. |
| `--days 7305` | Give the constant for one day too. This is how many days the report's step has, from 1 to 100,000. |
| `--turns 20` | How many full circles that step drops, from 0 to 100,000. It's 0 unless it's given, and needs `--days`. |

If the radix is zero, or just what the copies have at the epoch, you need neither `--radix` nor
`--find-radix`. If you know it in full, use `--radix`, which is the only way to learn the rounding habit
when the radix is finer than the entries. If it's lost, or may have had more places, use `--find-radix`
instead. That needs a legible entry in each of three different rows.

The exit code is 0 for a report, 1 if no constant fits or too many ranges do, 2 for input that can't be
used, and 3 if output was lost.

## Reading the report
A range includes both its ends, which are rounded inward. `Recomputed` is the table with no errors.
Each copy's column has the transcription as it was typed, or `-` for a row that it lacks.

| Note | Meaning |
|-|-|
| none | The entry is accepted. |
| `read X` | X restores what can't be read. Whatever is legible agrees with it. |
| `slip for X` | The entry breaks the pattern, and the rows around it call for X. |
| `carries +D` | An earlier mistake has put this stretch out by D. Any X beside it includes D. |
| `X to Y` | The range, before its ends are rounded, gives every value from X up to Y, which may pass zero. |
| `doubtful` | Another range is just as good and differs here, a carried mistake may already have begun, or the amount that's carried is a guess. |

An error ends in `(amount guessed)` if no wholly legible entry shows the amount in the stretch that
carries it. If `31;?` stands where `30;51` belongs, what's lost is filled in from the recomputed value,
and the guess is `+1;00`.

Under shared errors, `In` names the copies that go wrong in the same way at the same place. `Perhaps in`
names those that may have the error too, though too much is lost to be sure. The list draws on every
range that's as good as the best, and a line is `doubtful` if one of them doesn't give the error to every
copy under `In`.

With `--find-radix`, the rounding habit is always undecided, and each range has a line for its radices:

    Constant: 133;33,41 to 133;33,59 (shortest: 133;33,41)
    Radix: 107;30 to 107;31 (with the shortest constant: 107;30,57)

Each constant fits with some radix between the bounds, but not with every one. The bounds are rounded
outward, may pass zero, and are `any` if they'd go round the whole circle. You can give the radix in
brackets to `--radix`, along with the same epoch.

## The constant for one day
To look a table up in the lists of known parameters, run it once, and choose two numbers from the report:
- **`--days`** is the number of days in the step that the report names. A step of 20 Julian years has
  7305. Go by the report and not by the rows: years 1, 21 and 41 have a step of 1, unless the epoch is 1.
- **`--turns`** is the number of full circles that the constant leaves out. Multiply a rough daily
  motion by the days, take away the constant, divide by the modulus, and round. The Sun goes about 7199½
  degrees in 7305 days, so a constant of 0;08,49 takes 20 turns. If a table goes down, count its daily
  motion as just short of a full circle.

With `--days 7305 --turns 20`, each range that's listed gets one more line:

    Constant: 0;08,48,49 to 0;08,49,11 (shortest: 0;08,49)
    Daily constant: 0;59,08,19,37,13,56 to 0;59,08,19,37,25,44

Every number between those ends fits the table, and no six-place parameter of the range is outside them.

## Limits
These can mislead an editor:
- **The lightest explanation is reported, and needn't be what happened.** A slip weighs 3 and a carried
  mistake 4, in each copy that has it. So copies of one exemplar can outvote a sound copy.
- **A skipped line** shows as a carried mistake with extra slips, which may be blamed on a sound copy.
- **Leap days** in a table of single Julian years show as shared errors, unless you type the arguments as days.
- **A radix that's finer than the entries** gives false shared slips of one unit, and perhaps the wrong
  rounding habit, unless it's given or sought. A finer carried mistake shows as scattered slips too.
- **A radix that every copy miscopies** is reported as a mistake carried from the next row. With
  `--find-radix` it's a slip, but a mistake that every copy carries from its first row is then taken for
  part of the radix.
- **A guess** only has the digits that are left, so a real `+1;02` is guessed as `+1;00`. A row that the
  guess misses may be restored wrongly, without `doubtful`. A cropped copy that's out by `+0;30` may get
  several errors for the one, or no report.
- **A slip in the only legible row of a carried mistake** can give it a wrong amount, and hide its link
  with another copy.
- **Other links can be missed.** A damaged slip may not be linked to a mistake that starts on its number.
  Slips are compared whole, so `27;30` and `27;00` for `20;00` share nothing. A copy's own errors can hide
  a mistake that it shares, and so can two copies' losing different digits.
- **`Perhaps in` can be chance,** if an entry has few digits left, or if damaged whole parts are in
  different notations, like `4?;30` and `0s ?;30`.
- **Ties within a copy** aren't marked. `10 20 33 40 53 63 73` is shown as a slip and then a carried
  mistake, though a carried mistake with a slip in it fits as well.
- **A full circle** is a slip for zero, so a table that ends on `360;00` needs `--modulus 361`.
- **`--days` isn't checked against the step,** so a wrong number gives a wrong constant with no warning.
- **A faultless table in which no entry counts as legible** is refused with advice on `--modulus` and
  `--epoch`, though neither is wrong. An entry counts if it's in range, and is whole or damaged only in its
  last place after the semicolon.

These tables are refused too:
- The errors outweigh a slip in every third legible entry. The program looks for one constant and one
  rounding rule, so run a copy by itself if it was recomputed.
- The numbers are too large for exact arithmetic. That allows 11 places after the semicolon at a modulus
  of 360, and rows up to 100,000 steps from the epoch.
- Too many ranges tie with `--find-radix`, as when a copy's first rows have lost several places and
  disagree with the legible ones. Use `--radix`.

Most tables take seconds at most, but these can take minutes or far longer:
- A long table is slow if its radix is finer and neither option is used, or if nearly all its rows have
  only their degrees and the radix isn't sought.
- So is a long, wholly cropped table that very many constants fit. If its only legible entry is cropped
  and 100,000 steps out, it also needs over 2 GB.
- `--find-radix` is slow on a long copy that has lost two or more places and has no whole copy beside it,
  on a long cropped one with mistakes in the cropped place, on a faulty one that has lost its first
  places, on copies with different rounding rules, and on many one-row copies that disagree. Give
  `--radix` if you can, or run the legible copy alone.

## What's proved, and what's only tested
The proofs say that the report's numbers and cells are true to the explanation that the program chose:
- **Reading.** Each line that isn't blank or a comment becomes one entry, as it was typed. An entry agrees
  with just the values that have its legible digits, so a `?` is never read as a number. A radix that isn't
  sought is the one given, or a wholly legible entry at the epoch, or zero if the epoch is 0. An unreadable
  row at the epoch is never taken for zero.
- **Ranges.** With a known radix, every constant between the printed ends reproduces all that's legible of
  each accepted entry, and of each carrying entry once its amount is added. It reproduces no slip. With
  `--find-radix`, the same holds of the shortest constant with the radix in brackets, and of each constant
  of up to six more places than the table with some radix between the bounds. That rests on a check that's
  made on every run: the program stops sooner than print a range that judges an entry in two ways.
- **Daily constants.** Every number between the ends, with up to six more places than the table, adds up
  over the days to one of the range's constants, with the turns. No six-place parameter that does so is
  outside them.
- **The annotated table.** Each entry is in its own row and column, unchanged, with at most a note after it.
  Each slip has a `slip for X`, and each other entry with a `?` has a `read X`. X has just the values that
  the range gives, with any carried amount added.
- **Each copy's errors.** The list has each slip, one error for each change in what the copy carries, and
  nothing else.
- **Guesses.** An amount is marked as a guess just if no wholly legible entry shows it in its stretch,
  going by one radix and constant of the range. Passing that mark on to the entries is only tested. Once
  it's there, each cell that carries the amount is `doubtful`, and the error is never under `In` with
  another copy.
- **Shared errors,** for the range that the table is annotated by. `In` only groups errors at one row that
  have the same wholly legible number or carried amount. `Perhaps in` only has an error that may be the
  line's, or where the first entry of one fits the other's carried mistake. Two slips at one row that
  could be the same number are always on a line together. So are two carried mistakes with the same reported
  amount that may have begun at the same row.

The rest is only tested:
- The search finds the lightest explanations and all of their ranges. Models check that on small tables, by
  trying every constant and radix, or just the constants near the author's if a sought radix has a larger circle.
- The program finds what lost or damaged rows leave of a shared mistake, within the limits above. A model
  checks that against the printed report, along with the counts, the rounding habit and the other reasons
  for `doubtful`.
- The numbers are printed where they belong. Scripts read back the ranges, radices, corrections and daily
  constants with exact fractions, at up to 11 places and 100,000 rows. Others limit the time and memory.
- Valid input gets a report, and the options and exit codes work as described. These mostly have just
  examples, as do the order of equal ranges and the choice of the `shortest` constant.

Overflow and indexes are checked at run time wherever they aren't proved safe. To check everything, run
`stet prove --thorough` and then `stet test --thorough --scripts`.
