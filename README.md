# collate

Recomputes a base-sixty astronomical table from its manuscript copies. It tries truncation and
rounding, recovers the range of constants that each row adds, tells isolated slips from mistakes
carried into later rows, and lists the errors that copies share.

    stet build
    tmp/main sample/A.txt sample/B.txt sample/C.txt

```
Rounding habit: rounding
Constants are for a step of 1 in the argument.

Under rounding
Constant: 12;11,26,41,15 to 12;11,26,41,29 (shortest: 12;11,26,41,15)
Copy  Accepted  Carrying  Slips  Lost  Errors
A           14         0      1     0  slip at row 4 (48;15,47)
B            9         5      1     0  slip at row 4 (48;15,47); +0;01,00 carried from row 11
C            8         4      1     1  slip at row 8 (97;31,43); +0;01,00 carried from row 11

Under truncation
Constant: 12;11,26,43,39 to 12;11,26,43,59 (shortest: 12;11,26,43,39)
...

Annotated table, by rounding
Row  Recomputed  A                             B                             C
  1  12;11,27    12;11,27                      12;11,27                      12;11,27
  2  24;22,53    24;22,53                      24;2?,53 [read 24;22,53]      24;22,53
  3  36;34,20    36;34,20                      36;34,20                      36;34,20
  4  48;45,47    48;15,47 [slip for 48;45,47]  48;15,47 [slip for 48;45,47]  ? [read 48;45,47]
...
 11  134;05,54   134;05,54                     134;06,54 [carries +0;01,00]  134;06,54 [carries +0;01,00]
...

Shared errors
Error                         In    Perhaps in
slip at row 4 (48;15,47)      A, B
+0;01,00 carried from row 11  B, C
```

## Transcribing a copy
Each copy is a text file, and is called by the file's name. A line has a row's argument (a whole
number of days or years, say) and then its entry. Arguments have to rise, but may have gaps, and
copies needn't have the same rows. Every entry needs the same number of places after the semicolon.

    1  12;11,27       # degrees, minutes and seconds, and then a comment
    2  24;2?,53       # one digit can't be read
    3  36;?,20        # one place can't be read
    4  ?              # nothing can be read
    5  1,00;57,13     # the whole part may be in sixties,
    6  2s 13;08,40    # or in signs of 30 degrees

| Option | Meaning |
|-|-|
| `--modulus 24` | Entries wrap round to zero here, and not at 360. If they never wrap, give a number above them all. |
| `--epoch 1320` | The table counts from this argument, and not from 0. Its entry there is the radix, or starting value. |
| `--radix '107;30,40'` | The exact value at the epoch. It has as many places as the entries, or up to six more. |
| `--find-radix` | Seek the radix along with the constant. The epoch is then the lowest argument, unless it's given. |
| `--days 7305` | Give the constant for one day too. This is how many days the report's step has, from 1 to 100,000. |
| `--turns 20` | How many full circles that step drops, from 0 to 100,000. It's 0 unless it's given, and needs `--days`. |

Whether to use `--radix` or `--find-radix` depends on what you know of the radix:
- **It's zero, or just what the copies have at the epoch.** Use neither option. If the author's radix
  was really finer, you'll see false slips of one unit, shared by all the copies, and perhaps the wrong
  rounding habit.
- **You know it in full,** from a heading or another table. Use `--radix`. That's the only way to learn
  the rounding habit of a table whose radix is finer than its entries.
- **It's lost, or may have had more places,** as in most tables of collected years. Use `--find-radix`.
  It needs a legible entry in each of three different rows, and can't be used along with `--radix`.

The exit code is 0 for a report, 1 if no constant fits or too many ranges do, 2 for input that can't be
used, and 3 if output was lost. The arithmetic is exact, which holds for up to 11 places after the
semicolon at a modulus of 360, and rows up to 100,000 steps from the epoch. A larger table is refused, and
so is a number that's too large in any place.

## Reading the report
A range includes both its ends, which are rounded inward. `Recomputed` is the table with no errors.
Each copy's column has the transcription as it was typed, or `-` for a row that it lacks.

| Note | Meaning |
|-|-|
| none | The entry is accepted. |
| `read X` | X restores what can't be read. Whatever is legible agrees with it. |
| `slip for X` | The entry breaks the pattern, and the rows around it call for X. |
| `carries +D` | An earlier mistake has put this stretch out by D. Any X beside it includes D. |
| `X to Y` | The range, before its ends are rounded, gives every value from X up to Y, which may pass zero. |
| `doubtful` | Another range is just as good and differs here, a carried mistake may already have begun, or the amount that's carried is a guess. |

With `--find-radix`, a range is a connected set of pairs, each a radix and a constant, and has a line
for its radices:

    Constant: 133;33,41 to 133;33,59 (shortest: 133;33,41)
    Radix: 107;30 to 107;31 (with the shortest constant: 107;30,57)

The bounds are rounded outward and may pass zero. They're `any` if they'd go round the whole circle.
Each constant fits with some radix between them, but not with every one. The radix in brackets fits with
the shortest constant, and you can give it to `--radix`, along with the same epoch. The rounding habit
is always undecided, since rounding fits wherever truncation does, with a radix half a unit lower.

An error that ends in `(amount guessed)` rests on damaged entries, since no wholly legible entry shows
the amount in the stretch that carries it. If `31;?` stands where `30;51` belongs, what's lost is filled
in from the recomputed value, and the guess is `+1;00`.

Under shared errors, `Perhaps in` names copies that are wrong there too, but where too much is lost
to say that the error is the same. That includes a copy in which a gap has left only traces of
another's carried mistake, and one whose slip has the very number that such a mistake starts on. A
guessed amount is never under `In` with another copy, and perhaps shares any mistake that its entries
may be traces of, even one of another amount.

A copy's own mistakes needn't hide one that it shares. An error may be a trace of another copy's mistake
if it fits that amount, added to whatever its own copy was already carrying. And a carried mistake that
opens with damaged entries perhaps shares another copy's from that row if they all fit it, whatever the
legible ones after them show.

The list draws on every range that's as good as the best. A line is `doubtful` if one of them doesn't
give the error to every copy under `In`.

## The constant for one day
To look a table up in the lists of known parameters, run it once without `--days`, and choose two whole
numbers from that report:
- **`--days`** is the number of days in the step that it names in `Constants are for a step of 20`. If
  the argument counts Julian years, that's 20 × 365¼ = 7305, and for Egyptian years it's 7300. Go by
  that line and not by the rows: years 1, 21 and 41 have a step of 1, unless the epoch is 1.
- **`--turns`** is the number of full circles that the constant leaves out. Multiply a rough daily
  motion by the days, take away the constant, divide by the modulus, and use the nearest whole number.
  The Sun goes about 0;59,08 a day, or 7199½ degrees in 7305 days. With a constant of 0;08,49, that's
  20 turns. In 365 days it goes 359;45, which is all in the constant, so that's 0 turns.

With `--days 7305 --turns 20`, each range that's listed gets one more line, after any `Radix:` line:

    Constant: 0;08,48,49 to 0;08,49,11 (shortest: 0;08,49)
    Daily constant: 0;59,08,19,37,13,56 to 0;59,08,19,37,25,44

Each of the range's constants, before the `Constant:` line rounds them, has the turns times the modulus
added, and is divided by the days. The result doesn't wrap at the modulus. The ends are the lowest and
highest of those that can be written in six places, or in the table's own if it has more. So every
number between them fits the table, and a six-place parameter that's outside them isn't in the range.

If that gives fewer than two numbers, the ends have the fewest further places that give two, up to six
more than the table has. Failing that, the line is `Daily constant: too narrow to write`.

If a table goes down, count its rough daily motion as just short of a full circle. The Moon's node goes
back 0;03,11 a day, which is 359;56,49, so a step of 365 days takes `--turns 364`.

## Limits
- **One table.** It looks for one constant and one rounding rule behind all the copies. Run a copy by
  itself if it was recomputed from another constant.
- **The last place.** A carried mistake that's finer than the table's last place shows as scattered
  slips of one unit. So does a finer radix, unless it's given or sought. Constants are tried to six
  places beyond the table's, which with a finer `--radix` may be too few for tens of thousands of rows.
- **The weights.** A slip weighs 3 and a carried mistake 4, and the lightest explanation is reported,
  which needn't be what happened. There's no report if the errors outweigh a slip in every third
  legible entry. One that's only damaged in its last place after the semicolon counts as legible.
- **Ties within a copy** aren't marked. `10 20 33 40 53 63 73` is shown as a slip and then a carried
  mistake, though a carried mistake with a slip in it fits as well.
- **The guess** only has the digits that are left, so a real `+1;02` is guessed as `+1;00`. Where the
  lost part of the mistake spills into the legible places, the guess misses those rows. A cropped
  copy that's out by `+0;30` may so get several errors for the one, or no report. Two copies that
  have lost different digits, and have no wrong row in common, may not be found to share a mistake.
- **A shared mistake after a copy's own** is sought on top of what the report says each copy was
  carrying. So it may be missed if that's a wrong guess. It's also missed if both mistakes are made in one
  row, if they add up to the true values, or if a sound entry of the copy lacks it while it runs.
- **A shared mistake before a copy's own** is found from damaged opening entries only if both copies'
  errors are carried mistakes that first show in the same row. Every entry down to the first wholly legible
  one has to fit, so a damaged slip among them hides the link. With either rule, an entry that has few
  digits left may fit by chance, so the copy is only under `Perhaps in`.
- **A radix that every copy miscopies** is reported as a mistake carried from the next row, with a
  hint to use `--radix`. With `--find-radix` it's a slip.
- **A radix that's sought** has to make a legible entry right, or two damaged ones that a copy opens
  with. A mistake that every copy carries from its first row is taken for part of the radix.
- **A full circle** is a slip for zero, so a table that ends on `360;00` needs `--modulus 361`.
- **Slips are whole entries.** `27;30` and `27;00` for `20;00` share nothing, though the first could
  have been copied from the second.
- **Damaged whole parts** aren't compared across notations, so `4?;30` and `0s ?;30` perhaps share a
  slip, though no number fits both.
- **Time.** A long table whose copies are all cropped is slow if very many constants fit it. With a
  constant of exactly one degree, 365 rows take seconds, and 1,461 rows take about a minute. If the only
  entry that counts as legible is cropped, and 100,000 steps out, that takes a minute and over 2 GB.
- **Time with `--find-radix`.** Six copies of 100 rows, one of them cropped, take under a second. Six
  of 10,000 rows take seconds, and three of 100,000 take up to half a minute. A wholly
  cropped table without errors takes seconds at most, up to 1,461 rows at exactly one degree a row, or
  10,000 otherwise. With carried mistakes in the cropped place, six copies of 100 rows can take 20
  seconds, and one of 1,461 rows a minute.
- **Tables that stay slow with `--find-radix`** can take minutes or far longer, though little memory. Give
  `--radix` if you can, or run the legible copy alone.
  - A long copy that has lost two or more places from most rows, with a carried mistake, and no whole copy
    beside it. 120 rows take a second or so, but 365 take over five minutes.
  - A faulty copy that has lost its first places and kept its last. Without its degrees and minutes, 24
    rows take a second or more, and each further place that's lost takes 60 times as long.
  - Copies that differ in their rounding rule. Two of 200 rows take under a minute, and two of 365 several.
  - Many copies that disagree on one row and have no others, beside hardly any that go further.
- **Very many equal ranges** are refused with `--find-radix`, with exit code 1 and a hint to use `--radix`.
  That happens if a copy's first rows have lost several places, and disagree with the legible ones. The
  limit for each rule is 3,000,000 divided by the number of entries in all the copies, but at most 250,000
  and at least 100. It's also refused if the search finds them in more than 1,500,000 pieces, which takes
  cropped rows that are very far apart. So a small table needs about a gigabyte at most.

## What's proved, and what's tested
The proofs say that the report's numbers and cells are true to the explanation that the program chose.
It's only tested that this is the best explanation, that the pieces are printed where they belong, and
that a report comes at all. What a written number means is defined in src/writing.stet, apart from the code.

Proved:
- **Reading.** Each line that isn't blank or a comment becomes one entry, with its argument and its
  transcription as typed. An entry agrees with just the values that have its legible digits, so a `?`
  is never read as a number, and making a place unreadable never rules a value out.
- **A radix that isn't sought** is the one given, or a wholly legible entry at the epoch, or zero if the
  epoch is 0. It isn't taken to be zero when the copies have that row and none of them can be read.
- **Ranges.** Under each range, every entry is accepted, carrying, a slip or lost. With a known radix,
  every constant between the printed ends, however many places it has, reproduces all that's legible of
  every accepted entry. It reproduces each carrying entry once its amount is added, and no entry that's
  called a slip. The `shortest` constant is between the ends.
- **With `--find-radix`,** the shortest constant reproduces those same entries, and no slip, with the radix
  in brackets. So does each constant between the ends that has up to six more places than the table, with
  some radix between the printed bounds. This rests on a check that's made on every run: the program
  stops sooner than print a range that judges an entry in two ways.
- **Daily constants.** Every number between the ends, with up to six more places than the table, adds up
  over the days to one of the range's constants, with the turns. No six-place parameter that does so is
  outside them. The ends are the lowest and highest in the fewest places that give two numbers, from six
  or the table's own, and a range is only too narrow to write if none do.
- **Corrections.** Each slip has a `slip for X`, and each other entry with a `?` has a `read X`. X gives
  just the values that the range does, with any carried amount added, and `Recomputed` gives them with
  none. Every value in a `read X` has all the entry's legible digits, and none in a `slip for X` does. An
  accepted entry without a `?` gets no correction.
- **The table.** Each entry's cell is in its own row and its own copy's column, and is its
  transcription with at most a note in brackets after it. A row that a copy lacks has `-`.
- **Each copy's errors.** The list has each slip, and one error for each change in what the copy
  carries, with its row and amount. It has nothing else.
- **Guesses.** An amount is marked as a guess just if no wholly legible entry shows it in the stretch that
  carries it, going by one radix and constant of the range. Passing that mark on to the entries is only
  tested. Once it's there, each cell that carries the amount is `doubtful`, and any amount that's worked
  out from it is a guess too. A guess is never under `In` with another copy, and only heads a line of
  other guesses.

Proved of the shared errors, for the range that the table is annotated by:
- **`In`** only groups errors at the same row that have the same wholly legible number, or the same
  carried amount. It groups any two like that, unless one may have begun earlier than the other, or is
  a guess.
- **`Perhaps in`** only has an error that may be the line's, or where one of the two may be a trace of the
  other's carried mistake. An error may be the line's if it could be at the same row, and neither its
  amount nor a wholly legible number that's in range rules that out. A trace is no earlier than the
  mistake may have begun, and its first entry fits that mistake, with either the same total or the same
  amount on top of what its own copy was carrying.
- **No two copies that may share an error are left out** is the rule, and only part of it is proved.
  These are always on a line together: two slips at one row that could be the same number, two carried
  mistakes with the same reported amount that may have begun at the same row, and a carried mistake with
  each trace of it that's found. Finding the traces is only tested, and some are missed (see Limits).

Only tested:
- **Choosing the explanation:** that the search finds those with the fewest errors and all of their
  constants, and tells a carried mistake from a run of slips. So is which entries count as
  legible. The proofs above hold of whatever it chooses. It's compared with
  models that try every constant on small tables, with a radix, an epoch, a step, up to one place after
  the semicolon, missing rows, cropped copies and all three notations. The order of guesses on a tie
  has just examples.
- **Seeking the radix:** that the search finds the lightest pairs and all of them, and joins them into
  connected ranges. A model tries every radix, with every constant on a circle of 12, and with those
  near the author's on larger ones. Generated tables without a fault get no errors, with radices and
  constants far finer than the program counts. A script checks with exact fractions that the bounds are
  tight, that the radix in brackets has the fewest places, and that `--radix` accepts it. The order of
  ranges that are equally wide, and `any`, have just examples. For torn entries, generated tables check
  that no radix is passed over that could do better, on a circle of three degrees to two places.
- **The other reasons for `doubtful`,** the counts, the rounding habit, which range the table is
  annotated by, and when two damaged slips are told apart. A model checks the printed report for those
  on the same tables.
- **Finding the traces** of a carried mistake, ruling one out by its other rows, and adding the lines
  from other ranges. The same model checks those, on fragments too, and a worn twin of a faulty copy
  has to be listed with it. So does one that has a mistake of its own before or after the shared one.
- **Putting the report together** from its cells and numbers, including the `Radix` line, the
  hint about a radix, the `carries` notes, the wording of errors and the names of copies. A script
  also reads back every printed range and correction with exact fractions, at up to 11 places and up
  to 100,000 rows.
- **The `Daily constant:` line:** that each listed range gets its own, with no needless zeros, and that
  `--days` changes nothing else in the report. A script works the lines out from the entries with exact
  fractions, up to the limits on places, rows, days and turns.
- **Speed and memory.** A script gives it 30 seconds for each table with two constants (730 rows), that has
  mostly faded (1,461 rows), or that's cropped (10,000 rows, or 100,000 beside a whole copy).
  With `--find-radix` it has as long for six faulty copies of 100 rows, two of 10,000 rows, or two
  cropped ones of 365. Another gives it a minute and a gigabyte for each of some fifty small torn tables,
  with up to 11 places, which have to be reported on, or refused if too many ranges tie.
- That valid input is accepted, that a line may end with LF, CR LF or CR, that `shortest` is the
  shortest, opening the files, the options and the exit codes. These mostly have just examples.

Overflow and indexes are checked at run time wherever they aren't proved safe.
