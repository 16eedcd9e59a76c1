# Reviews

## 2027-01-08, at 3373ac6

### What I tried
- About 16,000 generated sets of one to six related copies, with slips, carried mistakes, cropped edges,
  torn corners and fragments. They had up to eight places, all three notations, seven moduli, sparse rows,
  and a radix that was zero, given or sought. Thousands each were checked for ranges and daily constants
  (with exact fractions), for an explanation heavier than the true one, for the same results with the
  files reversed, and for inherited errors that go unlisted. No range or daily constant was wrong, and
  nothing panicked.
- Tables that shouldn't fit: a sine table, random numbers, the wrong modulus, and copies with two
  constants, two radices or two rounding rules, each with and without `--find-radix`.
- The limits of each option, links to one file, look-alike names, pipes, a folder, a full disk, a report
  as input, and files that are empty, cut short, doubled or not UTF-8.

### Bugs, worst first
**1. Two cropped entries hide a shared mistake, if the copy makes another just after them.** Run `A B C`:

    Row  A      B      C
    1    10;17  10;17  10;17
    2    20;34  20;34  20;34
    3    30;51  30;51  30;51
    4    41;08  42;08  42;?
    5    51;25  52;25  52;?
    6    61;42  62;42  62;47
    7    71;59  72;59  73;04
    8    82;16  83;16  83;21

C was copied from B, and adds `+0;05` of its own at row 6.
- *Right:* `+1;00 carried from row 4` is listed with B under `In` and C under `Perhaps in`. Both first go
  wrong at row 4, and agree there and in row 5 in every legible digit. Rule 6 in NOTES.md leaves out no two
  copies that may share an error, and README.md gives `Perhaps in` to copies "that are wrong there too, but
  where too much is lost to say that the error is the same".
- *Seen:* `Shared errors` says `None.` C gets `+1;05 carried from row 4`, and `42;? [read 42;13, carries
  +1;05]`, with nothing marked doubtful. The two are listed together if C's rows 4 and 5 are whole, and
  also if C ends at row 5. It happens with lost whole parts too, as in `?;09`.

**2. `--find-radix` uses gigabytes on six rows with a torn corner.** Run `A --find-radix`:

    1 0;59,08,?,?,?,?
    2 1;58,16,?,?,?,?
    3 3;57,24,58,51,57,41
    4 4;56,33,18,29,16,55
    5 5;55,41,38,06,36,09
    6 6;54,49,57,43,55,23

This is the Sun's daily motion to six places, with one degree carried from row 3.
- *Right:* a report within seconds, with a mistake of about a degree from row 3. Without the option that
  comes at once. README.md recommends the option when the radix is lost.
- *Seen:* no output. It passed 4 GB in 12 s, and I stopped it. An eight-row table with three places, all
  lost in rows 1 and 2, takes 1.4 GB and ends with `In all, 212900 ranges fit equally well.` README.md warns
  of very many equal ranges, but for a whole copy without fractions. Its cure is to run the legible copy
  alone, and here there's only one.

**3. `--find-radix` takes minutes on two legible copies of 365 rows.** Row n, from 1 to 365, is
n × 13;10,35,01,15,11,04,35 on a circle of 360, to three places. A truncates and B rounds, and neither has
a fault. Run `A B --find-radix`.
- *Right:* an answer in seconds. README.md says that six copies of 10,000 rows take seconds. It also says to
  run a recomputed copy by itself, but an editor only learns that it was recomputed from the report.
- *Seen:* 212 s and 870 MB. Without the option it takes 1.6 s, and A alone with the option takes 0.01 s.
  The first 100 rows take 2 s, and the first 200 take 25 s.

### Gaps for the owner to decide
README.md or NOTES.md names each of these. I tried them, and they could mislead an editor.
- **The author's parameter can be outside the daily constants.** They come from ends that were rounded
  inward. Take 20 rows of 365 days at 0;03,36,22,31,53,20 a day, truncated to two places. `--days 365` gives
  `0;03,36,22,31,50,58 to 0;03,36,22,31,53,16`, which ends below it. That happened to 12 of 500 random
  parameters, and to 22 of 500 with 30 rows of one day. For a lookup, ends rounded outward would be safer.
- **`--days` isn't checked against the step.** Years 1, 21, 41 and so on have a step of 1, so
  `--days 7300 --turns 19` is wrong for them. But it gives the Sun a plausible 0;59,10,34, with no warning.
  The right number can't be given for a step of one Julian year, or of an hour, since it isn't whole.
- **Past six places, a daily constant's zeros look computed.** An eight-place table of
  0;59,08,19,37,19,13,56 with `--days 1` gets `0;59,08,19,37,19,14,00,00` at both ends, which is outside its
  own `Constant:` line. This is the open question in NOTES.md.
- **A finer radix makes up shared errors.** Two faultless copies of 107;30,40 + n × 133;33,50, for n from 0
  to 19 and rounded to one place, share six slips. They're marked doubtful, but nothing suggests
  `--find-radix`.
- **A skipped line can be blamed on the sound copy.** Take 30 rows of 12;11,26,41, truncated to two places,
  where B's entries move up a line from row 16. The first range gives the faultless A three slips. The true
  constant is under `Or, just as well`.
- **A damaged slip isn't linked to a mistake that starts on its number.** If B carries `+1;00` from `42;08`,
  and C has just the slip `42;0?` in that row, the shared errors are `None.`
- **`360;00` is a slip,** so two sound tables of hours that end on it are said to have the same error.
- **A mostly cropped table is slow with a known radix.** Take the constant of bug 3, to two places. A has
  rows 1 to 3, and B has just the degrees of 730 rows. That takes 33 s, and 0.1 s with `--find-radix`.
