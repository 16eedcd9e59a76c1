# Reviews
These describe the program as it was at each commit. Of their bugs, only the first review's third is still
open, along with the 365-row table in the second review's second. README.md has both under Limits.

## 2027-01-08, at 3373ac6

### What I tried
- About 16,000 generated sets of one to six related copies, with slips, carried mistakes, cropped edges,
  torn corners and fragments. They had up to eight places, all three notations, seven moduli, sparse rows,
  and a radix that was zero, given or sought. Thousands each were checked for ranges and daily constants
  (with exact fractions), for an explanation heavier than the true one, for the same results with the
  files reversed, and for inherited errors that go unlisted. No range or daily constant was wrong, and
  nothing panicked.
- Tables that shouldn't fit: a sine table, random numbers, the wrong modulus, and copies with two
  constants, two radices or two rounding rules, each with and without `--find-radix`.
- The limits of each option, links to one file, look-alike names, pipes, a folder, a full disk, a report
  as input, and files that are empty, cut short, doubled or not UTF-8.

### Bugs, worst first
**1. Two cropped entries hide a shared mistake, if the copy makes another just after them.** Run `A B C`:

    Row  A      B      C
    1    10;17  10;17  10;17
    2    20;34  20;34  20;34
    3    30;51  30;51  30;51
    4    41;08  42;08  42;?
    5    51;25  52;25  52;?
    6    61;42  62;42  62;47
    7    71;59  72;59  73;04
    8    82;16  83;16  83;21

C was copied from B, and adds `+0;05` of its own at row 6.
- *Right:* `+1;00 carried from row 4` is listed with B under `In` and C under `Perhaps in`. Both first go
  wrong at row 4, and agree there and in row 5 in every legible digit. Rule 6 in NOTES.md leaves out no two
  copies that may share an error, and README.md gives `Perhaps in` to copies "that are wrong there too, but
  where too much is lost to say that the error is the same".
- *Seen:* `Shared errors` says `None.` C gets `+1;05 carried from row 4`, and `42;? [read 42;13, carries
  +1;05]`, with nothing marked doubtful. The two are listed together if C's rows 4 and 5 are whole, and
  also if C ends at row 5. It happens with lost whole parts too, as in `?;09`.

**2. `--find-radix` uses gigabytes on six rows with a torn corner.** Run `A --find-radix`:

    1 0;59,08,?,?,?,?
    2 1;58,16,?,?,?,?
    3 3;57,24,58,51,57,41
    4 4;56,33,18,29,16,55
    5 5;55,41,38,06,36,09
    6 6;54,49,57,43,55,23

This is the Sun's daily motion to six places, with one degree carried from row 3.
- *Right:* a report within seconds, with a mistake of about a degree from row 3. Without the option that
  comes at once. README.md recommends the option when the radix is lost.
- *Seen:* no output. It passed 4 GB in 12 s, and I stopped it. An eight-row table with three places, all
  lost in rows 1 and 2, takes 1.4 GB and ends with `In all, 212900 ranges fit equally well.` README.md warns
  of very many equal ranges, but for a whole copy without fractions. Its cure is to run the legible copy
  alone, and here there's only one.

**3. `--find-radix` takes minutes on two legible copies of 365 rows.** Row n, from 1 to 365, is
n × 13;10,35,01,15,11,04,35 on a circle of 360, to three places. A truncates and B rounds, and neither has
a fault. Run `A B --find-radix`.
- *Right:* an answer in seconds. README.md says that six copies of 10,000 rows take seconds. It also says to
  run a recomputed copy by itself, but an editor only learns that it was recomputed from the report.
- *Seen:* 212 s and 870 MB. Without the option it takes 1.6 s, and A alone with the option takes 0.01 s.
  The first 100 rows take 2 s, and the first 200 take 25 s.

### Gaps for the owner to decide
README.md or NOTES.md names each of these. I tried them, and they could mislead an editor.
- **The author's parameter can be outside the daily constants.** They come from ends that were rounded
  inward. Take 20 rows of 365 days at 0;03,36,22,31,53,20 a day, truncated to two places. `--days 365` gives
  `0;03,36,22,31,50,58 to 0;03,36,22,31,53,16`, which ends below it. That happened to 12 of 500 random
  parameters, and to 22 of 500 with 30 rows of one day. For a lookup, ends rounded outward would be safer.
- **`--days` isn't checked against the step.** Years 1, 21, 41 and so on have a step of 1, so
  `--days 7300 --turns 19` is wrong for them. But it gives the Sun a plausible 0;59,10,34, with no warning.
  The right number can't be given for a step of one Julian year, or of an hour, since it isn't whole.
- **Past six places, a daily constant's zeros look computed.** An eight-place table of
  0;59,08,19,37,19,13,56 with `--days 1` gets `0;59,08,19,37,19,14,00,00` at both ends, which is outside its
  own `Constant:` line. This is the open question in NOTES.md.
- **A finer radix makes up shared errors.** Two faultless copies of 107;30,40 + n × 133;33,50, for n from 0
  to 19 and rounded to one place, share six slips. They're marked doubtful, but nothing suggests
  `--find-radix`.
- **A skipped line can be blamed on the sound copy.** Take 30 rows of 12;11,26,41, truncated to two places,
  where B's entries move up a line from row 16. The first range gives the faultless A three slips. The true
  constant is under `Or, just as well`.
- **A damaged slip isn't linked to a mistake that starts on its number.** If B carries `+1;00` from `42;08`,
  and C has just the slip `42;0?` in that row, the shared errors are `None.`
- **`360;00` is a slip,** so two sound tables of hours that end on it are said to have the same error.
- **A mostly cropped table is slow with a known radix.** Take the constant of bug 3, to two places. A has
  rows 1 to 3, and B has just the degrees of 730 rows. That takes 33 s, and 0.1 s with `--find-radix`.

## 2027-01-08, second review, at ea4bc7e

### What I tried
- 3,000 generated sets of 1 to 20 copies, shaped like real tables: days, hours, months, collected years,
  and years by units, tens, hundreds and thousands. They had swapped rows, columns that slid by a line,
  blots, and lost left or right edges. Nothing panicked. Their slow runs led to bugs 2 and 3.
- On about 3,500 more: every copy given twice, a wholly lost copy added, the arguments multiplied, a sought
  radix given back to `--radix`, and another epoch. No range changed that shouldn't have, and each faulty
  copy was listed with its twin. One doubled set ran past 20 s with `--find-radix`.
- 32,000 pairs of copies that inherit an error and add their own, looking for pairs that aren't linked. I
  skimmed 90 of the 291 that weren't. Most were chance agreements, and some led to the first gap below.
- Odd file names, tables of one to three rows, tables that stand still or go down, huge moduli, copies
  that disagree on the radix, and gaps that README.md names and the first review didn't list.

The program hasn't changed since the first review, so its three bugs are still open.

### Bugs, worst first
**1. A cropped copy's shared mistake goes unlisted if either copy already carries one of its own.** Run
`A B C`:

    Row  A      B      C
    1    10;17  10;17  10;17
    2    20;34  20;34  22;34
    3    30;51  30;51  32;51
    4    41;08  42;10  44;?
    5    51;25  52;27  54;?
    6    61;42  62;44  64;?

B and C both go out by `+1;02` at row 4, and C also carries `+2;00` from row 2.
- *Right:* `+1;02 carried from row 4` is listed with B under `In` and C under `Perhaps in`. With C's rows
  whole (`44;10 54;27 64;44`), the program puts both under `In`, so losing the minutes can't rule that out.
  Rule 6 in NOTES.md leaves out no two copies that may share an error. README.md says that a guess "perhaps
  shares any mistake that its entries may be traces of, even one of another amount".
- *Seen:* C gets `+1;00 carried from row 4 (amount guessed)`, and `Shared errors` says `None.` The two are
  listed together if C lacks the `+2;00`. It's also `None.` if B has the `+2;00` instead, and if C is legible
  but ends at row 4 with `44;10`. In the first review's bug 1, the other mistake came after the shared one.

**2. `--find-radix` takes minutes on one short copy that has lost two places.** Row n, from 1 to 60, is
n × 13;10,35,01,15,11,04,35 on a circle of 360, truncated to two places, with one degree added from row 20.
From row 11 on, only the degrees are left. So row 10 is `131;45,50`, row 11 is `144;?,?` and row 20 is
`264;?,?`. Run `A --find-radix`.
- *Right:* an answer in seconds. There's one range for each rule, and one error, in a legible place.
  README.md gives only 20 seconds for six cropped copies of 100 rows, with mistakes in the cropped place.
- *Seen:* the right report, after 124 s. It takes 0.01 s without the option, without the mistake, or with
  only one place lost. The first 30 rows take 7 s, but 193 s and 1 GB if the table has four places and three
  are lost. A like table of 365 rows, with six places and two lost, hadn't finished after 150 s.

**3. `--find-radix` uses gigabytes on a whole, sound copy and a cropped one, of 24 rows.** A is the first
24 rows of the same constant, truncated to four places, without a fault. B has just the degrees, as in
`13;?,?,?,?`. It carries one degree from row 8, and in that row it also has a slip, `116` for `106`. Run
`A B --find-radix`.
- *Right:* a report within seconds, with no errors in A and two in B. Without the option that comes at once.
  README.md warns of a copy that disagrees from its first row and leaves very many equal ranges. But B
  agrees with A for seven rows, and A settles the range.
- *Seen:* no output. It passed 4 GB in 20 s, and I stopped it. With three places it takes 7 s, and gives one
  range for each rule. That falls to 0.01 s if the slip is at row 4 or 15 instead.

### Gaps for the owner to decide
README.md or NOTES.md names each of these, or the rule that it comes from. They could mislead an editor.
- **One slip makes a guess certain.** With A as in bug 1, let B end `42;08 52;25 62;42` and C end
  `42;? 52;? 62;?`. If C also has the slip `21;34` in row 2, its `+1;00` goes under `In` with B's, and
  nothing is doubtful. The slip can also part two copies. If B ends `41;18 51;35 61;52` and C ends
  `47;18 ?;35 ?;52`, C gets a certain `+6;10` and `read 57;35`, and the shared errors are `None.`
- **Copies of one exemplar outvote a sound copy.** A is 30 rows of bug 2's constant, truncated to two places.
  B and C both have `35;17,31` for its `35;17,30` in row 30. A gets the slip, with no other range offered,
  and the error that B and C share isn't listed. With A and B alone, both readings are offered.
- **A faultless table with a lost edge gets no report.** Take 30 rows to three places with only the signs
  lost, or to four places with the last two lost. It ends with `no constant fits enough legible entries:
  check --modulus and --epoch`, though neither is wrong, and nothing says that no entry counted as legible.
- **A guess that misses some rows restores them wrongly, without a doubt.** B is 12 rows of 10;17, with
  `+0;30` from row 4, and C is B without its minutes. Beside a sound A, C gets `82;? [read 82;16]` in row 8,
  where B has `82;46`, and `put right at row 11`, which never happened.
- **An author's other habits are listed as shared errors.** Two faultless copies of the Moon's motion for 1
  to 20 Julian years share five errors, one for each leap day. README.md doesn't say to count such rows in
  days. Two of the node's, made by taking a truncated motion from 360, share `+0;00,01 carried from row 1`.
- **A second slip hides the first.** `57;25` and `57;35` for `51;25` share nothing, even under `Perhaps in`.
