# collate

Recomputes a base-sixty astronomical table from its manuscript copies. It tries truncation and
rounding, recovers the range of constants that each row adds, tells isolated slips from mistakes
carried into later rows, and lists the errors that copies share.

    stet build
    tmp/main sample/A.txt sample/B.txt sample/C.txt

```
Rounding habit: rounding
Constants are for a step of 1 in the argument.

Under rounding
Constant: 12;11,26,41,15 to 12;11,26,41,29 (shortest: 12;11,26,41,15)
Copy  Accepted  Carrying  Slips  Lost  Errors
A           14         0      1     0  slip at row 4 (48;15,47)
B            9         5      1     0  slip at row 4 (48;15,47); +0;01,00 carried from row 11
C            8         4      1     1  slip at row 8 (97;31,43); +0;01,00 carried from row 11

Under truncation
Constant: 12;11,26,43,39 to 12;11,26,43,59 (shortest: 12;11,26,43,39)
...

Annotated table, by rounding
Row  Recomputed  A                             B                             C
  1  12;11,27    12;11,27                      12;11,27                      12;11,27
  2  24;22,53    24;22,53                      24;2?,53 [read 24;22,53]      24;22,53
  3  36;34,20    36;34,20                      36;34,20                      36;34,20
  4  48;45,47    48;15,47 [slip for 48;45,47]  48;15,47 [slip for 48;45,47]  ? [read 48;45,47]
...
 11  134;05,54   134;05,54                     134;06,54 [carries +0;01,00]  134;06,54 [carries +0;01,00]
...

Shared errors
Error                         In    Perhaps in
slip at row 4 (48;15,47)      A, B
+0;01,00 carried from row 11  B, C
```

## Transcribing a copy
Each copy is a text file, and is called by the file's name. A line has a row's argument (a whole
number of days or years, say) and then its entry. Arguments have to rise, but may have gaps, and
copies needn't have the same rows. Every entry needs the same number of places after the semicolon.

    1  12;11,27       # degrees, minutes and seconds, and then a comment
    2  24;2?,53       # one digit can't be read
    3  36;?,20        # one place can't be read
    4  ?              # nothing can be read
    5  1,00;57,13     # the whole part may be in sixties,
    6  2s 13;08,40    # or in signs of 30 degrees

| Option | Meaning |
|-|-|
| `--modulus 24` | Entries wrap round to zero here, and not at 360. If they never wrap, give a number above them all. |
| `--epoch 1320` | The table counts from this argument, and not from 0. Its entry there is the radix, or starting value. |
| `--radix '107;30,00'` | The value at the epoch, if no copy has it or you want to overrule them. |

The exit code is 0 for a report, 1 if no constant fits, 2 for input that can't be used, and 3 if
output was lost. The arithmetic is exact, which holds for up to 11 places after the semicolon at a
modulus of 360, and rows up to 100,000 steps from the epoch. A larger table is refused.

## Reading the report
A range includes both its ends, which are rounded inward. `Recomputed` is the table with no errors.
Each copy's column has the transcription as it was typed, or `-` for a row that it lacks.

| Note | Meaning |
|-|-|
| none | The entry is accepted. |
| `read X` | X restores what can't be read. Whatever is legible agrees with it. |
| `slip for X` | The entry breaks the pattern, and the rows around it call for X. |
| `carries +D` | An earlier mistake has put this stretch out by D. Any X beside it includes D. |
| `X to Y` | The range of constants doesn't settle the value. |
| `doubtful` | Another explanation is just as good, and differs here. |

Under shared errors, `Perhaps in` names copies that are wrong there too, but where too much is lost
to say that the error is the same.

## What's proved, and what's tested
Proved, for calls that return:
- Every constant in a range, however many places it has, reproduces all that's legible of every
  entry accepted under that rule. It reproduces each carrying entry once the stated amount is added,
  and no entry that's called a slip.
- A place with a `?` is never read as a number, and its entry is never given a value. Making a place
  unreadable never rules out a value that the entry agreed with.
- Each entry's cell in the table begins with its stored transcription, and has more after it unless
  the entry is accepted.
- Errors are only grouped as the same if they're at the same row, with the same legible number or the
  same carried amount.

Only tested:
- That the search finds the explanations with the fewest errors, and all of their constants. It's
  compared with a model that tries every constant on small tables.
- Splitting a value into places and matching damaged digits, which the first rule above relies on.
- Reading the files, working out the corrections, listing each copy's errors, finding every shared
  one, and printing the report. A script checks printed ranges against exact fractions, at the
  largest number of places and steps.

Overflow is checked at run time wherever it isn't proved impossible.
