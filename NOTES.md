# Notes

## Open questions
- **Are the copies always of one table?** We assume so, and look for one constant and one rounding
  rule behind them all. A copy that was recomputed from another constant has to be run by itself.
- **Can a starting value or a carried mistake be finer than the table's last place?** We assume
  not. If one is, the rows after it show scattered slips of one unit in the last place.
- **How is a slip weighed against a carried mistake?** The spec doesn't say. We count a slip as 3
  and a carried mistake as 4, however far it runs, and report the explanation with the least total.

## Rules that must always hold
1. Every constant in a reported range reproduces all entries accepted under that rounding rule.
2. An unreadable place is never treated as zero. It could be anything.
3. A suggested correction always appears beside the transcription, which is never changed.
4. An entry that fits the pattern is never called a slip, so the author's rounding isn't blamed on
   a copyist.
5. A mistake that's carried into later rows is one error, and not one for each row.
6. Copies are only said to share an error if they go wrong in the same way at the same place.
