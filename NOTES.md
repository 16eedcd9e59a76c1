# Notes

## Open questions
None.

## Rules that must always hold
1. Every constant in a reported range reproduces all entries accepted under that rounding rule.
   With `--find-radix` it does so with some radix between the bounds, and the shortest constant does
   so with the radix in brackets. That goes for a daily range too, and no six-place daily parameter of
   a range falls outside its daily ends.
2. An unreadable place is never treated as zero. It could be anything.
3. A suggested correction always appears beside the transcription, which is never changed.
4. An entry that fits the pattern is never called a slip, so the author's rounding isn't blamed on
   a copyist.
5. A mistake that's carried into later rows is one error, and not one for each row. That holds even
   where only damaged entries show it, if a guessed amount explains them.
6. Copies are only said to share an error if they go wrong in the same way at the same place. No two
   copies that share one, or may, are left out.
7. A guessed amount is never presented as certain, and never puts two copies together under `In`. An
   amount is a guess unless a wholly legible entry shows it in the stretch that carries it.
8. With `--find-radix`, a table that was computed without a fault gets no errors, however fine its
   radix was.
9. `--days` and `--turns` change nothing in a report but its `Daily constant:` lines.
10. With `--find-radix`, no small table exhausts the memory. If too many ranges tie, it's refused with
    exit code 1 and a hint to use `--radix`.

## Other rules that a user would notice
These are the ones that neither SPEC.md nor README.md gives.

### Input
- A place that's out of range, such as 73 minutes or 372 degrees, is a slip and not bad input. But a
  legible place of 2^63 or more, or an argument above 2^56, is refused as too large.
- A file that's given twice is refused. A copy is called by its whole path if its short name could
  mean another.
- `--find-radix` is refused along with `--radix`, and `--turns` without `--days`, even if it's 0.

### Constants and radices
- An entry, even the one at the epoch, is the exact radix plus a multiple of the exact constant,
  truncated or rounded once. A half rounds up.
- The constant is for the greatest step that divides every row's distance from the epoch, and is less
  than the modulus. It's tried to six places beyond the table's, which with a finer `--radix` may be too few
  for tens of thousands of rows.
- If the row at the epoch is there but can't be read, `--radix` or `--find-radix` has to be given. The
  refusal names both, and so does the one for a `--radix` that can't be read.
- The report suggests `--epoch` or `--radix` if every entry after the epoch that counts as legible
  is wrong, unless the radix was sought.
- A radix is written in the table's notation, and a constant, daily or not, with a decimal whole part.
  Neither has trailing zero places beyond the table's own. A radix of zero gets no line, unless it was sought.
- With `--find-radix`, a range is a connected set of pairs of a radix and a constant that judge every
  entry alike. Its radices may pass zero, but its constants don't.
- A radix is only sought where it makes an entry right that counts as legible, or else two damaged
  ones that open a copy. Those reach as far down as damaged entries are at least half of the copy's.
- The radix in brackets has the fewest places in the way that the shortest constant has, so `108;00`
  has fewer than `107;59`.
- Daily constants come from the range before its ends are rounded, and don't wrap at the modulus. Their
  ends are the lowest and highest that can be written in six places, or the table's own if it has more. If
  that gives fewer than two numbers, they take the fewest further places that give two, up to six more than
  the table has. Failing that, they're `too narrow to write`.

### Choosing an explanation
- A carried mistake needs two entries that show it, and an entry of that copy has to offer its amount,
  which is a whole number of the table's last place. A damaged entry offers one if it has a legible digit,
  and is in range once it's filled in.
- Going back to the true values weighs as much as making the mistake, but is never listed as shared.
- An entry with the true value is accepted even among rows that carry a mistake, though it weighs as
  a slip against that explanation.
- On a tie, an amount that a wholly legible entry anywhere in the copy is out by comes first, even where
  it's a guess. Then comes the guess nearest zero, and then the positive one. Explanations with several
  of those other guesses are compared by adding up how far they are from zero.
- A mistake that's added to a guessed one is guessed too, since its amount is the difference. A cell
  is only doubtful for that reason if the total that it carries is a guess.
- In the limit of a slip in every third legible entry, those at the epoch only count with `--find-radix`.
- A rule gets no range if it's more than ten slips behind the other.
- Among equally good fits, truncation comes before rounding, then the widest range of constants, and then
  the lower radix. Sought radices go by their lower bounds as printed, counting 0 for a range that passes
  zero or is `any`, then by the radices in brackets, and then by the constants. The first fit annotates the
  table. Five are listed for each rule, and the rest are counted.
- With `--find-radix`, the ranges that may tie under each rule are limited to 3,000,000 divided by the
  number of entries in all the copies, but at most 250,000 and at least 100. The search may find them in
  at most 1,500,000 pieces.

### Shared errors
- Slips are compared across notations. If both whole parts are damaged and they're in different
  notations, only the fractions are compared.
- Two copies have the same carried mistake if it first shows in the same row, and may have begun as
  early in both. If those stretches only overlap, they perhaps share it.
- An error also perhaps shares another copy's carried mistake in these four ways:
  1. It's a slip with the very number that the mistake starts on, and both entries are wholly legible,
     whatever the later rows show.
  2. It's a slip that may have the same wrong number as a guessed mistake has in its row, and no sound entry
     tells the two copies apart.
  3. It's a trace: its entries fit the mistake while that runs, and no sound entry tells the two copies
     apart there. A copy that only shows the sum of several mistakes is listed with the last of them.
  4. It's carried from the same row, and opens with damaged entries that all fit the mistake, down to its
     first wholly legible one. It's listed under that mistake, and not the other way round, unless that one
     is a guess.

  Entries fit if they may have the same wrong numbers, or the same amount on top of what the report says that
  their copy was already carrying. A sound entry then tells the copies apart if they can't be as far apart
  there as before. A guess counts for what its entries may carry, whatever was guessed, and the other
  copy's legible digits may correct it, so long as the entries of both still fit.
- A guess only heads a line if all the others on it are guesses.
- A copy's error may be on several lines, but no one range puts it under `In` with others twice. Another
  range that's as good only adds a line if it links rows of two copies that aren't linked yet.
