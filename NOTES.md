# Notes

## Open questions
None.

## Rules that must always hold
1. Every constant in a reported range reproduces all entries accepted under that rounding rule.
   With `--find-radix` it does so with some radix between the bounds, and the shortest constant does
   so with the radix in brackets. That goes for a daily range too, and no six-place daily parameter of
   a range falls outside its daily ends.
2. An unreadable place is never treated as zero. It could be anything.
3. A suggested correction always appears beside the transcription, which is never changed.
4. An entry that fits the pattern is never called a slip, so the author's rounding isn't blamed on
   a copyist.
5. A mistake that's carried into later rows is one error, and not one for each row. That holds even
   where only damaged entries show it, if a guessed amount explains them.
6. Copies are only said to share an error if they go wrong in the same way at the same place. No two
   copies that share one, or may, are left out.
7. A guessed amount is never presented as certain, and never puts two copies together under `In`. An
   amount is a guess unless a wholly legible entry shows it in the stretch that carries it.
8. With `--find-radix`, a table that was computed without a fault gets no errors, however fine its
   radix was.
9. `--days` and `--turns` only add the `Daily constant:` lines. The ranges for the table's own step, the
   annotated table and the shared errors are the same with them as without.
10. With `--find-radix`, no small table exhausts the memory. If too many ranges tie, it's refused with
    exit code 1 and a hint to use `--radix`.

## Other rules that a user would notice
- The copies are of one table, with one constant and one rounding rule.
- An entry, even the one at the epoch, is the exact radix plus a multiple of the exact constant,
  truncated or rounded once. A half rounds up.
- The constant is for the greatest step that divides every row's distance from the epoch, and is less
  than the modulus. So a table that goes down has a constant just short of a full circle.
- Every carried amount is a whole number of the table's last place, and so is a radix that's taken
  from the copies. One that's given has from none to six places more than the entries.
- A radix is written in the table's notation, without trailing zero places beyond the table's own. One
  of zero gets no `Radix:` line, unless it was sought.
- The explanation with the least weight is reported. A slip weighs 3, and a carried mistake 4, however
  far it runs. An error counts once for each copy that has it.
- A carried mistake needs two entries that show it, and an entry of that copy has to offer its amount.
  Going back to the true values weighs as much as making the mistake, but is never listed as shared.
- A damaged entry with a legible digit offers a guess: its lost places and digits are filled in from
  the recomputed value, and if that's in range, the difference is the amount.
- On a tie, an amount that a wholly legible entry anywhere in the copy is out by comes first, even where
  it's a guess. Then comes the guess nearest zero, and then the positive one. Explanations with several
  of those other guesses are compared by adding up how far they are from zero.
- A mistake that's added to a guessed one is guessed too, since its amount is the difference. A cell
  is only doubtful for that reason if the total that it carries is a guess.
- If two explanations of one copy tie under one constant, one is shown, and the tie isn't marked.
- An entry with the true value is accepted even among rows that carry a mistake, though it weighs as
  a slip against that explanation.
- A place that's out of range, such as 73 minutes or 372 degrees, is a slip and not bad input.
  So is a full circle, such as `360;00`, and copies that write it share that slip.
- An entry counts as legible if it's in range, and is whole or damaged only in its last place after
  the semicolon. So `10;?` and `10;1?` count, and `1?`, `?;17` and `370;?` don't.
- No constant fits if the errors outweigh a slip in every third entry that counts as legible, or if
  there's no such entry. Those at the epoch only count with `--find-radix`.
- A rule gets no range if it's more than ten slips behind the other.
- Among equally good fits, the table is annotated by truncation before rounding, and then by the
  widest range of constants, and then by the lower radix. Five are listed for each rule, and the rest are counted.
- Where ranges have many radices, the one with the lower radix has the lower of their lower bounds as
  printed, counting 0 for a range that passes zero or is `any`. On a tie the radices in brackets are
  compared, and then the constants.
- Like any constant, a daily one has a decimal whole part, and no trailing zero places beyond the
  table's own. So one end may be written with fewer places than the other.
- `--turns` without `--days` is refused, even if it's 0.
- Two copies have the same carried mistake if it first shows in the same row, and may have begun as
  early in both. If those stretches only overlap, they perhaps share it.
- An error may be a trace of another copy's carried mistake if it gives the same wrong numbers where
  that mistake runs, and no sound entry tells the two copies apart there. They perhaps share it. A
  copy that only shows the sum of several mistakes is listed with the last of them.
- An error may also be a trace of another copy's carried mistake if it fits that amount, added to
  whatever its own copy was already carrying. A sound entry then tells the two apart if it can't be as
  far from the other's as the copies were before. The next two rules allow for that distance too, except
  where they compare the numbers themselves.
- A guessed mistake may be a trace of another copy's carried mistake if its entries may carry that
  amount while it runs, whatever was guessed. If that amount is a guess too, the other's legible digits
  may correct it, so long as the entries of both still fit.
- A slip may be a trace of a guessed mistake in the same way, or if the two entries in its row may be
  the same wrong number.
- A carried mistake that opens with damaged entries perhaps shares another copy's from the same row if
  they all fit it, in any of those ways. They go down to its first wholly legible entry. It's listed
  under that mistake, and not the other way round, unless that one is a guess.
- A guess only heads a line of the shared errors if all the others on it are guesses.
- A slip that has the very number that another copy has in the first row of a carried mistake perhaps
  shares that mistake, whatever the later rows show. Both entries have to be wholly legible.
- A copy's error may be on several lines of the shared errors, but no one range puts it under `In`
  with others twice. Another range that's as good only adds a line if it links rows of two copies that
  aren't linked yet.
- Slips are compared as whole entries, and across notations. If both whole parts are damaged and
  they're in different notations, only the fractions are compared.
- The radix is never a value that no copy has, unless it's given or sought, or is 0 at an epoch of 0.
- The report suggests `--epoch` or `--radix` if every entry after the epoch that counts as legible
  is wrong, unless the radix was sought.
- If the row at the epoch is there but can't be read, `--radix` or `--find-radix` has to be given. The
  refusal names both, and so does the one for a `--radix` that can't be read.
- With `--find-radix`, a range is a connected set of pairs of a radix and a constant that judge every
  entry alike. Its radices may pass zero, but its constants don't.
- A radix is only sought where it makes an entry right that counts as legible, or else two damaged
  ones that open a copy. Those reach as far down as damaged entries are at least half of the copy's.
- The radix in brackets has the fewest places in the way that the shortest constant has, so `108;00`
  has fewer than `107;59`.
- A legible place that's 2^63 or more, or an argument above 2^56, is refused as too large. A smaller place
  that's out of range is a slip.
- A file that's given twice is refused. A copy is called by its whole path if its short name could
  mean another.
