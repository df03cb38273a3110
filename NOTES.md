# Notes

## Rules that must always hold

1. The odds that players read are the true odds of the saved tables, over every route.
2. No command changes a weight that I locked, saves a weight that isn't a positive whole number, or
   moves a protected chest's odds by even a hair. If `rescale`'s shares would, it refuses, and
   doesn't share out the total some other way.
3. Whatever `set` or `tune` saves meets the odds that I asked for and every written target, in true
   odds and within their tolerances. Otherwise nothing is written.
4. No table that `set` or `tune` changes totals more than the cap.
5. A table that `rescale` saves adds up to exactly the total that I asked for, and every target that
   was met before is still met.
6. My comments, layout, target lines and prose survive: only weights and odds paragraphs are
   rewritten.
7. I'm told about every other chest whose odds a retune changes.
8. I'm never stuck with half a retune: a full disk changes nothing, and after a crash the next
   command on that folder puts the old files back. No command takes odds from a run left unfinished
   in its folder or any below it.
9. A target, met or missed, has no say in tables that it isn't connected to. They get the weights
   that they'd get without its line, so it doesn't give `set` a second search either.
10. A saved retune of one prize lets none of its chest's other prizes gain more than 1% on another,
    unless one of these is involved:
    - a lock in a table on a route to the prize, or a protected chest that holds such a table
    - another connected target, which one for the very prize that `set` asks for isn't
    - a `--max-total` below 2147483647.

    If the same run meets an unconnected target in a table that the chest draws from, the 1% is
    measured without that change.

## Other rules

### Choosing weights

- Odds that are already within the tolerance still get their stale paragraphs refreshed.
- Where locks or a protected chest force some drift, each entry counts once, however rare it is, so
  a prize with two entries counts twice. The free entries are kept in proportion with each other,
  and aren't dragged after the fixed ones.
- Exact weights are taken over rounded ones if they need no more digits, going by the longest weight
  in the tables that lead to the prize.
- A table that a protected chest shares stops a retune only if no way around it is found, though
  going around it moves its prizes together. The protected chest isn't reweighted to cancel a change
  to that table.
- A table's total includes its locked weights. One that's over the cap is either left as it is or
  brought within it.

### Targets

- A prize and a table of the same name are different subjects. A chest never draws from itself, so
  it can't be its own target.
- A target that's met is kept near its present odds, and a missed one is aimed at the written odds.
  Either may end anywhere in its tolerance, if that saves drift or extreme weights.
- Where targeted tiers are nested, an entry is kept in proportion within the innermost one.
- A table is connected to a target when it's on a route from that target's chest to its subject.
  Another target with such a table on its own routes brings those in too, and so on. A table that
  can't change connects nothing. A chest with no connected target has no say in a shared tier.
- When targets clash, the best try meets `set`'s request if it can, then the targets that were
  already met, and then the others in order.
- `set` also meets written targets that were missed before it ran, even in unrelated chests.

### Rescaling

- `rescale` may take a target that was already missed further from its odds.
- `rescale` may change the weights of a protected chest, or of a table that one draws from, so long
  as that chest's odds stay exactly the same.
- If several things stop a `rescale`, it names the first kind of these: locks, weights of 0, targets
  and protected chests.

### Odds, tables and pages

- Above 50%, the default tolerance is a 200th of the chance of not getting the prize.
- Odds of 0% or 100% are refused, and so is a bare number such as `2`, which could be misread.
- Lines in a table file end with LF or CR LF. Any other line break inside a line is an error.
- Names are case-sensitive and can't contain `#`. An entry's can't contain `=` or begin with `[`.
- An unprotected table's name can't have the word `protected` in lower case, as in
  `[chest Box protected]`, since that's likely a protection in the wrong place.
- Entries with the same prize name are one prize, whatever table they're in. Two prizes or two
  tables whose names differ only in spacing, invisible characters or how an accent is encoded are an
  error. So is an arrow behind an invisible character or an unusual space.
- A table that draws from itself, even through others, is an error.
- Prizes are listed likeliest first, then by name. Percentages have up to two decimals, or as many
  as give three digits near 0% or 100%. Each is rounded by itself, so they may not add up to 100.
- A broken marker, or one that names no chest, stops `set`, `tune`, `rescale` and `publish`. A
  marker straight after a backtick is prose.

### Files and folders

- Hidden files and folders are ignored, so an unfinished run in a hidden folder stops nothing.
- A table or a page that isn't UTF-8 is an error.
- No symbolic link is followed. One is an error if it's named `.loot`, leads out of the folder, or
  shows a page or a folder that isn't read by its own name. Any other is skipped with a warning.
- A read-only file is never replaced, except by root, and nor is one that was edited while the
  command ran.
- An interrupted run leaves `.retune-pending` in the folder. If a file that it had replaced has been
  edited since, commands stop and say so, and don't overwrite the edit. They also stop if it names
  a file that isn't a table or a page.
- Commands on the same folder wait their turn. One on a folder above doesn't wait: it exits with 3
  if a run below is saving, or has changed a table while the tables were being read.
- While a run below is unfinished, a command doesn't undo its own folder's either.
