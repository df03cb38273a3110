# Notes

## Open questions about the spec

- **When is a lock, a protected chest or another target "involved", for rule 14?** A lock or a
  protection counts if it's in, or holds, a table on a route to the prize. A target for the very
  prize that `set` asks for isn't another one. Any `--max-total` below 2147483647 is a lowered cap.
  If the same run meets an unconnected target in a table that the chest draws from, the 1% is
  measured without that change.
- **What do the files look like?** The spec names no format. Tables are in `.loot` files and odds
  paragraphs are in Markdown pages, all below one folder. README.md describes both.
- **What does "in proportion" cover?** It's taken to mean the chest as a player sees it: the other
  prizes keep their odds relative to each other, whichever table they're in. So a retune changes the
  entries that lead to the prize as well as the prize's own. Where locks or a protected chest force
  some drift, each entry counts once, however rare it is and whatever it gives. The free entries are
  kept in proportion with each other, and aren't dragged after the fixed ones.
- **Does a lock hold a weight or its odds?** Only the weight. Its odds move when its neighbors do.
- **Should a table that a protected chest shares stop a retune?** Only if there's no way around it.
  The other tables are tried first, though that moves the shared table's prizes together.
- **How close is "as closely as it can"?** Ever larger weights get ever closer, so it stops at about
  one part in a thousand. It takes the exact weights if they need no more digits than that, going by
  the longest weight in the tables that lead to the prize.

## Rules that must always hold

1. The odds that players read are the true odds of the saved tables, over every route.
2. A weight that I locked never changes, and every weight stays a positive whole number.
3. If the odds that I asked for can't be met within the tolerance, nothing is written.
4. A protected chest's odds never change, not even by a hair.
5. My comments, layout and prose survive: only weights and odds paragraphs are rewritten.
6. I'm told about every other chest whose odds a retune changes.
7. I'm never stuck with half a retune: a full disk changes nothing, and after a crash the next
   command on that folder puts the old files back. No command takes odds from a run left unfinished
   in its folder or any below it.
8. Whatever `set` or `tune` saves meets every written target, in true odds. Otherwise nothing is
   written.
9. No table that they change totals more than the cap.
10. My target lines are never rewritten.
11. A table that `rescale` saves adds up to exactly the total that I asked for.
12. A target that was met before a `rescale` is still met after it.
13. A target, met or missed, has no say in tables that it isn't connected to. They get the weights
    that they'd get without its line.
14. A saved retune of one prize lets none of its chest's other prizes gain more than 1% on another,
    provided that no lock, protected chest, other connected target or lowered cap is involved.
15. `rescale` refuses if its shares would change a locked weight, leave a weight at 0 or move a
    protected chest's odds. It doesn't share out the total some other way.

## Other rules

- Odds that are already within the tolerance change no weight, but stale paragraphs are refreshed.
- Each entry counts for proportion, so a prize with two entries counts twice.
- A protected chest isn't reweighted to cancel a change to a table that it shares.
- A table's total includes its locked weights. One that's over the cap is either left as it is or
  brought within it.
- A prize and a table of the same name are different subjects. A chest never draws from itself, so
  it can't be its own target.
- A target that's met is kept near its present odds, and a missed one is aimed at the written odds.
  Either may end anywhere in its tolerance, if that saves drift or extreme weights.
- Where targeted tiers are nested, an entry is kept in proportion within the innermost one.
- Two chests whose connected targets pull a shared tier apart share the drift. Any other chest has
  no say in it.
- A table is connected to a target when it's on a route from that target's chest to its subject.
  Another target with such a table on its own routes brings those in too, and so on. A table that
  can't change connects nothing.
- When targets clash, the best try meets `set`'s request if it can, then the targets that were
  already met, and then the others in order. A refusal names those that are left.
- `set` also meets written targets that were missed before it ran, even in unrelated chests.
- `rescale` may take a target that was already missed further from its odds.
- `rescale` may change the weights of a protected chest, or of a table that one draws from, so long
  as that chest's odds stay exactly the same.
- If several things stop a `rescale`, it names the first kind of these: locks, weights of 0, targets
  and protected chests.
- Above 50%, the default tolerance is a 200th of the chance of not getting the prize.
- Odds of 0% or 100% are refused, and so is a bare number such as `2`, which could be misread.
- Lines in a table file end with LF or CR LF. Any other line break inside a line is an error.
- Names are case-sensitive and can't contain `#`. An entry's can't contain `=` or begin with `[`.
- An unprotected table's name can't have the word `protected` in lower case, as in
  `[chest Box protected]`, since that's likely a protection in the wrong place.
- Entries with the same prize name are one prize, whatever table they're in. Two prizes or two
  tables whose names differ only in spacing, invisible characters or how an accent is encoded are an
  error. So is an arrow behind an invisible character or an unusual space.
- A table that draws from itself, even through others, is an error.
- Prizes are listed likeliest first, then by name. Percentages have up to two decimals, or as many
  as give three digits near 0% or 100%. Each is rounded by itself, so they may not add up to 100.
- A broken marker, or one that names no chest, stops `set`, `tune`, `rescale` and `publish`. Markers
  count inside code blocks too, but not straight after a backtick. A pair is broken if a line
  between them begins, after any spaces or tabs, with three backticks or three tildes.
- Hidden files and folders are ignored. A table or a page that isn't UTF-8 is an error.
- No symbolic link is followed. One is an error if it's named `.loot`, leads out of the folder, or
  shows a page or a folder that isn't read by its own name. Any other is skipped with a warning.
- A read-only file is never replaced, except by root, and nor is one that was edited while the
  command ran.
- An interrupted run leaves `.retune-pending` in the folder. If a file that it had replaced has been
  edited since, commands stop and say so, and don't overwrite the edit. They also stop if it names
  a file that isn't a table or a page.
- Commands on the same folder wait their turn. One on a folder above doesn't wait: it exits with 3
  if a run below is saving, or has changed a table while the tables were being read.
- While a run below is unfinished, a command doesn't undo its own folder's either. A run in a hidden
  folder stops nothing.
