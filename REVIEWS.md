# Reviews

## 2027-01-08, at 9f7b0c3

### What I tried

All of it was on the built program.

- About 23,000 drawn games through `set`, `tune` and `rescale`, against a separate model in exact
  fractions, with locks, protections, targets and weights up to 2^63 - 1. None panicked, changed a
  lock or a protected chest, saved a missed request or published wrong odds. Every `rescale` matched
  the ticket's rule.
- A kill and a full disk at each rename, removal, sync and write of a save. Twelve commands at once,
  edits during a run and after a crash, and one game folder inside another.
- Links, a pipe named `.md`, read-only files, odd file and prize names, CR LF, byte order marks,
  near markers, and malformed odds and totals.
- Up to 10,000 chests, 1,000 targets, 200 nested tables and 100,000 entries in a table.

### Bugs, worst first

**1. Asking for exact odds can wreck the other prizes' odds, in a game with no locks.**

    [chest Gold]
    Coins = 120
    Potion = 650
    -> Rare = 6
    [table Rare]
    Sword = 623
    Shield = 802
    -> Epic = 37
    [table Epic]
    Staff = 935
    Ring = 667
    Egg = 10

Run `set Gold Egg 0.5% --tolerance 0`, or `tune` with `target Egg: 0.5% within 0`.

- Right: the other prizes stay in proportion, as SPEC.md asks. README.md promises about one part in
  a thousand where nothing is locked or held. These weights, in the file's order, do that and give
  exactly 0.5%, far below the cap: 1538662, 8334418, 126920; 32783, 42202, 51935; 1129, 806, 50000.
- Seen: it saves, and exits with 0. Staff goes from 0.0113% to **46.75%**, Ring from 0.0081% to
  **33.35%**, and Potion from 83.76% to 11.43%. The report lists those figures, with no warning. The
  default tolerance gives a good answer, and so does `--max-total 9000000000000`.
- How often: in drawn chains like this one, some prize's odds more than doubled against another's in
  2 of 800 games with three tables, and in 216 of 800 with four. Another 128 with four were refused
  for the cap. The one of those that I checked had good weights within it. With weights below 100,
  all of 1,200 games were fine.

**2. After a crash, a command on the folder above publishes half a retune.**

`game/tables/a.loot` has `[chest Gold]` with `Coins = 95` and `-> Rare = 5`. `game/tables/b.loot`
has `[table Rare]` with `Sword = 9` and `Egg = 1`. `game/tables/p.md` and `game/site.md` each have
Gold's odds paragraph. Kill a retune between its two tables, and go on:

    strace -f -o /dev/null -e inject=renameat:signal=KILL:when=3 retune game/tables set Gold Egg 2%
    retune game publish
    retune game/tables show

- Right: `publish` undoes the interrupted run, or stops and says that there is one. Rule 7 says that
  the next command puts the old files back.
- Seen: `publish` succeeds with no warning, and gives both pages `Egg (about 0.643%)`, which is
  neither the old 0.5% nor the 2% that was asked for. `retune game publish --check` passes. Then
  `show` puts the table back to 0.5%, and leaves the pages at 0.643%.

**3. One flat chest with a target for each of 400 cards takes two minutes.**

    awk 'BEGIN { print "[chest Pack]\nCoins = 10000"; for (n = 1; n <= 400; n++)
      print "Card " n " = " 1 + n % 50 "\ntarget Card " n ": 0.1%" }' > game/a.loot
    retune game tune

- Right: seconds at most. It's one table with no locks, so the targets are the weights: 1 for each
  card and 600 for Coins. README.md warns of minutes only for a refusal in the largest games.
- Seen: the right odds, after 119 s. Similar chests took 5 s for 100 cards, and 21 s for 200.

**4. Run as root, as in many containers, it replaces read-only files.**

`chmod 444` a game's table and page, and run a `set` that changes them.

- Right: it refuses, and writes nothing. NOTES.md says "A read-only file is never replaced".
- Seen: `Saved a.loot, p.md.`, and exit 0. Both have changed, and are still marked read-only. I
  couldn't try another user.

### For the owner to decide

Each of these was seen, and could hurt a user, but may be what you want.

- **A target that a retune can't affect still bends it.** With bug 2's tables, `set Gold Egg 2%`
  takes Sword from 4.5% to 4.43%. Add `[chest Daily]` with `-> Gold = 1`, `Gems = 3` and
  `target Gems: 75%`, and Sword goes to 6.24%, gaining 44% on Coins in both chests. Gems is at 75%
  either way. Should "share the drift" reach this far?
- **Nothing limits drift, or warns of it.** A tight cap can force it too: with `--max-total 65535`,
  a drawn game was saved with one prize 20 times as likely as before.
- **A page that explains the markers loses its prose.** With an opening marker for a real chest in
  one code block, and the closing one in a later block, all that's between them is replaced.
- **Some near misses are read as something else, with no warning.** `[chest Box PROTECTED]` is an
  unprotected chest. `→ Rare`, `–> Rare` and `- > Rare` are prizes, so a protected chest with such a
  line doesn't hold Rare. `<!-- odds Gold -->` with `<!-- end odds -->` is prose, and goes stale.
- **A hard link is cut by a save.** A table's or a page's other name keeps the old text.
- **A hand edit during a run is noticed only in the files that the run replaces.** Change a weight
  in another table that the chest draws from, and the run succeeds with a page that's already stale.
