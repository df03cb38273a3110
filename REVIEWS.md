# Reviews

## 2027-01-08, at 9f7b0c3

### What I tried

All of it was on the built program.

- About 23,000 drawn games through `set`, `tune` and `rescale`, against a separate model in exact
  fractions, with locks, protections, targets and weights up to 2^63 - 1. None panicked, changed a
  lock or a protected chest, saved a missed request or published wrong odds. Every `rescale` matched
  the ticket's rule.
- A kill and a full disk at each rename, removal, sync and write of a save. Twelve commands at once,
  edits during a run and after a crash, and one game folder inside another.
- Links, a pipe named `.md`, read-only files, odd file and prize names, CR LF, byte order marks,
  near markers, and malformed odds and totals.
- Up to 10,000 chests, 1,000 targets, 200 nested tables and 100,000 entries in a table.

### Bugs, worst first

**1. Asking for exact odds can wreck the other prizes' odds, in a game with no locks.**

    [chest Gold]
    Coins = 120
    Potion = 650
    -> Rare = 6
    [table Rare]
    Sword = 623
    Shield = 802
    -> Epic = 37
    [table Epic]
    Staff = 935
    Ring = 667
    Egg = 10

Run `set Gold Egg 0.5% --tolerance 0`, or `tune` with `target Egg: 0.5% within 0`.

- Right: the other prizes stay in proportion, as SPEC.md asks. README.md promises about one part in
  a thousand where nothing is locked or held. These weights, in the file's order, do that and give
  exactly 0.5%, far below the cap: 1538662, 8334418, 126920; 32783, 42202, 51935; 1129, 806, 50000.
- Seen: it saves, and exits with 0. Staff goes from 0.0113% to **46.75%**, Ring from 0.0081% to
  **33.35%**, and Potion from 83.76% to 11.43%. The report lists those figures, with no warning. The
  default tolerance gives a good answer, and so does `--max-total 9000000000000`.
- How often: in drawn chains like this one, some prize's odds more than doubled against another's in
  2 of 800 games with three tables, and in 216 of 800 with four. Another 128 with four were refused
  for the cap. The one of those that I checked had good weights within it. With weights below 100,
  all of 1,200 games were fine.

**2. After a crash, a command on the folder above publishes half a retune.**

`game/tables/a.loot` has `[chest Gold]` with `Coins = 95` and `-> Rare = 5`. `game/tables/b.loot`
has `[table Rare]` with `Sword = 9` and `Egg = 1`. `game/tables/p.md` and `game/site.md` each have
Gold's odds paragraph. Kill a retune between its two tables, and go on:

    strace -f -o /dev/null -e inject=renameat:signal=KILL:when=3 retune game/tables set Gold Egg 2%
    retune game publish
    retune game/tables show

- Right: `publish` undoes the interrupted run, or stops and says that there is one. Rule 7 says that
  the next command puts the old files back.
- Seen: `publish` succeeds with no warning, and gives both pages `Egg (about 0.643%)`, which is
  neither the old 0.5% nor the 2% that was asked for. `retune game publish --check` passes. Then
  `show` puts the table back to 0.5%, and leaves the pages at 0.643%.

**3. One flat chest with a target for each of 400 cards takes two minutes.**

    awk 'BEGIN { print "[chest Pack]\nCoins = 10000"; for (n = 1; n <= 400; n++)
      print "Card " n " = " 1 + n % 50 "\ntarget Card " n ": 0.1%" }' > game/a.loot
    retune game tune

- Right: seconds at most. It's one table with no locks, so the targets are the weights: 1 for each
  card and 600 for Coins. README.md warns of minutes only for a refusal in the largest games.
- Seen: the right odds, after 119 s. Similar chests took 5 s for 100 cards, and 21 s for 200.

**4. Run as root, as in many containers, it replaces read-only files.**

`chmod 444` a game's table and page, and run a `set` that changes them.

- Right: it refuses, and writes nothing. NOTES.md says "A read-only file is never replaced".
- Seen: `Saved a.loot, p.md.`, and exit 0. Both have changed, and are still marked read-only. I
  couldn't try another user.

### For the owner to decide

Each of these was seen, and could hurt a user, but may be what you want.

- **A target that a retune can't affect still bends it.** With bug 2's tables, `set Gold Egg 2%`
  takes Sword from 4.5% to 4.43%. Add `[chest Daily]` with `-> Gold = 1`, `Gems = 3` and
  `target Gems: 75%`, and Sword goes to 6.24%, gaining 44% on Coins in both chests. Gems is at 75%
  either way. Should "share the drift" reach this far?
- **Nothing limits drift, or warns of it.** A tight cap can force it too: with `--max-total 65535`,
  a drawn game was saved with one prize 20 times as likely as before.
- **A page that explains the markers loses its prose.** With an opening marker for a real chest in
  one code block, and the closing one in a later block, all that's between them is replaced.
- **Some near misses are read as something else, with no warning.** `[chest Box PROTECTED]` is an
  unprotected chest. `→ Rare`, `–> Rare` and `- > Rare` are prizes, so a protected chest with such a
  line doesn't hold Rare. `<!-- odds Gold -->` with `<!-- end odds -->` is prose, and goes stale.
- **A hard link is cut by a save.** A table's or a page's other name keeps the old text.
- **A hand edit during a run is noticed only in the files that the run replaces.** Change a weight
  in another table that the chest draws from, and the run succeeds with a page that's already stale.

## 2027-01-08, second review, at 56c8304

The code hasn't changed since the first review, so its four bugs are still open.

### What I tried

All of it was on the built program.

- About 28,000 drawn games, most of them built from a known answer, and judged on proportion and on
  needless refusals. They had tier targets, shared tables, mixed tolerances, locks, protections,
  totals up to a billion, and targets that add up to 100%. With no lock and a tolerance above 0,
  none was refused, and where no drift was forced the other prizes kept their proportions to 2%.
- Fifteen retunes in a row on one game. In 1,400 games, that unconnected tables stay as they are,
  that just the changed chests are listed, and that a second `tune` changes nothing. All held.
- About 2,000 runs of `set` with an I/O error, a denial, Ctrl-C or SIGTERM at one system call,
  including those that find and read the files. Each was all or nothing after the next command.
- Owners, modes and extended attributes, file names that aren't UTF-8, folders 300 deep, a linked
  `.retune-pending`, a crash with a 120 MB page, names like options, and odds of 400 digits.
- Wide games, pity chains, chests that draw from chests, and many separate targets, for time.

### Bugs, worst first

**1. With a lock and a second target, a retune needlessly multiplies a rare prize's odds.**

    [chest Gold]
    target Potion: 10%
    Coins = 780
    Potion = 100
    Gem = 20
    -> Rare = 100
    [table Rare]
    Gem = 900 locked
    Sword = 99
    Egg = 1

Run `set Gold Gem 30%`. The Potion target is met beforehand, and the tolerances are the default.

- Right: Coins, Sword and Egg stay in proportion, as SPEC.md asks, so Egg falls from 0.01% to
  0.0076%. Leave Rare alone, and give Gold 2340, 395, 915 and 300: both odds are then exact, with no
  drift. Without the target line, the program itself changes only Gold's Gem.
- Seen: it cuts Sword's weight to 31, saves, and exits with 0. Egg *rises* to **0.0263%**, which is
  3.5 times its share. README.md warns of "worse proportions than the best" around locks, and with
  targets "beside small locked weights". But this lock isn't small, and forces no drift at all.
- How often: `tune` on 1,000 drawn games of this shape, with locks of 50 to 900 and an Egg of 1 to
  3, moved one prize against another by over 10% in 353, and more than doubled it in 59. In more
  varied games that also needed no drift, it was 36 and 10 of 1,284.

**2. Under a 16-bit cap, a chest of 300 tables is saved far out of proportion, with no locks.**

    sets() { awk -v n=$1 -v most=$2 '
      function w() { s = s * 16807 % 2147483647; return 1 + s % most }
      BEGIN { s = 1; print "[chest Pack]"; for (t = 0; t < n; t++) print "-> Set " t " = " w()
        for (t = 0; t < n; t++) { print "[table Set " t "]\nEgg = " w()
          for (c = 0; c < 8; c++) print "Card " t "." c " = " w() } }' > game/a.loot; }
    sets 300 100
    retune game set Pack Egg 2% --max-total 65535

- Right: the cards stay near their proportions. The first review left drift that a cap forces to the
  owner, but this cap forces little. Cut every route to Egg by one factor, scale each table to about
  64,880 and round: that meets the request, and no card gains more than 8% on another.
- Seen: it saves, and exits with 0. Card 55.0 goes from 0.112% to **5.1%**, and one card gains
  260-fold on another.
- With `sets 400 100` it takes 50 s and refuses, saying that the only weights found are over the
  cap. The same rounding meets that request too, with the cards within 20%.

**3. One plain `set` takes minutes on a chest with many tables.**

    sets 2000 1000
    retune game set Pack Egg 2%

- Right: seconds. There are 20,000 entries, and no targets, locks or options. With
  `--max-total 100000000000` it takes 8 s, and the rounding above meets the request with totals near
  100 million. README.md warns of minutes only for a refusal.
- Seen: a good answer after 221 s. It took 47 s for 1,000 tables and 167 s for 1,500, where a like
  game of 700 took 2 s.

**4. `tune` takes minutes on many small chests that share nothing.**

    awk 'BEGIN { for (c = 1; c <= 2000; c++) { print "[chest Level " c "]\ntarget Egg: 2%\nEgg = 1"
      for (i = 1; i <= 20; i++) print "Item " i " = " 1 + (c * i) % 97 } }' > game/a.loot
    retune game tune

- Right: about ten seconds. Each chest is a flat table with one target, and a like game of 100
  chests takes 0.5 s.
- Seen: it succeeds after 213 s, or after 47 s with 1,000 chests.

**5. Targets that add up to 101% in one small chest take over a minute to refuse.**

    awk 'BEGIN { print "[chest Pack]\nCoins = 1000"; for (n = 1; n <= 101; n++)
      print "Card " n " = " 1 + n % 50 "\ntarget Card " n ": 1%" }' > game/a.loot
    retune game tune

- Right: a refusal in seconds. README.md allows ten, and a minute only "in the largest games". This
  one has 102 entries. It has the shape of the first review's bug 3.
- Seen: the refusal comes after 70 s. It names Card 101 alone, and not the sum.

### For the owner to decide

- **Ctrl-C during a save counts as a crash.** So does SIGTERM. Some files are new and some old until
  the next command, and nothing says so. A commit or a deploy in between would ship half a retune.
- **One `within 0` beside ordinary targets is often refused.** It was 36 of 554 one-chest games with
  no locks and odds of two digits, such as 9.6%. README.md gives a rate only for two or three
  awkward fractions. I didn't check that each had weights within the cap.
- **A link that leads out of the folder prints advice that isn't for the user.** Before the
  program's own message, a line tells them to list the folder in `package.stet`.
- **`Coins locked = 5` is an unlocked prize named "Coins locked",** with no warning, and a retune
  changes its weight. The same slip with `protected` in a heading is refused.

## 2027-01-08, since then

Fixed: the first review's bugs 1 and 2, the second's bug 1, the target that bent a retune that it
couldn't affect, and the prose between two code blocks. The owner has settled that the other
findings stay as they are, and README.md gives them as limits.
