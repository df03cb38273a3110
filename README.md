# Reward Odds Retuner

This command is for game designers whose reward tables draw from other tables. You say how often a
prize should come out of a chest, and it edits the tables' whole-number weights to give those odds,
while keeping the other prizes in proportion. It then refreshes the percentages that players read.
If it can't reach the odds, it says why and writes nothing.

## A first retune

Tables are kept in `.loot` files. These are some of the ones in example/.

    [chest Silver Chest]
    Coins        = 90
    -> Potions   = 9
    -> Rare Gear = 1

    [table Rare Gear]
    Flame Sword  = 60
    Frost Shield = 30
    Dragon Egg   = 10  # The season's headline prize.

A *chest* is a table that players open. Each draw picks one entry, by its share of the table's total
weight. An entry is either a prize, or an arrow that draws again from another table. So a Silver
Chest gives Rare Gear once in a hundred times, and a Dragon Egg once in a thousand.

To make that 2%, build the program, and then give it your game's folder and a command. It reads
every `.loot` and `.md` file in that folder and below it.

    stet build -o tmp/retune
    tmp/retune example set "Silver Chest" "Dragon Egg" 2% --dry-run

It lists the new weights, and their effect on every chest. Gold Chest draws from Rare Gear too.

    Dragon Egg in Silver Chest: 0.1% -> 2% (exactly 1/50)

    Weights
      tables/chests.loot:9   Silver Chest  Coins         90  -> 490
      tables/chests.loot:10  Silver Chest  Potions       9   -> 49
      tables/chests.loot:11  Silver Chest  Rare Gear     1   -> 16
      tables/shared.loot:8   Rare Gear     Flame Sword   60  -> 98
      tables/shared.loot:9   Rare Gear     Frost Shield  30  -> 49
      tables/shared.loot:10  Rare Gear     Dragon Egg    10  -> 333

    Silver Chest
      Coins          90%   -> about 88.29%
      Health Potion  5.4%  -> about 5.3%
      Mana Potion    3.6%  -> about 3.53%
      Flame Sword    0.6%  -> about 0.589%
      Frost Shield   0.3%  -> about 0.294%
      Dragon Egg     0.1%  -> 2%

    Gold Chest changes too
      Coins          70%   unchanged
      Health Potion  15%   unchanged
      Mana Potion    10%   unchanged
      Flame Sword    3%    -> about 1.02%
      Frost Shield   1.5%  -> about 0.51%
      Dragon Egg     0.5%  -> about 3.47%

    A real run would save tables/chests.loot, tables/shared.loot, odds.md.

Leave out `--dry-run` to save those changes. Your comments and layout are kept.

## Commands

| Command | What it does |
|-|-|
| `show [CHEST]` | Prints each prize's odds, as a percentage and an exact fraction. |
| `set CHEST PRIZE ODDS` | Changes weights to give the prize those odds, such as `2%` or `1/50`. |
| `targets` | Prints each target that's written in the tables, and fails if any is missed. |
| `tune` | Changes weights to meet every written target. |
| `rescale TABLE TOTAL` | Scales one table's or chest's weights to add up to TOTAL, from 1 to 2147483647. |
| `publish` | Refreshes the pages after you've edited tables by hand. With `--check`, it only fails if they're stale. |

`set`, `tune` and `rescale` all save the tables and the pages, report as above, and take `--dry-run`.

The *tolerance* is how far off the odds may be. `set --tolerance 0.05%` accepts odds within 0.05
percentage points, and `--tolerance 0` accepts only exact ones. The default is a 200th of the odds,
so 2% means 1.99% to 2.01%.

The *cap* is the most that a table may total if `set` or `tune` changes it. It's 2147483647, unless
you pass `--max-total N`. Larger tables are still read and published.

## Locks and protected chests

    [chest Gold Chest]
    Coins        = 700 locked
    -> Potions   = 250
    -> Rare Gear = 50

    [chest Starter Chest] protected
    Coins      = 3
    -> Potions = 1

A *locked* weight never changes, though its odds move when its neighbors do. A *protected* chest's
odds never change. So when `set` and `tune` look for weights, that chest and every table that it
draws from are *held*: they're left as they are, and the other tables make up for them.

## Targets

A *target* is a line that states the odds that a chest is meant to give. It can go anywhere under
the chest's heading.

    [chest Gold Chest]
    target Dragon Egg: 2%
    target -> Rare Gear: 1/10 within 0.05%

A target can be for a prize, or for a *tier*, which is any table that the chest draws from. An arrow
can name a table or a chest in any file. A tier's odds are the chance of drawing from it, over every
*route*, which is a chain of arrows from the chest.

The name ends at the last colon, and a line with `=` before any comment is an entry. The odds and
`within` are written as for `set` and `--tolerance`, with the same default. A chest can have one
target for each prize or tier that it draws.

`set` counts its request as one more target, so neither it nor `tune` can undo a written one. A
refusal names the protected chests in the way, or else the targets that its best try missed.

## Pages

In a Markdown page, whatever is between these two markers is rewritten, and the rest is yours.

    <!-- odds: Starter Chest -->
    Each Starter Chest holds one of these: Coins (75%), Health Potion (15%), Mana Potion (10%).
    <!-- /odds -->

A pair inside one code block is refreshed too. But if a line between them begins or ends a code
block, with three backticks or tildes, the command names that line and writes nothing.

A rounded figure says so, as in "about 33.33%", and nothing is ever rounded to 0% or 100%.

## Round totals

`rescale` gives each weight its share of the total, rounded down. The units left over go one each to
the largest remainders, and to the earlier line in a tie. So 56, 28 and 21 become 533, 267 and 200
out of 1000. If the table has that total already, it only refreshes stale pages.

Rounding can move odds a little. The command refuses, and writes nothing, if those shares would
change a locked weight, leave a weight at 0, miss a target that's met now, or alter a protected
chest's odds. A target that's already missed doesn't stop it. A multiple of the present total moves
no odds, so only a lock can stop that.

## How weights are chosen

Every route to the prize is boosted alike, so the chest's other prizes keep their odds relative to
each other, whichever table they're in. *Drift* is how far they fail to: if Flame Sword ends up 1%
likelier against Coins than it was, it has gained 1% on Coins, and that's a drift of 1%.

A table with no lock is scaled up if its weights are too coarse, until the drift is about one part
in a thousand. Locks, held tables and the cap can force more drift than that, and a wider tolerance
often allows less. A very tight one can take very long weights.

A retune of one prize, by `set` or by a target, lets none of its chest's other prizes gain more than
1% on another. If it finds no such weights, it says so and writes nothing. This *1% rule* holds
unless a table on the prize's routes has a lock or is held, another target is connected, or you've
lowered the cap.

Targets whose routes share a table are *connected*, and are met together. Tables that aren't
connected to a missed one stay as they are. In each of those targets' chests, the other entries are
kept in proportion inside each targeted tier, and outside them. Two chests that pull a shared tier
apart share the drift. A target has no say in tables that it isn't connected to, even if its chest
draws from them. So if a chest's odds matter, give it a target inside the shared tier, or protect
it.

## Exit codes and crashes

| Code | What it means |
|-|-|
| 0 | The command succeeded. |
| 1 | It refused a retune or a rescale, or found a missed target or a stale page. |
| 2 | There's a mistake in the command or in a file, or `tune` found no targets. |
| 3 | A file can't be read or saved, a symbolic link may hide one, or a run in a folder below is unfinished. |
| 101 or 141 | Output was lost. It prints after it has saved, so the files may have changed. |

After a crash, the next command on the same folder puts the old files back. A command on a folder
above that one writes nothing, names the folder, and tells you to run a command there first.

## Limits

**Where the 1% rule doesn't hold, nothing limits drift or warns of it.** So read what `--dry-run`
lists before you save.
- One `within 0` beside other targets can, rarely, save other prizes thousands of times out of
  proportion, even with no lock.
- Around locks, or with a tolerance of 0, it can settle for worse proportions than the best.
- A low cap on a chest of hundreds of tables, such as `--max-total 65535`, can give far worse
  proportions than it has to.

**A refusal doesn't prove that no weights exist.** The search does a bounded amount of work, which
is the same on every machine.
- It's likeliest to miss weights under a very tight tolerance or cap, with enormous weights, or when
  many chests all have tiny locked weights.
- `within 0` is much harder than the default tolerance, even if just one of the targets has it.
- The search for several targets makes no table that totals 2^53 or more, whatever the cap.

**Some games are slow.**
- Forty targets over twenty chests usually take a few seconds, even among 47,000 entries. A refusal
  can take ten seconds, or a minute or two in the largest games, and may then name targets that it
  didn't get to.
- `set` takes minutes on a chest of 2,000 tables, and so does `tune` on 2,000 separate chests or on
  400 targets in one chest.
- A hundred targets that add up to over 100% take about a minute to refuse, and the refusal doesn't
  mention their sum.

**Your files need some care.**
- Some slips are read as something else, with no warning. `[chest Box PROTECTED]` isn't protected,
  `Coins locked = 5` isn't locked, `→ Rare` and `- > Rare` are prizes, and `<!-- odds Gold -->` with
  `<!-- end odds -->` is prose.
- Ctrl-C or SIGTERM during a save counts as a crash, with no message. Run a command on the folder
  before you commit or deploy it.
- An unfinished run in a folder above the one that you name goes unseen.
- A hand edit during a run may go unnoticed, unless it's in a file that the run replaces.
- Root can replace read-only files. A save cuts a hard link, so the other name keeps the old text.
- A link that leads out of the folder stops the command, and also prints advice about package.stet,
  which you can ignore.

## What is proved, and what is only tested

**These are proved** for every input.
- The odds worked out for a chest's prizes are their true odds over every route, and add up to 100%.
  The chance of drawing from a table, as in `target -> Rare Gear`, is true too. src/outcomes.stet
  defines "true odds" apart from the code, by rolling one die for each table.
- Whatever a command saves gives every odds paragraph the true odds of the tables as they're saved.
  A paragraph lists each prize that its chest can give, and no other. `publish` changes no table,
  and `publish --check` passes only if every paragraph is already true.
- A percentage says "about" just when it's rounded. It's off by at most 0.005 percentage points, and
  by at most a 200th of the chance to win or to lose, so it's never rounded to 0% or 100%.
- In a table file, only the digits of weights are replaced, and only by digits. In a page, only what
  lies between an opening marker and its closing one is replaced, and never if a line there begins,
  after its indentation, with three backticks or tildes.
- `set`, `tune` and `rescale` save nothing unless the checks in the next list have passed, for the
  names and numbers that you gave them.
- `set` and `tune` change no weight if the odds that you asked for and every target are already met.
- The shares that `rescale` works out add up to the total. Each is the exact share rounded down, or
  one more than that.
- `show`, `targets`, `--dry-run` and `--check` write nothing, except to undo an interrupted run.

**These are checked on every retune and rescale,** by reading back the text that's about to be
saved. The checks are proved to mean what they say here, in true odds.
- After `set` or `tune`, the request and every written target are within their tolerances.
- After `rescale`, the table adds up to exactly the total, no other table's weights have changed,
  and every target that was met before is still met.
- No table with a changed weight totals more than the cap, which is 2147483647 or `--max-total`.
- Every weight is a positive whole number, and no locked weight has changed.
- Every table and entry has the same name, arrow, lock, protection and targets as before.
- No prize's odds have changed in a protected chest.
- After a retune of one prize, none of its chest's other prizes has gained more than 1% on another.
  Deciding which retunes that applies to is only tested. So is the same rule when another target
  changes one of the chest's tables in the same run.
- Every other chest whose odds have changed has been found. Printing them is only tested.

**These are only tested.** The proofs begin with the tables as they were parsed and the lines that
were taken for markers, and they end with the list of files to replace. So they don't cover a chest
or a page outside the folder that you name, or an edit made while a command runs. They assume the
claims of Stet's libraries.
- It finds every file, and stops at a link that may hide one.
- It reads the odds and tolerance that you type, and has the defaults and exit codes given above.
- It reads every target, and refuses a mistaken one.
- It reads every entry, with its name, arrow and lock, and every protection. It refuses names that
  only look alike, tells a weight from a comment, and tells a marker from prose.
- A paragraph lists its prizes in order, escapes their names, and keeps its indentation and line
  ending.
- What it prints is right, such as the list of chests that change. Whole runs of `set` and `rescale`
  on random games are compared with a plain model.
- `rescale` gives the spare units to the right entries, saves each share on its entry's line,
  changes no weight if the total is there already, and refuses only for the four reasons under
  "Round totals".
- The search finds weights at all, keeps the other prizes in proportion, with or without locks and
  protected chests, and uses no more digits than it should. Around locks, proportion is compared
  with edits by hand on a fixed sample, and not with the best possible. With several targets,
  proportion is only tested where no drift is forced, with locks and without.
- In a game with targets, `set` and `tune` leave the weights of unconnected tables, and of held
  ones, as they are. A target's line makes no difference to the weights of tables that it isn't
  connected to.
- Files are saved all or nothing, under simulated kills, power cuts, disk failures and simultaneous
  commands. After a crash, some may be old and some new until the next command on that same folder
  undoes the run.
- A command stops at an unfinished run in a folder below, wherever that run was killed.
