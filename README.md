# Reward Odds Retuner

Edits the whole-number weights in nested reward tables to reach the odds that you ask for, and
refreshes the percentages that players read.

    stet build -o tmp/retune
    tmp/retune example show "Gold Chest"
    tmp/retune example set "Silver Chest" "Dragon Egg" 2% --dry-run
    tmp/retune example rescale "Rare Gear" 1000 --dry-run
    tmp/retune example publish --check

The first argument is your game's folder. Every `.loot` and `.md` file below it is read.

| Command | What it does |
|-|-|
| `show [CHEST]` | Prints each prize's odds, as a percentage and an exact fraction. |
| `set CHEST PRIZE ODDS` | Changes weights to give the prize those odds, such as `2%` or `1/50`, and saves the tables and pages. It lists the new weights, and the effect on every chest that changes. `--dry-run` only lists them. |
| `targets` | Prints each written target, and fails if any is missed. |
| `tune` | Changes weights to meet every written target, and saves and reports as `set` does. It has `--dry-run` too. |
| `rescale TABLE TOTAL` | Scales one table's or chest's weights to add up to TOTAL, from 1 to 2147483647, and saves and reports as `set` does. It has `--dry-run` too. |
| `publish` | Refreshes the pages after you've edited tables by hand. `--check` only fails if they're stale. |

`set --tolerance 0.05%` accepts odds within 0.05 percentage points, and `--tolerance 0` only exact
ones. The default is a 200th of the odds, so 2% means 1.99% to 2.01%.

A table that `set` or `tune` changes may total at most 2147483647, or `--max-total N`. Larger tables
are still read and published.

It exits with 1 if it refuses a retune or a rescale, or finds a missed target or a stale page. It
exits with 2 for a mistake in the command or in a file, or for `tune` with no targets, and with 3 if
a file can't be read or saved, a symbolic link may hide one, or a run below is unfinished. It prints
after it has saved, so 101 or 141, for output that was lost, doesn't mean that the files are as they
were.

After a crash, the next command on the same folder puts the old files back. A command on a folder
above that one writes nothing, names the folder, and tells you to run a command there first. But an
unfinished run in a folder *above* the one that you name goes unseen.

## Tables

    # Each draw picks one entry, by its share of the table's total weight.
    [chest Gold Chest]
    Coins        = 950 locked  # A locked weight never changes.
    -> Rare Gear = 50          # An arrow draws from another table or chest, in any file.

    [table Rare Gear]
    Flame Sword = 9
    Dragon Egg  = 1

    [chest Starter Chest] protected  # No retune may alter its odds.
    Coins        = 99
    -> Rare Gear = 1

## Targets

Write a season's odds anywhere under a chest's heading.

    [chest Gold Chest]
    target Dragon Egg: 2%
    target -> Rare Gear: 1/10 within 0.05%  # The chance of drawing from it, over every route.

The name ends at the last colon, and a line with `=` before any comment is an entry. The odds and
`within` are written as for `set` and `--tolerance`, with the same default. A chest can have one
target for each prize or table that it draws.

`set` counts its request as one more target, so neither it nor `tune` can undo a written one. A
refusal names the protected chests in the way, or else the targets that its best try missed.

## Round totals

`rescale` gives each weight its share of the total, rounded down. The units left over go one each to
the largest remainders, and to the earlier line in a tie. So 56, 28 and 21 become 533, 267 and 200
out of 1000. If the table has that total already, it only refreshes stale pages.

Rounding can move odds a little. It refuses, and writes nothing, if those shares would:
- change a locked weight
- leave a weight at 0
- miss a target that's met now (one that's already missed doesn't stop it)
- alter a protected chest's odds.

A multiple of the present total moves no odds, so only a lock can stop that.

## Pages

Whatever is between these two markers is rewritten, and the rest of the page is yours.

    <!-- odds: Gold Chest -->
    Each Gold Chest holds one of these: Coins (95%), Flame Sword (4.5%), Dragon Egg (0.5%).
    <!-- /odds -->

A pair inside one code block is refreshed too. But if a line between them begins or ends a code
block, with three backticks or tildes, the command names that line and writes nothing.

A rounded figure says so, as in "about 33.33%", and nothing is ever rounded to 0% or 100%.

## How weights are chosen

Every route to the prize is boosted alike, so the chest's other prizes keep their odds relative to
each other. Tables that a protected chest draws from are held as they are, and the rest make up for
them. A table with no lock is scaled up if its weights are too coarse, until the other prizes are in
proportion to about one part in a thousand. Locks, held tables and the cap can force more drift than
that, and a wider tolerance often allows less. A very tight one can take very long weights.

A retune of one prize, by `set` or by a target, lets none of its chest's other prizes gain more than
1% on another. If it finds no such weights, it says so and writes nothing. That holds unless a table
on the prize's routes has a lock or is held, another target is connected, or you've lowered the cap.
In those cases nothing limits drift, or warns of it.

The search isn't exhaustive. Around locks it can settle for worse proportions than the best, and
with a very tight tolerance or enormous weights it can miss weights that exist. So read what
`--dry-run` lists.

Targets whose routes share a table are connected, and are met together. Tables that aren't connected
to a missed one stay as they are. In each of those targets' chests, the other entries are kept in
proportion inside each targeted tier, and outside them. Two chests that pull a shared tier apart
share the drift. A target has no say in tables that it isn't connected to, even if its chest draws
from them. So if a chest's odds matter, give it a target inside the shared tier, or protect it.

That search finds the best fractional weights, and then makes them whole one at a time. It has these
limits:
- It does a bounded amount of work, the same on every machine, so a refusal doesn't prove that no
  weights exist. Of 5,000 drawn games that had weights, with a few chests, locks and up to six
  targets, it refused 2, both under a very tight cap.
- `within 0` is much harder than the default tolerance. With two or three awkward exact fractions,
  about one game in eight was refused. Many chests that all have tiny locked weights are often
  refused too.
- Forty targets over twenty chests usually take a few seconds, even among 47,000 entries. Of 60
  such seasons that had weights, it refused 1. A refusal can take ten seconds, or a minute or two in
  the largest games, and may then name targets that it didn't get to.
- Where locks force some drift, or the tolerance is 0, it can settle for worse proportions than the
  best.
- It makes no table that totals 2^53 or more, whatever the cap.

## Other limits

REVIEWS.md has examples of these.
- Root can replace read-only files. A save cuts a hard link, so the other name keeps the old text.
- Ctrl-C or SIGTERM during a save counts as a crash, with no message. Run a command on the folder
  before you commit or deploy it.
- A hand edit during a run may go unnoticed, unless it's in a file that the run replaces.
- A low cap on a chest of hundreds of tables, such as `--max-total 65535`, can give far worse
  proportions than it has to, or a needless refusal.
- One `within 0` beside ordinary targets is often refused.
- Some games take minutes: `set` on a chest of 2,000 tables, and `tune` on 2,000 separate chests or
  on 400 targets in one chest. A hundred targets that add up to over 100% take a minute to refuse,
  and the refusal doesn't mention their sum.
- Some slips are read as something else, with no warning. `[chest Box PROTECTED]` isn't protected,
  `Coins locked = 5` isn't locked, `→ Rare` and `- > Rare` are prizes, and `<!-- odds Gold -->` with
  `<!-- end odds -->` is prose.
- A link that leads out of the folder also prints advice about package.stet, which you can ignore.

## What you can rely on

**Proved**
- The odds worked out for a chest's prizes are their true odds over every route, and add up to 100%.
  The chance of drawing from a table, as in `target -> Rare Gear`, is true too. src/outcomes.stet
  defines "true odds" apart from the code, by rolling one die for each table.
- Whatever a command saves gives every odds paragraph the true odds of the tables as they're saved.
  A paragraph lists each prize that its chest can give, and no other. `publish` changes no table,
  and `publish --check` passes only if every paragraph is already true.
- A percentage says "about" just when it's rounded. It's off by at most 0.005 percentage points, and
  by at most a 200th of the chance to win or to lose, so it's never rounded to 0% or 100%.
- In a table file, only the digits of weights are replaced, and only by digits. In a page, only what
  lies between an opening marker and its closing one is replaced, and never if a line there begins,
  after its indentation, with three backticks or tildes.
- `set`, `tune` and `rescale` save nothing unless the checks in the next list have passed, for the
  names and numbers that you gave them.
- `set` and `tune` change no weight if the odds that you asked for and every target are already met.
- The shares that `rescale` works out add up to the total. Each is the exact share rounded down, or
  one more than that.
- `show`, `targets`, `--dry-run` and `--check` write nothing, except to undo an interrupted run.

**Checked on every retune and rescale,** by reading back the text that's about to be saved. The
checks are proved to mean what they say here, in true odds.
- After `set` or `tune`, the request and every written target are within their tolerances.
- After `rescale`, the table adds up to exactly the total, no other table's weights have changed,
  and every target that was met before is still met.
- No table with a changed weight totals more than the cap, which is 2147483647 or `--max-total`.
- Every weight is a positive whole number, and no locked weight has changed.
- Every table and entry has the same name, arrow, lock, protection and targets as before.
- No prize's odds have changed in a protected chest.
- After a retune of one prize, none of its chest's other prizes has gained more than 1% on another.
  Deciding which retunes that applies to is only tested. So is the same rule when another target
  changes one of the chest's tables in the same run.
- Every other chest whose odds have changed has been found. Printing them is only tested.

**Only tested.** The proofs begin with the tables as they were parsed and the lines that were taken
for markers, and they end with the list of files to replace. So they don't cover a chest or a page
outside the folder that you name, or an edit made while a command runs. They assume the claims of
Stet's libraries.
- Finding the files, and stopping at a link that may hide one.
- Reading the odds and tolerance that you type, the default tolerance and cap, and the exit codes.
- Reading every target, and refusing a mistaken one.
- Reading every entry, with its name, arrow and lock, and every protection. Refusing names that only
  look alike, telling a weight from a comment, and telling a marker from prose.
- The order of the prizes, escaping their names in a page, and keeping a paragraph's indentation and
  line ending.
- All that's printed, such as the list of chests that change. Whole runs of `set` and `rescale` on
  drawn games are compared with a plain model.
- That `rescale` gives the spare units to the right entries, saves each share on its entry's line,
  changes no weight if the total is there already, and refuses only for the four reasons under
  "Round totals".
- That the search finds weights at all, keeps the other prizes in proportion, with or without locks
  and protected chests, and uses no more digits than it should. Around locks, proportion is compared
  with edits by hand on a fixed sample, and not with the best possible. With several targets,
  proportion is only tested where no drift is forced, with locks and without.
- That in a game with targets, `set` and `tune` leave the weights of unconnected tables, and of a
  protected chest's tables, as they are. A target's line makes no difference to the weights of
  tables that it isn't connected to.
- Files are saved all or nothing, under simulated kills, power cuts, disk failures and simultaneous
  commands. After a crash, some may be old and some new until the next command on that same folder
  undoes the run.
- That a command stops at an unfinished run in a folder below, wherever that run was killed.
