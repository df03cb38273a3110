# Reward Odds Retuner

Edits the whole-number weights in nested reward tables to reach the odds that you ask for, and
refreshes the percentages that players read.

    stet build -o tmp/retune
    tmp/retune example show "Gold Chest"
    tmp/retune example set "Silver Chest" "Dragon Egg" 2% --dry-run
    tmp/retune example publish --check

The first argument is your game's folder. Every `.loot` and `.md` file below it is read.

| Command | What it does |
|-|-|
| `show [CHEST]` | Prints each prize's odds, as a percentage and an exact fraction. |
| `set CHEST PRIZE ODDS` | Changes weights to give the prize those odds, such as `2%` or `1/50`, and saves the tables and pages. It lists the new weights, and the effect on every chest that changes. `--dry-run` only lists them. |
| `publish` | Refreshes the pages after you've edited tables by hand. `--check` only fails if they're stale. |

`set --tolerance 0.05%` accepts odds within 0.05 percentage points, and `--tolerance 0` only exact
ones. The default is a 200th of the odds, so 2% means 1.99% to 2.01%.

It exits with 1 if it refuses a retune or finds a stale page, 2 for a mistake in the command or in a
file, and 3 if a file can't be read or saved, or a symbolic link may hide one. It prints after it
has saved, so 101 or 141, for output that was lost, doesn't mean that the files are as they were.

## Tables

    # Each draw picks one entry, by its share of the table's total weight.
    [chest Gold Chest]
    Coins        = 950 locked  # A locked weight never changes.
    -> Rare Gear = 50          # An arrow draws from another table or chest, in any file.

    [table Rare Gear]
    Flame Sword = 9
    Dragon Egg  = 1

    [chest Starter Chest] protected  # No retune may alter its odds.
    Coins        = 99
    -> Rare Gear = 1

## Pages

Whatever is between these two markers is rewritten, and the rest of the page is yours.

    <!-- odds: Gold Chest -->
    Each Gold Chest holds one of these: Coins (95%), Flame Sword (4.5%), Dragon Egg (0.5%).
    <!-- /odds -->

A rounded figure says so, as in "about 33.33%", and nothing is ever rounded to 0% or 100%.

## How weights are chosen

Every route to the prize is boosted alike, so the chest's other prizes keep their odds relative to
each other. Tables that a protected chest draws from are held as they are, and the rest make up for
them. A table with no lock is scaled up if its weights are too coarse, until the other prizes are in
proportion to about one part in a thousand. Locks and held tables can force more drift than
that, and a wider tolerance often allows less. A very tight one can take very long weights.

The search isn't exhaustive. Around locks it can settle for worse proportions than the best, and
with a very tight tolerance or enormous weights it can miss weights that exist. So read what
`--dry-run` lists.

## What you can rely on

**Proved**
- The odds worked out for a chest are its true odds over every route, and they add up to 1.
  src/outcomes.stet defines them apart from the code, by rolling one die for each table.
- Whatever `set` or `publish` saves gives every odds paragraph the true odds of the tables as
  they're saved. A paragraph lists each prize that its chest can give, and no other. `publish`
  changes no table, and `publish --check` passes only if every paragraph is already true.
- A percentage says "about" just when it's rounded. It's off by at most 0.005 percentage points, and
  by at most a 200th of the chance to win or to lose, so it's never rounded to 0% or 100%.
- In a table file, only the digits of weights are replaced, and only by digits. In a page, only what
  lies between an opening marker and its closing one is replaced.
- `set` saves nothing unless the checks below have passed, for the chest, prize, odds and
  `--tolerance` that it was given. Odds that are already within the tolerance change no weight.
- `show`, `--dry-run` and `--check` save no change of their own. Like every command, they first undo
  an interrupted run.

**Checked on every retune,** on a fresh parse of the text that's about to be saved. The checks are
proved to mean what they say here, in true odds.
- The prize's odds are within the tolerance.
- Every weight is a positive whole number, and no locked weight has changed.
- Every table and entry has the same name, arrow, lock and protection as before.
- No protected chest's odds have changed, and any other chest whose odds have is passed to the
  report.

**Only tested.** The proofs begin with the tables as they were parsed and the lines that were taken
for markers, and they end with the list of files to replace. They assume the claims of Stet's
libraries.
- Finding the files, and stopping at a link that may hide one.
- Reading the odds and tolerance that you type, the default tolerance and the exit codes.
- Reading every entry, with its name, arrow and lock, and every protection. Refusing names that only
  look alike, telling a weight from a comment, and telling a marker from prose.
- The order of the prizes, escaping their names in a page, and keeping a paragraph's indentation and
  line ending.
- All that's printed, such as the list of chests that change. Whole runs of `set` on drawn games are
  compared with a plain model.
- That the search finds weights at all, keeps the other prizes in proportion, with or without locks
  and protected chests, and uses no more digits than it should. Around locks, proportion is compared
  with edits by hand on a fixed sample, and not with the best possible.
- Files are saved all or nothing, under simulated kills, power cuts, disk failures and simultaneous
  commands. After a crash, some may be old and some new until the next command undoes that run.
