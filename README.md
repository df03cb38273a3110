# Reward Odds Retuner

Edits the whole-number weights in nested reward tables to reach the odds that you ask for, and
refreshes the percentages that players read.

    stet build -o tmp/retune
    tmp/retune example show "Gold Chest"
    tmp/retune example set "Silver Chest" "Dragon Egg" 2% --dry-run
    tmp/retune example publish --check

The first argument is your game's folder. Every `.loot` and `.md` file below it is read.

| Command | What it does |
|-|-|
| `show [CHEST]` | Prints each prize's odds, as a percentage and an exact fraction. |
| `set CHEST PRIZE ODDS` | Changes weights to give the prize those odds, such as `2%` or `1/50`, and saves the tables and pages. It lists the new weights, and the effect on every chest that changes. `--dry-run` only lists them. |
| `publish` | Refreshes the pages after you've edited tables by hand. `--check` only fails if they're stale. |

`set --tolerance 0.05%` accepts odds within 0.05 percentage points, and `--tolerance 0` only exact
ones. The default is a 200th of the odds, so 2% means 1.99% to 2.01%.

It exits with 1 if it refuses a retune or finds a stale page, 2 for a mistake in the command or in a
file, and 3 if a file can't be read or saved.

## Tables

    # Each draw picks one entry, by its share of the table's total weight.
    [chest Gold Chest]
    Coins        = 950 locked  # A locked weight never changes.
    -> Rare Gear = 50          # An arrow draws from another table or chest, in any file.

    [table Rare Gear]
    Flame Sword = 9
    Dragon Egg  = 1

    [chest Starter Chest] protected  # No retune may alter its odds.
    Coins        = 99
    -> Rare Gear = 1

## Pages

Whatever is between these two markers is rewritten, and the rest of the page is yours.

    <!-- odds: Gold Chest -->
    Each Gold Chest holds one of these: Coins (95%), Flame Sword (4.5%), Dragon Egg (0.5%).
    <!-- /odds -->

A rounded figure says so, as in "about 33.33%", and nothing is ever rounded to 0% or 100%.

## How weights are chosen

Every route to the prize is boosted alike, so the chest's other prizes keep their odds relative to
each other. Tables that a protected chest draws from are held as they are, and the rest make up for
them. A table with no lock is scaled up if its weights are too coarse, until the other prizes are in
proportion to about one part in a thousand. Locks can force more drift than that, and a wider
tolerance often allows less.

Around locks, the search isn't exhaustive. With a very tight tolerance it can miss weights that
exist, or settle for worse proportions than the best, so read what `--dry-run` lists.

## What you can rely on

**Proved**
- Fractions are added, multiplied, divided and compared exactly, and so the tolerance is exact.
- `set` saves nothing unless the checks below have passed.
- `--dry-run` and `--check` save no change of their own. Like every command, they first undo an
  interrupted run.

**Checked on every retune,** in exact fractions, on a fresh parse of the text that's about to be saved
- The prize's odds are within the tolerance.
- Every weight is a positive whole number, and no locked weight has changed.
- No protected chest's odds have changed.

**Only tested**
- Reading the tables and adding up their routes, which those checks rely on. The odds are compared
  with a plain model that follows each route in turn.
- The paragraphs show the saved tables' odds, and the report lists every chest that changes.
- Comments, layout and prose survive.
- The search finds weights, and keeps the other prizes in proportion.
- Files are saved all or nothing, under simulated kills, power cuts, disk failures and simultaneous
  commands. After a crash, some may be old and some new until the next command undoes that run.
