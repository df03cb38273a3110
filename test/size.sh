#!/bin/sh
# Retunes a large game: 200 chests over four layers of 500 tables, with 47,000 entries in all.
set -eu

mkdir game
awk '
  function roll(sides) { seed = (seed * 16807) % 2147483647; return seed % sides }
  function entry(name) { print name " = " (1 + roll(1000)) (roll(10) ? "" : " locked") }
  BEGIN {
    seed = 1
    for (chest = 0; chest < 200; chest++) {
      print "<!-- odds: C" chest " -->\n<!-- /odds -->" > "game/odds.md"
      print "[chest C" chest "]"
      for (n = 0; n < 4; n++) entry("-> T0." roll(500))
    }
    for (layer = 0; layer < 4; layer++) {
      for (table = 0; table < 500; table++) {
        print "[table T" layer "." table "]"
        for (n = 0; n < 20; n++) entry("Item " roll(3000))
        for (n = 0; n < 3 && layer < 3; n++) entry("-> T" (layer + 1) "." roll(500))
        if (layer == 3 && table % 3 == 0) entry("Egg")
      }
    }
  }' > game/all.loot

start=$(date +%s)
"$PROGRAM" game set C0 Egg 2% --tolerance 0.001% > out
echo "the retune took $(( $(date +%s) - start )) s"
grep '^Each C0 ' game/odds.md | grep -qF 'Egg (about 2%)'
"$PROGRAM" game publish --check

# Twenty of its chests each get a target for the Egg, and one for their first tier.
awk '
  is_first && chests <= 20 { print "target Egg: 0.05%\ntarget -> " $2 ": 30%" }
  { print; is_first = /^\[chest/; chests += is_first }' game/all.loot > season.loot
mv season.loot game/all.loot

start=$(date +%s)
"$PROGRAM" game tune > out
echo "forty targets took $(( $(date +%s) - start )) s"
[ "$("$PROGRAM" game targets | grep -c ', met$')" -eq 40 ]
"$PROGRAM" game publish --check

# A rescale of one of its chests keeps all forty. Locks would stop it.
sed 's/ locked//' game/all.loot > unlocked.loot
mv unlocked.loot game/all.loot

start=$(date +%s)
"$PROGRAM" game rescale C0 2147483647 > out
echo "the rescale took $(( $(date +%s) - start )) s"
[ "$("$PROGRAM" game targets | grep -c ', met$')" -eq 40 ]
"$PROGRAM" game publish --check

# One table of 100,000 entries.
mkdir long
awk 'BEGIN {
  print "[chest Long]"
  for (n = 0; n < 100000; n++) print "Item " n " = " (1 + n % 997)
}' > long/all.loot

start=$(date +%s)
"$PROGRAM" long rescale Long 2147483647 > out
echo "the long table took $(( $(date +%s) - start )) s"
awk -F ' = ' '{ total += $2 } END { exit total != 2147483647 }' long/all.loot
