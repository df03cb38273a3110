#!/bin/sh
# Asks for exact odds in a chest of 300 tables, and checks that its 2,400 cards stay in proportion.
set -eu

mkdir game
awk '
  function weight() { seed = (seed * 16807) % 2147483647; return 1 + seed % 100 }
  BEGIN {
    seed = 1
    print "[chest Pack]"
    for (set = 0; set < 300; set++) print "-> Set" set " = " weight()
    for (set = 0; set < 300; set++) {
      print "[table Set" set "]\nEgg = " weight()
      for (card = 0; card < 8; card++) print "Card" set "." card " = " weight()
    }
  }' > game/all.loot

"$PROGRAM" game show > before
"$PROGRAM" game set Pack Egg 2% --tolerance 0 > out
"$PROGRAM" game show > after
grep -q '^  Egg .* 1/50$' after

awk '
  $1 !~ /^Card/ { next }
  { split($NF, odds, "/") }
  FILENAME == "before" { was[$1] = odds[1] / odds[2]; next }
  {
    gain = odds[1] / odds[2] / was[$1]
    if (!cards++ || gain < least) least = gain
    if (gain > most) most = gain
  }
  END { exit !(cards == 2400 && most / least < 1.003) }' before after
