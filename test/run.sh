#!/bin/sh
# Runs the built program, $PROGRAM, on a real disk. It starts in an empty folder.
set -eu

expect_exit() {
  expected=$1
  shift
  code=0
  "$PROGRAM" "$@" > out 2> err || code=$?
  [ "$code" = "$expected" ] || { echo "$*: exited with $code: $(cat err)"; exit 1; }
}

mkdir game
printf '[chest Box]\r\nEgg = 1 locked\r\nCoins = 99  # 99\r\n' > game/box.loot
printf 'Hello.\n<!-- odds: Box -->\n<!-- /odds -->\n' > game/odds.md
chmod 640 game/box.loot

# A refusal leaves every byte alone.
cat game/* > before
expect_exit 1 game set Box Egg 40%
cat game/* | cmp - before

# A retune keeps comments, line endings and permissions, and leaves nothing behind.
expect_exit 0 game set Box Egg 2%
printf '[chest Box]\r\nEgg = 1 locked\r\nCoins = 49  # 99\r\n' | cmp - game/box.loot
grep -qxF 'Each Box holds one of these: Coins (98%), Egg (2%).' game/odds.md
ls -l game/box.loot | grep -q '^-rw-r-----'
[ "$(ls -A game | wc -l)" -eq 2 ]

# No link is followed. One to a page that's read anyway is reported, and one to a table stops the
# command.
ln -s odds.md game/alias.md
expect_exit 0 game publish --check
grep -qF 'skipped the symbolic link alias.md' err
printf '[chest Crate] protected\n-> Box = 1\n' > outside.loot
ln -s ../outside.loot game/crate.loot
expect_exit 3 game set Box Egg 4%
grep -qF crate.loot err
