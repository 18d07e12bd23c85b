#!/bin/sh
# Plays the built program, $PROGRAM, in an empty folder.
set -eu

expect_text() {
  grep -qF -- "$2" "$1" || { echo "expected '$2' in $1, which ends: $(tail "$1")"; exit 1; }
}

# A whole year, from the first tide to the diary's last page.
"$PROGRAM" --seed 1 < "$(dirname "$0")/one_year.txt" > year
expect_text year "Tide  1  a0 b5 c5 d5 e5  Shed arm a to a gull, with 10 food in it."
expect_text year "The end of winter."
expect_text year "The year is over, and you're still on the rock. Young settled: 5,184."

# A reply is printed while the input is still open.
mkfifo keys
"$PROGRAM" --seed 1 < keys > live &
exec 3> keys
echo 'pry limpets a b' >&3
tries=0
until grep -q 'Plan: stay at c2' live || [ "$tries" = 300 ]; do
  tries=$((tries + 1))
  sleep 0.1
done
expect_text live 'to open 3 limpets for 9 food'
exec 3>&-
wait $!

# Neither bytes that aren't text nor a line of a million orders stops the game.
{
  printf '\377\000\n'
  yes 'spawn 1,' | head -n 1000000 | tr -d '\n'
  echo go
  yes 'spawn 2, clear,' | head -n 500000 | tr -d '\n'
  echo spawn 1, go
} | "$PROGRAM" --seed 1 > odd
expect_text odd "That isn't a command."
expect_text odd 'Give one spawn order to a line.'
expect_text odd '2 to live, 1 to spawn.'
