#!/bin/sh
# Plays the built program, $PROGRAM, in an empty folder.
set -eu

expect_text() {
  grep -qF -- "$2" "$1" || { echo "expected '$2' in $1, which ends: $(tail "$1")"; exit 1; }
}

# A whole year, from the first tide to the diary's last page.
"$PROGRAM" --seed 1 > year <<'MOVES'
crawl c1, pry mussels abc, go
shed a
crawl c1, pry mussels b, regrow a, go
crawl b1, pry mussels bc, regrow a, go
shed b
crawl b1, pry mussels c, regrow ab, go
crawl a1, pry mussels cd, regrow ab, go
crawl a2, pry mussels cd, regrow b, spawn 18, go
crawl a3, pry clams abc, regrow b, go
crawl a1, pry mussels cd, go
crawl b2, pry mussels cde, go
crawl c3, pry clams abc, go
crawl b3, pry clams abc, go
crawl d3, pry clams abc, spawn 44, go
crawl a3, pry clams abc, go
crawl a2, pry mussels cde, go
crawl e3, pry clams abc, go
crawl d3, pry clams abc, go
crawl c3, pry clams abc, go
crawl b3, pry clams abc, spawn 46, go
crawl b3, pry mussels cd, go
crawl a3, pry mussels cd, go
crawl c3, pry mussels cd, go
crawl d3, pry mussels c, go
crawl e3, pry mussels c, go
crawl d3, pry mussels c, spawn 19, go
crawl a3, pry clams abc, go
crawl e3, pry mussels cd, go
crawl e3, pry mussels c, go
crawl b3, pry clams abc, go
crawl d3, pry clams abc, go
crawl e3, pry clams abc, spawn 31, go
crawl e2, pry mussels cde, go
shed b
crawl e2, pry mussels c, go
crawl a2, pry limpets ac, go
crawl a3, pry mussels c, go
crawl e3, pry mussels c, go
crawl e2, pry mussels cd, spawn all, go
MOVES
expect_text year "Tide  1  a0 b5 c5 d5 e5  Shed arm a to a gull, with 10 food in it."
expect_text year "The end of winter."
expect_text year "The year is over, and you're still on the rock. Young settled: 5,184."

# A reply is printed while the input is still open.
mkfifo keys
"$PROGRAM" --seed 1 < keys > live &
exec 3> keys
echo 'pry limpets a b' >&3
tries=0
until grep -q 'Plan: stay at c2' live || [ "$tries" = 300 ]; do
  tries=$((tries + 1))
  sleep 0.1
done
expect_text live 'to open 3 limpets for 9 food'
exec 3>&-
wait $!

# Neither bytes that aren't text nor a line of a million orders stops the game.
{
  printf '\377\000\n'
  yes 'spawn 1,' | head -n 1000000 | tr -d '\n'
  echo go
  yes 'spawn 2, clear,' | head -n 500000 | tr -d '\n'
  echo spawn 1, go
} | "$PROGRAM" --seed 1 > odd
expect_text odd "That isn't a command."
expect_text odd 'Give one spawn order to a line.'
expect_text odd '2 to live, 1 to spawn.'
