#!/bin/sh
# Plays the longest life with the built program, $PROGRAM, and keeps it on a real disk.
set -eu
moves="$(dirname "$0")/five_years.txt"

complain() {
  echo "$1"
  exit 1
}

"$PROGRAM" --seed 7 --years 5 < "$moves" > one_sitting
grep -qF 'The last page, at tide 36 of year 5.' one_sitting || complain 'the life ended early'
sed -n '/^SHORE DIARY/,$p' one_sitting > last_page

# With one line to each run, it comes to the same last page.
while read -r line; do
  echo "$line" | "$PROGRAM" --seed 7 --years 5 --save life > /dev/null
done < "$moves"
"$PROGRAM" --save life < /dev/null | cmp - last_page

# A game that's killed as it plays leaves a save that opens.
for delay in 0.002 0.005 0.01 0.02 0.05 0.1; do
  "$PROGRAM" --seed 7 --years 5 --save "killed$delay" < /dev/null > /dev/null
  "$PROGRAM" --save "killed$delay" < "$moves" > /dev/null &
  sleep "$delay"
  kill -9 $! 2> /dev/null || true
  wait $! 2> /dev/null || true
  "$PROGRAM" --save "killed$delay" < /dev/null > /dev/null
done

# Something that isn't a save is refused without being read to its end.
mkfifo pipe
mkdir folder
for other in pipe folder /dev/zero; do
  code=0
  "$PROGRAM" --save "$other" < /dev/null 2> reason || code=$?
  [ "$code" = 2 ] && grep -qF "isn't a saved life" reason || complain "$other: $(cat reason)"
done

# Nor is it read if it takes the save's place while the game waits, and quit says so.
for make_other in mkfifo mkdir; do
  rm -rf swapped shown
  code=0
  {
    tries=0
    until grep -qs 'Tide 1 of 36' shown || [ "$tries" = 300 ]; do
      tries=$((tries + 1))
      sleep 0.1
    done
    rm swapped
    "$make_other" swapped
    echo quit
  } | "$PROGRAM" --save swapped > shown 2> reason || code=$?
  [ "$code" = 2 ] && grep -qF "isn't saved" reason || complain "$make_other: $(cat reason)"
done
