#!/bin/sh
# Plays whole games through the built program, and gives it lines that no player would type.
set -eu

# "rest 0 0" and "wind all" are legal in any position, so each game has to reach its end.
for number in $(seq 1 100) 0 4294967295; do
  for move in 'rest 0 0' 'wind all' 'rest 2 4' '0 0 rest'; do
    yes "$move" | head -n 12 | "$PROGRAM" --game "$number" > out
    grep -q '^Twelve years have passed' out
    if grep -q '.\{80\}' out; then
      echo "game $number has a line that's too wide"
      exit 1
    fi
  done
done

# A line of ten million bytes, and an order with 200,000 shares, are refused and the game goes on.
{
  head -c 10000000 /dev/zero | tr '\0' x
  echo
  yes 'bury 65535 bloom 65535' | head -n 100000 | tr '\n' ' '
  echo
  echo '4 3 3'
} | timeout 20 "$PROGRAM" --game 7 > out
grep -q "I didn't follow that" out
grep -q 'That adds up to 13107000000' out
grep -q 'Year 2 of 12' out
