#!/bin/sh
# Plays whole games through the built program, and gives it lines that no player would type.
set -eu

# "rest 0 0" and "wind all" are legal in any position, so each game has to reach its end.
for number in $(seq 1 100) 0 4294967295; do
  for move in 'rest 0 0' 'wind all' 'rest 2 4' '0 0 rest'; do
    yes "$move" | head -n 12 | "$PROGRAM" --game "$number" > out
    grep -q '^Twelve years have passed' out
    if grep -q '.\{80\}' out; then
      echo "game $number has a line that's too wide"
      exit 1
    fi
  done
done

# A line of ten million bytes, and an order with 200,000 shares, are refused and the game goes on.
{
  head -c 10000000 /dev/zero | tr '\0' x
  echo
  yes 'bury 65535 bloom 65535' | head -n 100000 | tr '\n' ' '
  echo
  echo '4 3 3'
} | timeout 20 "$PROGRAM" --game 7 > out
grep -q "I didn't follow that" out
grep -q 'That adds up to 13107000000' out
grep -q 'Year 2 of 12' out

# Every year can be weighed, even once a side has no street to sow, and then 'go' plays it.
for number in $(seq 1 25); do
  for move in 'rest 2 4' '0 0 rest'; do
    yes "odds
try wind all against 0 0 rest
try $move
go" | head -n 48 | "$PROGRAM" --game "$number" > out
    grep -q '^Twelve years have passed' out
    test "$(grep -c '^Suppose this is sown' out)" -eq 24
    if grep -q '.\{80\}' out; then
      echo "weighing game $number has a line that's too wide"
      exit 1
    fi
  done
done

# An order and a guess with 200,000 shares each are read, and the guess is refused.
{
  printf 'try wind all '
  yes 'bury 0 bloom 0' | head -n 100000 | tr '\n' ' '
  printf 'against '
  yes 'bury 65535 bloom 65535' | head -n 100000 | tr '\n' ' '
  echo
} | timeout 20 "$PROGRAM" --game 7 > out
grep -q 'That adds up to 13107000000, but the creeper has 10' out

# An order of 200,000 shares is repeated to the end of the game, by 'again' and by 'go'.
{
  printf 'bloom 1 a bloom 2 e bloom 1 g bury 4 d wind rest '
  yes 'bury 0 bloom 0' | head -n 100000 | tr '\n' ' '
  echo
  yes 'again
try again
go' | head -n 16
} | timeout 20 "$PROGRAM" --game 2 --creeper patient > out
grep -q '^Twelve years have passed' out
test "$(grep -c '^You:     bloom 1 in A, 2 in E, 1 in G; wind [0-9]*; bury 4 in D$' out)" -eq 17

# A 'try' of ten million bytes, and one of 200,000 shares that buries nothing in its guess, are both
# refused. Each names the order that 'go' then sows.
{
  echo 'try 4 3 3'
  printf 'try '
  head -c 10000000 /dev/zero | tr '\0' x
  echo
  printf 'try wind all '
  yes 'bury 0 bloom 0' | head -n 100000 | tr '\n' ' '
  echo 'against 10 0 0 c'
  echo go
} | timeout 20 "$PROGRAM" --game 7 > out
grep -q "I didn't follow that" out
grep -q '^That names a street to bury in, but buries nothing' out
test "$(grep -c "^'go' would still sow this:$" out)" -eq 2
test "$(grep -c '^You:     bloom 1 in A, 2 in E, 1 in G; wind 3; bury 3 in E$' out)" -eq 4
grep -q 'Year 2 of 12' out
