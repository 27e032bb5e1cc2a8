#!/bin/sh
# Plays whole games through the built program, and gives it lines that no player would type.
set -eu

# Plays a game with these options, and keeps what it prints in "out", which has to fit a terminal.
play() {
  timeout 20 "$PROGRAM" "$@" > out
  if grep -q '.\{80\}' out; then
    echo "a line is too wide, with $*"
    exit 1
  fi
}

# Prints 200,000 shares of so many seeds each, without ending the line.
huge_order() { yes "bury $1 bloom $1" | head -n 100000 | tr '\n' ' '; }

# Prints ten million bytes, and ends the line.
huge_word() {
  head -c 10000000 /dev/zero | tr '\0' x
  echo
}

# "rest 0 0" and "wind all" are legal in any position, so each game has to reach its end.
for number in $(seq 1 100) 0 4294967295; do
  for move in 'rest 0 0' 'wind all' 'rest 2 4' '0 0 rest'; do
    yes "$move" | head -n 12 | play --game "$number"
    grep -q '^Twelve years have passed' out
  done
done

# A huge word and a huge order are refused, and the game goes on.
{
  huge_word
  huge_order 65535
  echo
  echo '4 3 3'
} | play --game 7
grep -q "I didn't follow that" out
grep -q 'That adds up to 13107000000' out
grep -q 'Year 2 of 12' out

# Every year can be weighed, even once a side has no street to sow, and then 'go' plays it.
for number in $(seq 1 25); do
  for move in 'rest 2 4' '0 0 rest'; do
    yes "odds
try wind all against 0 0 rest
try $move
go" | head -n 48 | play --game "$number"
    grep -q '^Twelve years have passed' out
    test "$(grep -c '^Suppose this is sown' out)" -eq 24
  done
done

# A huge order and a huge guess are both read, and the guess is refused.
{
  printf 'try wind all '
  huge_order 0
  printf 'against '
  huge_order 65535
  echo
} | play --game 7
grep -q 'That adds up to 13107000000, but the creeper has 10' out

# A huge order is repeated to the end of the game, by 'again' and by 'go'.
{
  printf 'bloom 1 a bloom 2 e bloom 1 g bury 4 d wind rest '
  huge_order 0
  echo
  yes 'again
try again
go' | head -n 16
} | play --game 2 --creeper patient
grep -q '^Twelve years have passed' out
test "$(grep -c '^You:     bloom 1 in A, 2 in E, 1 in G; wind [0-9]*; bury 4 in D$' out)" -eq 17

# A 'try' of a huge word, and one of a huge order that buries nothing in its guess, are both refused.
# Each names the order that 'go' then sows.
{
  echo 'try 4 3 3'
  printf 'try '
  huge_word
  printf 'try wind all '
  huge_order 0
  echo 'against 10 0 0 c'
  echo go
} | play --game 7
grep -q "I didn't follow that" out
grep -q '^That names a street to bury in, but buries nothing' out
test "$(grep -c "^'go' would still sow this:$" out)" -eq 2
test "$(grep -c '^You:     bloom 1 in A, 2 in E, 1 in G; wind 3; bury 3 in E$' out)" -eq 4
grep -q 'Year 2 of 12' out
