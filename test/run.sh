#!/bin/sh
# Plays the built program, $PROGRAM. It runs in an empty folder.
set -eu

expect_text() {
  grep -qF -- "$1" out || { echo "expected '$1', but the output ends: $(tail out)"; exit 1; }
}

# Plays seed 1. The exit code goes in a file, so that it outlasts a pipeline.
play_to_exit() {
  code=0
  "$PROGRAM" --seed 1 || code=$?
  echo "$code" > code
}

expect_exit_code() {
  [ "$(cat code)" = "$1" ] || { echo "expected exit code $1 for $2, but got $(cat code)"; exit 1; }
}

# A whole game, and then a look at the logbook.
{ echo 'cut C4 15; plant A6'; yes next | head -n 20; echo 'history #7'; } | "$PROGRAM" --seed 1 > out
expect_text 'Cut 15 from C4, leaving 30.'
expect_text '=== Summer 20 ==='
expect_text 'the boat comes home'
expect_text 'cut from #3'

# A line that names a million places for cloths rigs just the boat's three.
{ printf 'shade A1 B2 C3'; yes ' D4' | head -n 1000000 | tr -d '\n'; printf '\nnext\n'; } |
  "$PROGRAM" --seed 1 --hot > out
expect_text 'Cloths up: A1, B2, C3.'
expect_text 'The boat has no cloth left.'
expect_text '  under shade: flat 3.3, crest 0.0, slope 0.0'

# A line of a million splits stops when the boat's dives run out.
{ yes 'split D5;' | head -n 1000000 | tr -d '\n'; echo; } | "$PROGRAM" --seed 1 > out
expect_text 'Split D5 into 2 pieces, leaving 2. 0 dives left.'
expect_text 'The boat has no dives left.'

# Each map looks ahead at the pale coral, and no number of looks changes what happens to it.
{ printf 'next; next;'; yes 'map;' | head -n 100000 | tr -d '\n'; echo next; } |
  "$PROGRAM" --seed 175 | tail -n 50 > out
expect_text 'Pale coral will turn white and starve next year: J4.'
expect_text 'G80-'

# Neither a ten-megabyte line nor a flood of mistakes stops the game or costs a dive.
{
  head -c 10000000 /dev/zero | tr '\0' x
  echo
  yes 'cut A1' | head -n 100000
  echo 'clear D1'
} | "$PROGRAM" --seed 1 > out
expect_text 'Cleared D1. 4 dives left.'

# Input that can't be read, such as a folder, exits with 2.
play_to_exit < . > /dev/null 2> out
expect_exit_code 2 'unreadable input'
expect_text 'standard input'

# Output that can't be written exits with 101, or with 141 if it's a closed pipe.
play_to_exit < /dev/null > /dev/full 2> out
expect_exit_code 101 'a full device'

yes map | head -n 100000 | play_to_exit | head -n 1 > out
expect_exit_code 141 'a closed pipe'

"$PROGRAM" --help > out
expect_text --seed
expect_text --hot
