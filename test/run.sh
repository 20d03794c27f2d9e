#!/bin/sh
# Plays the built program, $PROGRAM, through a pipe.
set -eu

printf '%s\n' 'fill thimble' 'serve Bram' 'f t' 's ada' 'f t' 'f t' 's t' | "$PROGRAM" > out
grep -qF "Little Dripping is served, in 7 pours. That's par" out

# Bytes that aren't text are only an unknown command, and aren't echoed.
printf '\377\033[2J\n' | "$PROGRAM" > out
grep -qF "I don't know that command" out
test "$(tr -d '\n -~' < out | wc -c)" -eq 0
