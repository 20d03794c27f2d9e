#!/bin/sh
# Plays the built program, $PROGRAM, through a pipe.
set -eu

printf '%s\n' 'fill thimble' 'serve Bram' 'f t' 's ada' 'f t' 'f t' 's t' | "$PROGRAM" > out
grep -qF "Little Dripping is served, in 7 pours. That's par" out

# Bytes that aren't text are only an unknown command, and aren't echoed.
printf '\377\033[2J\n' | "$PROGRAM" > out
grep -qF "I don't know that command" out
test "$(tr -d '\n -~' < out | wc -c)" -eq 0

# Input that can't be read is reported, and isn't taken for the end of the game.
status=0
"$PROGRAM" < . > out 2> errors || status=$?
test "$status" -eq 2
grep -qF 'thimble: "standard input"' errors

# A line of 10 MB doesn't upset the game.
{ yes 'fill ' | tr -d '\n' | head -c 10000000; printf '\nfill thimble\n'; } | "$PROGRAM" > out
grep -qF 'That line is too long' out
grep -qF 'You draw 1 cup into the thimble.' out

# Nor does one of two million moves.
{ printf 'f j, p j t'; yes ',p t j,p j t' | head -n 1000000 | tr -d '\n'; echo ',e x'; } > line
"$PROGRAM" 2 < line > out
grep -qF 'That line is too long' out

# A line of 4,000 bytes is read to its last move.
{ printf 'f j, p j t'; yes ',p t j,p j t' | head -n 332 | tr -d '\n'; echo ',  e x'; } > line
test "$(wc -c < line)" -eq 4001
"$PROGRAM" 2 < line > out
grep -qF 'Move 667: Name a vessel there' out

# Plays every village by its hints. Each command waits for the reply to the last one, so this also
# shows that replies aren't held back in a buffer.
mkfifo commands replies
timeout 50 "$PROGRAM" < commands > replies &
exec 3> commands
echo hint >&3
pars=0
while read -r line; do
  case $line in
    Try:*) advice=${line#Try: }; printf '%s\nhint\n' "${advice%%.*}" >&3 ;;
    *"That's par"*) pars=$((pars + 1)) ;;
    'Everyone here has been served'*)
      if [ "$pars" -lt 12 ]; then printf 'next\nhint\n' >&3; else echo quit >&3; fi ;;
  esac
done < replies
wait $!
test "$pars" -eq 12
