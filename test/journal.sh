#!/bin/sh
# Tries the built program, $PROGRAM, on real journals: a full one, a killed run's, ones that change
# during play, and a pipe.
set -eu

# Wins each village by its hints, starting again for every pour. Then makes 50 pours there, to and
# fro, except in the first village, whose lone thimble can't.
village=0
for other in none jug jug pail jug walnut pail jug jug pail jug mug; do
  village=$((village + 1))
  while advice=$(echo hint | "$PROGRAM" --journal full $village | grep '^Try: '); do
    advice=${advice#Try: }
    echo "${advice%%.*}" | "$PROGRAM" --journal full > out
  done

  {
    printf 'restart\nfill thimble\n'
    for _ in $(seq 25); do printf 'pour thimble %s\npour %s thimble\n' $other $other; done
    echo undo
  } | "$PROGRAM" --journal full > out
done
echo villages | "$PROGRAM" --journal full > out
test "$(grep -c 'served in [0-9]*, 50 pours so far$' out)" -eq 11

# The start and a reply take under two seconds together. That's counted in processor time, so that a
# busy machine doesn't fail it. Village 10 has the slowest searches.
for line in 'village 12' 'village 9' villages undo 'empty pail' restart; do
  cp full j
  "$PROGRAM" --journal j 10 < /dev/null > out
  (ulimit -t 2; echo "$line" | "$PROGRAM" --journal j > out)
done

# So do 1,001 moves, the first 667 of which fill a line.
cp full j
to_and_fro() { for _ in $(seq "$1"); do printf ',p t p,p p t'; done; }
printf 'restart\nf t%s\n%s\n' "$(to_and_fro 333)" "$(to_and_fro 167)" > lines
(ulimit -t 2; "$PROGRAM" --journal j 10 < lines > out)
grep -qF 'Pours: 1001, par 13.' out

# A position is only searched once, so a slow line is one that keeps finding new ones. This is about
# the slowest that a search for such lines turned up.
cp full j
line=$(tr '\n' , <<END
f m,p m j,p j t,p j m,p t j,p m t,p j m,p t j,p m t,f m,p m j,p t m,p j t,p m j,p t m,p m j
p t m,p j t,p m j,f m,p m j,p t m,p m j,p j t,p j t,p t j,p j m,p m t,p j m,p m t,f m,p m j
p t m,p m j,p j t,p m j,f m,p m j,p t m,p m j,f m,p m t,p j m,p m t,p j t,p t j,p j m,p m t
p j m,p m t,f m,p m j,p t m,p m j,p j t,p j t,p t j,p j m,p m t,p j m,p m t,f m,p m j,p t m
p m j,p j t,p m j,f m,p m j,p t m,p m j,f m,p m t,p j m,p m t,p j m,p m j,p t m,p m j,p j t
p m j,f m,p m j,p t m,p m j,p j t,e j,p m j,p t m,p m j,p t m,p m j,p j m,s j,p m j,p t m
p m j,p t m,s t,p m t,p j m,p j t,p m j,p j t,f j,p j m,p t j,p j m,p m t,p j m,p j t,p m j
p j t,p t j,p j m,p t j,s t,p j t,p m j,p j t,p t j,p j m
END
)
(ulimit -t 2; printf 'restart\n%s\n' "$line" | "$PROGRAM" --journal j 12 > out)
grep -qF 'Pours: 122, par 18.' out

# A second run is refused while the first plays. Once that's killed, its last reply still stands.
mkfifo commands replies
"$PROGRAM" --journal killed 2 < commands > replies &
exec 3> commands 4< replies
echo 'fill jug' >&3
timeout 30 grep -q 'You draw 4 cups' <&4
status=0
"$PROGRAM" --journal ./killed < /dev/null > out 2> errors || status=$?
kill -KILL $!
wait $! 2> /dev/null || true
test "$status" -eq 2
test ! -s out
grep -qF 'killed is in use' errors
"$PROGRAM" --journal killed < /dev/null > out
grep -qF 'Pours: 1, par 6.' out

# Runs those commands once a game on j has begun. The game's next move then has to stop it.
stops_after() {
  exec 3>&- 4<&-
  timeout 30 "$PROGRAM" --journal j 2 < commands > replies 2> errors &
  exec 3> commands 4< replies
  timeout 30 grep -q 'Dunstan wants' <&4
  eval "$1"
  echo 'f t' >&3
  status=0
  wait $! || status=$?
  test "$status" -eq 2
  grep -qF 'the journal j has changed' errors
}

rm j
stops_after 'cp full j'
cmp full j

rm j
stops_after 'rm j.lock; echo "f t, s t, f t, s t, f t, f t, s t" | "$PROGRAM" --journal j 1 > out'
grep -q '^best 1: ' j

rm j
stops_after 'rm j; mkfifo j'
test -p j

rm j
stops_after 'rm j; mkdir j'
rmdir j

# With a link, neither its file nor one that takes its place may change.
for replaced in real j; do
  rm -f real
  ln -s real j
  stops_after "rm j; cp full $replaced"
  cmp full $replaced
done

# A pipe is refused, and not waited on.
status=0
timeout 30 "$PROGRAM" --journal commands < /dev/null > out 2> errors || status=$?
test "$status" -eq 2
grep -qF "can't open the journal commands" errors
