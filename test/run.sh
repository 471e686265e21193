#!/bin/sh
# Plays the built program, $PROGRAM, through real pipes. It runs in an empty folder.
set -eu

# The sink is shown before the first line is read, and each scene before the next.
mkfifo keys
timeout 30 "$PROGRAM" 7 < keys > out &
exec 3> keys
wait_for_menus() {
  tries=0
  until [ "$(grep -c 'In the sink:' out)" = "$1" ]; do
    tries=$((tries + 1))
    [ "$tries" -lt 200 ] || { echo "menu $1 never came: $(cat out)"; exit 1; }
    sleep 0.1
  done
}
wait_for_menus 1
echo 'cracked glass' >&3
wait_for_menus 2
exec 3>&-
wait $!

# Neither a 20 MB line nor bytes that aren't text change the story.
{ head -c 20000000 /dev/zero | tr '\0' x; printf '\n\377\376\ncracked glass\r\n'; } | "$PROGRAM" 7 > noisy
grep '^[^ ]' out > expected
grep '^[^ ]' noisy | diff expected -

# Nor do 20 MB of words after a command, or of question marks.
{
  for command in who later earlier; do
    printf '%s ' "$command"; yes Gus | head -c 20000000 | tr '\n' ' '; echo
  done
  printf 'cracked glass\nrack'; head -c 20000000 /dev/zero | tr '\0' '?'; echo
} | "$PROGRAM" 7 > asked
grep '^[^ ]' asked | diff expected -
[ "$(grep -c 'anybody of that name' asked)" = 3 ]
grep -q '9:00 cracked glass, unexplained' asked

# Ten million question marks, each on its own, don't hide a dish.
{ printf 'look at the ladle'; yes '?' | head -c 20000000 | tr '\n' '!'; echo; } | "$PROGRAM" 7 > marked
grep -q 'The ladle remembers' marked

# Looking washes nothing, even with 20 MB of words that all fit.
{
  printf 'look at '; yes spoon | head -c 19999998 | tr '\n' ' '; echo
  printf 'look '; head -c 20000000 /dev/zero | tr '\0' 9; echo
  echo 'cracked glass'
} | "$PROGRAM" 7 > looked
grep '^[^ ]' looked | diff expected -
[ "$(grep -c 'spoons* remembers three guests' looked)" = 3 ]
[ "$(grep -c 'nothing like that' looked)" = 1 ]

# A number means its dish at the end of 20 MB of words that fit, and 20 MB of numbers mean nothing.
{
  yes '(3)' | head -c 20000000 | tr '\n' ' '; echo
  yes crack | head -c 19999998 | tr '\n' ' '; echo '(9)'
} | "$PROGRAM" 7 > numbered
grep '^[^ ]' numbered | diff expected -
