#!/bin/sh
# Runs the built program, $PROGRAM, with its real Python, files and pipes.
set -e
printf '┏━┓\r\n┗━┛\r\n' > art
printf '\311\315\273\r\n\310\315\274\r\n' > expected
"$PROGRAM" --raw < art > nfo 2> map
cmp nfo expected
test "$(head -n 1 map)" = www

# A link to an input is still that input.
cp art original
printf ' +-|' > set
for input in art set; do
  ln -s $input soft-$input
  ln $input hard-$input
done

for link in soft-art hard-art soft-set hard-set; do
  for option in --out --map; do
    status=0
    "$PROGRAM" art --chars set $option $link 2> error || status=$?
    test "$status" = 2
    grep -q 'would overwrite an input' error
  done
done

cmp art original
test "$(cat set)" = ' +-|'

"$PROGRAM" art --out /dev/null --map /dev/null

# So is a file that a standard stream is redirected to or from.
status=0
"$PROGRAM" --map art < art > nfo 2> error || status=$?
cmp art original
test "$status" = 2

status=0
"$PROGRAM" art --map nfo > nfo 2> error || status=$?
test "$status" = 2

# Output that can't be written is a failure, wherever it was going.
for full in '--out /dev/full' '> /dev/full' '--map /dev/full' '2> /dev/full' '>&-' '2>&-'; do
  status=0
  eval '"$PROGRAM" art > nfo 2> error' "$full" || status=$?
  test "$status" = 1
done
