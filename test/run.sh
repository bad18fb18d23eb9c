#!/bin/sh
# Runs the built program, $PROGRAM, with its real Python, files and pipes.
set -e
printf '┏━┓\r\n┗━┛\r\n' > art
printf '\311\315\273\r\n\310\315\274\r\n' > expected
"$PROGRAM" --raw < art > nfo 2> map
cmp nfo expected
test "$(head -n 1 map)" = www

# A link to the art is still the art.
cp art original
ln -s art link
status=0
"$PROGRAM" art --out link 2> error || status=$?
test "$status" = 2
grep -q 'would overwrite an input' error
cmp art original

"$PROGRAM" art --out /dev/null --map /dev/null
