#!/bin/sh
# Tries the built program, $PROGRAM, in an empty folder.
set -eu

# Reading the book saves nothing.
"$PROGRAM" --book > out
grep -qF 'One head does not hold a council.' out
test ! -e wisdom-pot

# A lesson from one visit is used in the next, in the default folder and in one that's named.
for folder in "" family/book; do
  printf '%s\n' 'My goat is lost' no no no no 'The one who asks does not lose the way.' \
    'Someone has seen it.' 'Is something lost?' yes no yes | "$PROGRAM" $folder > out
  grep -qF 'the book now has 11 sayings' out
  printf '%s\n' 'My hat is gone' no no no yes | "$PROGRAM" $folder > out
  grep -qF 'The one who asks does not lose the way.' out
done
test -f wisdom-pot/book.json
test -f family/book/book.json

"$PROGRAM" --help > out
grep -q usage out
