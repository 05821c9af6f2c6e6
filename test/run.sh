#!/bin/sh
# Tries the built program, $PROGRAM, in an empty folder.
set -eu

"$PROGRAM" --book | grep -qF 'One head does not hold a council.'
"$PROGRAM" --help | grep -q usage
