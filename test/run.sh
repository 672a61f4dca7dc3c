#!/bin/sh
# Plays the built program, $PROGRAM, through a pipe.
set -e

printf 'Hello => Good day.\n\377\nhello\n' | "$PROGRAM" > out
grep -qxF "That line isn't UTF-8 text." out
grep -qxF 'Robot 1: Good day.' out

"$PROGRAM" --help | grep -q usage
