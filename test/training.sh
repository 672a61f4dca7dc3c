#!/bin/sh
# Trains a successor from a teacher that has 25,000 lessons. That takes seconds.
set -e

{
  seq 100 | sed 's/.*/Can I leave a box& for Clerk&? => I will take the box& to Clerk&./'
  printf '/demos 25000\n/train 2\nCan I leave a hat for Sam?\n'
} | timeout 60 "$PROGRAM" > out
[ "$(tail -n 1 out)" = 'Robot 3: I will take the hat to Sam.' ]
