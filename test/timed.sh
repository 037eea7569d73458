#!/bin/sh
# Runs each program in timed/. Their time limits are for an optimized build, which a .stet script in
# this folder wouldn't get.
set -eu

for program in timed/*.stet; do
  built="tmp/$(basename "$program" .stet)"
  stet build "$program" -o "$built"
  "$built"
done
