#!/bin/sh
# Its time limits are for an optimized build, which a .stet script in this folder wouldn't get.
set -eu

stet build timed/crowds.stet -o tmp/crowds
tmp/crowds
