#!/bin/sh
# Measures the example's roof with the built program, $PROGRAM.
set -eu

"$PROGRAM" measure "$(dirname "$0")/../example/job.json" > out
grep -q '^Total  *24  *72$' out
