#!/bin/sh
# Runs the built program, $PROGRAM, on this shell.
set -eu

"$PROGRAM" $$ -n 20 -i 20ms > out
grep -q "(main) .* healthy$" out
