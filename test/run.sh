#!/bin/sh
# Runs the built program, $PROGRAM, on this shell.
set -eu

"$PROGRAM" $$ | grep -qF "(main): 1"
