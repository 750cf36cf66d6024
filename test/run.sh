#!/bin/sh
# Runs the built game, $PROGRAM, in an empty folder.
set -e

"$PROGRAM" --help | grep -q usage
"$PROGRAM" --call 7 < /dev/null | grep -q 'assembly instructions'
