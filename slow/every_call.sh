#!/bin/sh
# Deals all 100,000 calls that a new game can start with. Run it as `sh slow/every_call.sh tmp/main`.
set -e

yes "$(printf 'hang up\nnext')" | head -n 199999 | "${1:-$PROGRAM}" --call 0 \
  | grep -q '^0 stars from 100,000 calls'
echo "Every call was dealt."
