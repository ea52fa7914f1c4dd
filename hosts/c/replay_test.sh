#!/bin/sh
# Tests the replay program whose path it's given.
set -eu

replay=$1
here=$(dirname "$0")

# Takes a walk, the exit code that it should give, and all that it should print.
check() {
  status=0
  printed=$(printf '%s' "$1" | "$replay" 2>&1) || status=$?
  if [ "$status" != "$2" ] || [ "$printed" != "$3" ]; then
    printf 'This walk:\n%s\nexited with %s, and printed:\n%s\n' "$1" "$status" "$printed"
    exit 1
  fi
}

check "$(cat "$here/walk.txt")" 0 "$(cat "$here/walk.expected")"
check "" 0 ""

zone="zone 0 0 100 100"

# Loading a corner starts the count again, and a refused fix says why.
check "$zone
corner 5 5 30 2
fix 5 5 0 0
corner 5 5 30 2
fix 5 5 0 0
fix 5 5 3601 0
fix 5 5 0 -1" 0 "\
  0.000 m  bearing   0.0  ahead   0.0  north  +0.000  east  +0.000  settling
  0.000 m  bearing   0.0  ahead   0.0  north  +0.000  east  +0.000  settling
refused: the heading is out of range
refused: the precision is negative"

check_corner() { check "$(printf '%s\n' "$1" "$2")" 1 "replay: line 2: $3"; }
check_corner "zone 100 100 0 0" "corner 5 5 30 3" "the zone's limits are invalid"
check_corner "$zone" "corner 5 101 30 3" "the corner is outside the zone"
check_corner "$zone" "corner 5 5 -1 3" "the tolerance is negative"
check_corner "$zone" "corner 5 5 30 1" "arrival needs at least 2 fixes"

check "corner 5 5 30 3" 1 "replay: line 1: a zone has to come before a corner"
check "fix 5 5 0 0" 1 "replay: line 1: a corner has to come before a fix"
check "stake 5 5 0 0" 1 "replay: line 1: expected zone, corner or fix"
for numbers in "0 0 1" "0 0 1 1 1" "0 0 1 1.5" "0 0 1 9223372036854775808"; do
  check "zone $numbers" 1 "replay: line 1: expected a keyword and four whole numbers"
done
