#!/bin/sh
# Releases the library for C, and tests its callers. It runs in the project's folder.
set -eu

build=$(mktemp -d)
trap 'rm -rf "$build"' EXIT

# Only a release's header says what was proved. A controller's programmer relies on that, so no
# claim there should come with a caveat, such as that it says nothing.
stet release --lib c stakeout.stet -o "$build"
grep -q 'Claims proved' "$build/stakeout.h"
if grep -A 5 -e 'Limits of those proofs' -e 'not proved:' "$build/stakeout.h"; then exit 1; fi

compile() {
  cc -O2 -Wall -Wextra -Werror -iquote "$build" "$@" "$build/libstakeout.a" -pthread -lm
}

# Controllers are written like README.md's first example, so it has to go on working as it is.
awk '/^```$/ && inside { exit } inside; /^```c$/ { inside = 1 }' README.md >"$build/example.c"
compile "$build/example.c" -o "$build/example"
[ "$("$build/example")" = "5000 mm, turn -126.9" ]

compile hosts/c/replay.c -o "$build/replay"
sh hosts/c/replay_test.sh "$build/replay"

compile hosts/c/long_walk_test.c -o "$build/long_walk_test" \
  -Wl,--wrap=malloc,--wrap=calloc,--wrap=realloc,--wrap=free
"$build/long_walk_test"
