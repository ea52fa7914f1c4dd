#!/bin/sh
# Releases the library for C, and tests its callers. It runs in the project's folder.
set -eu

build=$(mktemp -d)
trap 'rm -rf "$build"' EXIT

# Only a release's header says what was proved. A controller's programmer relies on that, so no
# claim there should come with a caveat, such as that it says nothing.
stet release --lib c stakeout.stet -o "$build"
grep -q 'Claims proved' "$build/stakeout.h"
if grep -A 5 -e 'Limits of those proofs' -e 'not proved:' "$build/stakeout.h"; then exit 1; fi

compile() {
  cc -O2 -Wall -Wextra -Werror -iquote "$build" "$@" "$build/libstakeout.a" -pthread -lm
}

# Takes the word after a fence in README.md, and which of the blocks with that word to print.
readme_block() {
  awk -v fence='```'"$1" -v n="$2" \
    '/^```$/ && inside { exit } inside; $0 == fence && ++seen == n { inside = 1 }' README.md
}

# Controllers are written like README.md's first example, so it has to go on working as it is.
readme_block c 1 >"$build/example.c"
compile "$build/example.c" -o "$build/example"
[ "$("$build/example")" = "5000 mm, turn -126.9" ]

readme_block c 3 >"$build/measure.c"
compile "$build/measure.c" -o "$build/measure"
[ "$("$build/measure")" = "PASS, miss 5 mm" ]

readme_block c 4 >"$build/tolerance.c"
compile "$build/tolerance.c" -o "$build/tolerance"
[ "$("$build/tolerance")" = "arrived" ]

compile hosts/c/replay.c -o "$build/replay"
sh hosts/c/replay_test.sh "$build/replay"
readme_block records 1 >"$build/records"
readme_block walk 1 | "$build/replay" >"$build/shown"
grep ^stake: "$build/shown" | diff "$build/records" -

compile hosts/c/long_walk_test.c -o "$build/long_walk_test" \
  -Wl,--wrap=malloc,--wrap=calloc,--wrap=realloc,--wrap=free
"$build/long_walk_test"
