#!/bin/sh
# Releases the library for C, and tests its callers. It runs in the project's folder.
set -eu

build=$(mktemp -d)
trap 'rm -rf "$build"' EXIT

fail() {
  echo "$1" >&2
  exit 1
}

compile() {
  cc -O2 -Wall -Wextra -Werror -iquote "$build" "$@" "$build/libstakeout.a" -pthread -lm
}

# Prints the block of README.md that has this name after its fence and its language.
readme_block() {
  awk -v name="$1" '/^```$/ && inside { exit } inside; /^```/ && $2 == name { inside = 1 }
    END { if (!inside) { print "README.md has no block named " name >"/dev/stderr"; exit 1 } }' \
    README.md
}

# Takes the name of the C file in $build. It has to print just what its comments say that it prints.
check_example() {
  compile "$build/$1.c" -o "$build/$1"
  "$build/$1" >"$build/printed" || fail "README.md's example \"$1\" exited with $?."
  sed -n 's|.*// Prints "\([^"]*\)".*|\1|p' "$build/$1.c" | diff - "$build/printed" ||
    fail "README.md's example \"$1\" doesn't print what it says."
}

# Only a release's header says what was proved. A controller's programmer relies on that, so no
# claim there should come with a caveat, such as that it says nothing.
stet release --lib c stakeout.stet -o "$build"
grep -q 'Claims proved' "$build/stakeout.h" || fail "The header lists no proved claims."
if grep -A 5 -e 'Limits of those proofs' -e 'not proved:' "$build/stakeout.h"; then
  fail "The header has a caveat."
fi

# Controllers are written like README.md's program, so it has to go on working as it is.
readme_block program >"$build/program.c"
check_example program

# Every other C example goes just before that program's last brace.
if grep -n '^```c *$' README.md; then fail "That example in README.md needs a name."; fi
for name in $(awk '$1 == "```c" && $2 != "program" { print $2 }' README.md); do
  { sed '$d' "$build/program.c"; readme_block "$name"; echo "}"; } >"$build/$name.c"
  check_example "$name"
done

compile hosts/c/replay.c -o "$build/replay"
sh hosts/c/replay_test.sh "$build/replay"

readme_block sample-output >"$build/sample"
"$build/replay" <hosts/c/walk.txt >"$build/shown"
diff "$build/sample" "$build/shown" || fail "README.md shows other guidance for the sample walk."

readme_block measuring-walk >"$build/walk"
readme_block measuring-records >"$build/records"
"$build/replay" <"$build/walk" >"$build/shown"
grep ^stake: "$build/shown" | diff "$build/records" - || fail "README.md shows other records."

compile hosts/c/long_walk_test.c -o "$build/long_walk_test" \
  -Wl,--wrap=malloc,--wrap=calloc,--wrap=realloc,--wrap=free
"$build/long_walk_test"
