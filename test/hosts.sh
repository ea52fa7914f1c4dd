#!/bin/sh
# Builds the library for C, and tests its callers. It runs in the project's folder.
set -eu

build=$(mktemp -d)
trap 'rm -rf "$build"' EXIT

stet build --lib c stakeout.stet -o "$build"
compile() {
  cc -O2 -Wall -Wextra -Werror -iquote "$build" "$@" "$build/libstakeout.a" -pthread -lm
}

compile hosts/c/replay.c -o "$build/replay"
sh hosts/c/replay_test.sh "$build/replay"

compile hosts/c/long_walk_test.c -o "$build/long_walk_test" \
  -Wl,--wrap=malloc,--wrap=calloc,--wrap=realloc,--wrap=free
"$build/long_walk_test"
