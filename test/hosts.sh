#!/bin/sh
# Builds the library for C, and runs its callers. It starts in the package's folder.
set -eu

# This build runs no proofs, so it's kept out of dist/, where README.md puts a release.
mkdir -p tmp/hosts
stet build --lib c wsassembler.stet -o tmp/hosts/c

# README.md's samples of C are tested just as they're printed.
sed -n '/^```c$/,/^```$/{/^```/!p;}' README.md >tmp/hosts/c/readme.h

link() {
  cc -O2 -Wall -Wextra -Werror -Itmp/hosts/c "$@" \
    tmp/hosts/c/wsassembler_rt.c tmp/hosts/c/libwsassembler.a -pthread
}

link examples/chat.c -o tmp/hosts/chat
link examples/room.c -o tmp/hosts/room

# This one spends its time waiting, so the others run meanwhile.
PYTHONPATH=examples python3 -B test/test_endings.py &
endings=$!
trap wait EXIT

PYTHONPATH=examples python3 -B test/test_chat.py
PYTHONPATH=examples python3 -B test/test_room.py

link test/api.c -o tmp/hosts/api
tmp/hosts/api

# Without spans, each small block comes from the test's allocator too.
link -Dwsassembler_WITHOUT_SPANS test/lifetimes.c -o tmp/hosts/lifetimes
tmp/hosts/lifetimes

link test/memory.c tmp/hosts/c/wsassembler_try.c -o tmp/hosts/memory
tmp/hosts/memory

link test/load.c -o tmp/hosts/load
wait $endings
tmp/hosts/load
