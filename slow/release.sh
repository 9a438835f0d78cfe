#!/bin/sh
# Runs README.md's commands, and checks what it says about the header. Run it from the package's
# folder. It's too slow for test/, since a release proves every claim.
set -eu

sed -n 's/^    \(stet release\|cc \|python3 \)/\1/p' README.md | sh -e

grep -q '^// Claims proved' dist/c/wsassembler.h
unproved=$(awk '/^\/\/ Claims stated.*not proved:/ { on = 1; next } !/^\/\/ - / { on = 0 } on' \
  dist/c/wsassembler.h | cut -d '`' -f 2)
expected="every method { @max_message_size == old @max_message_size \
and @fragment_size == old @fragment_size and @send_limit == old @send_limit }"
if [ "$unproved" != "$expected" ]; then
  printf 'The header lists these as not proved:\n%s\n' "$unproved" >&2
  exit 1
fi
