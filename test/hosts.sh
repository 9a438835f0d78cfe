#!/bin/sh
# Builds the library for C, and runs its callers. It starts in the package's folder.
set -eu

stet build --lib c wsassembler.stet -o dist/c

link() {
  cc -O2 -Wall -Wextra -Werror -Idist/c "$@" dist/c/wsassembler_rt.c dist/c/libwsassembler.a -pthread
}

link examples/chat.c -o dist/chat
PYTHONPATH=examples python3 -B test/test_chat.py

link test/api.c -o dist/api
dist/api

link test/load.c -o dist/load
dist/load
