#!/bin/sh
# Tests the older C module by itself, with checks for bad memory accesses and undefined behavior.
set -eu
legacy=$(dirname "$0")/../legacy
${CC:-cc} -std=c99 -Wall -Wextra -Werror -g -fsanitize=address,undefined -fno-sanitize-recover=all \
  "$legacy/tlog.c" "$legacy/tlog_test.c" -o tlog_test

# The module allocates nothing, and the leak checker can't run in every sandbox.
ASAN_OPTIONS=detect_leaks=0 ./tlog_test
