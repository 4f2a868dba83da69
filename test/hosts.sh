#!/bin/sh
# Builds the library for C, and runs its callers and their tests.
set -eu

stet build --lib c taphold.stet -o dist/c

# Compiles a C file to a program of the same name in dist/.
compile() {
  cc -O1 -g -Wall -Wextra -Werror -fsanitize=address,undefined -fno-sanitize-recover=all \
    -iquote dist/c -iquote hosts/c "$1" dist/c/taphold_rt.c dist/c/libtaphold.a -pthread \
    -o "dist/$(basename "$1" .c)"
}

compile test/c/library_test.c
dist/library_test

compile hosts/c/demo.c
dist/demo > dist/demo.txt
diff test/c/demo.txt dist/demo.txt

compile hosts/c/daemon.c
compile test/c/daemon_test.c
dist/daemon_test dist/daemon

compile test/c/stall_test.c
dist/stall_test dist/daemon
