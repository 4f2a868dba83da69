#!/bin/sh
# Builds the library for C, and runs its callers and their tests.
set -eu

stet build --lib c taphold.stet -o dist/c

compile() {
  cc -O1 -g -Wall -Wextra -Werror -fsanitize=address,undefined -fno-sanitize-recover=all \
    -iquote dist/c "hosts/c/$1.c" dist/c/taphold_rt.c dist/c/libtaphold.a -pthread -o "dist/$1"
}

compile library_test
dist/library_test

compile demo
dist/demo > dist/demo.txt
diff hosts/c/demo.txt dist/demo.txt

compile daemon
compile daemon_test
dist/daemon_test dist/daemon

compile stall_test
dist/stall_test dist/daemon
