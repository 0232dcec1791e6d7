#!/bin/sh
# Builds the library and its C caller, and tests them. It runs in the package's folder.
set -eu

stet build --lib c thinner.stet -o dist/c
cc -O2 -c dist/c/thinner_rt.c -o dist/thinner_rt.o
build() {
  cc -O2 -Wall -Wextra -Werror -iquote dist/c "$@" dist/thinner_rt.o dist/c/libthinner.a -pthread
}

build hosts/c/*.c -o dist/circle
python3 test/pages.py dist/circle

# The sanitizers also fail the test if the library leaks.
build -fsanitize=address,undefined -fno-sanitize-recover=all test/interface.c -o dist/interface
dist/interface
