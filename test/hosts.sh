#!/bin/sh
# Builds the library and its C caller, and tests them. It runs in the package's folder.
set -eu

stet build --lib c thinner.stet -o dist/c
cc -O2 -c dist/c/thinner_rt.c -o dist/thinner_rt.o
build() {
  cc -O2 -Wall -Wextra -Werror -iquote dist/c "$@" dist/thinner_rt.o dist/c/libthinner.a -pthread
}

build hosts/c/*.c -o dist/circle
python3 test/pages.py dist/circle

# Callers start from the example in the README, so it has to work as it's printed there.
sed -n '/^```c$/,/^```$/p' README.md | sed '/^```/d' > dist/example.c
build -Wno-unused-parameter -Wno-missing-field-initializers dist/example.c -o dist/example
statement=$(dist/example)
test "$statement" = "Target reached: difficulty 10 is within the 10 to 15 that was asked for."

# So does its lesson, which goes in just before the call, and misses.
sed -n '/^    thinner_Quota quotas/,/^    };$/p' README.md > dist/lesson.inc
sed '/The first argument is any pointer/r dist/lesson.inc' dist/example.c > dist/lesson.c
build -Wno-unused-parameter -Wno-missing-field-initializers dist/lesson.c -o dist/lesson
status=0
statement=$(dist/lesson) || status=$?
test "$status" = 1
test "    $statement" = "$(grep '^    Target missed.*Too few' README.md)"

# And its blanks, which go in at the same place.
sed -n '/^    int64_t blanks/,/^    request.blanks/p' README.md > dist/blanks.inc
test -s dist/blanks.inc
sed '/The first argument is any pointer/r dist/blanks.inc' dist/example.c > dist/blanks.c
build -Wno-unused-parameter -Wno-missing-field-initializers dist/blanks.c -o dist/blanks
statement=$(dist/blanks)
test "$statement" = "Target reached: difficulty 10 is within the 10 to 15 that was asked for."

# The sanitizers also fail the test if the library leaks.
build -fsanitize=address,undefined -fno-sanitize-recover=all test/interface.c -o dist/interface
dist/interface
