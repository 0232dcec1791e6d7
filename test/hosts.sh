#!/bin/sh
# Builds the library and its C caller, and tests them. It runs in the package's folder.
set -eu

stet build --lib c thinner.stet -o dist/c
cc -O2 -c dist/c/thinner_rt.c -o dist/thinner_rt.o
build() {
  cc -O2 -Wall -Wextra -Werror -iquote dist/c "$@" dist/thinner_rt.o dist/c/libthinner.a -pthread
}

build hosts/c/*.c -o dist/circle
python3 test/pages.py dist/circle

# Prints the lines of the README from one pattern to the next, and fails if there are none.
from_readme() {
  sed -n "/$1/,/$2/p" README.md | grep -v '^```' || { echo "README.md has no $1" >&2; exit 1; }
}

# Callers start from the README's example, so it has to work as it's printed there. This builds it with
# some more lines just before its call, and compares its exit code and what it prints.
check_example() {
  name=$1 more_lines=$2 expected_status=$3 expected=$4
  printf '%s\n' "$more_lines" > "dist/$name.inc"
  from_readme '^```c$' '^```$' | sed "/The first argument is any pointer/r dist/$name.inc" > "dist/$name.c"
  build -Wno-unused-parameter -Wno-missing-field-initializers "dist/$name.c" -o "dist/$name"
  status=0
  printed=$("dist/$name") || status=$?
  if [ "$status" != "$expected_status" ] || [ "$printed" != "$expected" ]; then
    echo "The README's $name exited with $status, and printed: $printed" >&2
    exit 1
  fi
}

reached="Target reached: difficulty 10 is within the 10 to 15 that was asked for."
missed=$(sed -n 's/^    \(Target missed.*Too few.*\)/\1/p' README.md)
lesson=$(from_readme '^    thinner_Quota quotas' '^    };$')
blanks=$(from_readme '^    int64_t blanks' '^    request.blanks')
check_example example "" 0 "$reached"
check_example lesson "$lesson" 1 "$missed"
check_example blanks "$blanks" 0 "$reached"

# The sanitizers also fail the test if the library leaks.
build -fsanitize=address,undefined -fno-sanitize-recover=all test/interface.c -o dist/interface
dist/interface
