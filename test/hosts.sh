#!/bin/sh
# Builds the library for C, and runs its C callers. It runs in the package's folder.
set -eu

stet build --lib c dispatcher.stet -o dist/c

compile() {
  cc -O2 -Wall -Wextra -Werror -iquote dist/c "hosts/c/$1.c" dist/c/libdispatcher.a -pthread -lm -o "dist/$1"
}

compile api_test
dist/api_test

# The simulator fails if a rule is broken or anyone is stranded. Its arguments are floors, cars,
# people and a seed.
compile stadium
dist/stadium
for stadium in "2 1 1" "2 3 200" "6 1 300" "6 2 1000" "12 16 5000" "30 4 400"; do
  for seed in 1 2 3; do dist/stadium $stadium $seed >/dev/null; done
done
dist/stadium 12 40 100000 >/dev/null
