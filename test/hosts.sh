#!/bin/sh
# Builds the library for C, and runs its C callers. It runs in the package's folder.
set -eu

stet build --lib c dispatcher.stet -o dist/c

compile() {
  cc -O2 -Wall -Wextra -Werror -iquote dist/c "hosts/c/$1.c" dist/c/libdispatcher.a -pthread -lm -o "dist/$1"
}

compile api_test
dist/api_test

# README.md's example runs as shown.
awk '/^```$/ { inside = 0 } inside; /^```c$/ { inside = 1 }' README.md >dist/example.c
cc -Wall -Wextra -Werror -iquote dist/c dist/example.c dist/c/libdispatcher.a -pthread -lm -o dist/example
[ "$(dist/example)" = "car 0 moves" ]

# The simulator fails if a rule is broken or anyone is stranded. Its arguments are floors, cars,
# people and a seed.
compile stadium
dist/stadium
for stadium in "2 1 1" "2 3 200" "6 1 300" "6 2 1000" "12 16 5000" "30 4 400"; do
  for seed in 1 2 3; do dist/stadium $stadium $seed >/dev/null; done
done
dist/stadium 12 40 100000 >/dev/null

# Any further arguments are the floors that each car skips.
for seed in 1 2 3; do
  dist/stadium 6 5 1500 $seed 4,5 4,5 1-3 1-3 >dist/waits
  [ "$(grep -c 'everyone  *1500 ' dist/waits)" = 2 ]
  dist/stadium 12 3 500 $seed 0,2,4-6 1,3,11 none >/dev/null
done

# With no car for all floors, some people can't be carried. Everyone is still counted.
dist/stadium 6 2 1000 1 4,5 1-3 >dist/waits
awk '/no car/ { apart += $3 } /everyone/ { carried += $2 } END { exit !(apart > 0 && apart + carried == 2000) }' dist/waits
dist/stadium 4 1 1 1 0,1 | grep -q 'no car'

for skips in 6 -1 3-1 1, 1- 1x "" 1-5 "1 2"; do
  status=0
  dist/stadium 6 1 10 1 "$skips" 2>/dev/null || status=$?
  [ $status = 2 ]
done
