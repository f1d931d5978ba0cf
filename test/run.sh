#!/bin/sh
# Tries the built program, $PROGRAM, on real files. It runs in an empty folder.
set -eu

# Runs a command on the store, and compares what it prints.
prints() {
  printf "$1" > expected
  shift
  "$PROGRAM" access "$@" > out
  diff expected out
}

prints 'the store is ready\n' init
prints '1 added, 0 already known\n' add 'McMillan Library' 'side entrance' ramp
prints 'McMillan Library\tside entrance\tramp\n' find -v ramp

# Volunteers who add at the same time don't lose each other's facts.
for number in $(seq 20); do
  "$PROGRAM" access add "School $number" toilet accessible > /dev/null &
done
wait
prints '20\n' count -p toilet
