#!/bin/sh
# Tests the built program, $PROGRAM, with a real folder and a real signal. It runs in an empty folder.
set -eu

# Waits up to ten seconds for a line of output.
wait_for() {
  for _ in $(seq 100); do
    if grep -qF -- "$1" out; then return; fi
    sleep 0.1
  done
  echo "expected $1 in: $(cat out)"
  exit 1
}

mkdir -p top/a
: > out
"$PROGRAM" top > out &
pid=$!
trap 'kill $pid 2> /dev/null || true' EXIT
wait_for '{"event":"ready","folders":2,"entries":1}'

echo hello > top/a/new
wait_for '{"event":"created","path":"a/new","kind":"file"}'

kill -TERM $pid
status=0
wait $pid || status=$?
trap - EXIT
test $status = 143

# Output that can't be written is a failure, and not a quiet loss.
status=0
timeout 10 "$PROGRAM" top > /dev/full 2> errors || status=$?
test $status = 3
