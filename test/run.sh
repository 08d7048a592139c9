#!/bin/sh
# Drives the built program, $PROGRAM, through a real pipe, with the real clock and a real signal.
set -eu

# Waits up to 20 seconds for an event to be printed.
await() {
  for _ in $(seq 200); do
    if grep -q "Z $1\$" out; then return; fi
    sleep 0.1
  done
  echo "expected '$1', but got:"
  cat out
  exit 1
}

printf 'ann th my\nbo th my\n' > roster
mkfifo in
: > out
"$PROGRAM" --roster roster --log-folder log --ring-time 2s < in > out &
worker=$!
exec 3> in

printf 'in ann\nin bo\nrequest A my urgent\naccept ann A\nrequest B my routine\n' >&3
await 'connected A my urgent direct ann'
await 'released bo B unanswered'

kill -TERM "$worker"
code=0
wait "$worker" || code=$?
[ "$code" = 143 ]
await 'unmet B my routine shutdown'
cmp out log/calls.log
