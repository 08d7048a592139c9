#!/bin/sh
# A day far busier than a hospital's, with no pauses: 300 interpreters, 1,000 tickets that wait
# throughout, 50 relays that ring throughout, and 300 calls. Every ticket has to get an outcome.
set -eu

for n in $(seq 50); do
  printf '%s\n' "en$n th en" "ja$n th en ja" "zh$n th en zh" "my$n th my" "km$n th km" "ksw$n ksw en"
done > roster

{
  grep -v '^km' roster | sed 's/ .*//; s/^/in /'
  for n in $(seq 1000); do echo "request waiting$n km urgent"; done
  for n in $(seq 50); do echo "request relay$n ksw urgent"; done
  for n in $(seq 50); do [ "$n" = 1 ] || echo "out my$n"; done
  for n in $(seq 300); do printf '%s\n' "request call$n my routine" "accept my1 call$n" "end call$n"; done
} > in

"$PROGRAM" --roster roster --log-folder log --ring-time 1h --max-wait 1h < in > out
cmp out log/calls.log
[ "$(grep -c 'Z connected call.* direct my1$' out)" = 300 ]
[ "$(grep -c 'Z ring .* relay' out)" = 100 ]
[ "$(grep -c 'Z unmet .* shutdown$' out)" = 1050 ]
