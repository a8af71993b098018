#!/bin/sh
# Runs 10,000 small figures and one of a million characters through $PROGRAM --beside, in one run.
set -eu

mkdir many
seq -f 'step %g --> next' 10000 | split -l 1 -a 4 - many/
yes -- - | head -n 1000000 | tr -d '\n' > many/long
printf '%s.svg\n' many/* > expected

timeout 120 "$PROGRAM" --beside many/* > listed
cmp expected listed
for figure in many/aaaa many/aoup many/long; do
  "$PROGRAM" "$figure" | cmp - "$figure.svg"
done
