#!/bin/sh
# Laps a ring that takes many reads to scan, with the most pins that it can have. Each event costs a
# sync, so the default size is modest. Set EVENTS to try a larger one.
set -eu
events=${EVENTS:-2000}

changes() { seq "$1" "$2" | sed 's/.*/signal S& red/'; }

"$PROGRAM" create ring --events "$events"
changes 1 "$events" | "$PROGRAM" feed ring > out
for n in $(seq 100); do "$PROGRAM" pin ring "inquiry-$n" "$((n * 10))" "$((n * 10))"; done
"$PROGRAM" status ring | sed 's/inquiry-/ref-/' > expected
for n in $(seq 100); do "$PROGRAM" rename ring "inquiry-$n" "ref-$n"; done
"$PROGRAM" status ring | cmp expected -
changes "$((events + 1))" "$((events * 2))" | "$PROGRAM" feed ring >> out
seq "$((events * 2))" | cmp - out

{ seq 10 10 1000; seq "$((events + 101))" "$((events * 2))"; } | sed 's/.*/& S&/' > expected
"$PROGRAM" read ring > out
cut -d ' ' -f 1,4 out | cmp expected -
