#!/usr/bin/env bash
# Runs the demo's back office, and stops it with real signals.
. test/support/office.sh

# Starts it with the settings, sends the signal once the condition holds, and waits for it to end.
stop() {
  timeout --foreground -s KILL 60 env "${@:3}" ../office $ask >> "$log" 2>&1 &
  ask=
  for _ in $(seq 600); do eval "$2" && break; sleep 0.1; done
  kill -"$1" $!
  wait $! || fail "after SIG$1 it ended with $?"
}

each_is_paid_once() {
  for id in A-1 A-2; do
    logged 1 "checking.*$id"
    logged 1 "Statement for appeal $id"
    logged 1 "pay 253 cents for appeal $id"
  done
}

# It prints what README.md shows, apart from the second appeal.
begin
run
sed -e '/checking/d' -e '/^Statement.*A-2/,/^Refund/d' -e '/A-2/d' "$log" \
  | diff <(shown text) - || fail "README.md shows something else"

# It clears them after 90 days, and then refuses them when they're filed again.
run DAYS_LATER=89
logged 0 cleared
for _ in 1 2; do run DAYS_LATER=90; done
logged 1 "cleared 2 old appeals"
each_is_paid_once

# The first outlasts the 5 s that a cleanup has. The second never waits, so it can't see a signal.
for check in "TERM WAITS=7" "INT COMPUTES=3"; do
  begin
  stop "${check% *}" 'grep -q checking "$log"' "${check#* }"
  logged 0 "checking.*A-2"
  run
  each_is_paid_once
done

begin
stop TERM '[ -f desk.bytes ]' WINDOW=86400
logged 0 checking

begin
run PANICS=1
run PANICS=1
logged 1 "the image is damaged"
logged 0 "pay .* A-1"
logged 1 "pay 253 cents for appeal A-2"
