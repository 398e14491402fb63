#!/usr/bin/env bash
# Checks that the demo's back office prints each statement, whatever crashes.
. test/support/office.sh

events() { grep -o "^Statement.*\|pay 253.*\|^cleared.*" "$log" | paste -sd ,; }
happened() { [ "$(events)" = "$1" ] || fail "expected: $1"; }

# It crashes between saving two decisions and printing them, and is started again 91 days later.
begin
start CRASHES_ONCE_DECIDED=1 && fail "it didn't crash"
happened ""
for _ in 1 2; do run DAYS_LATER=91; done
logged 2 checking
happened "Statement for appeal A-1,Statement for appeal A-2,\
pay 253 cents for appeal A-1,pay 253 cents for appeal A-2,cleared 2 old appeals"

# The release before this rule saved these two. A-1 has been paid, and A-2 is waiting. Their windows
# ended in 2020, so the day is set back to keep them from being cleared.
begin
ask=
cp "$project/golden/4_clearing/paid_and_waiting.bytes" desk.bytes
for _ in 1 2; do run DAYS_LATER=-36500; done
happened "Statement for appeal A-2,pay 253 cents for appeal A-2"

# It crashes at each step in turn, and again at each step of the restart. It clears all that it can,
# as soon as it can, and A-1 is closed while A-2 is paid.
export DAYS_LATER=91 PANICS=1
is_told_in_time() {
  for id in A-1 A-2; do
    grep -o "checking $id\|^Statement.*$id\|^cleared" "$log" | cut -c 1-2 | paste -sd "" \
      | grep -qE "^(ch)+St(St|cl)*cl$" || fail "$id wasn't told between its decision and clearing"
  done

  : > "$log"
  run
  happened ""
}

for first in $(seq 100); do
  begin
  start CRASHES_AT=$first && break
  for second in $(seq 100); do
    begin
    start CRASHES_AT=$first || true
    start CRASHES_AT=$second && break
    run
    is_told_in_time
  done

  is_told_in_time
done

[ $first -gt 10 ] && [ $first -lt 100 ] || fail "it had $first steps, so the crashes are broken"

# A statement that couldn't be written doesn't count as printed.
begin
ask=
../office --new > /dev/full 2> /dev/null && fail "it lost its output without an error"
run
logged 2 "^Statement"

# A shutdown that comes while the reader is slow neither loses a statement nor repeats one.
begin
ask=
mkfifo ../output
APPEALS=2000 timeout --foreground -s KILL 60 ../office --new > ../output 2> /dev/null &
{ read -r line; kill -TERM $!; sleep 6; echo "$line"; cat; } < ../output >> "$log"
wait $! || fail "after SIGTERM it ended with $?"
run APPEALS=2000
logged 2000 "^Statement"
[ "$(grep "^Statement" "$log" | sort -u | wc -l)" = 2000 ] || fail "a statement was lost"
