#!/usr/bin/env bash
# Checks that README.md's back office prints each statement, whatever crashes.
. test/support/office.sh

events() { grep -o "^Statement.*\|pay 253.*\|^cleared.*" "$log" | paste -sd ,; }
happened() { [ "$(events)" = "$1" ] || fail "expected: $1"; }

# It crashes between saving two decisions and printing them, and is started again 91 days later.
begin
start CRASHES_ONCE_DECIDED=1 && fail "it didn't crash"
happened ""
for _ in 1 2; do run DAYS_LATER=91; done
logged 2 checking
happened "Statement for appeal A-1,Statement for appeal A-2,\
pay 253 cents for appeal A-1,pay 253 cents for appeal A-2,cleared 2 old appeals"

# The release before this rule saved these two. A-1 has been paid, and A-2 is waiting. Their windows
# ended in January 2027, so the day is set back to keep them from being cleared.
begin
ask=
cp "$project/golden/paid_and_waiting.bytes" desk.bytes
for _ in 1 2; do run DAYS_LATER=-36500; done
happened "Statement for appeal A-2,pay 253 cents for appeal A-2"
