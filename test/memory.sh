#!/usr/bin/env bash
# Runs README.md's back office under real limits on its memory.
. test/support/office.sh

# How many different appeals have a line like this.
appeals_with() { grep "$1" "$log" | sort -u | wc -l; }

# Starts it, and expects it either to pay that many appeals or to end with an error about memory.
pays_or_says_why() {
  if start APPEALS="$1" "${@:2}"; then
    [ "$(appeals_with "pay 253 cents")" = "$1" ] || fail "it ended as if all were well: $*"
  else
    tail -n 20 "$log" | grep -qiE "(short|out) of memory" || fail "it didn't say why it ended: $*"
  fi
}

# A backlog that nearly fills the memory is all paid in the end.
begin
pays_or_says_why 50000 STET_MEMORY=60M LOADS=300
run APPEALS=50000 STET_MEMORY=300M LOADS=300
logged 0 "Refund: 0"
logged 50000 "^pay.example"
[ "$(appeals_with "pay 253 cents")" = 50000 ] || fail "an appeal wasn't paid"
[ "$(appeals_with "^Statement")" = 50000 ] || fail "a statement wasn't printed"

# A decision that takes memory without end closes its own appeal, and no other.
begin
for _ in 1 2; do run APPEALS=3 STET_MEMORY=60M RUNS_AWAY=1; done
logged 3 checking
logged 1 "bridge: not checked"
logged 2 "^pay.example"
for id in A-2 A-3; do logged 1 "pay 253 cents for appeal $id"; done
