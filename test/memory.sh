#!/usr/bin/env bash
# Runs the demo's back office under real limits on its memory.
. test/support/office.sh

# How many different appeals have a line like this.
appeals_with() { grep "$1" "$log" | sort -u | wc -l; }

# Starts it, and expects it either to pay that many appeals or to end with an error about memory.
pays_or_says_why() {
  if start APPEALS="$1" "${@:2}"; then
    [ "$(appeals_with "pay 253 cents")" = "$1" ] || fail "it ended as if all were well: $*"
  else
    tail -n 20 "$log" | grep -qiE "(short|out) of memory" || fail "it didn't say why it ended: $*"
  fi
}

# A backlog that nearly fills the memory is all paid in the end.
begin
pays_or_says_why 50000 STET_MEMORY=60M LOADS=300
run APPEALS=50000 STET_MEMORY=300M LOADS=300
logged 0 "Refund: 0"
logged 50000 "^pay.example"
[ "$(appeals_with "pay 253 cents")" = 50000 ] || fail "an appeal wasn't paid"
[ "$(appeals_with "^Statement")" = 50000 ] || fail "a statement wasn't printed"

# However full the desk is, and however a decision takes a fifth of the memory, no appeal is closed,
# and no decision starts after one that was stopped. The sizes run from ample room to none at all.
for way in pieces block growing child_tasks threads frozen; do
  stopped=0
  for count in 1000 3000 5000 7000 10000; do
    begin
    pays_or_says_why "$count" STET_MEMORY=16M LOADS=3200 IF_ID_ENDS=000 WAY=$way
    if grep -q "task stopped" "$log"; then stopped=$((stopped + 1)); fi
    sed -n '/task stopped/,$p' "$log" | grep -q checking && fail "it went on deciding: $way $count"

    run APPEALS="$count"
    [ "$(appeals_with "pay 253 cents")" = "$count" ] || fail "an appeal was closed: $way $count"
  done

  [ $stopped -gt 0 ] || fail "no decision was crowded out, so this tested nothing: $way"
done

# A decision that takes memory without end closes its own appeal, and no other.
for way in pieces block growing child_tasks threads; do
  begin
  for _ in 1 2; do run APPEALS=3 STET_MEMORY=60M RUNS_AWAY=1 WAY=$way; done
  logged 3 checking
  logged 1 "bridge: not checked"
  logged 2 "^pay.example"
  for id in A-2 A-3; do logged 1 "pay 253 cents for appeal $id"; done
done

# README.md gives this limit: what a decision puts in `Frozen` values counts as the program's.
begin
pays_or_says_why 3 STET_MEMORY=60M RUNS_AWAY=1 WAY=frozen
run APPEALS=3
logged 3 "pay 253 cents"
