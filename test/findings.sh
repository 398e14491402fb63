#!/usr/bin/env bash
# Runs the demo's back office with its table of findings.
. test/support/office.sh
export HAS_TABLE=1

cars_on_bridge() { seq "$1" | sed 's/.*/{"appeal":"A-&","segment":"bridge","class":"car"}/'; }

# Without the file it decides nothing. With it, only the appeal that has a finding is paid.
begin
start && fail "it started without its findings"
logged 1 "^error.*findings.jsonl"
logged 0 checking
cars_on_bridge 1 > findings.jsonl
run
logged 1 "^pay"
logged 1 "pay 253 cents for appeal A-1"
logged 1 "bridge: not checked"

# The last line for a segment counts, and one that can't be read is skipped.
found() { echo "{\"appeal\":\"A-1\",\"segment\":\"$1\",\"class\":\"$2\"}"; }
begin
{ found bridge truck; echo junk; found bridge car; found tunnel car; found tunnel truck; } \
  > findings.jsonl
run APPEALS=1
logged 1 skipping
logged 1 "skipping line 2 of findings.jsonl"
logged 1 "bridge: misread, found to be car, 253 cents"
logged 1 "tunnel: charged correctly"
logged 1 "^pay"
logged 1 "pay 253 cents for appeal A-1"

begin
cars_on_bridge 10000 > findings.jsonl
SECONDS=0
run APPEALS=10000 STET_MEMORY=200M
[ $SECONDS -lt 30 ] || fail "it took $SECONDS s"
[ "$(awk '/^pay/ { cents += $3 } END { print cents }' "$log")" = 2530000 ] || fail "it paid wrongly"
