#!/usr/bin/env bash
# Adds README.md's table of findings to its back office, in the way that it says to.
. test/support/office.sh

# tests/findings.tests tries demo/findings.stet, so that has to be the code that's shown.
shown stet 2 | sed 's|^import tolls/appeals|import appeals|' > ../findings.stet
diff ../findings.stet "$project/demo/findings.stet"

{ read -r import; read -r decision; read -r providers; } < <(shown stet 3)
shown stet 1 | sed \
  -e "/^import tasks/a $import" \
  -e "/^fn check_images/,/^}/c $decision" \
  -e "s/with Payments.*/$providers/" \
  | build

cars_on_bridge() { seq "$1" | sed 's/.*/{"appeal":"A-&","segment":"bridge","class":"car"}/'; }

# Without the file it decides nothing. With it, only the appeal that has a finding is paid.
begin
start && fail "it started without its findings"
logged 1 "^error.*findings.jsonl"
logged 0 checking
cars_on_bridge 1 > findings.jsonl
run
logged 1 "^pay"
logged 1 "pay 253 cents for appeal A-1"
logged 1 "bridge: not checked"

begin
cars_on_bridge 10000 > findings.jsonl
SECONDS=0
run APPEALS=10000 STET_MEMORY=200M
[ $SECONDS -lt 30 ] || fail "it took $SECONDS s"
[ "$(awk '/^pay/ { cents += $3 } END { print cents }' "$log")" = 2530000 ] || fail "it paid wrongly"
