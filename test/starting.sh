#!/usr/bin/env bash
# Starts README.md's back office with and without its save.
. test/support/office.sh
export APPEALS=1

contents() { ls -AR; cat desk.bytes 2> /dev/null | cksum; }

# It ends with one line that names the save, so it has decided and sent nothing. Nor has it written.
is_refused() {
  local before=$(contents)
  : > "$log"
  ask=${1-}
  start && fail "it started"
  logged 1 desk.bytes
  logged 1 ""
  [ "$(contents)" = "$before" ] || fail "it wrote something"
}

begins_a_desk() {
  : > "$log"
  ask=--new
  run
  grep -v checking "$log" | diff <(shown text 1) - || fail "README.md shows something else"
}

resumes() {
  : > "$log"
  run
  logged 1 "already been filed"
  logged 1 ""
}

begin
is_refused
begins_a_desk
is_refused --new
resumes

# The save is a link into a volume, which is emptied and then put back.
begin
mkdir volume
ln -s volume/desk.bytes desk.bytes
begins_a_desk
mv volume/desk.bytes ../elsewhere
is_refused
mv ../elsewhere volume/desk.bytes
resumes
