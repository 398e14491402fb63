#!/usr/bin/env bash
# Starts the demo's back office with and without its save.
. test/support/office.sh
export APPEALS=1

contents() { ls -AR; cat desk.bytes 2> /dev/null | cksum; }

# It ends with one line that names the save, so it has decided and sent nothing. Nor has it written.
is_refused() {
  local before=$(contents)
  : > "$log"
  ask=${1-}
  start && fail "it started"
  logged 1 "^error.*desk.bytes"
  logged 1 "^[^ ]"  # A development build indents a call stack below it.
  [ "$(contents)" = "$before" ] || fail "it wrote something"
}

begins_a_desk() {
  : > "$log"
  ask=--new
  run
  grep -v checking "$log" | diff <(shown text) - || fail "README.md shows something else"
}

resumes() {
  : > "$log"
  run
  logged 1 "already been filed"
  logged 1 ""
}

begin
is_refused
begins_a_desk
is_refused --new
resumes

begin
for ask in --old "--new --new"; do
  : > "$log"
  status=0
  ../office $ask >> "$log" 2>&1 || status=$?
  [ $status = 2 ] || fail "it ended with $status after $ask"
  logged 1 "the only option is --new"
  logged 1 ""
  [ -z "$(ls -A)" ] || fail "it wrote something after $ask"
done

# The save is a link into a volume, which is emptied and then put back.
begin
mkdir volume
ln -s volume/desk.bytes desk.bytes
begins_a_desk
mv volume/desk.bytes ../elsewhere
is_refused
mv ../elsewhere volume/desk.bytes
resumes

# Whatever is in a save's place, an ordinary start begins no desk, and --new replaces nothing.
for damage in ": > desk.bytes" "echo junk > desk.bytes" "mkdir desk.bytes" "ln -s desk.bytes ."; do
  begin
  eval "$damage"
  before=$(contents)
  for ask in "" --new; do start && fail "it started after: $damage"; done
  logged 0 "checking\|^pay"
  [ "$(contents)" = "$before" ] || fail "it wrote something after: $damage"
done

# Every history of four steps, with the save in the folder or behind a link. It decides and pays
# exactly when it's asked for a new desk and has no save within reach.
steps="{ordinary,new,take_away,put_back}"
for save in desk.bytes volume/desk.bytes; do
  for history in $(eval echo "$steps,$steps,$steps,$steps"); do
    begin
    rm -f ../elsewhere
    [ $save = desk.bytes ] || { mkdir volume; ln -s $save desk.bytes; }
    for step in ${history//,/ }; do
      case $step in
        ordinary) if [ -f $save ]; then resumes; else is_refused; fi ;;
        new) if [ -f $save ]; then is_refused --new; else begins_a_desk; fi ;;
        take_away) [ ! -f $save ] || mv $save ../elsewhere ;;
        put_back) [ ! -f ../elsewhere ] || mv ../elsewhere $save ;;
      esac
    done
  done
done
