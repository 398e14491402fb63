#!/usr/bin/env bash
# Builds the back office from README.md's own text, and stops it with real signals.
set -eu

work=$PWD/tmp/readme
rm -rf "$work"
mkdir -p "$work"

# It gets a second appeal, a window and a later day to clear on from the environment, and the check
# below around its own.
sed -n '/^```stet$/,/^```$/p' README.md | sed \
  -e '/^```/d' \
  -e 's/^fn check_images/fn find_classes/' \
  -e 's|^import tolls/appeals|import appeals|' \
  -e 's|window: 1s|window: 1s * number("WINDOW")|' \
  -e 's|ended_before: Clock.now()|& + 24h * number("DAYS_LATER")|' \
  -e '/desk\.file(appeal,/{p;s|(appeal,|(Appeal { ..appeal, id: "A-2", trip: "T-18" },|;}' \
  > "$work/office.stet"

cat >> "$work/office.stet" <<'STET'

fn number(name: Literal) -> Int { Env.get(name)?.to_int() else 0 }

fn check_images(appeal: Appeal) -> Verdict {
  Log.line("checking {appeal.id}")
  if appeal.id == "A-1" and number("PANICS") > 0 { panic("the image is damaged") }

  busy_until = Clock.monotonic() + 1s * number("COMPUTES")
  while Clock.monotonic() < busy_until {}

  if number("WAITS") == 0 { return find_classes(appeal) }
  if tasks.sleep(1s * number("WAITS")) is :woke { find_classes(appeal) } else { :inconclusive }
}
STET

sed -n '/^```text$/,/^```$/p' README.md | sed '/^```/d' > "$work/printed"

stet build "$work/office.stet" --dev -o "$work/office" > "$work/build.log" 2>&1 \
  || { cat "$work/build.log"; exit 1; }
cd "$work"

fail() { echo "$1"; cat log; exit 1; }
begin() { rm -f desk.bytes; : > log; }
run() { timeout -s KILL 60 env "$@" ./office >> log 2>&1 || fail "it ended with $?"; }
logged() { [ "$(grep -c "$2" log)" = "$1" ] || fail "expected $1 of: $2"; }

# Starts it with the settings, sends the signal once the condition holds, and waits for it to end.
stop() {
  timeout --foreground -s KILL 60 env "${@:3}" ./office >> log 2>&1 &
  for _ in $(seq 600); do eval "$2" && break; sleep 0.1; done
  kill -"$1" $!
  wait $! || fail "after SIG$1 it ended with $?"
}

each_is_paid_once() {
  for id in A-1 A-2; do
    logged 1 "checking.*$id"
    logged 1 "Statement for appeal $id"
    logged 1 "pay 253 cents for appeal $id"
  done
}

# It prints what README.md shows, apart from the second appeal.
begin
run
sed -e '/checking/d' -e '/^Statement.*A-2/,/^Refund/d' -e '/A-2/d' log | diff printed - \
  || fail "README.md shows something else"

# It clears them after 90 days, and then refuses them when they're filed again.
run DAYS_LATER=89
logged 0 cleared
for _ in 1 2; do run DAYS_LATER=90; done
logged 1 "cleared 2 old appeals"
each_is_paid_once

# The first outlasts the 5 s that a cleanup has. The second never waits, so it can't see a signal.
for check in "TERM WAITS=7" "INT COMPUTES=3"; do
  begin
  stop "${check% *}" 'grep -q checking log' "${check#* }"
  logged 0 "checking.*A-2"
  run
  each_is_paid_once
done

begin
stop TERM '[ -f desk.bytes ]' WINDOW=86400
logged 0 checking

begin
run PANICS=1
run PANICS=1
logged 1 "the image is damaged"
logged 0 "pay .* A-1"
logged 1 "pay 253 cents for appeal A-2"
