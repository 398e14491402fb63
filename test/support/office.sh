# Builds the demo's back office as tests/rigged.stet wraps it, and helps a script to run that. Each
# script that sources this gets a folder of its own, and is left in it.
set -eu
. test/support/readme.sh

work=$project/tmp/$(basename "$0" .sh)
rm -rf "$work"
mkdir -p "$work/desk"

stet build tests/rigged.stet --dev -o "$work/office" > "$work/build.log" 2>&1 \
  || { cat "$work/build.log"; exit 1; }

cd "$work/desk"
log=$work/log
fail() { echo "$1"; tail -n 40 "$log"; exit 1; }
logged() { [ "$(grep -c "$2" "$log")" = "$1" ] || fail "expected $1 of: $2"; }

# Empties the folder and the log. The next start then asks for a new desk.
begin() { rm -rf "$work"/desk/*; : > "$log"; ask=--new; }

# These start it with the settings, and wait for it to end.
start() {
  local args=$ask
  ask=
  timeout -s KILL 120 env "$@" ../office $args >> "$log" 2>&1
}

run() { start "$@" || fail "it ended with $?"; }
