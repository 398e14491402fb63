# Helps a script to build and run the back office from README.md's own text. Each script that
# sources this gets a folder of its own, and is left in it.
set -eu

project=$PWD
work=$project/tmp/$(basename "$0" .sh)
rm -rf "$work"
mkdir -p "$work/desk"

# Prints README.md's nth block of code in that language.
shown() {
  awk -v fence="\`\`\`$1" -v nth="$2" \
    '/^```$/ { inside = 0 } inside { print } $0 == fence && ++seen == nth { inside = 1 }' \
    "$project/README.md"
}

# Builds the back office that's on standard input. It takes how many appeals to file, their window
# and a later day to clear on from the environment, and gets office.extra's `check_images` and
# `store` around its own. It may crash at any `step`.
build() (
  cd "$project"
  sed \
    -e 's/^fn check_images/fn find_classes/' \
    -e 's/^fn store/fn write_save/' \
    -e 's/"{\(statement\|host\)}/"{step()}{\1}/' \
    -e 's|^import tolls/appeals|import cores\nimport appeals|' \
    -e 's|window: 1s|window: 1s * number("WINDOW")|' \
    -e 's|ended_before: Clock.now()|& + 24h * number("DAYS_LATER")|' \
    -e '/desk\.file(appeal,/{s|(appeal,|(numbered(appeal, n),|;s|.*|  for n in 1..=appeal_count() {\n  &\n  }|;}' \
    | cat - test/support/office.extra > "$work/office.stet"

  stet build "$work/office.stet" --dev -o "$work/office" > "$work/build.log" 2>&1 \
    || { cat "$work/build.log"; exit 1; }
)

cd "$work/desk"
log=$work/log
fail() { echo "$1"; tail -n 40 "$log"; exit 1; }
logged() { [ "$(grep -c "$2" "$log")" = "$1" ] || fail "expected $1 of: $2"; }

# Empties the folder and the log. The next start then asks for a new desk.
begin() { rm -rf "$work"/desk/*; : > "$log"; ask=--new; }

# These start it with the settings, and wait for it to end.
start() {
  local args=$ask
  ask=
  timeout -s KILL 120 env "$@" ../office $args >> "$log" 2>&1
}

run() { start "$@" || fail "it ended with $?"; }
