#!/usr/bin/env bash
# Follows README.md from an empty folder to its output, and checks that its code is the demo's.
set -eu
. test/support/readme.sh

work=$(mktemp -d)
trap 'rm -rf "$work"' EXIT
mkdir "$work/office"
cd "$work/office"
fail() { echo "$1"; cat ../log; exit 1; }

# The other tests run the files in demo/, where the package has no scope in its name.
save_shown() {
  shown "stet file=src/$1" > "src/$1"
  sed 's|^import tolls/appeals|import appeals|' "src/$1" | diff - "$project/demo/$1" \
    || fail "README.md doesn't show demo/$1"
}

# The last of these commands starts the program.
build_and_start() {
  shown sh 2 | sed '$d' | bash -e >> ../log 2>&1 || fail "it wasn't built"
  shown sh 2 | tail -n 1 | bash > ../output 2>> ../log || fail "it ended with $?"
  diff <(shown text) ../output || fail "README.md shows something else"
}

commands=$(shown sh 1)
bash -c "${commands//PATH/\"$project\"}" > ../log 2>&1
save_shown main.stet
build_and_start

# Now add the table of findings. Blank lines separate the edits to main.stet.
save_shown findings.stet
source=$(cat src/main.stet)
edits=$(shown diff)$'\n\n'
while [ -n "$edits" ]; do
  edit=${edits%%$'\n\n'*}
  edits=${edits#*$'\n\n'}
  before=$(grep -v '^+' <<< "$edit" | cut -c 2-)
  after=$(grep -v '^-' <<< "$edit" | cut -c 2-)
  [[ $source == *"$before"* ]] || fail "main.stet doesn't have: $before"
  source=${source/"$before"/"$after"}
done

echo "$source" > src/main.stet
rm desk.bytes
echo '{"appeal":"A-1","segment":"bridge","class":"car"}' > findings.jsonl
build_and_start

rm desk.bytes
: > findings.jsonl
./office --new | grep -q "bridge: not checked" || fail "it didn't use the table"
