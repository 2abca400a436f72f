#!/bin/sh
# Tests the output and exit codes of the built program, $PROGRAM. It runs in an empty folder.
set -e

# Runs a command, saves what it prints in the files out and err, and checks its exit code.
expect_exit() {
  expected_code=$1
  shift
  code=0
  "$@" > out 2> err || code=$?
  if [ "$code" != "$expected_code" ]; then
    echo "$*: expected exit code $expected_code, but got $code: $(cat err)"
    exit 1
  fi
}

expect_text() {
  grep -qF -- "$2" "$1" || { echo "expected '$2' in $1, but got: $(cat "$1")"; exit 1; }
}

echo '{"type": "LineString", "coordinates": [[140, 36], [-122, 38]]}' > flight.json
expect_exit 0 "$PROGRAM" flight.json --keep area --region world --title 'Tokyo & back'
expect_text err '1 feature: 0 drawn whole, 1 clipped, 0 out of view'
python3 -c 'import xml.etree.ElementTree as tree; tree.parse("out")'

expect_exit 2 "$PROGRAM" missing --keep area
expect_text err 'no such file or folder'

cp flight.json only_copy.json
expect_exit 2 "$PROGRAM" - --keep area -o only_copy.json < only_copy.json
expect_text err 'would overwrite the input'
cmp flight.json only_copy.json

# However the input and the output are named, the input survives, and another file is replaced.
ln -s only_copy.json symbolic.json
ln only_copy.json hard.json
names='only_copy.json ./only_copy.json symbolic.json hard.json'
for input in $names - /dev/stdin; do
  for output in $names; do
    expect_exit 2 "$PROGRAM" flight.json "$input" --keep area -o "$output" < only_copy.json
    cmp flight.json "$output"
  done
  echo old > map.svg
  expect_exit 0 "$PROGRAM" flight.json "$input" --keep area -o map.svg < only_copy.json
  expect_text map.svg '2 features: 2 drawn whole'
done

expect_exit 0 "$PROGRAM" --help
expect_text out usage
