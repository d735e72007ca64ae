#!/bin/sh
# Tests the output and exit codes of the built program, $PROGRAM. It runs in an empty folder.
set -eu

# Runs a command, saves what it prints in the files out and err, and checks its exit code.
expect_exit() {
  expected_code=$1
  shift
  code=0
  "$@" > out 2> err || code=$?
  if [ "$code" != "$expected_code" ]; then
    echo "$*: expected exit code $expected_code, but got $code: $(cat err)"
    exit 1
  fi
}

expect_text() {
  grep -qF -- "$2" "$1" || { echo "expected '$2' in $1, but got: $(cat "$1")"; exit 1; }
}

printf 'frame A speech\n1 a .\n2 | ba\n' > shot
printf 'frame  A  speech\n    1  a  .\n    2  a  ba\n' > expected
expect_exit 0 "$PROGRAM" expand shot
diff expected out

expect_exit 0 "$PROGRAM" retime shot --length 3 -o revised
printf 'frame  A  speech\n    1  a  .\n    2  |  .\n    3  |  ba\n' > expected
diff expected revised

expect_exit 1 "$PROGRAM" retime shot --length 1 -o revised
expect_text err 'need at least 2 frames'
diff expected revised

# However the sheet and the output are named, the original is left alone, and a copy is replaced.
cp shot original
ln -s shot link
ln shot hard_link
for sheet in shot link hard_link - /dev/stdin; do
  for target in shot ./shot "$PWD/shot" link hard_link; do
    expect_exit 2 "$PROGRAM" retime "$sheet" --length 3 -o "$target" < shot
    expect_text err 'being read'
    diff original shot
  done

  cp shot copy
  expect_exit 0 "$PROGRAM" retime "$sheet" --length 3 -o copy < shot
  diff expected copy
done

# Standard input doesn't matter when the sheet is named.
cp shot copy
expect_exit 0 "$PROGRAM" retime shot --length 3 -o copy < copy
diff expected copy

expect_exit 2 "$PROGRAM" expand missing
expect_text err 'no such file or folder'

expect_exit 0 "$PROGRAM" --help
expect_text out usage
