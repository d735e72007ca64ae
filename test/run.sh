#!/bin/sh
# Tests the output and exit codes of the built program, $PROGRAM. It runs in an empty folder.
set -eu

# Runs a command, saves what it prints in the files out and err, and checks its exit code.
expect_exit() {
  expected_code=$1
  shift
  code=0
  "$@" > out 2> err || code=$?
  if [ "$code" != "$expected_code" ]; then
    echo "$*: expected exit code $expected_code, but got $code: $(cat err)"
    exit 1
  fi
}

expect_text() {
  grep -qF -- "$2" "$1" || { echo "expected '$2' in $1, but got: $(cat "$1")"; exit 1; }
}

printf 'frame A speech\n1 a .\n2 | ba\n' > shot
printf 'frame  A  speech\n    1  a  .\n    2  a  ba\n' > expected
expect_exit 0 "$PROGRAM" expand shot
diff expected out

expect_exit 0 "$PROGRAM" retime shot --length 3 -o revised
printf 'frame  A  speech\n    1  a  .\n    2  |  .\n    3  |  ba\n' > expected
diff expected revised

expect_exit 1 "$PROGRAM" retime shot --length 1 -o revised
expect_text err 'need at least 2 frames'
diff expected revised

ln -s shot link
expect_exit 2 "$PROGRAM" retime shot --length 3 -o link
expect_text err 'being read'

cp shot original
expect_exit 2 "$PROGRAM" retime - --length 3 -o shot < shot
expect_text err 'being read'
diff original shot

expect_exit 2 "$PROGRAM" expand missing
expect_text err 'no such file or folder'

expect_exit 0 "$PROGRAM" --help
expect_text out usage
