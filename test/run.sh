#!/bin/sh
# Tests the output and exit codes of the built program, $PROGRAM. It runs in an empty folder.
set -eu

# Runs a command, saves what it prints in the files out and err, and checks its exit code.
expect_exit() {
  expected_code=$1
  shift
  code=0
  "$@" > out 2> err || code=$?
  if [ "$code" != "$expected_code" ]; then
    echo "$*: expected exit code $expected_code, but got $code: $(cat err)"
    exit 1
  fi
}

expect_text() {
  grep -qF -- "$2" "$1" || { echo "expected '$2' in $1, but got: $(cat "$1")"; exit 1; }
}

printf 'frame A speech\n1 a .\n2 | ba\n' > shot
printf 'frame  A  speech\n    1  a  .\n    2  a  ba\n' > expected
expect_exit 0 "$PROGRAM" expand shot
diff expected out

expect_exit 0 "$PROGRAM" retime shot --length 3 -o revised
printf 'frame  A  speech\n    1  a  .\n    2  |  .\n    3  |  ba\n' > expected
diff expected revised

expect_exit 1 "$PROGRAM" retime shot --length 1 -o revised
expect_text err 'need at least 2 frames'
diff expected revised

# However the sheet and the output are named, the original is left alone, and a copy is replaced.
cp shot original
ln -s shot link
ln shot hard_link
for sheet in shot link hard_link /dev/stdin; do
  for target in shot ./shot "$PWD/shot" link hard_link; do
    expect_exit 2 "$PROGRAM" retime "$sheet" --length 3 -o "$target" < shot
    expect_text err 'being read'
    diff original shot
  done

  cp shot copy
  expect_exit 0 "$PROGRAM" retime "$sheet" --length 3 -o copy < shot
  diff expected copy
done

# A sheet that isn't a named, ordinary file replaces no file, wherever it comes from and however the
# file is named. /dev/fd/3 is what <(cat shot) gives.
piped() { cat shot | "$PROGRAM" retime - --length 3 "$@"; }
redirected() { "$PROGRAM" retime - --length 3 "$@" < shot; }
chained() { "$PROGRAM" retime shot --length 5 | "$PROGRAM" retime - --length 3 "$@"; }
piped_by_name() { cat shot | "$PROGRAM" retime /dev/stdin --length 3 "$@"; }
substituted() { cat shot | "$PROGRAM" retime /dev/fd/3 --length 3 "$@" 3<&0 < /dev/null; }

# Runs a command while the sheet is written to the named pipe, which is gone before the sheet ends.
through_pipe() {
  mkfifo pipe
  timeout 60 sh -c 'exec > pipe; cat shot; rm pipe' &
  pipe_code=0
  "$@" || pipe_code=$?
  wait
  return "$pipe_code"
}

ln -s pipe link_to_pipe
named_pipe() { through_pipe "$PROGRAM" retime pipe --length 3 "$@"; }
linked_pipe() { through_pipe "$PROGRAM" retime link_to_pipe --length 3 "$@"; }

sources='piped redirected chained piped_by_name substituted named_pipe linked_pipe'
ln -s link second_link
cp shot copy
: > empty
for source in $sources; do
  for target in shot ./shot "$PWD/shot" link second_link hard_link copy empty; do
    expect_exit 2 "$source" -o "$target"
    expect_text err 'exists'
    diff original shot
    diff original copy
    diff /dev/null empty
    diff /dev/null out
  done
done

# It's still written to a new file, even through a link, and to a device or a stream.
ln -s new link_to_new
for source in $sources; do
  for target in new link_to_new; do
    expect_exit 0 "$source" -o "$target"
    diff expected new
    rm new
  done

  expect_exit 0 "$source" -o /dev/null
  "$source" -o /dev/stdout | diff expected -
  for stream in /dev/stdout /dev/fd/1 /dev/stderr /dev/fd/2; do
    expect_exit 0 "$source" -o "$stream"
    cat out err | diff expected -

    # A stream that the shell has sent to a file adds to it.
    echo first > log
    "$source" -o "$stream" >> log 2>&1
    { echo first; cat expected; } | diff - log
  done
done

# That file mustn't be the sheet.
onto_itself() { redirected -o /dev/stdout >> shot; }
expect_exit 2 onto_itself
expect_text err 'being read'
diff original shot

mkfifo fifo
timeout 60 cat fifo > heard &
expect_exit 0 piped -o fifo
wait
diff expected heard

# Standard input doesn't matter when the sheet is named.
cp shot copy
expect_exit 0 "$PROGRAM" retime shot --length 3 -o copy < copy
diff expected copy

printf 'frame Ada speech\n1 stand .\n2 | .\n3 wave .\n' > short
expect_exit 2 "$PROGRAM" retime short --length 1000001
expect_text err 1000000
diff /dev/null out

# The rests are reported after the sheet, and not if it's lost.
printf 'frame A speech\n1 x .\n2 a .\n3 | .\n4 | .\n5 | ba\n' > reach
synced() { "$PROGRAM" retime reach --to 1 --length 2 --keep-sync "$@"; }
expect_exit 0 synced
cat out err > expected
echo 'frames 2 to 4 now last 2' | diff - err
for stream in /dev/stdout /dev/stderr; do
  synced -o "$stream" > both 2>&1
  diff expected both
done

onto_full_disk() { synced > /dev/full; }
expect_exit 3 onto_full_disk
[ "$(grep -c 'now last' err)" -eq 0 ]

expect_exit 0 "$PROGRAM" retime --help
expect_text out --keep-sync
expect_text out --holds-first

expect_exit 2 "$PROGRAM" expand missing
expect_text err 'no such file or folder'

expect_exit 0 "$PROGRAM" --help
expect_text out usage
