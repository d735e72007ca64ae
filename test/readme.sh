#!/bin/sh
# Runs each command that README.md shows after a `$`, and checks that it prints the lines below it.
set -eu

project=$(dirname "$0")/..
cp -R "$project/examples" .
mkdir out
ln -s "$PROGRAM" out/xsheet

sed -n 's/^    //p' "$project/README.md" > shown
sed -n 's/^\$ //p' shown > commands
[ -s commands ]
while read -r command; do
  echo "\$ $command"
  sh -c "$command" 2>&1 || true  # One of them shows a refusal.
done < commands > printed
diff shown printed
