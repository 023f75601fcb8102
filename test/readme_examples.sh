#!/bin/sh
# Runs each program in README.md in a new project, and checks that it prints what's shown below it.
set -eu

package=$PWD
project=$(mktemp -d)
trap 'rm -rf "$project"' EXIT
cd "$project"
cp "$package/package.stet" .
stet add "$package" desk/scenes >log 2>&1 || { cat log; exit 1; }
mkdir src

awk '
  /^```stet$/ { file = "example-" ++count ".code"; next }
  /^```text$/ { file = "example-" count ".shown"; next }
  /^```$/ { file = "" }
  file { print > file }
' "$package/README.md"

for code in example-*.code; do
  cp "$code" src/main.stet
  stet run src/main.stet >printed 2>log || { cat log; exit 1; }
  diff "${code%.code}.shown" printed
done
