#!/bin/sh
# Recalls fire on a cue, so this checks what safes cost in an optimized build.
set -eu

folder=$(mktemp -d)
trap 'rm -rf "$folder"' EXIT
stet build bench/main.stet -o "$folder/bench" >"$folder/log" 2>&1 || { cat "$folder/log"; exit 1; }
"$folder/bench"
