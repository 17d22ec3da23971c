#!/bin/sh
# Runs each program in the README, and compares what it prints with the text that's shown after it.
set -e
mkdir -p tmp
scratch=$(mktemp -d tmp/readme.XXXXXX)
trap 'rm -rf "$scratch"' EXIT

awk -v scratch="$scratch" '
  /^```stet$/ { file = scratch "/example_" ++count ".stet"; next }
  /^```text$/ { file = scratch "/example_" count ".shown"; next }
  /^```$/     { file = "" }
  file        { sub("local/quotas", "quotas"); print > file }
' README.md

for example in "$scratch"/*.stet; do
  stet run "$example" > "$scratch/printed"
  diff "${example%.stet}.shown" "$scratch/printed"
done
