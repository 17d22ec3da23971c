#!/bin/sh
# Runs the restart example as real processes on a real disk.
set -e
scratch=$(mktemp -d)
trap 'rm -rf "$scratch"' EXIT

stet build demo/restart/main.stet --dev -o "$scratch/example"
for try in $(seq 20); do
  mkdir "$scratch/$try"
  cd "$scratch/$try"
  ../example > ../first &
  ../example > ../second
  wait $!
  [ "$(cat ../first ../second | grep -c 'charging ann')" = 1 ]
  [ "$(ls paid | tr '\n' ' ')" = "0 1 2 3 4 " ]
done
