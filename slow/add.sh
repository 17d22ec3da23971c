#!/bin/sh
# Checks that a new program can add this package and run its restart example. Adding it proves its
# generic functions for any type of key, which `stet prove` doesn't do. Run this from the
# package's folder.
set -e
package=$PWD
scratch=$(mktemp -d)
trap 'rm -rf "$scratch"' EXIT
stet new "$scratch/user" tool empty > /dev/null
cd "$scratch/user"
stet add "$package" local/quotas

# The README's steps for the restart example.
sed 's|^import quotas|import local/quotas|' "$package/demo/restart/main.stet" > src/main.stet
stet needs src/main.stet --fix
stet build src/main.stet -o "$scratch/example"
mkdir "$scratch/data"
cd "$scratch/data"
../example | grep 'charging ann'
