#!/bin/sh
# Checks that a new program can add this package. That proves its generic functions for any type of
# key, which `stet prove` doesn't do. Run it from the package's folder.
set -e
package=$PWD
scratch=$(mktemp -d)
trap 'rm -rf "$scratch"' EXIT
stet new "$scratch/user" tool empty > /dev/null
cd "$scratch/user"
stet add "$package" local/quotas
