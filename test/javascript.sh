#!/bin/sh
# Runs the tests of speed as JavaScript too, where some things cost far more than they do natively.
set -e
stet run --js test/wide_request.stet
stet test --js tests/scale.tests
