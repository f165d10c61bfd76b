#!/bin/sh
# Builds the check itself, so that it runs on optimized code.
set -e
stet build tests/large_traverse.stet -o tmp/large_traverse
tmp/large_traverse
