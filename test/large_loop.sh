#!/bin/sh
# Builds the check itself, so that it runs on optimized code.
set -e
stet build tests/large_loop.stet -o tmp/large_loop
tmp/large_loop
