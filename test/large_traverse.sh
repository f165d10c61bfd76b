#!/bin/sh
# Builds the check itself, so that it runs on optimized code.
set -e
stet build tests/large_traverse.stet -o tmp/large_traverse

# It takes under a second, and would take many minutes if its time grew with the square of its size.
timeout 20 tmp/large_traverse
