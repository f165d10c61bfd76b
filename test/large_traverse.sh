#!/bin/sh
# Builds the check itself, since a .stet script in test/ would run without being optimized.
set -e
stet build test_programs/large_traverse.stet -o tmp/large_traverse

# It takes under a second, and would take many minutes if its time grew with the square of its size.
timeout 20 tmp/large_traverse
