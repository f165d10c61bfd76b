#!/bin/sh
# Builds the check itself, since a .stet script in test/ would run without being optimized.
set -e
stet build test_programs/large_loop.stet -o tmp/large_loop
tmp/large_loop
