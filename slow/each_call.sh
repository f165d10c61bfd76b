#!/bin/sh
# Releases each public call in a program of its own. Run it from the project's top.
exec test/importer.sh --each-call
