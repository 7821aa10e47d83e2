#!/bin/sh
# Runs the built program, $PROGRAM, on a two-day storm: 200 trucks that each report every 5 seconds,
# which is 6.6 million positions. It writes about 400 MB in the current folder.
set -e
"$(dirname "$0")/../test/storm.py" grid 200 48 5
