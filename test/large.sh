#!/bin/sh
# Edits a list of a million items, and checks its views. If an edit took time in proportion to the
# list's length, this would run far past its limit.
set -e
mkdir -p tmp
stet build bench/main.stet -o tmp/large
timeout 120 tmp/large 1000000

# Refreshes a view of a million items, and fails if a reversal and its replay take ten seconds.
stet build bench/refresh.stet -o tmp/large_refresh
timeout 120 tmp/large_refresh 1000000

# Moves the first of a million items to the end 100,000 times, and fails if that takes ten seconds.
stet build bench/move.stet -o tmp/large_move
timeout 120 tmp/large_move
