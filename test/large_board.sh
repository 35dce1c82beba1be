#!/bin/sh
# Runs the built server for a board that's far larger than most.
exec node "$(dirname "$0")/large_board/run.mjs" "$PROGRAM"
