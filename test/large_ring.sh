#!/bin/sh
# Runs the built server with a large ring, half of which leaves at once.
exec python3 "$(dirname "$0")/support/large_ring.py" "$PROGRAM"
