#!/bin/sh
# Fails a save at the end of a busy spell. It times a node to the second, so run it on a quiet
# machine. It needs PROGRAM and PORT, as test/run.py does.
set -e
python3 "$(dirname "$0")/../test/run.py" --busy
