#!/bin/sh
# Fills every backlog of a full gateway. It needs PROGRAM and PORT, as test/run.py does.
set -e
python3 "$(dirname "$0")/../test/run.py" --full
