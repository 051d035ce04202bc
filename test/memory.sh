#!/bin/sh
# Runs out of a little memory, in each way that there is.
set -e
python3 "$(dirname "$0")/run.py" --little-memory
