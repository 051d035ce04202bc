#!/bin/sh
# Runs out of 1 GB, and has every node collect. It needs PROGRAM and PORT, as test/run.py does.
set -e
python3 "$(dirname "$0")/../test/run.py" --memory
