#!/bin/sh
# Reaches each limit with retained messages. It needs PROGRAM and PORT, as test/run.py does.
set -e
python3 "$(dirname "$0")/../test/run.py" --retained
