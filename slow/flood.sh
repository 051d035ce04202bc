#!/bin/sh
# Floods the gateway for about ten minutes. It needs PROGRAM and PORT, as test/run.py does.
set -e
python3 "$(dirname "$0")/../test/run.py" --flood
