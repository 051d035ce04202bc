#!/bin/sh
# Starts the gateway on data that earlier ones saved.
set -e
python3 "$(dirname "$0")/run.py" --upgrades
