#!/bin/sh
# A day as large as Singapore's. Run it in an empty folder, with PROGRAM and PORT set.
set -e
python3 "$(dirname "$0")/../test/rainy_day.py" 700000
