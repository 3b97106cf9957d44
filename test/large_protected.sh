#!/bin/sh
# Converts a large association with protected places.
exec python3 "$(dirname "$0")/large.py" --applicants 20000 --buildings 60 --front 20 --promises 30
