#!/bin/sh
# Converts a large association with many repeated rows, and some protected places.
exec python3 "$(dirname "$0")/large.py" --applicants 10000 --buildings 100 --repeats 40000 \
  --front 5 --promises 10
