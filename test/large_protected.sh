#!/bin/sh
# Converts 20,000 applicants in 60 buildings, with --front 20 and up to 30 promises.
exec python3 "$(dirname "$0")/large.py" 20000 60 5 20 30
