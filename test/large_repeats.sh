#!/bin/sh
# Converts 10,000 applicants in 100 buildings, with 40,000 repeated rows and --front 5.
exec python3 "$(dirname "$0")/large.py" 10000 100 5 5 10 40000
