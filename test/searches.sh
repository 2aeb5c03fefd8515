#!/bin/sh
# Runs checks/searches.stet, on its short songs unless it's told otherwise. It's built here, since a
# script that's in Stet isn't optimized.
set -eu

stet build "$(dirname "$0")/../checks/searches.stet" -o searches
./searches "${1:-short}"
