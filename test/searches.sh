#!/bin/sh
# Runs checks/searches.stet. That's built here since a script that's written in Stet isn't optimized.
set -eu

stet build "$(dirname "$0")/../checks/searches.stet" -o searches
./searches
