#!/bin/sh
# Runs checks/searches.stet on its long songs. With the short ones, they would take over a minute.
exec "$(dirname "$0")/searches.sh" long
