#!/bin/sh
# Expects output that can't be written to be reported, with exit status 3.
set -eu

if [ ! -c /dev/full ]; then
  echo "there's no /dev/full to write to" > "$SKIP_FILE"
  exit 0
fi

code=0
"$PROGRAM" "$(dirname "$0")/../examples/evening.song" > /dev/full 2> err || code=$?
[ "$code" = 3 ]
grep -q 'the output is incomplete' err
