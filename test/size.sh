#!/bin/sh
# Times the built program on a long song and on large choirs. It runs in an empty folder.
set -eu

# Prints a choir of $1 parts, whose ranges of 21 semitones are spread from C4-A5 down to E2-C#4.
choir() {
  awk -v parts="$1" '
    function name(pitch) { return names[pitch % 12 + 1] (int(pitch / 12) - 1) }
    BEGIN {
      split("C C# D Eb E F F# G Ab A Bb B", names)
      for (n = 0; n < parts; n++) {
        low = 60 - int(20 * n / (parts - 1))
        print "part P" n, name(low), name(low + 21)
      }
    }'
  printf '%s\n' 'forbid crossing' 'charge 1 for leaps over 2' 'charge 8 for inversions' \
    'charge 6 for parallel fifths' 'reward 1 for parallel thirds in P0 P1'
}

# Voices $2 lines of four chords for $1 parts, and expects every part to have each of its lines.
voice() {
  choir "$1" > song
  awk -v lines="$2" 'BEGIN { while (lines--) print "chords F Bb F/C C7" }' >> song
  start=$(date +%s)
  "$PROGRAM" song > out
  echo "$1 parts and $(( $2 * 4 )) chords took $(( $(date +%s) - start )) s"
  [ "$(grep -c '^P' out)" = $(( $1 * $2 )) ]
}

voice 4 25000
voice 8 10

# Output that can't be written is reported.
if [ -c /dev/full ]; then
  choir 4 > song
  echo 'chords F' >> song
  code=0
  "$PROGRAM" song > /dev/full 2> err || code=$?
  [ "$code" = 3 ]
  grep -q 'the output is incomplete' err
fi
