#!/usr/bin/env python3
"""Holds a long song and a large choir with no fixed notes to a few seconds of processor time."""
from hymns import name_of
from running import voice

# Parts, and lines of four chords. Each takes about a tenth of a second.
SONGS = [(4, 25_000), (8, 10)]
MOST_SECONDS = 3

RULES = """\
forbid crossing
charge 1 for leaps over 2
charge 8 for inversions
charge 6 for parallel fifths
reward 1 for parallel thirds in P0 P1
"""


def choir(parts):
    """Their ranges of 21 semitones are spread from C4-A5 down to E2-C#4."""
    lows = [60 - 20 * n // (parts - 1) for n in range(parts)]
    return "".join(f"part P{n} {name_of(low)} {name_of(low + 21)}\n" for n, low in enumerate(lows))


for parts, lines in SONGS:
    done = voice(choir(parts) + RULES + "chords F Bb F/C C7\n" * lines, file="song")
    print(f"{parts} parts and {4 * lines} chords: {done.seconds:.3f} s")
    assert done.stdout.count("\nP") == parts * lines
    assert done.seconds < MOST_SECONDS
