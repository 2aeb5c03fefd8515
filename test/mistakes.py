#!/usr/bin/env python3
"""Holds the time to name a chord that can't be reached to that of voicing the chords before it.

Every kind of mistake is tried in every choir, with some chords drawn to come before and after it.
"""
import random

from hymns import CHOIRS, name_of, song
from running import run, voice

# Parts, the rule on crossing, and the most chords before the mistake. The plain search takes
# seconds over that many.
SONGS = [
    (4, "forbid", 400_000), (8, "forbid", 2000), (6, "charge 5 for", 2000), (8, "charge 5 for", 24),
]
TIMES, SPARE_SECONDS = 4, 0.1

# A chord with more notes than the faster searches take in a large choir.
CLUSTER = "chords (C,C#,D,D#,E,F,F#,G,G#,A,A#,B)\n"

# Only the chords that are meant to be mistakes have these notes.
UNDOUBLED = "allow missing fifth\nforbid doubled F#\nforbid doubled G#\nforbid doubled C#\n"
UNMISSED = "allow missing G#\nforbid missing G#\n"


def chord(symbol, fixed):
    return f"chords {symbol}\n" + "".join(f"{part} {note}\n" for part, note in fixed.items())


def mistakes(rng, choir):
    """Yields two chords that can be sung, one that can't follow them, and the reason why."""
    top, *_, bottom = choir
    part = rng.choice(list(choir))
    outside = name_of(choir[part] + rng.choice([-1, 22]))
    for before, symbol, fixed, reason in [
        ({}, "F", {part: outside}, "outside that part's range"),
        ({}, "F/C", {bottom: "F2"}, "no voicing"),
        ({}, "F", {top: "A5", bottom: "E2"}, "no voicing"),  # The spread is too wide.
        ({top: "F4"}, "F", {top: "G5"}, "forbidden leap"),
        ({bottom: "F2"}, "F", {bottom: "G3"}, "forbidden leap"),
    ]:
        held = {top: "C5"}
        yield chord("F", held) + chord("F", held | before), chord(symbol, held | fixed), reason

    above = list(choir)[-2]
    for rules, before, symbol, fixed in [
        ("", {top: "F5", bottom: "F3"}, "C", {top: "C5", bottom: "C3"}),
        (f"forbid parallel fifths in {above} {top}\n", {top: "C5", above: "F3"}, "G",
         {top: "D5", above: "G3"}),
    ]:
        last = chord("F", {top: "C5"}) + chord("F", before)
        yield rules + last, chord(symbol, fixed), "forbidden leap or parallel"

    for rules, symbol, fixed in [
        (UNDOUBLED, "D", {top: "F#5", bottom: "F#3"}),
        (UNDOUBLED, "F#sus2", {top: "F#5"}),
        (UNMISSED, "E", {part: "B3" for part in choir} | {top: "B4"}),
    ]:
        yield rules + 2 * chord("F", {top: "C5"}), chord(symbol, fixed), "no voicing"


rng = random.Random(1)
for parts, crossing, most in SONGS:
    heading, *lines = song(parts, most, crossing, True).split("\n\n")
    heading += "\nforbid spread over 40\n"
    for last, mistake, reason in mistakes(rng, CHOIRS[parts]):
        count = rng.randint(len(lines) // 2, len(lines))
        start = heading + "\n".join(lines[:count]) + "\n" + last
        seconds = voice(start, file="song", keeps_output=False).seconds
        assert seconds < 1, "these chords are too slow to show anything"

        for ending in "", "\n".join(lines[count:]), CLUSTER, last + mistake:
            for _ in range(3):
                refused = run(start + mistake + ending, file="song", keeps_output=False)
                naming = refused.seconds
                if naming <= TIMES * seconds + SPARE_SECONDS:
                    break
            else:
                raise SystemExit(f"{refused.stderr}took {naming:.3f} s, against {seconds:.3f} s")

            assert refused.returncode == 1, refused.stderr
            assert f"chord {8 * count + 3} (" in refused.stderr and reason in refused.stderr

        print(f"{parts} parts, {8 * count + 3} chords, {reason}: {naming:.3f} s to {seconds:.3f} s")
