#!/usr/bin/env python3
"""Adds descants to long songs and large choirs, and holds the lines and the time to what they were.

A descant that's narrower than its part has to do just what narrowing that part by hand does.
"""
import re

from hymns import CHOIRS, name_of, song
from running import run, voice

# Parts, chords and the rule on crossing.
SONGS = [(4, 400_000, "forbid"), (8, 2000, "forbid"), (6, 2000, "charge 5 for")]
TIMES, SPARE_SECONDS = 2, 0.05


def quickest(way, text):
    """Returns the quickest of three runs. `way` is `run` or `voice`."""
    return min((way(text, file="song") for _ in range(3)), key=lambda done: done.seconds)


def notes_of(name, printed):
    return " ".join(re.findall(rf"^{name} (.*)", printed, re.MULTILINE)).split()


for parts, chords, crossing in SONGS:
    heading, lines = song(parts, chords, crossing, True).split("\n\n", 1)
    lead, low = list(CHOIRS[parts].items())[-2]
    for margin in 0, 3:
        bottom, top = low + margin, low + 21 - margin
        by_hand = re.sub(f"part {lead} .*", f"part {lead} {name_of(bottom)} {name_of(top)}", heading)
        wanted = quickest(voice, f"{by_hand}\n{lines}")

        descant = f"part D {name_of(bottom + 12)} {name_of(top + 12)} octave above {lead}"
        start = f"{descant}\n{heading}\n"
        found = quickest(voice, start + lines)
        printed, before, after = found.stdout, wanted.seconds, found.seconds
        print(f"{parts} parts, {chords} chords: {before:.3f} s, and {after:.3f} s with a descant")
        assert after <= TIMES * before + SPARE_SECONDS
        assert re.sub(r"\nD .*", "", printed) == wanted.stdout

        raised = [f"{note[:-1]}{int(note[-1]) + 1}" for note in notes_of(lead, printed)]
        assert len(raised) == chords and notes_of("D", printed) == raised
        for pasted in printed, re.sub(rf"\n{lead} .*", "", printed):
            assert voice(start + pasted, file="song").stdout == printed

        # With a margin, this note is only outside the descant's range.
        refused = quickest(run, f"{start}{lines}chords F\nD {name_of(top + 13)}\n")
        assert refused.returncode == 1 and f"chord {chords + 1} (" in refused.stderr, refused.stderr
        assert "takes D outside its range" in refused.stderr, refused.stderr
        assert refused.seconds <= 4 * after + 0.1
