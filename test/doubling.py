#!/usr/bin/env python3
"""Holds eight parts and 2,000 chords to a second of processor time, with rules on their notes."""
from hymns import song
from running import voice

RULES = [
    "allow missing root, allow missing third, allow missing fifth, allow missing seventh",
    "allow missing fifth, allow missing third, charge 20 for missing third, charge 5 for doubled E",
    "allow missing fifth, forbid missing third, forbid doubled seventh",
    # A melody on a slash chord's third can't avoid this.
    "charge 1000 for doubled third, forbid leaps over 7",
    # No chord can avoid these.
    "charge 100 for doubled root, charge 300 for doubled third, charge 200 for doubled fifth, "
    "charge 500 for doubled seventh",
    "reward 2 for doubled root",
]

for keeps_to_chords in True, False:
    text = song(8, 2000, "forbid", keeps_to_chords)
    for rules in RULES:
        seconds = voice(text + rules.replace(", ", "\n"), keeps_output=False).seconds
        print(f"{seconds:.3f} s with {rules}")
        assert seconds < 1
