#!/usr/bin/env python3
"""Holds eight parts and 2,000 chords to a second of processor time, with rules on their notes."""
import os
import resource
import subprocess

from load import song

RULES = [
    "allow missing root, allow missing third, allow missing fifth, allow missing seventh",
    "allow missing fifth, allow missing third, charge 20 for missing third, charge 5 for doubled E",
    "allow missing fifth, forbid missing third, forbid doubled seventh",
    # A melody on a slash chord's third can't avoid this.
    "charge 1000 for doubled third, forbid leaps over 7",
    # No chord can avoid these.
    "charge 100 for doubled root, charge 300 for doubled third, charge 200 for doubled fifth, "
    "charge 500 for doubled seventh",
    "reward 2 for doubled root",
]


def processor_seconds():
    usage = resource.getrusage(resource.RUSAGE_CHILDREN)
    return usage.ru_utime + usage.ru_stime


for keeps_to_chords in True, False:
    text = song(8, 2000, "forbid", keeps_to_chords)
    for rules in RULES:
        start = processor_seconds()
        subprocess.run(
            [os.environ["PROGRAM"]], input=text + rules.replace(", ", "\n"), text=True,
            stdout=subprocess.DEVNULL, check=True, timeout=60)
        seconds = processor_seconds() - start
        print(f"{seconds:.3f} s with {rules}")
        assert seconds < 1
