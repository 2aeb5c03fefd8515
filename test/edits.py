#!/usr/bin/env python3
"""Holds a large choir's song to its time after each small edit that a composer might make.

Songs that were once slow come first, with a digest of what the plain search printed for them. Then
each kind of edit is drawn for other chords and melodies. Times are processor times.
"""
import hashlib
import random

from hymns import CHOIRS, name_of, song
from running import run

HYMN = song(8, 16, "charge 5 for", True)
STRICT = "charge 20 for parallel octaves\ncharge 25 for leaps over 5\n"


def run_within(name, text, most_seconds):
    done = run(text, timeout=20)
    print(f"{name}: {done.seconds:.3f} s")
    assert done.seconds < most_seconds, text
    return done


def voice(name, text, most_seconds, digest=None):
    done = run_within(name, text, most_seconds)
    assert done.returncode == 0, done.stderr
    assert digest in (None, hashlib.sha256(done.stdout.encode()).hexdigest()[:16]), done.stdout


refused = run_within("a fixed parallel", f"{HYMN}\nchords F C\nS1 F5 C5\nB2 F3 C3\n", 1)
assert (refused.returncode, refused.stdout) == (1, "")
assert "chord 18 (C, number 2 on line 25) can't be reached: it has 31,776" in refused.stderr

strict = STRICT + song(8, 16, "charge 5 for", False)
voice("a descant", f"part D G4 A5 octave above T1\n{strict}", 1, "bbcec1d001865488")
voice("a narrower range", strict.replace("T1 C3", "T1 G3"), 1, "d3637a0f0901afbc")
voice("a high reward", HYMN.replace("reward 1 ", "reward 1000 "), 1, "8214bd780e105b59")
voice("an open note", HYMN.removesuffix("E5\n") + ".\n", 1, "1a0e33ef6627cb9b")
thirds = song(8, 8, "charge 5 for", True).replace(" in S1 S2", "")
voice("thirds in all parts", thirds, 3, "dcecdb1990a52192")
voice("more thirds in all parts", f"reward 1 for parallel thirds\n{HYMN}", 3, "a031e1887c44ca2d")


def narrow_a_part(rng, text):
    """The melody and the bass keep their ranges, so that every chord can still be sung."""
    part, low = rng.choice(list(CHOIRS[8].items())[1:-1])
    bottom = low + rng.randint(0, 8)
    descant = f"part D {name_of(bottom + 12)} {name_of(bottom + 25)} octave above {part}\n"
    return descant + STRICT + text


def raise_the_reward(rng, text):
    points = rng.choice([40, 126, 127, 1000, 1000, 1_000_000])
    return text.replace("reward 1 ", f"reward {points} ")


def open_three_notes(rng, text):
    """Half of the time they're in a row, which is the hardest."""
    first = rng.randrange(14)
    places = rng.choice([range(first, first + 3), rng.sample(range(16), 3)])
    heading, lines = text.split("\n\n", 1)
    words = [line.split() for line in lines.splitlines()]
    for at in places:
        words[1 + at // 8 * 3][1 + at % 8] = "."
    rule = rng.choice(["", "forbid parallel fifths in S1 B2", "forbid parallel octaves in S1 T1"])
    return "\n".join([heading, rule, *map(" ".join, words)])


def reward_open_parts(rng, text):
    """A reward between two parts may be of any size, but one for more has to be small."""
    parts = rng.sample(list(CHOIRS[8]), rng.choice([2, 4, 8, 8]))
    points = rng.choice([1, 20, 1000] if len(parts) == 2 else [1, 1, 2])
    interval = rng.choice(["thirds", "thirds", "sixths"])
    return f"reward {points} for parallel {interval} in {' '.join(parts)}\n{text}"


# Each kind of edit, and the most seconds that 16 chords may take after it.
EDITS = [
    (narrow_a_part, 1),
    (raise_the_reward, 1),
    (open_three_notes, 1),
    (reward_open_parts, 3),
]

for edit, most_seconds in EDITS:
    for seed in range(2, 42):
        hymn = song(8, 16, "charge 5 for", seed % 2 == 0, seed)
        voice(f"{edit.__name__} {seed}", edit(random.Random(seed), hymn), most_seconds)
