#!/usr/bin/env python3
"""Compares the built program with a brute-force voicer, from a song's text to the printed lines.

The other tests run vector code a lane at a time, so this is what checks the real instructions.
"""
import itertools
import os
import random
import re
import subprocess
import sys

NAMES = "C C# D Eb E F F# G Ab A Bb B".split()
CHORDS = {
    "C": [0, 4, 7], "F": [5, 9, 0], "G7": [7, 11, 2, 5], "Dm": [2, 5, 9], "Bb5": [10, 5],
    "F#dim7": [6, 9, 0, 3], "C/G": [0, 4, 7], "F/G": [5, 9, 0, 7], "(Cb,E#)": [11, 5],
}
# What each of those chords' notes is called, in the same order.
DEGREES = {
    "C": "root third fifth", "F": "root third fifth", "G7": "root third fifth seventh",
    "Dm": "root third fifth", "Bb5": "root fifth", "F#dim7": "root third - seventh",
    "C/G": "root third fifth", "F/G": "root third fifth second", "(Cb,E#)": "root third",
}
NOTES = "root root third third fifth fifth seventh second ninth sixth C E# Gb G".split()
INTERVALS = (
    "octaves seconds seconds thirds thirds fourths tritones fifths sixths sixths sevenths sevenths"
).split()


def name_of(pitch):
    return f"{NAMES[pitch % 12]}{pitch // 12 - 1}"


def pitch_of(name):
    letter, signs, octave = re.fullmatch(r"([A-G])([#b]*)(-?\d+)", name).groups()
    return NAMES.index(letter) + signs.count("#") - signs.count("b") + 12 * (int(octave) + 1)


def gaps(voicing):
    pitches = sorted(voicing)
    return [high - low for low, high in zip(pitches, pitches[1:])]


def any_feature(rng, parts):
    """Returns a feature's words, and how to count it in a voicing or else in a move."""
    n = rng.randrange(13)
    kind = rng.choice(INTERVALS + ["octaves", "fifths"])

    def parallels(a, b):
        return sum(
            (b[i] - a[i]) * (b[j] - a[j]) > 0
            and INTERVALS[abs(a[i] - a[j]) % 12] == kind == INTERVALS[abs(b[i] - b[j]) % 12]
            for i, j in itertools.combinations(range(parts), 2))

    return rng.choice([
        (f"gaps over {n + 5}", lambda _, v: sum(max(g - n - 5, 0) for g in gaps(v)), None),
        (f"upper gaps under {n // 3}",
         lambda _, v: sum(max(n // 3 - g, 0) for g in gaps(v)[1:]), None),
        (f"spread over {n + 14}", lambda _, v: max(max(v) - min(v) - n - 14, 0), None),
        ("crossing", lambda _, v: sum(a < b for a, b in zip(v, v[1:])), None),
        ("inversions", lambda c, v: "/" not in c and min(v) % 12 != CHORDS[c][0], None),
        (f"leaps over {n}", None, lambda a, b: sum(max(abs(x - y) - n, 0) for x, y in zip(a, b))),
        (f"leaps over {n} in P0", None, lambda a, b: max(abs(a[0] - b[0]) - n, 0)),
        (f"parallel {kind}", None, parallels),
        (f"parallel {kind}", None, parallels),
    ])


def fitting(note, chord):
    if note[0].isupper():
        return {pitch_of(note + "4") % 12} & set(CHORDS[chord])
    degree = "second" if note == "ninth" else note
    return {tone for tone, word in zip(CHORDS[chord], DEGREES[chord].split()) if word == degree}


def any_note_feature(rng):
    note = rng.choice(NOTES)

    def singers(chord, voicing):
        return [sum(p % 12 == tone for p in voicing) for tone in fitting(note, chord)]

    return rng.choice([
        (f"missing {note}", lambda c, v: singers(c, v).count(0)),
        (f"doubled {note}", lambda c, v: sum(n - 1 for n in singers(c, v) if n)),
    ])


def cost(rules, *args):
    counts = [(points, count(*args)) for points, count in rules]
    if any(points is None and count for points, count in counts):
        return None
    return sum(points * count for points, count in counts if count)


def verb_for(points):
    return {None: "forbid", -2: "reward 2 for"}.get(points, f"charge {points} for")


def required_bass(chord, forbids_inversions):
    if "/" in chord:
        return NAMES.index(chord[-1])
    return CHORDS[chord][0] if forbids_inversions else None


def candidates(ranges, chord, bass, fixed, allowed):
    tones = set(CHORDS[chord])
    needed = tones.difference(*(fitting(note, chord) for note in allowed))
    choices = [
        [p for p in pitches if (p == note if note else p % 12 in tones)]
        for pitches, note in zip(ranges, fixed)]
    held = tones & {p % 12 for p in fixed if p}

    def is_dealt(v, open_parts):
        return len(tones & {p % 12 for p in v}) == min(len(tones), len(held) + open_parts)

    def doubles_bass(v):
        lowest = min(v)
        if bass not in held:
            return False
        if lowest not in fixed:
            return True
        return any(v[i] == lowest and not fixed[i] for i in range(fixed.index(lowest), len(v)))

    return [
        v for v in itertools.product(*choices)
        if bass in (None, min(v) % 12)
        and (is_dealt(v, fixed.count(None))
             or needed <= {p % 12 for p in v}
             or doubles_bass(v) and is_dealt(v, fixed.count(None) - 1))]


def solve(chords, layers, spacing, moving):
    """Returns the best (cost, movement), or else the number of the first unreachable chord."""
    reached = {}
    for number, (chord, layer) in enumerate(zip(chords, layers), 1):
        earlier, reached = reached, {}
        for to in layer:
            price = cost(spacing, chord, to)
            if price is None:
                continue
            ways = [(price, 0)] if number == 1 else [
                (so_far + step + price, moved + sum(abs(x - y) for x, y in zip(start, to)))
                for start, (so_far, moved) in earlier.items()
                if (step := cost(moving, start, to)) is not None]
            if ways:
                reached[to] = min(ways)
        if not reached:
            return number
    return min(reached.values())


def compare(seed, fixed_bass, has_note_rules):
    """`fixed_bass` says where to fix each required bass: high in the top part, or low in any."""
    rng = random.Random(seed)
    # Allowing a note to be missing multiplies the moves that have to be tried.
    widths = [36, 20, 14] if has_note_rules else [50, 25, 18, 14]
    parts = rng.randint(2, len(widths) + 1)
    lows = [60 - 5 * part + rng.randrange(4) for part in range(parts)]
    ranges = [range(low, low + widths[parts - 2]) for low in lows]
    lines = [f"part P{i} {name_of(r[0])} {name_of(r[-1])}" for i, r in enumerate(ranges)]

    spacing, moving = [], []
    for _ in range(rng.randrange(7)):
        words, in_voicing, in_move = any_feature(rng, parts)
        points = rng.choice([None, 1, 3, 1000, 2 if "leaps" in words else -2])
        lines.append(f"{verb_for(points)} {words}")
        (spacing if in_voicing else moving).append((points, in_voicing or in_move))

    chords = rng.choices(list(CHORDS), k=rng.randint(1, 6))
    fixed = [[rng.choice(r) if rng.random() < 0.1 else None for r in ranges] for _ in chords]
    if fixed_bass and rng.random() < 0.5:
        lines.append("forbid inversions")
    basses = [required_bass(chord, "forbid inversions" in lines) for chord in chords]
    if fixed_bass:
        for notes, bass in zip(fixed, basses):
            part, end = (0, max) if fixed_bass == "high" else (rng.randrange(parts), min)
            notes[part] = end((p for p in ranges[part] if p % 12 == bass), default=notes[part])

    allowed = []
    if has_note_rules:
        allowed = rng.sample(NOTES, rng.randrange(4))
        lines += [f"allow missing {note}" for note in allowed]
        for _ in range(rng.randrange(4)):
            words, in_voicing = any_note_feature(rng)
            points = rng.choice([None, 1, 3, 20, 1000, -2])
            lines.append(f"{verb_for(points)} {words}")
            spacing.append((points, in_voicing))

    lines.append("chords " + " ".join(chords))
    for part, notes in enumerate(zip(*fixed)):
        lines.append(f"P{part} " + " ".join(name_of(p) if p else "." for p in notes))

    song = "\n".join(lines)
    run = subprocess.run([os.environ["PROGRAM"]], input=song, capture_output=True, text=True)
    shown = f"seed {seed}:\n{song}\n\n{run.stdout}{run.stderr}"
    layers = [candidates(ranges, *beat, allowed) for beat in zip(chords, basses, fixed)]
    best = solve(chords, layers, spacing, moving)
    if isinstance(best, int):
        assert run.returncode == 1 and run.stderr.startswith(f"voicer: chord {best} ("), shown
        return False

    assert run.returncode == 0 and f"# Cost {best[0]}, with {best[1]} " in run.stdout, shown
    rows = [map(pitch_of, row.split()[1:]) for row in run.stdout.splitlines()[1:parts + 1]]
    path = list(zip(*rows))
    assert len(path) == len(chords) and all(v in layer for v, layer in zip(path, layers)), shown
    assert solve(chords, [[v] for v in path], spacing, moving) == best, shown
    for note in allowed:
        times = sum(len(fitting(note, c) - {p % 12 for p in v}) for c, v in zip(chords, path))
        assert f" 0  allow missing {note} (x{times})\n" in run.stdout, shown
    return True


songs = int(sys.argv[1]) if len(sys.argv) > 1 else 200
for has_note_rules, fixed_bass in itertools.product([False, True], [None, "high", "low"]):
    voiced = sum(compare(seed, fixed_bass, has_note_rules) for seed in range(songs))
    print(f"{voiced} songs were voiced, and {songs - voiced} had a chord that can't be reached")
    assert songs / 2 < voiced < songs
