"""Makes up songs with a melody and nine rules, for the scripts that time the built program.

A seed always gives the same song. The digests in load.py and edits.py rely on that.
"""
import random

NAMES = "C C# D Eb E F F# G Ab A Bb B".split()
CHOIRS = {
    4: dict(S=60, A=53, T=48, B=40),
    6: dict(S1=60, S2=58, A=53, T=48, B1=43, B2=40),
    8: dict(S1=60, S2=58, A1=55, A2=53, T1=48, T2=46, B1=43, B2=40),
}
CHORDS = {
    "F": [5, 9, 0], "Gm": [7, 10, 2], "Am": [9, 0, 4], "Bb": [10, 2, 5], "C": [0, 4, 7],
    "Dm": [2, 5, 9], "C7": [0, 4, 7, 10], "Gm7": [7, 10, 2, 5], "Fmaj7": [5, 9, 0, 4],
    "Dm7": [2, 5, 9, 0], "Am7": [9, 0, 4, 7], "Bbmaj7": [10, 2, 5, 9], "F/A": [5, 9, 0],
    "F/C": [5, 9, 0], "C/E": [0, 4, 7], "Bb/D": [10, 2, 5], "C7/G": [0, 4, 7, 10],
}
SCALE = [5, 7, 9, 10, 0, 2, 4]


def name_of(pitch):
    return f"{NAMES[pitch % 12]}{pitch // 12 - 1}"


def beats(rng, keeps_to_chords):
    """Never puts the melody on a slash bass twice running, which could force parallel octaves."""
    melody, was_on_bass = 72, False
    while True:
        chord = rng.choice(list(CHORDS))
        classes = CHORDS[chord] if keeps_to_chords else SCALE
        steps = range(max(65, melody - 4), min(79, melody + 4) + 1)
        pitch = rng.choice([p for p in steps if p % 12 in classes])
        is_on_bass = chord.endswith("/" + NAMES[pitch % 12])
        if not (is_on_bass and was_on_bass):
            melody, was_on_bass = pitch, is_on_bass
            yield chord, name_of(pitch)


def song(parts, chords, crossing, keeps_to_chords, seed=1):
    top, second, *_, bottom = CHOIRS[parts]
    lines = [f"part {p} {name_of(low)} {name_of(low + 21)}" for p, low in CHOIRS[parts].items()]
    lines += [
        f"{crossing} crossing", "forbid leaps over 12",
        f"forbid parallel octaves in {top} {bottom}", "charge 1 for leaps over 2",
        "charge 6 for parallel fifths", "charge 3 for upper gaps over 9",
        "charge 2 for gaps under 1", "charge 4 for inversions",
        f"reward 1 for parallel thirds in {top} {second}"]
    source = beats(random.Random(seed), keeps_to_chords)
    for _ in range(chords // 8):
        symbols, melody = zip(*(next(source) for _ in range(8)))
        lines += ["", "chords " + " ".join(symbols), f"{top} " + " ".join(melody)]
    return "\n".join(lines) + "\n"
