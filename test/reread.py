#!/usr/bin/env python3
"""Reads back what the built program prints for long songs, and holds it to the song's own text.

The claims start at a line's words and end at a line's table. This covers what's around them: a
file that's read in batches and pieces, pages that are typeset apart, and very wide columns.
"""
import os
import random
import re
import subprocess

LETTERS = dict(C=0, D=2, E=4, F=5, G=7, A=9, B=11)
PARTS = {"Soprano": (60, 79), "Mezzo-sopraño": (55, 74), "T": (48, 67), "Bass": (40, 60)}
CHORDS = {
    "C": "C E G", "Db": "Db F Ab", "C#": "C# E# G#", "G7": "G B D F", "Am": "A C E",
    "Bbmaj7": "Bb D F A", "F#m7b5": "F# A C E", "(Cb,Eb,Gb,Bbb,Db)": "Cb Eb Gb Bbb Db",
}
HEADING = """\
part Soprano C4 G5
part Mezzo-sopraño G3 D5
part T C3 G4
forbid crossing
charge 2 for leaps over 1
"""


def pitch_of(name):
    letter, signs, octave = re.fullmatch(r"([A-G])([#b]*)(-?\d+)", name).groups()
    return LETTERS[letter] + signs.count("#") - signs.count("b") + 12 * (int(octave) + 1)


# Each part's notes to fix, with several spellings of a pitch. They never force a crossing.
NOTES = {
    "Soprano": "A4 Bbb4 G##4 A#4 Bb4 B4 Cb5 C5 B#4 C#5 Db5 D5 G5 C#######5".split(),
    "Bass": "E2 Fb2 F2 E#2 G2 G#2 Ab2 A2".split(),
}


def any_lines(rng, chords):
    """Returns each line's chord symbols, and the notes that are fixed under them by part."""
    lines = []
    while chords > 0:
        count = min(chords, rng.choice([1, 3, 8, 8, 8, 40]))
        chords -= count
        fixed = {
            part: [rng.choice(notes) if rng.random() < 0.8 else "." for _ in range(count)]
            for part, notes in rng.sample(list(NOTES.items()), rng.randint(0, 2))}
        lines.append((rng.choices(list(CHORDS), [30] * 7 + [1], k=count), fixed))
    return lines


def text_of(lines):
    return "".join(
        f"chords {' '.join(symbols)}\n"
        + "".join(f"{part} {' '.join(notes)}\n" for part, notes in fixed.items())
        for symbols, fixed in lines)


def voice(song):
    with open("long.song", "w", encoding="utf-8") as file:
        file.write(f"{song}part Bass E2 C4\n")
    command = [os.environ["PROGRAM"], "long.song"]
    return subprocess.run(command, capture_output=True, encoding="utf-8")


def check_voiced(lines):
    run = voice(HEADING + text_of(lines))
    assert run.returncode == 0, run.stderr
    *tables, summary = run.stdout.split("\n\n")
    assert len(tables) == len(lines)

    sung = {part: [] for part in PARTS}
    for table, (symbols, fixed) in zip(tables, lines):
        rows = [row.split() for row in table.splitlines()]
        assert rows[0] == ["chords", *symbols], table
        assert [row[0] for row in rows[1:]] == list(PARTS), table
        for part, *names in rows[1:]:
            assert len(names) == len(symbols), table
            for name, symbol, wanted in zip(names, symbols, fixed.get(part, "." * len(names))):
                is_tone = name.rstrip("0123456789") in CHORDS[symbol].split()
                assert is_tone if wanted == "." else name == wanted, table
                assert PARTS[part][0] <= pitch_of(name) <= PARTS[part][1], table
                sung[part].append(pitch_of(name))

    assert all(list(v) == sorted(v, reverse=True) for v in zip(*sung.values()))
    leaps = [abs(a - b) for line in sung.values() for a, b in zip(line, line[1:])]
    cost = sum(2 * max(leap - 1, 0) for leap in leaps)
    assert summary.startswith(f"# Cost {cost}, with {sum(leaps):,} semitones"), summary


def check_refused(lines, at):
    """Puts an obstacle before line `at`, and a different one at the end."""
    start = f"{HEADING}forbid leaps over 12 in Soprano\n{text_of(lines[:at])}"
    run = voice(f"{start}chords C C C\nSoprano G4 E4 G5\n{text_of(lines[at:])}chords C\nT C2\n")
    chord, line = sum(len(symbols) for symbols, _ in lines[:at]) + 3, start.count("\n") + 1
    assert (run.returncode, run.stdout) == (1, ""), run.stderr
    assert run.stderr.startswith(f"voicer: chord {chord} (C, number 3 on line {line})"), run.stderr


for seed, chords in enumerate([100, 9000, 120_000]):
    lines = any_lines(random.Random(seed), chords)
    check_voiced(lines)
    check_refused(lines, len(lines) * 3 // 4)
    print(f"{chords} chords, in {os.path.getsize('long.song')} bytes, were read back")
