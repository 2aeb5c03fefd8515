#!/usr/bin/env python3
"""Times the built program on long songs and large choirs, and checks every byte that it prints.

The digests are of what the first, untuned program printed, so they also hold it to the same choice
among equally good arrangements. The songs are left in the working folder, to be profiled.
"""
import hashlib

from hymns import song
from running import voice

# Parts, chords, the rule on crossing, whether the melody keeps to its chords, and the digest.
LOADS = [
    (4, 8, "forbid", True, "3337313a8543c3d3"),
    (4, 400_000, "forbid", True, "9af982870bd6659b"),
    (4, 400_000, "forbid", False, "700b2d9fb5ca5b80"),
    (8, 2000, "forbid", True, "5030567f14354cf8"),
    (8, 2000, "forbid", False, "7291112e58671870"),
    (6, 2000, "charge 5 for", True, "1ce76bb8f8635f02"),
    (6, 2000, "charge 5 for", False, "0d18bedc0b777bb5"),
    (8, 16, "charge 5 for", True, "1a0e33ef6627cb9b"),
    (8, 16, "charge 5 for", False, "b78ee83cfd9406a7"),
]

for parts, chords, crossing, keeps_to_chords, digest in LOADS:
    name = f"{parts}-parts-{chords}-{crossing.split()[0]}"
    name += "" if keeps_to_chords else "-passing"
    done = voice(song(parts, chords, crossing, keeps_to_chords), file=f"{name}.song")
    found = hashlib.sha256(done.stdout.encode()).hexdigest()[:16]
    print(f"{name}: {done.elapsed:.3f} s, {found}")
    assert found == digest, f"expected {digest}"
