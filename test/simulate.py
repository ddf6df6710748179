#!/usr/bin/env python3
"""Plays pools as a game would, and compares what's heard with the built program's exact figures.

These pools are too large for the model in src/model.tests.
"""
import os
import random
import subprocess
from collections import Counter
from fractions import Fraction

PLAYS = 300_000
GAPS = 12
TOLERANCE = 0.005  # Over five standard deviations, and the seed is fixed.


def play(weights, sounds, method, ban):
    """Returns the clips that are played, by number."""
    rng = random.Random(1)
    played, bag, bag_start = [], [], 0
    while len(played) < PLAYS:
        if not bag:
            bag = [clip for clip, weight in enumerate(weights) for _ in range(weight)]
            bag_start = len(played)
        end = bag_start if method == "bag seam" else len(played)
        banned = {sounds[clip] for clip in played[max(len(played) - ban, 0):end]}
        clip = rng.choice([clip for clip in bag if sounds[clip] not in banned])
        if method != "weighted ban":
            bag.remove(clip)
        played.append(clip)
    return played


def solve(weights, sounds, method, ban):
    """Returns the program's share for each clip, and its chance for each gap."""
    lines = ["pool p", f"rule {method} {ban}"]
    for clip, weight in enumerate(weights):
        lines.append(f"clip c{clip} weight {weight}")
        if sounds.index(sounds[clip]) != clip:
            lines.append(f"alike c{clip} c{sounds.index(sounds[clip])}")
    report = subprocess.run(
        [os.environ["PROGRAM"], "--exact", "--gaps", str(GAPS)],
        input="\n".join(lines), capture_output=True, text=True, check=True,
    ).stdout
    _, clips, _, gaps = ([row.split() for row in part.splitlines()] for part in report.split("\n\n"))
    return [Fraction(row[3]) for row in clips[1:-1]], [Fraction(row[1]) for row in gaps[1:GAPS + 1]]


def check(weights, sounds, method, ban):
    shares, gaps = solve(weights, sounds, method, ban)
    assert len(shares) == len(weights) and len(gaps) == GAPS
    assert sum(shares) == 1, shares

    played = play(weights, sounds, method, ban)
    last_heard, heard_gaps = {}, Counter()
    for at, clip in enumerate(played):
        if sounds[clip] in last_heard:
            heard_gaps[at - last_heard[sounds[clip]]] += 1
        last_heard[sounds[clip]] = at

    for clip, share in enumerate(shares):
        assert abs(played.count(clip) / PLAYS - share) < TOLERANCE, (method, "clip", clip)
    for gap, chance in enumerate(gaps, 1):
        assert abs(heard_gaps[gap] / PLAYS - chance) < TOLERANCE, (method, "gap", gap)
        assert chance > 0 or heard_gaps[gap] == 0, (method, "impossible gap", gap)


check([9, 7, 5, 4, 3, 2, 2, 1, 1], "abcdefagg", "weighted ban", 3)
check([3, 2, 2, 1, 1, 1, 1, 1, 1], "abcddefgh", "bag seam", 4)
check([5, 3, 2, 1, 1], "abcdd", "bag ban", 0)
check([1] * 12, "abcdefghijkl", "bag ban", 5)
