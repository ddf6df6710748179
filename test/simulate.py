#!/usr/bin/env python3
"""Plays pools as a game would, and compares what's heard with the built program's exact figures.

These pools are too large for the model in src/model.tests.
"""
import os
import random
import subprocess
from collections import Counter
from fractions import Fraction

PLAYS = 300_000
GAPS = 12
TOLERANCE = 0.005  # Over five standard deviations, and the seed is fixed.


def play(weights, sounds, method, ban, modifiers):
    """Returns the clips that are played, by number, and how many of them needed a shorter ban."""
    rng = random.Random(1)
    units = range(len(weights)) if "by clip" in modifiers else sounds
    played, bag, bag_start, gave_way = [], [], 0, 0
    while len(played) < PLAYS:
        if not bag:
            bag = [clip for clip, weight in enumerate(weights) for _ in range(weight)]
            bag_start = len(played)
        end = bag_start if method == "bag seam" else len(played)
        for length in range(ban, -1, -1) if "soft" in modifiers else [ban]:
            banned = {units[clip] for clip in played[max(len(played) - length, 0):end]}
            eligible = [clip for clip in bag if units[clip] not in banned]
            if eligible:
                break
        gave_way += length < ban
        clip = rng.choice(eligible)
        if method != "weighted ban":
            bag.remove(clip)
        played.append(clip)
    return played, gave_way


def solve(weights, sounds, method, ban, modifiers):
    """Returns the program's share for each clip, its chance for each gap, and that of giving way."""
    lines = ["pool p", f"rule {method} {ban} {modifiers}"]
    for clip, weight in enumerate(weights):
        lines.append(f"clip c{clip} weight {weight}")
        if sounds.index(sounds[clip]) != clip:
            lines.append(f"alike c{clip} c{sounds.index(sounds[clip])}")
    report = subprocess.run(
        [os.environ["PROGRAM"], "--exact", "--gaps", str(GAPS)],
        input="\n".join(lines), capture_output=True, text=True, check=True,
    ).stdout
    parts = [[row.split() for row in part.splitlines()] for part in report.split("\n\n")]
    has_alike = len(set(sounds)) < len(sounds)
    can_lock = "by clip" in modifiers and has_alike and 4 <= len(weights) <= ban + 1
    assert len(parts) == 4 + ("soft" in modifiers) + can_lock, report
    assert report.endswith("one session may do worse.\n") == can_lock, report
    shares = [Fraction(row[3]) for row in parts[1][1:-1]]
    gaps = [Fraction(row[1]) for row in parts[3][1:GAPS + 1]]
    if sum(gaps) == 1:  # The table stops at the longest gap.
        gaps += [0] * (GAPS - len(gaps))
    return shares, gaps, Fraction(parts[4][0][5]) if "soft" in modifiers else 0


def check(weights, sounds, method, ban, modifiers=""):
    shares, gaps, gives_way = solve(weights, sounds, method, ban, modifiers)
    assert len(shares) == len(weights) and len(gaps) == GAPS
    assert sum(shares) == 1, shares

    played, gave_way = play(weights, sounds, method, ban, modifiers)
    assert abs(gave_way / PLAYS - gives_way) < TOLERANCE, (method, "giving way")

    last_heard, heard_gaps = {}, Counter()
    for at, clip in enumerate(played):
        if sounds[clip] in last_heard:
            heard_gaps[at - last_heard[sounds[clip]]] += 1
        last_heard[sounds[clip]] = at

    for clip, share in enumerate(shares):
        assert abs(played.count(clip) / PLAYS - share) < TOLERANCE, (method, "clip", clip)
    for gap, chance in enumerate(gaps, 1):
        assert abs(heard_gaps[gap] / PLAYS - chance) < TOLERANCE, (method, "gap", gap)
        assert chance > 0 or heard_gaps[gap] == 0, (method, "impossible gap", gap)


check([9, 7, 5, 4, 3, 2, 2, 1, 1], "abcdefagg", "weighted ban", 3)
check([3, 2, 2, 1, 1, 1, 1, 1, 1], "abcddefgh", "bag seam", 4)
check([5, 3, 2, 1, 1], "abcdd", "bag ban", 0)
check([1] * 12, "abcdefghijkl", "bag ban", 5)
check([9, 7, 5, 4, 3, 2, 2, 1, 1], "abcdefagg", "weighted ban", 3, "by clip")
check([1] * 12, "aabbcdefghij", "bag ban", 3, "soft")
check([3, 2, 2, 1, 1, 1, 1, 1], "abcaddef", "bag ban", 3, "by clip soft")
check([4, 3, 2, 1], "abcc", "bag seam", 5, "by clip soft")
