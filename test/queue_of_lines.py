#!/usr/bin/env python3
"""Draws a grid one short crease at a time from the blank sheet's base, and times that too."""
from queue_of_joins import MARKS, compare
from run import line


def short_creases(_):
    ends = [(a, b, c) for a in MARKS[1:-1] for b, c in zip(MARKS, MARKS[1:])]
    return [line(b, a, c, a) for a, b, c in ends] + [line(a, b, a, c) for a, b, c in ends]


compare(short_creases, creases_left=19_800)
