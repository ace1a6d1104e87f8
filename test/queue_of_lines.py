#!/usr/bin/env python3
"""Times a long queue that draws a grid, one short crease at a time, from the blank sheet's base."""
from support.client import SHEET, line
from support.queues import expect_one_base_to_be_quick


def short_creases(_):
    marks = [SHEET * i // 100 for i in range(101)]
    ends = [(a, b, c) for a in marks[1:-1] for b, c in zip(marks, marks[1:])]
    return [line(b, a, c, a) for a, b, c in ends] + [line(a, b, a, c) for a, b, c in ends]


expect_one_base_to_be_quick(short_creases, creases_left=19_800)
