#!/usr/bin/env python3
"""Drags the rows of a grid of nearly the largest size, from before its columns were drawn."""
from collections import Counter

from support.client import SHEET, Client, line, point
from support.server import Server


def a_stale_drag_across_a_large_grid_stays_straight():
    with Server("dragged"):
        ann, bob = Client("ann"), Client("bob")
        marks = [SHEET * i // 221 for i in range(1, 221)]
        assert ann.edit([line(0, y, SHEET, y) for y in marks]) == "accepted"
        drags = [
            {"op": "move_vertex", "vertex": vertex, "to": point(at["x"], at["y"] + 10**6)}
            for vertex, at in ann.vertices.items()
        ]
        every_row, five_rows = ann.prepare(drags), ann.prepare(drags[:10])
        for half in (marks[:110], marks[110:]):
            assert bob.edit([line(x, 0, x, SHEET) for x in half]) == "accepted"

        assert ann.submit(every_row) == "too_large"
        assert ann.submit(five_rows) == "accepted"
        ends = [(ann.vertices[a], ann.vertices[b]) for a, b, _ in ann.creases.values()]
        rows = Counter((a["y"], b["y"]) for a, b in ends if a["x"] != b["x"])
        assert rows == {(y, y): 221 for y in [y + 10**6 for y in marks[:5]] + marks[5:]}
        bob.expect_same_as(ann)


a_stale_drag_across_a_large_grid_stays_straight()
