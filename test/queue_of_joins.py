#!/usr/bin/env python3
"""Times a long queue of joins from one base, at every crossing of a grid whose columns have gone."""
from support.client import SHEET, line
from support.queues import expect_one_base_to_be_quick


def joins(ann):
    marks = [SHEET * i // 100 for i in range(1, 100)]
    assert ann.edit([line(0, y, SHEET, y) for y in marks]) == "accepted"
    assert ann.edit([line(x, 0, x, SHEET) for x in marks]) == "accepted"
    columns = [crease for crease, (a, b, _) in ann.creases.items() if ann.vertices[a]["x"] == ann.vertices[b]["x"]]
    assert ann.edit([{"op": "delete_crease", "crease": crease} for crease in columns]) == "accepted"
    crossings = [vertex for vertex, at in ann.vertices.items() if 0 < at["x"] < SHEET and 0 < at["y"] < SHEET]
    return [{"op": "join", "vertex": vertex} for vertex in crossings]


expect_one_base_to_be_quick(joins, creases_left=99)
