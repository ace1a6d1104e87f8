#!/usr/bin/env python3
"""Draws, commits and assigns the largest pattern that the built server allows, across restarts."""
from collections import Counter

from support.client import SHEET, Client, assign, line
from support.server import Server


def the_largest_pattern_is_drawn_committed_and_kept():
    with Server("large"):
        ann, watcher = Client("ann"), Client("watcher")
        marks = [SHEET * i // 224 for i in range(1, 224)]
        assert ann.edit([line(0, y, SHEET, y) for y in marks]) == "accepted"
        for half in (marks[:112], marks[112:]):
            assert ann.edit([line(x, 0, x, SHEET) for x in half]) == "accepted"
        commit = {"op": "commit", "creases": list(ann.creases)}
        assert ann.edit([commit]) == "accepted"
        assert ann.edit([line(1000 * i, 1000, 1000 * i, 2000) for i in range(1, 97)]) == "accepted"
        assert len(ann.creases) == 100_000
        assert ann.edit([line(1000, 5000, 2000, 5000)]) == "full"
        watcher.expect_same_as(ann)
        stale = ann.prepare([{"op": "delete_crease", "crease": commit["creases"][-1]}])
        assert watcher.edit([commit]) == "accepted"

    with Server("large"):
        watcher.expect_same_as(Client("latecomer"))
        ann.connect()
        assert ann.submit(stale) == "conflict"


def the_largest_pattern_is_assigned_and_kept():
    with Server("large"):  # as the last test left it
        cy, di = Client("cy"), Client("di")

        def is_valley(a, b):  # Every other piece of each upright line is, so each vertex has one.
            return a["x"] == b["x"] and round(min(a["y"], b["y"]) * 224 / SHEET) % 2 == 0

        valleys = {crease for crease, (a, b, _) in cy.creases.items() if is_valley(cy.vertices[a], cy.vertices[b])}
        ops = [assign(valleys, "valley"), assign(cy.creases.keys() - valleys, "mountain")]
        assert cy.edit([assign(cy.creases, "mountain")]) == "wrong_fold_count"
        same, other = di.prepare(ops), di.prepare([assign(di.creases, "unassigned")])
        assert cy.edit(ops) == "accepted"
        assert di.submit(same) == "accepted"
        assert Counter(cy.folds.values()) == {"valley": len(valleys), "mountain": 100_000 - len(valleys)}

    with Server("large"):
        di.expect_same_as(Client("latecomer"))
        di.connect()
        assert di.submit(other) == "conflict"


the_largest_pattern_is_drawn_committed_and_kept()
the_largest_pattern_is_assigned_and_kept()
