#!/usr/bin/env python3
"""Clears the guides from a grid of nearly the largest size, and joins all that they cut."""
from support.client import SHEET, Client, line
from support.server import Server


def joins(vertices):
    return [{"op": "join", "vertex": vertex} for vertex in vertices]


def every_crossing_of_a_large_grid_is_joined():
    with Server("tidied"):
        ann, bob = Client("ann"), Client("bob")
        marks = [SHEET * i // 224 for i in range(1, 224)]
        assert ann.edit([line(0, y, SHEET, y) for y in marks]) == "accepted"
        rows = dict(ann.creases)
        whole = {"base": ann.revision, "ops": [{"op": "commit", "creases": list(rows)}]}
        for half in (marks[:112], marks[112:]):
            assert bob.edit([line(x, 0, x, SHEET) for x in half]) == "accepted"

        crossings = [vertex for vertex, at in bob.vertices.items() if 0 < at["x"] < SHEET and 0 < at["y"] < SHEET]
        assert bob.edit(joins(crossings[:35_000])) == "cannot_join"
        guides = [crease for crease, (a, b, _) in bob.creases.items() if bob.vertices[a]["x"] == bob.vertices[b]["x"]]
        for half in (guides[:25_000], guides[25_000:]):
            assert bob.edit([{"op": "delete_crease", "crease": crease} for crease in half]) == "accepted"

        # The longest line of joins is too much work, so the two share it out, all from one base.
        ann.expect_same_as(bob)
        base = bob.revision
        piece = {"base": base, "ops": [{"op": "delete_crease", "crease": max(bob.creases)}]}
        assert bob.edit(joins(crossings[:35_000])) == "too_large"
        for turn, first in enumerate(range(0, len(crossings), 8_000)):
            client = (ann, bob)[turn % 2]
            assert client.submit(client.prepare(joins(crossings[first:first + 8_000])) | {"base": base}) == "accepted"

    with Server("tidied"):
        cy = Client("cy")
        assert sorted(cy.creases.values()) == sorted(rows.values())
        assert cy.submit(cy.prepare([]) | piece) == "conflict"
        assert cy.submit(cy.prepare([]) | whole) == "accepted"
        assert all(is_committed for _, _, is_committed in cy.creases.values())


every_crossing_of_a_large_grid_is_joined()
