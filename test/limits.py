#!/usr/bin/env python3
"""Sends the built server the most vertices and the longest lines that it allows."""
import random

from support.client import SHEET, Client, line, point
from support.server import Server


def the_most_vertices_are_allowed():
    with Server("dotted"):
        ann = Client("ann")
        dots = [{"op": "add_vertex", "at": point(i % 400 * 2 * 10**6, i // 400 * 10**6)} for i in range(100_001)]
        for first in range(0, 100_000, 10_000):
            assert ann.edit(dots[first:first + 10_000]) == "accepted"
        assert len(ann.vertices) == 100_000 and ann.edit(dots[100_000:]) == "full"


def the_longest_lines_are_answered():
    with Server("long"):
        ann, rng = Client("ann"), random.Random(1)
        tangle = [line(*(rng.randrange(SHEET) for _ in range(4))) for _ in range(9900)]
        assert ann.edit(tangle) == "too_large"
        assert ann.edit([line(0, 0, SHEET, SHEET)]) == "accepted" and len(ann.creases) == 1

        ann.socket.sendall(b" " * ((1 << 20) + 2) + b"\n")
        assert ann.receive()["code"] == "bad_request"


the_most_vertices_are_allowed()
the_longest_lines_are_answered()
