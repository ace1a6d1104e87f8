#!/usr/bin/env python3
"""Sends a long queue of joins from one base, which may take twice as long as from the latest."""
import os
from concurrent.futures import ThreadPoolExecutor

from run import SHEET, Client, line, servers, start_server, stop_server

MARKS = [SHEET * i // 100 for i in range(101)]


def joins(ann):
    assert ann.edit([line(0, y, SHEET, y) for y in MARKS[1:-1]]) == "accepted"
    assert ann.edit([line(x, 0, x, SHEET) for x in MARKS[1:-1]]) == "accepted"
    columns = [crease for crease, (a, b, _) in ann.creases.items() if ann.vertices[a]["x"] == ann.vertices[b]["x"]]
    assert ann.edit([{"op": "delete_crease", "crease": crease} for crease in columns]) == "accepted"
    crossings = [vertex for vertex, at in ann.vertices.items() if 0 < at["x"] < SHEET and 0 < at["y"] < SHEET]
    return [{"op": "join", "vertex": vertex} for vertex in crossings]


def processor_time():
    """Returns the server's, which a busy machine disturbs less than it does the clock."""
    with open(f"/proc/{servers[-1].pid}/stat") as stat:
        return sum(map(int, stat.read().rsplit(")", 1)[1].split()[11:13])) / os.sysconf("SC_CLK_TCK")


def time_queue(prepare, is_stale, creases_left):
    start_server(f"{prepare.__name__}-{is_stale}")
    ann = Client("ann")
    ops, base = prepare(ann), ann.revision
    edits = [ann.prepare([op]) | {"base": base if is_stale else base + i} for i, op in enumerate(ops)]
    start = processor_time()
    with ThreadPoolExecutor(1) as pool:
        pool.submit(lambda: [ann.send(edit) for edit in edits])
        for _ in edits:
            assert [ann.receive()["type"] for _ in range(2)] == ["revision", "accepted"]
    seconds = processor_time() - start
    assert len(ann.creases) == creases_left
    stop_server()
    return seconds


def compare(prepare, creases_left):
    try:
        fresh, stale = (time_queue(prepare, is_stale, creases_left) for is_stale in (False, True))
        assert stale <= 2 * fresh, f"{prepare.__name__} took {stale:.1f} s, against {fresh:.1f} s"
    finally:
        for server in servers:
            server.kill()


if __name__ == "__main__":
    compare(joins, creases_left=99)
