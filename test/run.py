#!/usr/bin/env python3
"""Runs the built server with real sockets: a crowd of designers through a kill, and the most
vertices and longest lines that it allows. The runner sets PROGRAM and PORT."""
import json
import os
import random
import socket
import subprocess
import threading
from collections import Counter
from concurrent.futures import ThreadPoolExecutor

SHEET = 10**9
PORT = int(os.environ["PORT"])
servers = []


def start_server(data):
    command = [os.environ["PROGRAM"], "--listen", f"127.0.0.1:{PORT}", "--data", data]
    servers.append(subprocess.Popen(command, stdout=subprocess.PIPE))
    assert servers[-1].stdout.readline().startswith(b"listening")


def stop_server():
    servers[-1].terminate()
    assert servers[-1].wait(30) == 0


class Client:
    """Keeps a copy of the pattern, as README.md describes."""

    def __init__(self, name):
        self.name, self.number = name, 0
        self.connect()

    def connect(self):
        self.socket = socket.create_connection(("127.0.0.1", PORT), timeout=120)
        self.lines = self.socket.makefile("rb")
        self.send({"type": "hello", "name": self.name})
        assert [self.receive()["type"] for _ in range(2)] == ["welcome", "snapshot"]

    def send(self, message):
        self.socket.sendall(json.dumps(message, separators=(",", ":")).encode() + b"\n")

    def receive(self):
        line = self.lines.readline()
        if not line.endswith(b"\n"):
            raise ConnectionError("the server hung up")
        message = json.loads(line)
        if message["type"] == "snapshot":
            self.revision = message["revision"]
            self.vertices = {v["vertex"]: v["at"] for v in message["vertices"]}
            self.creases = {c["crease"]: (c["from"], c["to"], c["committed"]) for c in message["creases"]}
            self.folds = {c["crease"]: c["fold"] for c in message["creases"]}
        elif message["type"] == "revision":
            self.revision += 1
            assert message["revision"] == self.revision
            for change in message["changes"]:
                self.follow(change)
        return message

    def follow(self, change):
        kind, crease = change["change"], change.get("crease")
        if kind in ("vertex_added", "vertex_moved"):
            self.vertices[change["vertex"]] = change["at"]
        elif kind == "vertex_deleted":
            del self.vertices[change["vertex"]]
        elif kind == "crease_added":
            self.creases[crease] = (change["from"], change["to"], False)
            self.folds[crease] = "unassigned"
        elif kind == "crease_moved":
            self.creases[crease] = (change["from"], change["to"], self.creases[crease][2])
        elif kind == "crease_committed":
            self.creases[crease] = self.creases[crease][:2] + (True,)
        elif kind == "crease_assigned":
            self.folds[crease] = change["fold"]
        elif kind == "crease_split":
            committed, fold = self.creases.pop(crease)[2], self.folds.pop(crease)
            for piece in change["pieces"]:
                self.creases[piece["crease"]] = (piece["from"], piece["to"], committed)
                self.folds[piece["crease"]] = fold
        else:
            assert kind == "crease_deleted"
            del self.creases[crease], self.folds[crease]

    def prepare(self, ops):
        self.number += 1
        return {"type": "edit", "number": self.number, "base": self.revision, "ops": ops}

    def submit(self, edit):
        """Returns "accepted", or the kind of problem."""
        self.send(edit)
        while (answer := self.receive())["type"] in ("revision", "snapshot"):
            pass
        assert answer["number"] == edit["number"], answer
        return "accepted" if answer["type"] == "accepted" else answer["problem"]["kind"]

    def edit(self, ops):
        return self.submit(self.prepare(ops))

    def expect_same_as(self, other):
        while self.revision < other.revision:
            self.receive()
        assert (self.vertices, self.creases, self.folds) == (other.vertices, other.creases, other.folds)


def point(x, y):
    return {"x": x, "y": y}


def line(x1, y1, x2, y2):
    return {"op": "add_crease", "from": {"at": point(x1, y1)}, "to": {"at": point(x2, y2)}}


def assign(creases, fold):
    return {"op": "assign", "creases": list(creases), "fold": fold}


def random_op(rng, client):
    a, b = rng.randrange(SHEET), rng.randrange(SHEET)
    if not client.creases or rng.random() < 0.3:
        return rng.choice([line(0, a, SHEET, b), line(a, 0, b, SHEET)])
    crease, vertex = rng.choice(list(client.creases)), rng.choice(list(client.vertices))
    return rng.choice([
        {"op": "move_vertex", "vertex": vertex, "to": point(a, b)},
        {"op": "delete_vertex", "vertex": vertex},
        {"op": "move_crease", "crease": crease, "from": {"vertex": vertex}, "to": {"at": point(a, b)}},
        {"op": "delete_crease", "crease": crease},
        {"op": "commit", "creases": [crease]},
        assign([crease], rng.choice(["mountain", "valley", "unassigned"])),
    ])


def a_crowd_agrees_after_a_kill():
    start_server("crowd")
    clients = [Client(f"designer-{i}") for i in range(20)]
    is_under_way, is_back = threading.Event(), threading.Event()

    def design(client):
        rng, accepted = random.Random(client.name), 0
        for _ in range(15):
            edit = client.prepare([random_op(rng, client)])
            try:
                outcome = client.submit(edit)
            except ConnectionError:
                assert is_back.wait(60)
                client.connect()
                outcome = client.submit(edit)
            accepted += outcome == "accepted"
            if client.number == 5:
                is_under_way.set()
        return accepted

    with ThreadPoolExecutor(len(clients)) as pool:
        counts = pool.map(design, clients)
        assert is_under_way.wait(60)
        servers[-1].kill()
        servers[-1].wait()
        start_server("crowd")
        is_back.set()
        accepted = sum(counts)

    latest = Client("latecomer")
    assert latest.revision == accepted > 50  # so nothing was lost, or applied twice
    for client in clients:
        try:
            client.expect_same_as(latest)
        except ConnectionError:  # It had finished before the kill.
            client.connect()
    stop_server()


def the_most_vertices_are_allowed():
    start_server("dotted")
    ann = Client("ann")
    dots = [{"op": "add_vertex", "at": point(i % 400 * 2 * 10**6, i // 400 * 10**6)} for i in range(100_001)]
    for first in range(0, 100_000, 10_000):
        assert ann.edit(dots[first:first + 10_000]) == "accepted"
    assert len(ann.vertices) == 100_000 and ann.edit(dots[100_000:]) == "full"
    stop_server()


def a_stale_drag_across_a_large_grid_stays_straight():
    start_server("dragged")
    ann, bob = Client("ann"), Client("bob")
    marks = [SHEET * i // 221 for i in range(1, 221)]
    assert ann.edit([line(0, y, SHEET, y) for y in marks]) == "accepted"
    drags = [
        {"op": "move_vertex", "vertex": vertex, "to": point(at["x"], at["y"] + 10**6)}
        for vertex, at in ann.vertices.items()
    ]
    every_row, five_rows = ann.prepare(drags), ann.prepare(drags[:10])
    for half in (marks[:110], marks[110:]):
        assert bob.edit([line(x, 0, x, SHEET) for x in half]) == "accepted"

    assert ann.submit(every_row) == "too_large"
    assert ann.submit(five_rows) == "accepted"
    ends = [(ann.vertices[a], ann.vertices[b]) for a, b, _ in ann.creases.values()]
    rows = Counter((a["y"], b["y"]) for a, b in ends if a["x"] != b["x"])
    assert rows == {(y, y): 221 for y in [y + 10**6 for y in marks[:5]] + marks[5:]}
    bob.expect_same_as(ann)
    stop_server()


def the_longest_lines_are_answered():
    start_server("long")
    ann, rng = Client("ann"), random.Random(1)
    tangle = [line(*(rng.randrange(SHEET) for _ in range(4))) for _ in range(9900)]
    assert ann.edit(tangle) == "too_large"
    assert ann.edit([line(0, 0, SHEET, SHEET)]) == "accepted" and len(ann.creases) == 1

    ann.socket.sendall(b" " * ((1 << 20) + 2) + b"\n")
    assert ann.receive()["code"] == "bad_request"
    stop_server()


if __name__ == "__main__":
    try:
        a_crowd_agrees_after_a_kill()
        the_most_vertices_are_allowed()
        a_stale_drag_across_a_large_grid_stays_straight()
        the_longest_lines_are_answered()
    finally:
        for server in servers:
            server.kill()
