"""A client for the scripts, and short ways to write its operations."""
import json
import socket

from .server import PORT

SHEET = 10**9


class Client:
    """Keeps a copy of the pattern, as README.md describes."""

    def __init__(self, name):
        self.name, self.number = name, 0
        self.connect()

    def connect(self):
        self.socket = socket.create_connection(("127.0.0.1", PORT), timeout=120)
        self.lines = self.socket.makefile("rb")
        self.send({"type": "hello", "name": self.name})
        assert [self.receive()["type"] for _ in range(2)] == ["welcome", "snapshot"]

    def send(self, message):
        self.socket.sendall(json.dumps(message, separators=(",", ":")).encode() + b"\n")

    def receive(self):
        line = self.lines.readline()
        if not line.endswith(b"\n"):
            raise ConnectionError("the server hung up")
        message = json.loads(line)
        if message["type"] == "snapshot":
            self.revision = message["revision"]
            self.vertices = {v["vertex"]: v["at"] for v in message["vertices"]}
            self.creases = {c["crease"]: (c["from"], c["to"], c["committed"]) for c in message["creases"]}
            self.folds = {c["crease"]: c["fold"] for c in message["creases"]}
        elif message["type"] == "revision":
            self.revision += 1
            assert message["revision"] == self.revision
            for change in message["changes"]:
                self.follow(change)
        return message

    def follow(self, change):
        kind, crease = change["change"], change.get("crease")
        if kind in ("vertex_added", "vertex_moved"):
            self.vertices[change["vertex"]] = change["at"]
        elif kind == "vertex_deleted":
            del self.vertices[change["vertex"]]
        elif kind == "crease_added":
            self.creases[crease] = (change["from"], change["to"], False)
            self.folds[crease] = "unassigned"
        elif kind == "crease_moved":
            self.creases[crease] = (change["from"], change["to"], self.creases[crease][2])
        elif kind == "crease_committed":
            self.creases[crease] = self.creases[crease][:2] + (True,)
        elif kind == "crease_assigned":
            self.folds[crease] = change["fold"]
        elif kind == "crease_split":
            committed, fold = self.creases.pop(crease)[2], self.folds.pop(crease)
            for piece in change["pieces"]:
                self.creases[piece["crease"]] = (piece["from"], piece["to"], committed)
                self.folds[piece["crease"]] = fold
        else:
            assert kind == "crease_deleted"
            del self.creases[crease], self.folds[crease]

    def prepare(self, ops):
        self.number += 1
        return {"type": "edit", "number": self.number, "base": self.revision, "ops": ops}

    def submit(self, edit):
        """Returns "accepted", or the kind of problem."""
        self.send(edit)
        while (answer := self.receive())["type"] in ("revision", "snapshot"):
            pass
        assert answer["number"] == edit["number"], answer
        return "accepted" if answer["type"] == "accepted" else answer["problem"]["kind"]

    def edit(self, ops):
        return self.submit(self.prepare(ops))

    def expect_same_as(self, other):
        while self.revision < other.revision:
            self.receive()
        assert (self.vertices, self.creases, self.folds) == (other.vertices, other.creases, other.folds)


def point(x, y):
    return {"x": x, "y": y}


def line(x1, y1, x2, y2):
    return {"op": "add_crease", "from": {"at": point(x1, y1)}, "to": {"at": point(x2, y2)}}


def assign(creases, fold):
    return {"op": "assign", "creases": list(creases), "fold": fold}
