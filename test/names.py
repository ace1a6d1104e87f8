#!/usr/bin/env python3
"""Fills the built server with as many names as it allows."""
import json
import socket
import struct
from concurrent.futures import ThreadPoolExecutor

from support.server import PORT, Server


def answer_to(name, number=1):
    """Sends an edit that's rejected, which uses up a number and makes no revision."""
    hello = {"type": "hello", "name": name}
    edit = {"type": "edit", "number": number, "base": 1, "ops": []}
    with socket.create_connection(("127.0.0.1", PORT), timeout=120) as connection:
        # Closing with a reset frees the port at once, and there are more names than ports.
        connection.setsockopt(socket.SOL_SOCKET, socket.SO_LINGER, struct.pack("ii", 1, 0))
        connection.sendall(f"{json.dumps(hello)}\n{json.dumps(edit)}\n".encode())
        with connection.makefile("rb") as lines:
            welcome, snapshot, answer = (json.loads(lines.readline()) for _ in range(3))
    assert (welcome["type"], snapshot["type"]) == ("welcome", "snapshot")
    return answer


with Server():
    with ThreadPoolExecutor(32) as pool:
        answers = pool.map(answer_to, (f"designer-{i}" for i in range(100_000)))
        assert all(answer["type"] == "rejected" for answer in answers)

    answer = answer_to("one-more")
    assert answer == {
        "type": "error",
        "code": "bad_request",
        "message": "there's no room for another name to edit",
    }, answer
    assert answer_to("designer-0", number=2)["type"] == "rejected"
