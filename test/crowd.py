#!/usr/bin/env python3
"""Has a crowd of designers edit at once, and kills the built server while they do."""
import random
import threading
from concurrent.futures import ThreadPoolExecutor

from support.client import SHEET, Client, assign, line, point
from support.server import Server


def random_op(rng, client):
    a, b = rng.randrange(SHEET), rng.randrange(SHEET)
    if not client.creases or rng.random() < 0.3:
        return rng.choice([line(0, a, SHEET, b), line(a, 0, b, SHEET)])
    crease, vertex = rng.choice(list(client.creases)), rng.choice(list(client.vertices))
    return rng.choice([
        {"op": "move_vertex", "vertex": vertex, "to": point(a, b)},
        {"op": "delete_vertex", "vertex": vertex},
        {"op": "move_crease", "crease": crease, "from": {"vertex": vertex}, "to": {"at": point(a, b)}},
        {"op": "delete_crease", "crease": crease},
        {"op": "commit", "creases": [crease]},
        assign([crease], rng.choice(["mountain", "valley", "unassigned"])),
    ])


def a_crowd_agrees_after_a_kill():
    with Server("crowd") as server:
        clients = [Client(f"designer-{i}") for i in range(20)]
        is_under_way, is_back = threading.Event(), threading.Event()

        def design(client):
            rng, accepted = random.Random(client.name), 0
            for _ in range(15):
                edit = client.prepare([random_op(rng, client)])
                try:
                    outcome = client.submit(edit)
                except ConnectionError:
                    assert is_back.wait(60)
                    client.connect()
                    outcome = client.submit(edit)
                accepted += outcome == "accepted"
                if client.number == 5:
                    is_under_way.set()
            return accepted

        with ThreadPoolExecutor(len(clients)) as pool:
            counts = pool.map(design, clients)
            assert is_under_way.wait(60)
            server.kill()
            server.start()
            is_back.set()
            accepted = sum(counts)

        latest = Client("latecomer")
        assert latest.revision == accepted > 50  # so nothing was lost, or applied twice
        for client in clients:
            try:
                client.expect_same_as(latest)
            except ConnectionError:  # It had finished before the kill.
                client.connect()


a_crowd_agrees_after_a_kill()
