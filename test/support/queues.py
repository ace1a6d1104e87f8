"""Times a long queue of edits, each of which has one operation."""
from concurrent.futures import ThreadPoolExecutor

from .client import Client
from .server import Server


def expect_one_base_to_be_quick(prepare, creases_left):
    """The queue may take twice as long from one base as it does if each edit has the latest.

    `prepare` is given a client on a blank sheet, and returns the queue's operations.
    """
    fresh, stale = (time_queue(prepare, is_stale, creases_left) for is_stale in (False, True))
    assert stale <= 2 * fresh, f"{prepare.__name__} took {stale:.1f} s, against {fresh:.1f} s"


def time_queue(prepare, is_stale, creases_left):
    with Server("stale" if is_stale else "fresh") as server:
        ann = Client("ann")
        ops, base = prepare(ann), ann.revision
        edits = [ann.prepare([op]) | {"base": base if is_stale else base + i} for i, op in enumerate(ops)]
        start = server.processor_time()
        with ThreadPoolExecutor(1) as pool:
            pool.submit(lambda: [ann.send(edit) for edit in edits])
            for _ in edits:
                assert [ann.receive()["type"] for _ in range(2)] == ["revision", "accepted"]
        assert len(ann.creases) == creases_left
        return server.processor_time() - start
