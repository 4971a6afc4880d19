#!/usr/bin/env python3
"""Keeps full lists of outages under load. Run it in an empty folder, with PROGRAM and PORT set."""
import multiprocessing
import pathlib
import sys
import time

sys.path.append(str(pathlib.Path(__file__).resolve().parent.parent / "test"))
from support.harness import Reader, probe, running

STREAMS = 500
INTERVAL = 1 / 60  # between a stream's numbers, which makes 60,000 datagrams a second
NUMBERS = 8000  # for over two minutes, since the store considers rewriting its files once a minute
READERS = 16


def keep_asking():
    reader = Reader()
    while True:
        reader.ask("outages 0")


def unlisted(collector, stream):
    head, *outages = collector.ask(f"outages {stream}")
    assert len(outages) == 4000
    return head


with running() as collector:
    readers = [multiprocessing.Process(target=keep_asking, daemon=True) for _ in range(READERS)]
    for reader in readers:
        reader.start()
    time.sleep(2)

    # The gaps are of ten numbers and of one, in turn, so each of the four lists gets half of them.
    started = time.monotonic()
    for nth in range(NUMBERS + 1):
        time.sleep(max(started + nth * INTERVAL - time.monotonic(), 0))
        counter = 13 * (nth // 2) + 11 * (nth % 2)
        sent = time.monotonic() - started
        for stream in range(STREAMS):
            for path in "AB":
                collector.network.send(probe(str(stream), path, 1, counter, sent))
    print(f"{2 * STREAMS * NUMBERS / (time.monotonic() - started):.0f} datagrams a second")

    for reader in readers:
        reader.terminate()
    time.sleep(2.3)  # All has been counted, and what isn't saved yet is left to the shutdown.
    status = Reader().fields("status")
    assert status["datagrams.dropped"] == status["collector.stalls"] == 0, status

with running() as collector:
    rest = NUMBERS // 2 - 1000
    for stream in range(STREAMS):
        assert unlisted(collector, stream) == f"unlisted a={rest} b={rest} both={rest} blip={rest}"
