#!/usr/bin/env python3
"""Fills both quotas, with the longest names. Run it in an empty folder, with PROGRAM and PORT set."""
import pathlib
import sys
import time

sys.path.append(str(pathlib.Path(__file__).resolve().parent.parent / "test"))
from support.harness import probe, running

names = [f"{number:064}" for number in range(10_001)]

with running() as collector:
    time.sleep(2)  # Until then, a path that's silent leaves its numbers unobserved.
    collector.deliver(probe(name, "A", 0, 0, 0) for name in names)
    collector.deliver(probe(names[0], "A", run, 0, 0) for run in range(1, 100_001))
    assert collector.report_after(names[0], 100_000)["path_a.timely"] == 100_000
    assert collector.fields("status")["datagrams.over_quota"] == 2

with running() as collector:
    assert len(collector.ask("streams")) == 10_000
    assert collector.report_after(names[0], 100_000)["stream.runs"] == 100_000
