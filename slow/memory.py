#!/usr/bin/env python3
"""Measures what a finished run keeps, on Linux. Run it in an empty folder, with PROGRAM and PORT set."""
import pathlib
import sys

sys.path.append(str(pathlib.Path(__file__).resolve().parent.parent / "test"))
from support.harness import probe, running

RUNS = 250  # in each batch
NUMBERS = 100  # in each run, which is how many wait at once with the default settings


def resident_bytes(collector):
    return int(pathlib.Path(f"/proc/{collector.process.pid}/statm").read_text().split()[1]) * 4096


with running() as collector:
    sizes = []
    for batch in range(1, 13):
        runs = range((batch - 1) * RUNS, batch * RUNS)
        collector.deliver(probe("cron", "A", run, counter, 0) for run in runs for counter in range(NUMBERS))
        collector.report_after("cron", batch * RUNS * NUMBERS)
        sizes.append(resident_bytes(collector))

    per_run = (sizes[-1] - sizes[1]) // (10 * RUNS)
    print(per_run, "bytes for each finished run")
    assert per_run < 2000
