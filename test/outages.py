#!/usr/bin/env python3
"""Tries the list of outages in the built program: its dates, its largest size, joining, pauses and a restart."""
import datetime
import signal
import threading
import time

from support.harness import Reader, probe, running


def outages(collector, words):
    unlisted, *lines = collector.ask("outages " + words)
    return unlisted, [dict(pair.split("=") for pair in line.split()[1:]) for line in lines]


def send_blip(collector, stream):
    """Sends three numbers, of which the second is lost on both paths."""
    for counter in 0, 2:
        for path in "AB":
            collector.network.send(probe(stream, path, 1, counter, 0))


def make_full_stream(collector):
    """Returns the name of a new stream, whose gaps are of ten numbers and of one, in turn, with 1,200 of each."""
    stream = "full"
    counters = [13 * (nth // 2) + 11 * (nth % 2) for nth in range(2401)]
    started = time.monotonic()
    stamped = ((counter, time.monotonic() - started) for counter in counters)
    collector.deliver(probe(stream, path, 1, counter, sent) for counter, sent in stamped for path in "AB")
    collector.report_after(stream, counters[-1] + 1)
    return stream


def check_dates(collector):
    """An outage is dated by when its numbers reached the machine, not when they were read."""
    collector.process.send_signal(signal.SIGSTOP)
    before = time.time()
    send_blip(collector, "paused")
    after = time.time()
    time.sleep(0.5)
    collector.process.send_signal(signal.SIGCONT)

    collector.report_after("paused", 3)
    _, [blip] = outages(collector, "paused")
    for end in "from", "to":
        date = datetime.datetime.strptime(blip[end], "%Y-%m-%dT%H:%M:%S.%f%z")
        assert before - 0.01 <= date.timestamp() <= after + 0.01, (before, blip)


def check_full_lists(collector, full):
    """The latest 1,000 of each kind are listed, in order."""
    unlisted, listed = outages(collector, full)
    assert unlisted == "unlisted a=200 b=200 both=200 blip=200", unlisted
    assert len(listed) == 4000
    assert listed == sorted(listed, key=lambda it: (it["from"], ["a", "b", "both", "blip"].index(it["kind"])))


def check_joined_lists(collector, full):
    """Each full list becomes one line."""
    unlisted, listed = outages(collector, full)
    still_unlisted, joined = outages(collector, f"{full} join=3600")
    assert still_unlisted == unlisted and len(joined) == 4, joined
    for line in joined:
        parts = [it for it in listed if it["kind"] == line["kind"]]
        assert (line["from"], line["to"]) == (parts[0]["from"], parts[-1]["to"]), line
        assert int(line["parts"]) == len(parts) == 1000, line
        assert int(line["lost"]) == sum(int(it["lost"]) for it in parts), line


def check_pauses(collector, full):
    """A pause while one reader's list is being made doesn't hold up the next reader's."""
    send_blip(collector, "short")
    collector.report_after("short", 3)
    done = threading.Event()

    def keep_asking():
        while not done.is_set():
            collector.ask(f"outages {full} join=3600")

    busy_reader = threading.Thread(target=keep_asking, daemon=True)
    busy_reader.start()
    for _ in range(25):
        time.sleep(0.05)
        collector.process.send_signal(signal.SIGSTOP)
        time.sleep(0.5)
        collector.process.send_signal(signal.SIGCONT)
        started = time.monotonic()
        assert len(Reader().ask("outages short")) == 2
        assert time.monotonic() - started < 1, time.monotonic() - started
    done.set()
    busy_reader.join()


with running("--wait", "4s") as collector:
    check_dates(collector)
    full_stream = make_full_stream(collector)
    check_full_lists(collector, full_stream)
    seen = collector.ask(f"outages {full_stream}")

with running() as collector:
    assert collector.ask(f"outages {full_stream}") == seen
    check_joined_lists(collector, full_stream)
    check_pauses(collector, full_stream)
