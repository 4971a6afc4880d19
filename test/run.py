#!/usr/bin/env python3
"""Tries the built program on real sockets, with long runs, pauses, a restart, damage and real overflows."""
import os
import pathlib
import random
import signal
import subprocess
import time

from support.harness import (
    ADDRESS_TEXT, ENVIRONMENT, PROGRAM, open_raw_socket, probe, running, send_damaged, wait_until,
)


def probes(stream, started, paths_by_counter):
    for counter, paths in paths_by_counter:
        sent = time.monotonic() - started
        for path in paths:
            yield probe(stream, path, 1, counter, sent)


def fates(report, path):
    return tuple(report[f"{path}.{fate}"] for fate in ("timely", "late", "lost"))


def check_lossy_paths(collector, stream, shared_loss, verdict):
    rng = random.Random(1)

    def survivors():
        if rng.random() < shared_loss:
            return ""
        return "".join(path for path in "AB" if rng.random() >= 0.01)

    plan = ["AB"] + [survivors() for _ in range(50_000)] + ["AB"]
    collector.deliver(probes(stream, time.monotonic(), enumerate(plan, 2**32 - 25_000)))
    report = collector.report_after(stream, len(plan))
    assert report["numbers.counted"] == len(plan), report
    assert report["path_a.lost"] == sum("A" not in paths for paths in plan), report
    assert report["path_b.lost"] == sum("B" not in paths for paths in plan), report
    assert report["together.lost"] == plan.count(""), report
    assert report["independence.verdict"] == verdict, report


def check_sender(collector):
    command = [PROGRAM, "send", "--stream", "sent", "--path-a", ADDRESS_TEXT, "--path-b", ADDRESS_TEXT]
    for _ in range(2):
        subprocess.run([*command, "--interval", "5ms", "--count", "120"], env=ENVIRONMENT, check=True, timeout=30)
    report = collector.report_after("sent", 240)
    assert report["stream.runs"] == 2 and report["numbers.counted"] == 240, report
    assert report["path_a.lost"] == report["path_b.lost"] == 0, report


def check_pause(collector):
    """A copy that came in time isn't lost or late because the collector was slow to read it."""
    started = time.monotonic()
    collector.deliver([probe("paused", "A", 1, 0, 0)])
    time.sleep(3)
    collector.process.send_signal(signal.SIGSTOP)
    for datagram in [probe("paused", "B", 1, 0, 0), *probes("paused", started, [(1, "AB")])]:
        collector.network.send(datagram)
    time.sleep(1.2)
    collector.process.send_signal(signal.SIGCONT)

    report = collector.report_after("paused", 2)
    assert report["path_a.timely"] == 2 and report["path_b.timely"] == report["path_b.late"] == 1, report


def check_backlog(collector):
    """Nor is it lost if its waiting period ends while it's behind others. This needs the default --wait."""
    collector.deliver([probe("behind", "A", 1, 0, 0)])
    backlog = [*(probe("ahead", "A", 1, counter, 0) for counter in range(200)), probe("behind", "B", 1, 0, 0)]
    time.sleep(1.6)
    collector.process.send_signal(signal.SIGSTOP)
    for datagram in backlog:
        collector.network.send(datagram)
    time.sleep(0.7)
    collector.process.send_signal(signal.SIGCONT)

    report = collector.report_after("behind", 1)
    assert fates(report, "path_b") == (0, 1, 0), report
    assert collector.fields("status")["collector.stalls"] == 0


def check_headroom(collector):
    """The socket holds 0.12 s of 60,000 datagrams a second, whatever keeps the collector from reading it."""
    dropped, handled = collector.fields("status")["datagrams.dropped"], collector.handled()
    burst = [probe("burst".ljust(64, "-"), path, 1, counter, 0) for counter in range(3600) for path in "AB"]
    collector.process.send_signal(signal.SIGSTOP)
    for datagram in burst:
        collector.network.send(datagram)
    collector.process.send_signal(signal.SIGCONT)
    time.sleep(0.5)
    status = collector.fields("status")
    assert status["datagrams.dropped"] == dropped, status
    wait_until(lambda: collector.handled() == handled + len(burst))


def check_overflow(collector):
    started = time.monotonic()

    def flood(counters):
        return probes("flood", started, ((counter, "AB") for counter in counters))

    collector.process.send_signal(signal.SIGSTOP)
    for datagram in flood(range(20_000)):
        collector.network.send(datagram)
    collector.process.send_signal(signal.SIGCONT)
    wait_until(lambda: collector.fields("status")["datagrams.dropped"] > 0)
    time.sleep(0.5)

    collector.deliver(flood(range(20_000, 20_100)))
    report = collector.report_after("flood", 20_100)
    assert report["numbers.counted"] == 100, report
    assert report["path_a.lost"] == report["path_b.lost"] == 0, report


def paced(numbers):
    """Yields each counter and its stamp, 20 ms apart."""
    started = time.monotonic()
    for counter in range(numbers):
        time.sleep(max(started + counter * 0.02 - time.monotonic(), 0))
        yield counter, time.monotonic() - started


def check_damage(collector, raw):
    """One stream has ten of path A's copies damaged. Another has none, and a stranger sends one a second."""
    dropped = collector.fields("status")["datagrams.dropped"]
    for counter, sent in paced(500):
        for path in "AB":
            collector.network.send(probe("bystander", path, 1, counter, sent))

            # With a short name, Linux would discard a damaged copy before it reached the socket.
            datagram = probe("payments-london", path, 1, counter, sent)
            if path == "A" and counter % 50 == 25:
                send_damaged(raw, datagram)
            else:
                collector.network.send(datagram)
        if counter % 50 == 0:
            send_damaged(raw, bytes(100))

    for stream, lost_on_a in ("payments-london", 10), ("bystander", 0):
        report = collector.report_after(stream, 500)
        assert report["numbers.counted"] == 500, report
        assert fates(report, "path_a") == (500 - lost_on_a, 0, lost_on_a), report
        assert fates(report, "path_b") == (500, 0, 0), report
    assert collector.fields("status")["datagrams.dropped"] == dropped + 20


def check_overflow_amid_damage(collector, raw):
    """The machine counts more damaged datagrams than the socket drops, since most are short."""
    for counter, sent in paced(150):
        if counter == 50:
            collector.process.send_signal(signal.SIGSTOP)
            send_damaged(raw, bytes(100))
            for size in [60_000] * 500 + [100] * 200:
                collector.network.send(bytes(size))
            for _ in range(1000):
                send_damaged(raw, bytes(10))
        if counter == 60:
            collector.process.send_signal(signal.SIGCONT)
        for path in "AB":
            collector.network.send(probe("overrun", path, 1, counter, sent))

    report = collector.report_after("overrun", 150)
    assert report["numbers.unobserved"] > 0 and report["numbers.counted"] > 0, report
    assert report["path_a.lost"] == report["path_b.lost"] == 0, report
    assert collector.fields("status")["collector.stalls"] == 0


with running("--timely", "1s", "--wait", "4s") as collector:
    check_lossy_paths(collector, "separate", 0, "independent")
    check_lossy_paths(collector, "shared", 0.001, "dependent")
    check_sender(collector)
    check_pause(collector)
    check_overflow(collector)
    before = collector.ask("report shared")

with running() as collector:
    assert collector.ask("report shared") == before
    time.sleep(2)  # Until then, a path that's silent leaves its numbers unobserved.
    check_backlog(collector)
    if int(pathlib.Path("/proc/sys/net/core/rmem_max").read_text()) >= 4 << 20:
        check_headroom(collector)
    else:
        pathlib.Path(os.environ["SKIP_FILE"]).write_text("the rest passed, but headroom takes an rmem_max of 4 MiB")

    # These can't be a script of their own, since it would run beside this one's overflow.
    if raw := open_raw_socket():
        check_damage(collector, raw)
        check_overflow_amid_damage(collector, raw)
    else:
        pathlib.Path(os.environ["SKIP_FILE"]).write_text("the rest passed, but damage takes a raw socket")
