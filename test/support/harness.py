"""Runs the built collector, and speaks its protocols as README.md describes them."""
import contextlib
import hmac
import os
import socket
import struct
import subprocess
import time

PROGRAM = os.environ["PROGRAM"]
ADDRESS = ("127.0.0.1", int(os.environ["PORT"]))
ADDRESS_TEXT = "%s:%d" % ADDRESS
KEY = "a key that is only for tests"
TOKEN = "a-token-that-is-only-for-tests"
ENVIRONMENT = dict(os.environ, PROBE_KEY=KEY, TOKENS="team:" + TOKEN)


def probe(stream, path, run, counter, sent_seconds):
    header = struct.pack(">4scQIQ", b"BPT1", path.encode(), run, counter % 2**32, int(sent_seconds * 1e6))
    body = header + stream.encode()
    return body + hmac.digest(KEY.encode(), body, "sha256")


def open_raw_socket():
    """Returns none if this user may not have one."""
    try:
        return socket.socket(socket.AF_INET, socket.SOCK_RAW, socket.IPPROTO_UDP)
    except PermissionError:
        return None


def send_damaged(raw, payload):
    """Sends the collector a datagram with a bad UDP checksum."""
    size = 8 + len(payload)
    header = struct.pack(">HHH", 9, ADDRESS[1], size)
    covered = socket.inet_aton(ADDRESS[0]) * 2 + struct.pack(">HH", socket.IPPROTO_UDP, size) + header + payload
    right = -int.from_bytes(covered + bytes(len(covered) % 2), "big") % 0xFFFF
    raw.sendto(header + struct.pack(">H", right + 1) + payload, (ADDRESS[0], 0))


def wait_until(condition):
    deadline = time.monotonic() + 30
    while not condition():
        assert time.monotonic() < deadline, "gave up waiting"
        time.sleep(0.001)


class Reader:
    """A connection of its own to the running collector, which has shown its token."""

    def __init__(self):
        self.connection = socket.create_connection(ADDRESS, timeout=30).makefile("rw")
        assert self.ask("token " + TOKEN) == ["ok"]

    def ask(self, command):
        print(command, file=self.connection, flush=True)
        return list(iter(lambda: self.connection.readline().strip(), ""))

    def fields(self, command):
        """Returns a reply's values by names such as "path_a.lost"."""
        fields = {}
        for topic, *pairs in map(str.split, self.ask(command)):
            for pair in pairs:
                name, _, value = pair.partition("=")
                fields[f"{topic}.{name}"] = int(value) if value.isdigit() else value
        return fields


class Collector(Reader):
    """A reader that also has the collector's process, and a socket to send it probes."""

    def __init__(self, process):
        super().__init__()
        self.process = process
        self.network = socket.socket(type=socket.SOCK_DGRAM)
        self.network.connect(ADDRESS)

    def handled(self):
        status = self.fields("status")
        return sum(status["datagrams." + name] for name in ("accepted", "rejected", "over_quota"))

    def deliver(self, datagrams):
        """Sends them no faster than the collector takes them, so that none is dropped."""
        for sent, datagram in enumerate(datagrams, self.handled() + 1):
            self.network.send(datagram)
            if sent % 100 == 0:
                wait_until(lambda: self.handled() >= sent)

    def report_after(self, stream, numbers):
        """Returns the stream's report, once it accounts for this many numbers."""
        def is_complete():
            report = self.fields("report " + stream)
            return report.get("numbers.counted", 0) + report.get("numbers.unobserved", 0) == numbers

        wait_until(is_complete)
        return self.fields("report " + stream)


@contextlib.contextmanager
def running(*options):
    command = [PROGRAM, "serve", "--probes", ADDRESS_TEXT, "--reports", ADDRESS_TEXT, "--data", "data"]
    process = subprocess.Popen([*command, *options], env=ENVIRONMENT, stdout=subprocess.PIPE)
    try:
        assert process.stdout.readline().startswith(b"listening")
        yield Collector(process)
        process.terminate()
        assert process.wait(20) == 0
    finally:
        process.kill()
