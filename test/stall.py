#!/usr/bin/env python3
"""Holds up the built server's calls on its disk, while sensors send readings without a time."""
import contextlib
import os
import shutil
import socket
import subprocess
import sys
import tempfile
import time

PORT = int(os.environ["PORT"])
TOKEN = "a-token-for-this-script"
SENSORS = ["flow", "supply_pipe", "return_pipe", "radiator_pipe", "electricity"]


def skip(reason):
    with open(os.environ["SKIP_FILE"], "w") as file:
        file.write(reason)
    sys.exit(0)


@contextlib.contextmanager
def stalling_server(call, seconds):
    """Once it's ready, each of its threads is held up in its first system call of that name."""
    with contextlib.ExitStack() as stack:
        def launch(*command, **options):
            process = stack.enter_context(subprocess.Popen(command, **options))
            stack.callback(process.kill)
            return process

        data = stack.enter_context(tempfile.TemporaryDirectory(dir="."))
        server = launch(
            os.environ["PROGRAM"], "--sensors", f"127.0.0.1:{PORT}", "--port", str(PORT),
            "--data", data, env={**os.environ, "SENSOR_TOKEN": TOKEN}, stdout=subprocess.PIPE,
        )
        assert server.stdout.readline().startswith(b"ready")
        tracer = launch(
            "strace", "-f", "-o", os.devnull, "-e", f"trace={call}", "-p", str(server.pid),
            "-e", f"inject={call}:delay_enter={seconds}s:when=1", stderr=subprocess.PIPE,
        )
        if b"attached" not in tracer.stderr.readline():
            skip("strace may not attach to the server")
        yield server


def send(lines):
    sensor = socket.socket(socket.AF_INET, socket.SOCK_DGRAM)
    sensor.settimeout(60)
    sensor.sendto("\n".join([TOKEN, *lines]).encode(), ("127.0.0.1", PORT))
    return sensor


def reply(sensor):
    with sensor:
        return sensor.recv(200).decode().strip()


def check_dates(call, stall, seconds):
    with stalling_server(call, stall):
        sent = []
        for value in range(1, seconds + 1):
            time.sleep(1.2 - time.time() % 1)
            sent += [(name, value, int(time.time()), send([f"{name} {value}"])) for name in SENSORS]

        replies = [reply(sensor) for *_, sensor in sent]
        assert set(replies) == {"ok 1"}, f"with a slow {call}, the replies were {set(replies)}"

        # A sensor's second has a reading just if a 0 is refused for it.
        assert reply(send(f"{name} 0 {at}" for name, _, at, _ in sent)).startswith("ok 0 ")
        assert reply(send(f"{name} {value} {at}" for name, value, at, _ in sent)) == f"ok {len(sent)}"


def check_memory():
    """Sends 600 MB in the largest datagrams, and then many small ones, while nothing is saved."""
    with stalling_server("fdatasync", 8) as server, send([]) as sender:
        for lines, count in [("outdoor 1\n".ljust(65_480), 10_000), ("outdoor 1", 100_000)]:
            for i in range(count):
                sender.sendto(f"{TOKEN} {lines}".encode(), ("127.0.0.1", PORT))
                if i % (count // 1000) == 0:
                    time.sleep(0.001)

        with open(f"/proc/{server.pid}/status") as status:
            [peak] = [int(line.split()[1]) for line in status if line.startswith("VmHWM:")]
        print(f"peak memory: {peak // 1024} MB")
        assert peak < 100 * 1024

        # Once the disk has caught up, there's room again.
        sender.settimeout(10)
        with contextlib.suppress(socket.timeout):
            while sender.recv(200):
                pass
        assert reply(send(["flow 1"])) == "ok 1"


if not shutil.which("strace"):
    skip("it takes strace")

check_dates("pwrite64", stall=3, seconds=4)
check_dates("preadv2", stall=3, seconds=4)
check_dates("fdatasync", stall=16, seconds=17)
check_memory()
