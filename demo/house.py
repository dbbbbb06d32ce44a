#!/usr/bin/env python3
"""usage: SENSOR_TOKEN=... house.py UDP_PORT TCP_PORT

Fills a notebook on this machine with six weeks of a made-up row house, whose radiators were turned
down halfway. Readings can't be removed, so don't use it on your real notebook."""
import collections
import datetime
import itertools
import math
import os
import random
import socket
import sys
import time

from ask import ask

LOSS = 180  # watts for each degree under BALANCE
BALANCE = 16
MIN_OUTPUT = 2200  # The compressor can't go slower than this, so it cycles in mild weather.
STEP = 10
DAY = 86400

# Each sensor's seconds between readings, and its noise.
SENSORS = {
    "electricity": (10, 2),
    "flow": (20, 0.05),
    "supply_pipe": (30, 0.05),
    "return_pipe": (30, 0.05),
    "radiator_pipe": (60, 0.05),
    "outdoor": (300, 0.1),
}


class House:
    """`heat`, `electricity`, `seconds` and `starts` hold what really happened, by mode."""

    def __init__(self, days):
        self.days = days
        self.start = (int(time.time()) // DAY - days) * DAY
        self.change = self.start + days // 2 * DAY + DAY // 2
        self.change_date = datetime.datetime.fromtimestamp(self.change, datetime.timezone.utc).date()
        self.heat, self.electricity, self.seconds, self.starts = (
            collections.Counter() for _ in range(4)
        )
        self.owed = 0  # the joules that the rooms are short of
        self.wants_heat = False

    def weather(self, at):
        day = (at - self.start) / DAY
        return 4 + 6 * math.sin(day * 0.47) - 2 * math.cos(day * math.tau)

    def choose_mode(self, at, outdoor):
        if abs(self.owed) > 300_000:
            self.wants_heat = self.owed > 0
        if 12 * 3600 + 600 <= at % DAY < 13 * 3600:
            return "hot water"
        if outdoor < 2 and at % 3600 < 360:
            return "defrost" if 60 <= at % 3600 < 300 else "standby"
        return "room heating" if self.wants_heat else "standby"

    def step(self, at):
        """Returns the mode, the heat in watts, and each sensor's true value."""
        outdoor = self.weather(at)
        need = LOSS * (BALANCE - outdoor)
        mode = self.choose_mode(at, outdoor)
        supply, heat = {
            "room heating": (50 if at < self.change else 40, max(MIN_OUTPUT, need + self.owed / 900)),
            "hot water": (52, 4500),
            "defrost": (25, -4000),
            "standby": (30, 0),
        }[mode]
        cop = 0.45 * (supply + 273) / (supply - outdoor)
        watts = {"defrost": 700, "standby": 15}.get(mode, heat / cop)
        flow = 0 if mode == "standby" else 12
        self.owed += (need - (0 if mode == "hot water" else heat)) * STEP
        return mode, heat, {
            "electricity": watts,
            "flow": flow,
            "supply_pipe": supply,
            "return_pipe": supply - (heat / (flow / 60 * 0.99 * 4180) if flow else 0),
            "radiator_pipe": 30 if mode == "hot water" else supply - 0.3,
            "outdoor": outdoor,
        }

    def readings(self):
        noise = random.Random(1)
        last_run, rest = None, 0
        for at in range(self.start, self.start + self.days * DAY, STEP):
            mode, heat, values = self.step(at)
            self.seconds[mode] += STEP
            self.heat[mode] += heat * STEP / 3.6e6
            self.electricity[mode] += values["electricity"] * STEP / 3.6e6
            if mode == "standby":
                rest += STEP
            else:
                self.starts["all"] += rest > 0
                self.starts["needless"] += 0 < rest < 900 and last_run == mode == "room heating"
                last_run, rest = mode, 0

            for delay, (name, (period, spread)) in enumerate(SENSORS.items()):
                if at % period == 0:
                    value = noise.gauss(values[name], spread) if values[name] else 0
                    yield f"{name} {value:.2f} {at + delay}"


def send(port, token, lines, per_datagram=250):
    """Sends each datagram again until it's confirmed."""
    lines = iter(lines)
    while batch := list(itertools.islice(lines, per_datagram)):
        # With a socket for each datagram, a late reply can't be taken for the next one's.
        with socket.socket(socket.AF_INET, socket.SOCK_DGRAM) as sensor:
            sensor.connect(("127.0.0.1", port))
            sensor.settimeout(5)
            reply = "no reply (is the token right?)"
            for _ in range(6):
                sensor.send("\n".join([token, *batch]).encode())
                try:
                    reply = sensor.recv(200).decode().strip()
                except socket.timeout:
                    continue
                if reply != "retry":
                    break
                time.sleep(1)
            if reply != f"ok {len(batch)}":
                sys.exit(f"the readings weren't saved: {reply}")


if __name__ == "__main__":
    if len(sys.argv) != 3 or "SENSOR_TOKEN" not in os.environ:
        sys.exit(__doc__)
    house = House(days=42)
    send(int(sys.argv[1]), os.environ["SENSOR_TOKEN"], house.readings())
    print(ask(int(sys.argv[2]), f"note {house.change_date} radiators from 50 to 40 °C"))
