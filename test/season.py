#!/usr/bin/env python3
"""Plays a made-up house to the built server, and checks the reports against what really happened.

It plays six weeks, or as many days as DAYS says."""
import contextlib
import os
import re
import subprocess
import sys
import time

sys.dont_write_bytecode = True
sys.path.insert(0, os.path.join(os.path.dirname(os.path.realpath(__file__)), "..", "demo"))
import house as model
from ask import ask

PORT = int(os.environ["PORT"])
TOKEN = "a-token-for-this-script"


@contextlib.contextmanager
def server():
    process = subprocess.Popen(
        [os.environ["PROGRAM"], "--sensors", f"127.0.0.1:{PORT}", "--port", str(PORT)],
        env={**os.environ, "SENSOR_TOKEN": TOKEN},
        stdout=subprocess.PIPE,
    )
    try:
        assert process.stdout.readline().startswith(b"ready")
        yield process
    finally:
        process.kill()
        process.wait()


def page(command):
    began = time.monotonic()
    reply = ask(PORT, command)
    print(f"> {command} ({time.monotonic() - began:.2f} s)\n{reply}")
    return reply


def numbers(reply, label):
    [line] = [line for line in reply.splitlines() if line.startswith(label)]
    return [float(number) for number in re.findall(r"-?\d+(?:\.\d+)?", line[len(label):])]


def after_table(reply):
    """Returns the lines that follow a table of two days, which has a heading and six rows."""
    return reply.splitlines()[7:]


def check_near(what, found, true, margin):
    assert abs(found - true) <= margin, f"{what} is {found}, and should be {true:.2f} ± {margin:.2f}"


def check_report(report, house):
    # The sensors take up to a minute to show a new mode, so a little goes to the wrong one.
    truth = [(house.seconds, 3600), (house.heat, 1), (house.electricity, 1)]
    for mode in ["room heating", "hot water", "defrost", "standby"]:
        for found, (true, unit) in zip(numbers(report, mode), truth, strict=True):
            check_near(mode, found, true[mode] / unit, 0.015 * true.total() / unit)

    for mode in ["hot water", "defrost"]:
        check_near(mode, numbers(report, mode)[1], house.heat[mode], 0.03 * abs(house.heat[mode]))

    cop = house.heat.total() / house.electricity.total()
    check_near("COP", numbers(report, "COP:")[0], cop, 0.02)
    starts, needless = numbers(report, "Starts:")
    check_near("starts", starts, house.starts["all"], 1)
    check_near("needless restarts", needless, house.starts["needless"], 0.02 * needless)


house = model.House(days=int(os.environ.get("DAYS", 42)))
with server():
    # These datagrams are nearly as large as UDP allows.
    model.send(PORT, TOKEN, house.readings(), per_datagram=2200)
    assert ask(PORT, f"note {house.change_date} down to 40") == "ok"

# That server was killed, so this one has only what was saved.
with server() as process:
    check_report(page("report"), house)

    demand = page("demand")
    check_near("heat loss", numbers(demand, "Heat loss:")[0], model.LOSS, 0.03 * model.LOSS)
    check_near("balance", numbers(demand, "No heating needed above:")[0], model.BALANCE, 0.5)
    check_near("design load", numbers(demand, "Needed at -10 °C:")[0], 0.026 * model.LOSS, 0.1)

    comparison = page("compare")
    # After each start, the radiators' thermometer shows a cold pipe until its next reading.
    for found, true in zip(numbers(comparison, "radiators °C"), [49.7, 39.7], strict=True):
        check_near("the radiators", found, true, 0.6)
    check_near("the weather", *numbers(comparison, "outdoors °C"), 0.3)
    assert "It helped." in comparison

    # Of the days after the change, just those with similar weather can be set beside one before it.
    rows = [line.split() for line in ask(PORT, "days").splitlines()[1:]]
    weather = {date: float(outdoor) for date, unknown, outdoor, *_ in rows[:-1] if unknown == "0.0"}
    picked = min(weather)
    gains = 0
    for date in [date for date in weather if date > str(house.change_date)]:
        reply = ask(PORT, f"compare {date} {picked}")
        gap = round(abs(weather[date] - weather[picked]), 1)  # `days` rounds each to a tenth.
        if reply.startswith("error: those days were"):
            assert gap >= 1.0, reply
        else:
            assert gap <= 1.0, reply
            assert numbers(reply, "outdoors °C") == [weather[picked], weather[date]]
            assert reply.splitlines()[-1].startswith("The COP rose by"), reply
            gains += 1
    assert gains > 0

    # A warmer return since the change hides its gain, until that's undone.
    assert page(f"correct return_pipe {house.change_date} onward add 1") == "ok 1"
    spoiled = page("compare")
    assert "It helped." not in spoiled
    assert spoiled.endswith("\nCorrection 1 covers only part of these days.")
    assert page("uncorrect 1") == "ok"
    assert page("compare") == comparison

    # This is the most that calibrate can be given: 48 hours of a reading every second.
    midnight = 1705273200  # 2024-01-15
    values = dict(electricity=40, flow=12, supply_pipe=25, return_pipe=25.5, radiator_pipe=24.75)
    seconds = range(midnight - 600, midnight + 48 * 3600)
    lines = (f"{name} {value} {at}" for at in seconds for name, value in values.items())
    model.send(PORT, TOKEN, lines, per_datagram=2200)
    assert page("correct return_pipe 2024-01-16 2024-01-16 add -0.5") == "ok 2"
    assert page("calibrate 2024-01-15 2024-01-16").splitlines() == [
        "Seconds counted: 172800",
        "return_pipe minus supply_pipe: 0.25 °C",
        "radiator_pipe minus supply_pipe: -0.25 °C",
    ]

    # Corrected into heating days, they're also the most that compare can be given as two dates.
    lines = (f"outdoor {4.5 + at % 2} {at}" for at in seconds)
    model.send(PORT, TOKEN, lines, per_datagram=2200)
    assert page("correct electricity 2024-01-15 2024-01-16 times 25") == "ok 3"
    assert page("correct supply_pipe 2024-01-15 2024-01-16 add 5.5") == "ok 4"
    assert page("correct radiator_pipe 2024-01-15 2024-01-16 add 5.5") == "ok 5"
    densest = page("compare 2024-01-15 2024-01-16")
    assert numbers(densest, "COP for the rooms") == [4.14, 4.55]
    assert after_table(densest) == [
        "The COP rose by 0.41.",
        "Correction 2 covers only part of these days.",
    ]
    assert page("compare today 2010-01-01") == "error: 2010-01-01 isn't a heating day"

    process.terminate()
    assert process.wait(20) == 0
