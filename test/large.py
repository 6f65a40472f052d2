#!/usr/bin/env python3
"""Takes the largest hull, with far more aboard than any school has, through the built program."""
import fcntl
import json
import os
import pty
import select
import struct
import subprocess
import termios
import time

PROGRAM = os.environ["PROGRAM"]
PUPILS, BENCHES, BATTERIES = 2000, 1000, 100


def spot(number, first_across):
    return {"along": 100 + number % 100 * 90, "across": first_across + number // 100 * 120}


def thing(kind, at, weight):
    return {"kind": kind, "name": kind, "at": at, "length": 50, "width": 30, "height": 15, "weight": weight}


def wait_for(terminal, text):
    started, seen = time.monotonic(), b""
    while text.encode() not in seen:
        ready, _, _ = select.select([terminal], [], [], 100)
        assert ready, f"it didn't show {text}"
        seen += os.read(terminal, 65536)
    print(f"{text}: {time.monotonic() - started:.2f} s")


def use(steps):
    """Opens the boat, types each step's keys and waits for its text, and quits."""
    terminal, other_end = pty.openpty()
    fcntl.ioctl(terminal, termios.TIOCSWINSZ, struct.pack("HHHH", 24, 80, 0, 0))
    child = subprocess.Popen([PROGRAM, "boat.json"], stdin=other_end, stdout=other_end, stderr=other_end)
    try:
        wait_for(terminal, "Clearance")
        for keys, expected in steps:
            os.write(terminal, keys.encode())
            wait_for(terminal, expected)
        os.write(terminal, b"q")
        assert child.wait(30) == 0
    finally:
        child.kill()


def printed():
    return subprocess.run([PROGRAM, "boat.json", "--print"], check=True, capture_output=True, text=True).stdout


def clearance(page):
    return int(page.split("Clearance ")[1].split()[0])


def write_boat(benches_across, **more):
    with open("boat.json", "w") as file:
        json.dump({
            "hull": {"length": 10000, "beam": 10000, "depth": 300, "weight": 1000000, "centre_height": 100},
            "objects": [thing("bench", spot(n, benches_across), 5000) for n in range(BENCHES)]
            + [thing("battery", spot(n, 4000), 10000) for n in range(BATTERIES)],
            "pupils": [
                {"lessons": spot(n, -1000), "boarding": spot(n, 2000), "dismissal": spot(n, -4000), "height": 75, "weight": 30}
                for n in range(PUPILS)
            ],
            **more,
        }, file)


def count_brought_in(benches_across, roof_across, shown="Suggested"):
    """Accepts a suggestion under a roof that's 40 m wide, and that no battery starts under."""
    roof = {"at": {"along": 5000, "across": roof_across}, "length": 10000, "width": 4000, "height": 210, "weight": 1}
    write_boat(benches_across, roof=roof, needed_mm=100)
    had = clearance(printed())
    use([("s", shown), ("\rw", "Replaced")])
    assert clearance(printed()) >= had
    with open("boat.json") as file:
        batteries = json.load(file)["objects"][BENCHES:]
    moved = [battery["at"] for n, battery in enumerate(batteries) if battery["at"] != spot(n, 4000)]
    assert all(abs(at["across"] - roof_across) + 15 <= 2000 for at in moved)
    return len(moved)


write_boat(benches_across=-600)
before = printed()
assert before.count(f"Weight 7060000 kg, with {BENCHES + BATTERIES:,} objects and {PUPILS:,} pupils") == 3

use([("g", "Gathered"), ("us", "After these moves"), ("\rw", "Wrote")])
with open("survey-plan.txt") as file:
    suggested = clearance(file.read())
assert suggested == clearance(printed()) > clearance(before)

use([("c1000\r", "PASS"), ("4", "Rush to"), ("s", "After these moves"), ("\rw", "Replaced")])
with open("survey-plan.txt") as file:
    page = file.read()
assert "PASS: 1000 mm needed. She takes 500 pupils or more." in page
assert clearance(page) == clearance(printed()) < suggested

assert count_brought_in(benches_across=-600, roof_across=0) == BATTERIES

# Here the batteries balance the benches, so she can't afford to have them all under the roof.
assert 0 < count_brought_in(benches_across=-1400, roof_across=-2000, shown="Still in the rain") < BATTERIES
