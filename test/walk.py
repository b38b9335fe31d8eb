#!/usr/bin/env python3
"""Walks whole trials on the built server over real UDP, and checks the rules from its replies."""
import json
import random
import socket
from concurrent.futures import ThreadPoolExecutor
from pathlib import Path

from server import KEYS, PORT, serving

EXAMPLE = Path(__file__).resolve().parent.parent / "examples" / "wheat.json"
MAX_REPLY_SIZE = 1400


def trial_of(name, heights, field, **more):
    entries = [{"name": f"variety {n} ".ljust(100, "x"), "height": h} for n, h in enumerate(heights)]
    stage = {
        "name": "s" * 32,
        "from": "2000-01-01T00:00:00Z",
        "measurements": [f"m{n}".ljust(32, "_") for n in range(32)],
    }
    return dict(name=name, seed=name * 16, entries=entries, field=field, stages=[stage], **more)


def ragged_trial(number):
    rng = random.Random(number)
    heights = rng.choices(["tall", "medium", "short"], k=rng.randint(1, 12))
    field = ["".join(rng.choices(".# ", [8, 1, 1], k=rng.randint(5, 12))) for _ in range(10)]
    return trial_of(f"ragged{number}", heights, field)


def walk(trial, direction, role):
    """Returns the fields of each reply, from one end of the field to the other."""
    stops, plot = [], "start"
    with socket.socket(socket.AF_INET, socket.SOCK_DGRAM) as handheld:
        handheld.connect(("127.0.0.1", PORT))
        handheld.settimeout(20)
        for step in range(sum(map(len, trial["field"])) + 1):
            handheld.send(f"NEXT {step} {trial['name']} {plot} {direction} {role} {KEYS[role]}".encode())
            reply = handheld.recv(65536).decode()
            if reply == f"END {step}\n":
                return stops
            assert reply.startswith(f"PLOT {step} ") and len(reply) <= MAX_REPLY_SIZE, reply
            blind, _, variety = reply.rstrip("\n").partition(" variety=")
            stop = dict(field.split("=") for field in blind.split(" ")[2:])
            assert list(stop) == ["plot", "label", "stage", "due"], reply
            stops.append((stop["plot"], stop["label"], variety))
            plot = stop["plot"]
    raise AssertionError("the walk didn't end")


def serpentine(field):
    rows = [[f"{r},{c}" for c, mark in enumerate(row, 1) if mark == "."] for r, row in enumerate(field, 1)]
    return [plot for turn, row in enumerate(filter(None, rows)) for plot in (row[::-1] if turn % 2 else row)]


def check_stretches(trial, stops):
    """Checks that the walk follows the path, and that the labels cut the path into equal stretches."""
    path = {plot: at for at, plot in enumerate(serpentine(trial["field"]))}
    positions = [path[plot] for plot, _, _ in stops]
    assert positions == sorted(positions)
    labels = [label for _, label, _ in stops]
    assert any(
        all(label == f"B{at // size + 1}-{n:03}" for n, (label, at) in enumerate(zip(labels, positions), 1))
        for size in range(len(trial["entries"]), len(path) + 1)
    )


def check(trial):
    stops = walk(trial, "forward", "manager")
    blind = [(plot, label, "") for plot, label, _ in stops]
    assert walk(trial, "forward", "scorer") == blind
    assert walk(trial, "backward", "scorer") == blind[::-1]
    assert len({plot for plot, _, _ in stops}) == len({label for _, label, _ in stops}) == len(stops)
    check_stretches(trial, stops)

    heights = {entry["name"]: entry["height"] for entry in trial["entries"]}
    blocks, canopy = {}, {}
    for plot, label, variety in stops:
        row, column = map(int, plot.split(","))
        assert trial["field"][row - 1][column - 1] == "."
        blocks.setdefault(label.split("-")[0], []).append(variety)
        canopy[row, column] = heights[variety]
    assert blocks and len(blocks) == trial.get("blocks", len(blocks))
    assert all(sorted(block) == sorted(heights) for block in blocks.values())
    for (row, column), height in canopy.items():
        around = [canopy.get((row + r, column + c)) for r in (-1, 0, 1) for c in (-1, 0, 1)]
        assert height != "tall" or "short" not in around


def main():
    # The large trial has 20,000 plots, and every name is as long as it may be.
    mixed = ["tall", "medium", "medium", "medium", "short"] * 1000
    trials = [
        trial_of("L" * 32, mixed, ["." * 200] * 100, blocks=4),
        trial_of("gaps", ["tall", "short"] * 19 + ["tall", "medium"], ["." * 16] * 14, blocks=4),
        json.loads(EXAMPLE.read_text()),
        *map(ragged_trial, range(20)),
    ]
    with serving(trials), ThreadPoolExecutor(len(trials)) as handhelds:
        list(handhelds.map(check, trials))


main()
