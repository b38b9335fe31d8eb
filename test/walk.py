#!/usr/bin/env python3
"""Walks whole trials on the built server over real UDP, and checks the rules from its replies."""
import random
from concurrent.futures import ThreadPoolExecutor

from handheld import walk
from server import serving
from trials import EXAMPLE, LARGE_FIELD, MIXED_HEIGHTS, NAME, longest_names


def trial_of(name, heights, field, **more):
    return longest_names(heights, field, name, seed=name * 16, **more)


def ragged_trial(number):
    rng = random.Random(number)
    heights = rng.choices(["tall", "medium", "short"], k=rng.randint(1, 12))
    field = ["".join(rng.choices(".# ", [8, 1, 1], k=rng.randint(5, 12))) for _ in range(10)]
    return trial_of(f"ragged{number}", heights, field)


def stops_of(trial, direction, role):
    return [(stop.plot, stop.label, stop.variety) for stop in walk(trial, "NEXT", direction, role)]


def serpentine(field):
    rows = [[f"{r},{c}" for c, mark in enumerate(row, 1) if mark == "."] for r, row in enumerate(field, 1)]
    return [plot for turn, row in enumerate(filter(None, rows)) for plot in (row[::-1] if turn % 2 else row)]


def check_stretches(trial, stops):
    """Checks that the walk follows the path, and that the labels cut the path into equal stretches."""
    path = {plot: at for at, plot in enumerate(serpentine(trial["field"]))}
    positions = [path[plot] for plot, _, _ in stops]
    assert positions == sorted(positions)
    labels = [label for _, label, _ in stops]
    assert any(
        all(label == f"B{at // size + 1}-{n:03}" for n, (label, at) in enumerate(zip(labels, positions), 1))
        for size in range(len(trial["entries"]), len(path) + 1)
    )


def check(trial):
    stops = stops_of(trial, "forward", "manager")
    blind = [(plot, label, "") for plot, label, _ in stops]
    assert stops_of(trial, "forward", "scorer") == blind
    assert stops_of(trial, "backward", "scorer") == blind[::-1]
    assert len({plot for plot, _, _ in stops}) == len({label for _, label, _ in stops}) == len(stops)
    check_stretches(trial, stops)

    heights = {entry["name"]: entry["height"] for entry in trial["entries"]}
    blocks, canopy = {}, {}
    for plot, label, variety in stops:
        row, column = map(int, plot.split(","))
        assert trial["field"][row - 1][column - 1] == "."
        blocks.setdefault(label.split("-")[0], []).append(variety)
        canopy[row, column] = heights[variety]
    assert blocks and len(blocks) == trial.get("blocks", len(blocks))
    assert all(sorted(block) == sorted(heights) for block in blocks.values())
    for (row, column), height in canopy.items():
        around = [canopy.get((row + r, column + c)) for r in (-1, 0, 1) for c in (-1, 0, 1)]
        assert height != "tall" or "short" not in around


def main():
    # The large trial has 20,000 plots, and every name is as long as it may be.
    trials = [
        trial_of(NAME, MIXED_HEIGHTS, LARGE_FIELD, blocks=4),
        trial_of("gaps", ["tall", "short"] * 19 + ["tall", "medium"], ["." * 16] * 14, blocks=4),
        EXAMPLE,
        *map(ragged_trial, range(20)),
    ]
    with serving(trials), ThreadPoolExecutor(len(trials)) as handhelds:
        list(handhelds.map(check, trials))


main()
