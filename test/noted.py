#!/usr/bin/env python3
"""Adds notes to a scored trial of 20,000 plots on the built server, and checks that nothing else changes."""
import os
import random
import socket
import subprocess
from concurrent.futures import ThreadPoolExecutor

from server import KEYS, PORT, serving

NAME, STAGE = "L" * 32, "s" * 32
MEASUREMENTS = [f"m{n}".ljust(32, "_") for n in range(32)]
SCORES = ["--scores", "scores"]
MAX_ID = 2**32 - 1
MAX_REPLY_SIZE = 1400
WALKS = [("NEXT", "forward", "manager"), ("MISSED", "backward", "scorer")]

TRIAL = {
    "name": NAME,
    "seed": "s" * 16,
    "entries": [
        {"name": f"variety {n} ".ljust(100, "x"), "height": height}
        for n, height in enumerate(["tall", "medium", "medium", "medium", "short"] * 1000)
    ],
    "field": ["." * 200] * 100,
    "stages": [{"name": STAGE, "from": "2000-01-01T00:00:00Z", "measurements": MEASUREMENTS}],
}


def ask(request):
    with socket.socket(socket.AF_INET, socket.SOCK_DGRAM) as handheld:
        handheld.settimeout(20)
        handheld.sendto(request.encode(), ("127.0.0.1", PORT))
        reply = handheld.recv(65536)
    assert len(reply) <= MAX_REPLY_SIZE, reply
    return reply.decode().removesuffix("\n")


def walk(verb, direction, role):
    """Returns each plot with its reply."""
    stops, plot = [], "start"
    for _ in range(20_001):
        reply = ask(f"{verb} {MAX_ID} {NAME} {plot} {direction} {role} {KEYS[role]}")
        if reply == f"END {MAX_ID}":
            return stops
        plot = reply.split(" ")[2].removeprefix("plot=")
        stops.append((plot, reply))
    raise AssertionError("the walk didn't end")


def walks():
    with ThreadPoolExecutor(len(WALKS)) as handhelds:
        return list(handhelds.map(lambda how: walk(*how), WALKS))


def results():
    return subprocess.check_output([os.environ["PROGRAM"], "--results", *SCORES, f"{NAME}.json"])


def with_note(reply, text):
    blind, separator, variety = reply.partition(" variety=")
    return f'{blind} note="{text}"{separator}{variety}' if text else reply


def main():
    with serving([TRIAL]) as [line]:
        trial = {**TRIAL, "sown": line.strip().split("fingerprint=")[1]}

    with serving([trial], options=SCORES):
        for plot, measurements in [("1,2", MEASUREMENTS), ("1,3", MEASUREMENTS[:1])]:
            for measurement in measurements:
                assert ask(f"SCORE 1 {NAME} {plot} scorer {KEYS['scorer']} {STAGE} {measurement} 1 5") == "SAVED 1"
        plain_walks, plain_results = walks(), results()
    assert list(map(len, plain_walks)) == [20_000, 19_999]

    # Each plot off the diagonal has a note of its own, of 100 bytes.
    notes = [
        {"row": row, "column": column, "text": f"Grêle {row:03}/{column:03}:" + " hail" * 17}
        for row in range(1, 101)
        for column in range(1, 201)
        if row != column
    ]
    random.Random(1).shuffle(notes)
    texts = {f"{note['row']},{note['column']}": note["text"] for note in notes}

    with serving([{**trial, "notes": notes}], options=SCORES) as lines:
        assert lines == [line] and results() == plain_results
        for stops, plain_stops in zip(walks(), plain_walks):
            assert stops == [(plot, with_note(reply, texts.get(plot))) for plot, reply in plain_stops]


main()
