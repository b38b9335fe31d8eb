#!/usr/bin/env python3
"""Scores a trial of 20,000 plots on the built server, kills it as handhelds send, and checks what stands, and that a cut is noticed."""
import csv
import os
import socket
import subprocess
import time
from concurrent.futures import ThreadPoolExecutor
from pathlib import Path

from server import KEYS, PORT, serving, start

NAME, STAGE = "L" * 32, "s" * 32
MEASUREMENTS = [f"m{n}".ljust(32, "_") for n in range(32)]
SCORES = ["--scores", "season/scores"]
HANDHELDS = 8

TRIAL = {
    "name": NAME,
    "seed": "s" * 16,
    "entries": [{"name": f'variety {n}, "x'.ljust(100, "x"), "height": "medium"} for n in range(5000)],
    "field": ["." * 200] * 100,
    "stages": [{"name": STAGE, "from": "2000-01-01T00:00:00Z", "measurements": MEASUREMENTS}],
}


def handheld(timeout=20):
    connected = socket.socket(socket.AF_INET, socket.SOCK_DGRAM)
    connected.connect(("127.0.0.1", PORT))
    connected.settimeout(timeout)
    return connected


def walk(verb, direction, role):
    """Returns the plot, the measurements that are due and the variety of each stop."""
    stops, plot = [], "start"
    with handheld() as walker:
        for _ in range(20_001):
            walker.send(f"{verb} 1 {NAME} {plot} {direction} {role} {KEYS[role]}".encode())
            reply = walker.recv(2000).decode()
            if reply == "END 1\n":
                return stops
            blind, _, variety = reply.rstrip("\n").partition(" variety=")
            stop = dict(field.split("=") for field in blind.split(" ")[2:])
            plot = stop["plot"]
            stops.append((plot, stop["due"].split(","), variety))
    raise AssertionError("the walk didn't end")


def send(scores, acknowledged, timeout=20):
    """Sends each score until the server stops answering."""
    with handheld(timeout) as scorer:
        for plot, measurement, value in scores:
            try:
                scorer.send(f"SCORE 1 {NAME} {plot} scorer {KEYS['scorer']} {STAGE} {measurement} 1 {value}".encode())
                assert scorer.recv(2000) == b"SAVED 1\n"
            except OSError:
                return
            acknowledged.append((plot, measurement, value))


def results():
    """Returns each plot with its variety, and the set of scores."""
    printed = subprocess.run(
        [os.environ["PROGRAM"], "--results", *SCORES, f"{NAME}.json"], stdout=subprocess.PIPE, text=True, check=True
    )
    header, *rows = csv.reader(printed.stdout.splitlines())
    assert header[5:] == [f"{STAGE}.{measurement}" for measurement in MEASUREMENTS]
    plots = [(f"{row[2]},{row[3]}", row[4]) for row in rows]
    return plots, {
        (plot, measurement, value)
        for (plot, _), row in zip(plots, rows)
        for measurement, value in zip(MEASUREMENTS, row[5:], strict=True)
        if value
    }


def score_until_killed(scores):
    acknowledged = []
    server, _ = start([f"{NAME}.json"], SCORES)
    with ThreadPoolExecutor(HANDHELDS) as pool:
        try:
            senders = [pool.submit(send, scores[n::HANDHELDS], acknowledged, 2) for n in range(HANDHELDS)]
            while len(acknowledged) < 100 and not all(sender.done() for sender in senders):
                time.sleep(0.001)
            before = set(acknowledged)
            assert before <= results()[1]
        finally:
            server.kill()
            server.wait()
    for sender in senders:
        sender.result()
    return set(acknowledged)


def check_cut_is_noticed(trial, scores):
    """Cuts the stopped server's log in half, and then rescues what remains as README.md says."""
    folder = Path(SCORES[1])
    log = max(folder.glob("scores.[01]"), key=lambda file: file.stat().st_size)
    os.truncate(log, len(log.read_bytes().rstrip(b"\0")) // 2)
    keys = {"SCORER_KEY": KEYS["scorer"], "MANAGER_KEY": KEYS["manager"]}
    for command in [["--listen", f"127.0.0.1:{PORT}"], ["--results"]] * 2:
        ended = subprocess.run(
            [os.environ["PROGRAM"], *command, *SCORES, f"{NAME}.json"],
            env={**os.environ, **keys},
            capture_output=True,
            text=True,
            timeout=60,
        )
        assert ended.returncode == 1 and "damaged" in ended.stderr and "label" not in ended.stdout, ended

    (folder / "last-stop.json").unlink()
    command = [os.environ["PROGRAM"], "--results", *SCORES, f"{NAME}.json"]
    if subprocess.run(command, capture_output=True).returncode != 0:
        # The log was rewritten after the kill, which depends on when that came.
        damaged = folder.rename("damaged") / log.name
        with serving([trial], options=SCORES):
            pass
        subprocess.run(f"LC_ALL=C sed '1,/./d' {damaged} >> {folder}/scores.0", shell=True, check=True)

    remaining = results()[1]
    assert remaining < set(scores) and len(remaining) > 0.45 * len(scores)


def main():
    with serving([TRIAL]) as [line]:
        sown = [(plot, variety) for plot, _, variety in walk("NEXT", "forward", "manager")]
    trial = {**TRIAL, "sown": line.strip().split("fingerprint=")[1]}

    # Each score has a value of its own. Some plots get every measurement, and others get one.
    scores = [(plot, m, f"-{at:09}.{n:06}") for at, (plot, _) in enumerate(sown) for n, m in enumerate(MEASUREMENTS)]
    scores = [score for at, score in enumerate(scores) if at // 32 % 400 < 2 or at % 1001 == 0]

    with serving([trial], options=SCORES):
        assert results() == (sown, set())
    acknowledged = score_until_killed(scores)
    assert acknowledged and acknowledged <= results()[1] <= set(scores)

    with serving([trial], options=SCORES), ThreadPoolExecutor(HANDHELDS) as pool:
        list(pool.map(lambda n: send(scores[n::HANDHELDS], []), range(HANDHELDS)))
        assert results() == (sown, set(scores))
        given = {(plot, measurement) for plot, measurement, _ in scores}
        lacking = [(plot, [m for m in MEASUREMENTS if (plot, m) not in given], "") for plot, _ in sown]
        missed = [stop for stop in lacking if stop[1]]
        assert walk("MISSED", "forward", "scorer") == missed
        assert walk("MISSED", "backward", "scorer") == missed[::-1]

    assert results() == (sown, set(scores))
    check_cut_is_noticed(trial, scores)


main()
