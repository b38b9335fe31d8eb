#!/usr/bin/env python3
"""Scores a trial of 20,000 plots on the built server, kills it as handhelds send, and checks what stands, and that a cut is noticed."""
import csv
import os
import subprocess
import time
from concurrent.futures import ThreadPoolExecutor
from pathlib import Path

from handheld import Handheld, walk
from server import LISTEN, WITH_KEYS, results, run, serving, start
from trials import LARGE_FIELD, MEASUREMENTS, NAME, STAGE, as_sown, longest_names

# The varieties' names have to be quoted in the results.
TRIAL = longest_names(["medium"] * 5000, LARGE_FIELD, variety='variety {}, "x')
FILE, SCORES = f"{NAME}.json", ["--scores", "season/scores"]
HANDHELDS = 8


def stops_of(verb, direction, role):
    return [(stop.plot, stop.due, stop.variety) for stop in walk(TRIAL, verb, direction, role)]


def send(scores, acknowledged, timeout=20):
    """Sends each score until the server stops answering."""
    with Handheld(timeout) as scorer:
        for plot, measurement, value in scores:
            try:
                scorer.save(plot, measurement, value)
            except OSError:
                return
            acknowledged.append((plot, measurement, value))


def read_results():
    """Returns each plot with its variety, and the set of scores."""
    header, *rows = csv.reader(results(FILE, SCORES).splitlines())
    assert header[5:] == [f"{STAGE}.{measurement}" for measurement in MEASUREMENTS]
    plots = [(f"{row[2]},{row[3]}", row[4]) for row in rows]
    return plots, {
        (plot, measurement, value)
        for (plot, _), row in zip(plots, rows)
        for measurement, value in zip(MEASUREMENTS, row[5:], strict=True)
        if value
    }


def score_until_killed(scores):
    acknowledged = []
    server, _ = start([FILE], SCORES)
    with ThreadPoolExecutor(HANDHELDS) as pool:
        try:
            senders = [pool.submit(send, scores[n::HANDHELDS], acknowledged, 2) for n in range(HANDHELDS)]
            while len(acknowledged) < 100 and not all(sender.done() for sender in senders):
                time.sleep(0.001)
            before = set(acknowledged)
            assert before <= read_results()[1]
        finally:
            server.kill()
            server.wait()
    for sender in senders:
        sender.result()
    return set(acknowledged)


def check_cut_is_noticed(trial, scores):
    """Cuts the stopped server's log in half, and then rescues what remains as README.md says."""
    folder = Path(SCORES[1])
    log = max(folder.glob("scores.[01]"), key=lambda file: file.stat().st_size)
    os.truncate(log, len(log.read_bytes().rstrip(b"\0")) // 2)
    for command in [LISTEN, ["--results"]] * 2:
        ended = run([*command, *SCORES, FILE], WITH_KEYS)
        assert ended.returncode == 1 and "damaged" in ended.stderr and "label" not in ended.stdout, ended

    (folder / "last-stop.json").unlink()
    if run(["--results", *SCORES, FILE]).returncode != 0:
        # The log was rewritten after the kill, which depends on when that came.
        damaged = folder.rename("damaged") / log.name
        with serving([trial], options=SCORES):
            pass
        subprocess.run(f"LC_ALL=C sed '1,/./d' {damaged} >> {folder}/scores.0", shell=True, check=True)

    remaining = read_results()[1]
    assert remaining < set(scores) and len(remaining) > 0.45 * len(scores)


def main():
    with serving([TRIAL]) as [line]:
        sown = [(plot, variety) for plot, _, variety in stops_of("NEXT", "forward", "manager")]
    trial = as_sown(TRIAL, line)

    # Each score has a value of its own. Some plots get every measurement, and others get one.
    scores = [(plot, m, f"-{at:09}.{n:06}") for at, (plot, _) in enumerate(sown) for n, m in enumerate(MEASUREMENTS)]
    scores = [score for at, score in enumerate(scores) if at // 32 % 400 < 2 or at % 1001 == 0]

    with serving([trial], options=SCORES):
        assert read_results() == (sown, set())
    acknowledged = score_until_killed(scores)
    assert acknowledged and acknowledged <= read_results()[1] <= set(scores)

    with serving([trial], options=SCORES), ThreadPoolExecutor(HANDHELDS) as pool:
        list(pool.map(lambda n: send(scores[n::HANDHELDS], []), range(HANDHELDS)))
        assert read_results() == (sown, set(scores))
        given = {(plot, measurement) for plot, measurement, _ in scores}
        lacking = [(plot, [m for m in MEASUREMENTS if (plot, m) not in given], "") for plot, _ in sown]
        missed = [stop for stop in lacking if stop[1]]
        assert stops_of("MISSED", "forward", "scorer") == missed
        assert stops_of("MISSED", "backward", "scorer") == missed[::-1]

    assert read_results() == (sown, set(scores))
    check_cut_is_noticed(trial, scores)


main()
