#!/usr/bin/env python3
"""Adds notes to a scored trial of 20,000 plots on the built server, and checks that nothing else changes."""
import itertools
import random
from concurrent.futures import ThreadPoolExecutor

from handheld import Handheld, walk
from server import results, serving
from trials import LARGE_FIELD, MEASUREMENTS, MIXED_HEIGHTS, NAME, as_sown, longest_names

TRIAL = longest_names(MIXED_HEIGHTS, LARGE_FIELD)
FILE, SCORES = f"{NAME}.json", ["--scores", "scores"]
MAX_ID = 2**32 - 1
WALKS = [("NEXT", "forward", "manager"), ("MISSED", "backward", "scorer")]


def walks(trial):
    """Returns each plot of each walk with its reply, which the largest id makes as long as it can be."""
    with ThreadPoolExecutor(len(WALKS)) as handhelds:
        walked = handhelds.map(lambda how: walk(trial, *how, ids=itertools.repeat(MAX_ID)), WALKS)
        return [[(stop.plot, stop.reply.removesuffix("\n")) for stop in stops] for stops in walked]


def with_note(reply, text):
    blind, separator, variety = reply.partition(" variety=")
    return f'{blind} note="{text}"{separator}{variety}' if text else reply


def main():
    with serving([TRIAL]) as [line]:
        trial = as_sown(TRIAL, line)

    with serving([trial], options=SCORES), Handheld() as scorer:
        for plot, measurements in [("1,2", MEASUREMENTS), ("1,3", MEASUREMENTS[:1])]:
            for measurement in measurements:
                scorer.save(plot, measurement, 5)
        plain_walks, plain_results = walks(trial), results(FILE, SCORES)
    assert list(map(len, plain_walks)) == [20_000, 19_999]

    # Each plot off the diagonal has a note of its own, of 100 bytes.
    notes = [
        {"row": row, "column": column, "text": f"Grêle {row:03}/{column:03}:" + " hail" * 17}
        for row in range(1, 101)
        for column in range(1, 201)
        if row != column
    ]
    random.Random(1).shuffle(notes)
    texts = {f"{note['row']},{note['column']}": note["text"] for note in notes}

    annotated = {**trial, "notes": notes}
    with serving([annotated], options=SCORES) as lines:
        assert lines == [line] and results(FILE, SCORES) == plain_results
        for stops, plain_stops in zip(walks(annotated), plain_walks):
            assert stops == [(plot, with_note(reply, texts.get(plot))) for plot, reply in plain_stops]


main()
