#!/usr/bin/env python3
"""Checks that the built server has written every warning of a large trial by the time it listens."""
import itertools
import string
from pathlib import Path

from server import serving
from trials import LARGE_FIELD

# This is what the trial's fingerprint was before a second spelling was refused.
SOWN = "d687e38c4556427b"


def main():
    # There are 20,000 entries, and all but two are one of a pair with names as long as they may be.
    parts = ["q" + "".join(letters) for letters in itertools.product(string.ascii_lowercase.replace("q", ""), repeat=3)]
    pairs = [[f"{part} King{mark}s {'z' * 86}" for mark in "'’"] for part in parts[:9999]]
    entries = [{"name": name, "height": "medium"} for pair in pairs for name in pair]
    entries += [{"name": "Fir", "height": "short"}, {"name": "Alder", "height": "tall"}]
    words = [part.rjust(32, "_") for part in parts[:3200]]
    stages = [
        {"name": f"stage-{n}", "from": f"{2000 + n}-01-01T00:00:00Z", "measurements": words[32 * n : 32 * n + 32]}
        for n in range(100)
    ]
    trial = dict(name="large", seed="s" * 16, entries=entries, field=LARGE_FIELD, stages=stages, sown=SOWN)

    with open("log", "w") as log, serving([trial], log):
        lines = Path("log").read_text(encoding="utf-8").splitlines()

    hints = [[word, f"{part} King"] for word, part in zip(words, parts)]
    due = pairs + hints + [["Fir", "short"], ["Alder", "tall"]]
    assert len(lines) == len(due), f"{len(lines)} warnings, and not {len(due)}"
    for line, texts in zip(lines, due):
        assert all(text in line for text in ["large", *texts]), line


main()
