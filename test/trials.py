"""The trials that the scripts beside this file share."""
import json
from pathlib import Path

EXAMPLE = json.loads((Path(__file__).resolve().parent.parent / "examples" / "wheat.json").read_text())

# Each of these names is as long as it may be, and the stage has all the measurements that it may.
NAME, STAGE = "L" * 32, "s" * 32
MEASUREMENTS = [f"m{n}".ljust(32, "_") for n in range(32)]

# Four blocks of these entries fill the field's 20,000 plots.
MIXED_HEIGHTS = ["tall", "medium", "medium", "medium", "short"] * 1000
LARGE_FIELD = ["." * 200] * 100


def longest_names(heights, field, name=NAME, seed="s" * 16, variety="variety {} ", **more):
    """Returns a trial with an entry for each height, whose stage and varieties have the longest names allowed."""
    entries = [{"name": variety.format(n).ljust(100, "x"), "height": height} for n, height in enumerate(heights)]
    stage = {"name": STAGE, "from": "2000-01-01T00:00:00Z", "measurements": MEASUREMENTS}
    return dict(name=name, seed=seed, entries=entries, field=field, stages=[stage], **more)


def as_sown(trial, line):
    """Sets `sown` from the line that the server printed for the trial."""
    return {**trial, "sown": line.strip().split("fingerprint=")[1]}
