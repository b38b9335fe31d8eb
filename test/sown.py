#!/usr/bin/env python3
"""Checks that trials of real size are laid out as they always have been.

If this fails, the change would move the varieties of trials that are already sown. Undo the change,
and don't update a fingerprint. Each case was picked because it depends on the part of the search
that its name gives, which most trials don't.
"""
from server import serving
from trials import EXAMPLE


def trial_of(name, counts, field, blocks, seed, prefix="Entry"):
    tall, medium, short = counts
    heights = ["tall"] * tall + ["medium"] * medium + ["short"] * short
    entries = [{"name": f"{prefix} {n}", "height": height} for n, height in enumerate(heights)]
    return dict(name=name, seed=f"a-seed-that-was-sown-{seed}", entries=entries, field=field, blocks=blocks)


def rectangle(rows, columns):
    return ["." * columns] * rows


RAGGED = ["   " + "." * 15] * 3 + [""] + ["." * 7 + "###" + "." * 10] * 4 + ["#" * 20] + ["." * 17] * 5

PINNED = [
    # 40 entries, of which at most two are medium.
    ("9e6bac4cffb91f44", trial_of("one-medium", (20, 1, 19), rectangle(12, 16), 4, seed=0)),
    ("7a7d35c4a06cc6c6", trial_of("two-medium", (19, 2, 19), rectangle(10, 20), 4, seed=0)),
    ("de09f2370165126e", trial_of("as-many-blocks-as-fit", (20, 0, 20), rectangle(14, 14), None, seed=0)),
    ("d20dfbd48f7d042b", trial_of("late-round", (19, 2, 19), rectangle(9, 20), 4, seed=13)),
    ("22f1d4e788b3f152", trial_of("all-the-gaps-that-fit", (19, 1, 20), rectangle(13, 14), 4, seed=22)),
    ("72ca94eba60f5b9b", trial_of("ragged-with-accents", (19, 2, 19), RAGGED, 4, seed="É", prefix="Blé e\u0301")),
    # Gaps are added several at a time once there are many.
    ("d0cfc9db52cbea4c", trial_of("many-gaps", (150, 0, 150), rectangle(20, 20), 1, seed=0)),
    # Under max_tries, 195 plots get one more round than 196 do. The first of these needs its last
    # round, and the second would have fewer gaps if it had another.
    ("51b39ef34e9aabfb", trial_of("max-tries-no-lower", (17, 4, 18), rectangle(10, 22), 5, seed=17)),
    ("40ecadc81da7f903", trial_of("max-tries-no-higher", (22, 5, 22), rectangle(10, 22), 4, seed=76)),
    # The same for max_tries_per_slot, which only large trials reach.
    ("46fc6e161430fad2", trial_of("tries-per-slot-no-lower", (372, 56, 372), rectangle(36, 89), 4, seed=6)),
    ("220a9de8ba1f2fbb", trial_of("tries-per-slot-no-higher", (95, 10, 95), rectangle(25, 33), 4, seed=82)),
    ("6a39cb82760dd6f5", trial_of("longest-odds", (95, 10, 95), rectangle(24, 35), 4, seed=95)),
    ("8242c079b874316e", EXAMPLE),
]


def main():
    moved = []
    for pin, trial in PINNED:
        # Some of them share a seed, so each has a server of its own.
        with serving([trial]) as [line]:
            if not line.endswith(f" fingerprint={pin}\n"):
                moved.append(line)
    assert not moved, "these layouts have moved:\n" + "".join(moved)


main()
