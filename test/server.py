"""Runs the built server for the scripts beside this file."""
import json
import os
import subprocess
from contextlib import contextmanager
from pathlib import Path

PORT = int(os.environ["PORT"])
KEYS = {"scorer": "s" * 16, "manager": "m" * 128}


@contextmanager
def serving(trials, log=None):
    """Serves the trials, and yields the line that the server printed for each. `log` takes its standard error."""
    files = [f"{trial['name']}.json" for trial in trials]
    for file, trial in zip(files, trials):
        Path(file).write_text(json.dumps(trial))

    server = subprocess.Popen(
        [os.environ["PROGRAM"], "--listen", f"127.0.0.1:{PORT}", *files],
        env={**os.environ, "SCORER_KEY": KEYS["scorer"], "MANAGER_KEY": KEYS["manager"]},
        stdout=subprocess.PIPE,
        stderr=log,
        text=True,
    )
    try:
        lines = [server.stdout.readline() for _ in trials]
        assert server.stdout.readline().startswith("listening"), "the server didn't start"
        yield lines
        server.terminate()
        assert server.wait(10) == 0
    finally:
        server.kill()
