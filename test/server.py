"""Runs the built server for the scripts beside this file."""
import json
import os
import subprocess
from contextlib import contextmanager
from pathlib import Path

PORT = int(os.environ["PORT"])
KEYS = {"scorer": "s" * 16, "manager": "m" * 128}
LISTEN = ["--listen", f"127.0.0.1:{PORT}"]
WITH_KEYS = {**os.environ, "SCORER_KEY": KEYS["scorer"], "MANAGER_KEY": KEYS["manager"]}


def run(arguments, env=None):
    """Runs the program to its end."""
    return subprocess.run([os.environ["PROGRAM"], *arguments], env=env, capture_output=True, text=True, timeout=60)


def results(file, options):
    ended = run(["--results", *options, file])
    assert ended.returncode == 0, ended.stderr
    return ended.stdout


def start(files, options=(), log=None):
    """Returns the server once it's listening, and the line that it printed for each trial."""
    server = subprocess.Popen(
        [os.environ["PROGRAM"], *LISTEN, *options, *files],
        env=WITH_KEYS,
        stdout=subprocess.PIPE,
        stderr=log,
        text=True,
    )
    lines = [server.stdout.readline() for _ in files]
    if not server.stdout.readline().startswith("listening"):
        server.kill()
        raise AssertionError("the server didn't start")
    return server, lines


@contextmanager
def serving(trials, log=None, options=()):
    """Serves the trials, and yields the line that the server printed for each. `log` takes its standard error."""
    files = [f"{trial['name']}.json" for trial in trials]
    for file, trial in zip(files, trials):
        Path(file).write_text(json.dumps(trial))

    server, lines = start(files, options, log)
    try:
        yield lines
        server.terminate()
        assert server.wait(10) == 0
    finally:
        server.kill()
