"""Talks to the built server over real UDP, going by README.md's protocol alone."""
import itertools
import re
import socket
from collections import namedtuple

from server import KEYS, PORT
from trials import NAME, STAGE

MAX_REPLY_SIZE = 1400
PLOT_REPLY = re.compile(r'PLOT (\d+) plot=(\S+) label=(\S+) stage=\S* due=(\S*)( note="[^"]*")?(?: variety=(.*))?\n')

# `variety` is empty if the reply has none.
Stop = namedtuple("Stop", "plot label due variety reply")


class Handheld(socket.socket):
    def __init__(self, timeout=20):
        super().__init__(socket.AF_INET, socket.SOCK_DGRAM)
        self.connect(("127.0.0.1", PORT))
        self.settimeout(timeout)

    def ask(self, request):
        self.send(request.encode())
        reply = self.recv(65536)
        assert len(reply) <= MAX_REPLY_SIZE, reply
        return reply.decode()

    def save(self, plot, measurement, value):
        """Gives a plot of the trial NAME its first score."""
        reply = self.ask(f"SCORE 1 {NAME} {plot} scorer {KEYS['scorer']} {STAGE} {measurement} 1 {value}")
        assert reply == "SAVED 1\n", reply


def walk(trial, verb, direction, role, ids=None):
    """Returns each stop from one end of the field to the other. The ids count from 0, unless they're given."""
    stops, plot = [], "start"
    most_requests = sum(map(len, trial["field"])) + 1
    with Handheld() as handheld:
        for number in itertools.islice(ids or itertools.count(), most_requests):
            reply = handheld.ask(f"{verb} {number} {trial['name']} {plot} {direction} {role} {KEYS[role]}")
            if reply == f"END {number}\n":
                return stops
            fields = PLOT_REPLY.fullmatch(reply)
            assert fields, reply
            answered, plot, label, due, note, variety = fields.groups("")
            assert answered == str(number) and (not note or "notes" in trial), reply
            stops.append(Stop(plot, label, due.split(","), variety, reply))
    raise AssertionError("the walk didn't end")
