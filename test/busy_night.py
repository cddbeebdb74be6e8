#!/usr/bin/env python3
"""Changes come as fast as the servers take them, and nothing is lost."""
import itertools
import sys

sys.dont_write_bytecode = True
from lib import night

# At this rate a change may conflict on every try, and has to be repeated, as README.md says. That's
# about one in 20,000, so a handful in one night is a fault.
MAX_REPEATS = 4
repeats = itertools.count()


def send_until_taken(cora, method, path, body):
    status, reply = cora.send(method, path, body)
    while status == 503:
        assert next(repeats) < MAX_REPEATS, (method, path, reply)
        status, reply = cora.send(method, path, body)
    return status, reply


night.run(500, send_until_taken)
