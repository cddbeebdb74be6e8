#!/usr/bin/env python3
"""Changes overlap, at a rate well under the one where README.md allows a 503, and none gets one."""
import sys
import threading
import time

sys.dont_write_bytecode = True
from lib import night

CHANGES_A_SECOND = 50  # at most, where README.md speaks of 250

# All the coordinators wait here and then send at the same moment, so their changes still overlap.
together = threading.Barrier(
    night.COORDINATORS, lambda: time.sleep(night.COORDINATORS / CHANGES_A_SECOND), timeout=120)


def send_once(cora, method, path, body):
    together.wait()
    return cora.send(method, path, body)


night.run(150, send_once)
