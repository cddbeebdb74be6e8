#!/usr/bin/env python3
"""Fills a page with the longest corrections, and renumbers a caller who has many calls."""
import os
import sys

sys.dont_write_bytecode = True
from lib import server

PORT = int(os.environ["PORT"])
CALLS, EACH, PAGE = 100, 20, 100


def texts(letter):
    """Returns each of a call's texts at its longest, with four bytes to a character."""
    return {"place": letter * 200, "summary": letter * 2000, "caller_name": letter * 200}


with server.running(PORT):
    cora = server.add_coordinator(PORT)
    reason = "🏔" * 2000
    first, second, *_, last = [cora.ok("POST", "/calls", {
        "relation": "hut_warden", "phone": "081 842 00 00", "urgency": "low", **texts("𝐀"),
        "people": [{"details": "a guest"}] * EACH,
    })["call_id"] for _ in range(CALLS)]

    for count in range(PAGE):
        cora.ok("PATCH", f"/calls/{first}", {**texts("𝐁𝐀"[count % 2]), "reason": reason})
    listed = cora.ok("GET", f"/calls/{first}/corrections")["items"]
    assert [one["reason"] for one in listed] == [reason] * PAGE
    assert {change["field"]: change["from"] for change in listed[0]["changes"]} == texts("𝐀")
    assert cora.ok("GET", f"/incidents/{first}")["calls"][0]["correction_count"] == PAGE

    for body, caller_id in [({"phone": None, "same_caller_as": None}, second), ({"same_caller_as": last}, first)]:
        cora.ok("PUT", f"/calls/{first}/caller", {**body, "reason": reason})
        shown = cora.ok("GET", f"/incidents/{last}")
        assert shown["calls"][0]["caller_id"] == caller_id
        assert [person["descriptions"][0]["caller_id"] for person in shown["people"]] == [caller_id] * EACH
