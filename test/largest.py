#!/usr/bin/env python3
"""Builds the largest incident that the limits allow, and sends it through every route."""
import os
import sys
import time

sys.dont_write_bytecode = True
from lib import server

PORT = int(os.environ["PORT"])
CALLS, EACH = 200, 5
NAME, PROSE = "𝐀" * 200, "🏔" * 2000  # four bytes to a character


def record(cora, people):
    return cora.ok("POST", "/calls", {
        "caller_name": NAME, "relation": "witness", "place": NAME, "east": 2793000,
        "north": 1139000, "urgency": "high", "summary": PROSE,
        "people": [{"name": NAME, "details": PROSE}] * people,
    })["incident"]


def fill(cora, team_id, is_last):
    """Returns a new incident's number and descriptions. Only its people are left to see to, and in
    the last one a team and a task."""
    shown = record(cora, EACH)
    path = f"/incidents/{shown['id']}"
    for count in range(EACH):
        task = cora.ok("POST", f"{path}/tasks", {"text": PROSE})
        deployment = cora.ok("POST", f"{path}/deployments", {"team_id": team_id})
        if is_last and count == EACH - 1:
            break
        cora.ok("POST", f"/tasks/{task['id']}/answer", {"text": PROSE})
        cora.ok("POST", f"/deployments/{deployment['id']}/return")
    return shown["id"], [person["id"] for person in shown["people"]]


def build(cora, team_id, calls, is_last=True):
    """Merges that many calls, which all describe the same five people."""
    if calls == 1:
        return fill(cora, team_id, is_last)
    one, ones = build(cora, team_id, calls // 2, False)
    other, others = build(cora, team_id, calls - calls // 2, is_last)
    cora.ok("POST", f"/incidents/{one}/merge", {"incident_id": other, "leader_id": cora.id})
    for first, second in zip(ones, others):
        cora.ok("POST", "/matches", {"first_id": first, "second_id": second})
    return one, ones


with server.running(PORT):
    cora = server.add_coordinator(PORT)
    team_id = cora.ok("POST", "/teams", {"name": NAME})["id"]
    number, people = build(cora, team_id, CALLS)
    path = f"/incidents/{number}"

    def timed(method, target, body=None):
        began = time.monotonic()
        reply = cora.ok(method, target, body)
        print(f"{time.monotonic() - began:.2f} s  {method} {target}")
        return reply

    def check_too_large(target, body):
        status, reply = cora.send("POST", target, body)
        assert (status, reply.get("code")) == (409, "too_large"), (target, status, reply)

    def missing_again():
        """Returns how many descriptions the log's newest line names as missing again."""
        line = cora.ok("GET", f"{path}/log?limit=1")["items"][0]["text"]
        return len(line.split("Missing again: descriptions ")[1].split(", "))

    extra = record(cora, 0)
    assert [one["incident_id"] for one in extra["suggestions"]] == [number]
    spare_id = cora.ok("POST", "/teams", {"name": "Spare"})["id"]
    for target, body in [
        (f"{path}/merge", {"incident_id": extra["id"], "leader_id": cora.id}),
        (f"/calls/{number}/people", {"details": "one more"}),
        (f"{path}/tasks", {"text": "one more"}),
        (f"{path}/deployments", {"team_id": spare_id}),
    ]:
        check_too_large(target, body)

    shown = timed("GET", path)
    assert shown["headcount"] == {"at_least": EACH, "at_most": EACH, "missing_at_most": EACH}
    assert len(shown["tasks"]) == len(shown["deployments"]) == CALLS * EACH
    timed("GET", "/incidents")
    timed("GET", f"{path}/log")
    timed("POST", f"{path}/log", {"text": PROSE})
    timed("PUT", f"{path}/urgency", {"urgency": "critical"})
    timed("PUT", f"{path}/leader", {"leader_id": cora.id})

    timed("PATCH", f"/calls/{number}", {"place": "Piz Palü", "urgency": "critical", "reason": PROSE})
    timed("PATCH", f"/descriptions/{people[0]}", {"name": None, "details": "red", "reason": PROSE})
    timed("PUT", f"/calls/{number}/caller", {"same_caller_as": extra["id"], "reason": PROSE})
    assert len(timed("GET", f"/calls/{number}/corrections")["items"]) == 3

    # A full incident has room for a move within it, and for one from outside once one has left.
    for name, body in [("deployments", {"team_id": spare_id}), ("tasks", {"text": PROSE})]:
        inside = f"/{name}/{shown[name][-1]['id']}"
        added = cora.ok("POST", f"/incidents/{extra['id']}/{name}", body)
        outside = f"/{name}/{added['id']}"
        check_too_large(f"{outside}/move", {"call_id": number})
        timed("POST", f"{inside}/move", {"call_id": number})
        timed("POST", f"{inside}/move", {"call_id": extra["id"]})
        timed("POST", f"{outside}/move", {"call_id": number})
        if name == "tasks":
            timed("POST", f"{outside}/answer", {"text": PROSE})
        else:
            timed("POST", f"{outside}/return")

    last = shown["matches"][-1]
    timed("PUT", f"/descriptions/{last['first_id']}/status", {"status": "safe"})
    timed("DELETE", f"/matches/{last['id']}")
    assert missing_again() == CALLS
    timed("POST", "/matches", {"first_id": last["first_id"], "second_id": last["second_id"]})
    for person in people:
        timed("PUT", f"/descriptions/{person}/status", {"status": "safe"})
    timed("POST", f"{path}/close")
    timed("POST", f"{path}/reopen")

    leaving = [call["id"] for call in shown["calls"]][1::2]
    other = timed("POST", f"{path}/separate", {"call_ids": leaving, "leader_id": cora.id})
    assert missing_again() == CALLS * EACH
    timed("GET", path)
    timed("POST", f"{path}/merge", {"incident_id": other["separated_id"], "leader_id": cora.id})
    shown = timed("GET", path)
    assert sum(len(person["descriptions"]) for person in shown["people"]) == CALLS * EACH
