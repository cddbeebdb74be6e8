#!/usr/bin/env python3
"""Eight coordinators change the same few incidents at once, through two copies of the server."""
import collections
import concurrent.futures
import itertools
import os
import random
import re
import sys

sys.dont_write_bytecode = True
from lib import server

PORT = int(os.environ["PORT"])

# At this rate a change may conflict on every try, and has to be repeated, as NOTES.md says. That's
# about one in 20,000, so a handful in one night is a fault.
MAX_REPEATS = 4
repeats = itertools.count()


def work(cora, seed, calls, descriptions, movable):
    """Returns the ids of the tasks that were added, and how often each status came back."""
    rng, tasks, statuses = random.Random(seed), [], collections.Counter()
    for _ in range(500):
        call, other = rng.sample(calls, 2)
        first, second = rng.sample(descriptions, 2)
        method, path, body = rng.choice([
            ("POST", f"/incidents/{call}/merge", {"incident_id": other, "leader_id": cora.id}),
            ("POST", f"/incidents/{call}/separate", {"call_ids": [call], "leader_id": cora.id}),
            ("POST", "/matches", {"first_id": first, "second_id": second}),
            ("PUT", f"/descriptions/{first}/status", {"status": "safe"}),
            ("POST", f"/incidents/{call}/tasks", {"text": "Ring back"}),
            ("POST", f"{rng.choice(movable)}/move", {"call_id": call}),
            ("POST", f"/incidents/{call}/close", None),
            ("PATCH", f"/calls/{call}", {"radius": rng.randrange(1000), "reason": "Misheard"}),
            ("PATCH", f"/descriptions/{first}", {"name": rng.choice(["Urs", None]), "reason": "Misheard"}),
            ("PUT", f"/calls/{call}/caller", {"same_caller_as": rng.choice([other, None]), "reason": "Misheard"}),
        ])
        status, reply = cora.send(method, path, body)
        while status == 503:
            assert next(repeats) < MAX_REPEATS, (method, path, reply)
            status, reply = cora.send(method, path, body)
        statuses[status] += 1
        if status == 201 and path.endswith("/tasks"):
            tasks.append(reply["id"])
    return tasks, statuses


def read_all(cora, path):
    items, after = [], ""
    while after is not None:
        page = cora.ok("GET", f"{path}?after={after}")
        items, after = items + page["items"], page.get("next")
    return items


with server.running(PORT), server.running(PORT + 1):
    staff = [server.add_coordinator(PORT + n % 2) for n in range(8)]
    opened = [staff[0].ok("POST", "/calls", {
        "relation": "witness", "place": "Piz Palü", "urgency": "high", "summary": "An avalanche",
        "people": [{"details": "red"}, {"details": "blue"}],
    })["incident"] for _ in range(8)]
    calls = [shown["id"] for shown in opened]
    descriptions = [person["id"] for shown in opened for person in shown["people"]]
    team = staff[0].ok("POST", "/teams", {"name": "Rega"})
    team_out = staff[0].ok("POST", f"/incidents/{calls[0]}/deployments", {"team_id": team["id"]})["id"]
    first_task = staff[0].ok("POST", f"/incidents/{calls[0]}/tasks", {"text": "Ask the hut"})["id"]
    movable = [f"/deployments/{team_out}", f"/tasks/{first_task}"]

    with concurrent.futures.ThreadPoolExecutor(len(staff)) as pool:
        results = list(pool.map(lambda n: work(staff[n], n, calls, descriptions, movable), range(len(staff))))
    statuses = sum((counts for _, counts in results), collections.Counter())
    print(statuses)
    assert set(statuses) == {200, 201, 204, 409}, statuses

    views = [staff[0].ok("GET", f"/incidents/{call}") for call in calls]
    incidents = {shown["id"]: shown for shown in views}.values()
    people = [person["descriptions"] for shown in incidents for person in shown["people"]]
    assert sorted(call["id"] for shown in incidents for call in shown["calls"]) == calls
    assert sorted(one["id"] for person in people for one in person) == descriptions
    assert all(len({one["caller_id"] for one in person}) == len(person) for person in people)
    assert sorted(task["id"] for shown in incidents for task in shown["tasks"]) == sorted(
        [first_task] + [task for tasks, _ in results for task in tasks])
    for shown in incidents:
        assert not shown["is_closed"] or (shown["headcount"]["missing_at_most"], shown["tasks"]) == (0, [])

    # The team and the task are each in one place, and the logs' lines lead there without a gap.
    lines = {line["id"]: line["text"] for shown in incidents
             for line in read_all(staff[0], f"/incidents/{shown['id']}/log")}
    for name, number, subject in [("deployments", team_out, "Rega"), ("tasks", first_task, f"Task {first_task}")]:
        [now] = [one for shown in incidents for one in shown[name] if one["id"] == number]
        assert not now.get("is_back") and "answer" not in now
        found = [re.match(rf"{subject} moved from call (\d+) to call (\d+)", lines[at]) for at in sorted(lines)]
        moves = [pair for pair, _ in itertools.groupby((int(one[1]), int(one[2])) for one in found if one)]
        assert moves and [calls[0]] + [to for _, to in moves] == [start for start, _ in moves] + [now["call_id"]]

    # Each caller goes by their lowest call, and each call's corrections lead to what it has now.
    reports = {call["id"]: call for shown in incidents for call in shown["calls"]}
    for report in reports.values():
        assert report["caller_id"] == min(
            other["id"] for other in reports.values() if other["caller_id"] == report["caller_id"])
        listed = read_all(staff[0], f"/calls/{report['id']}/corrections")
        radii = [change for one in listed for change in one["changes"] if change["field"] == "radius"]
        assert [0] + [one["to"] for one in radii] == [one["from"] for one in radii] + [report["radius"]]
        assert len(listed) == report["correction_count"]
    assert all(one["caller_id"] == reports[one["call_id"]]["caller_id"] for person in people for one in person)
