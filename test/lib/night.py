"""Eight coordinators change the same few incidents at once, through two copies of the server."""
import collections
import concurrent.futures
import itertools
import os
import random
import re

from . import server

PORT = int(os.environ["PORT"])
COORDINATORS = 8


def run(changes_each, send):
    """Makes the changes, each by `send(client, method, path, body)`, and checks what they leave.
    Every reply that `send` returns has to be a success or a refusal by a rule."""
    with server.running(PORT), server.running(PORT + 1):
        staff = [server.add_coordinator(PORT + n % 2) for n in range(COORDINATORS)]
        opened = [staff[0].ok("POST", "/calls", {
            "relation": "witness", "place": "Piz Palü", "urgency": "high", "summary": "An avalanche",
            "people": [{"details": "red"}, {"details": "blue"}],
        })["incident"] for _ in range(8)]
        calls = [shown["id"] for shown in opened]
        descriptions = [person["id"] for shown in opened for person in shown["people"]]
        team = staff[0].ok("POST", "/teams", {"name": "Rega"})
        team_out = staff[0].ok("POST", f"/incidents/{calls[0]}/deployments", {"team_id": team["id"]})["id"]
        first_task = staff[0].ok("POST", f"/incidents/{calls[0]}/tasks", {"text": "Ask the hut"})["id"]
        movable = [f"/deployments/{team_out}", f"/tasks/{first_task}"]

        def work(n):
            rng = random.Random(n)
            changes = [any_change(rng, staff[n], calls, descriptions, movable) for _ in range(changes_each)]
            return [(path, *send(staff[n], method, path, body)) for method, path, body in changes]

        with concurrent.futures.ThreadPoolExecutor(COORDINATORS) as pool:
            results = [result for own in pool.map(work, range(COORDINATORS)) for result in own]
        statuses = collections.Counter(status for _, status, _ in results)
        print(statuses)
        assert set(statuses) == {200, 201, 204, 409}, statuses

        added_tasks = [reply["id"] for path, status, reply in results if status == 201 and path.endswith("/tasks")]
        check_incidents(staff[0], calls, descriptions, team_out, first_task, added_tasks)


def any_change(rng, cora, calls, descriptions, movable):
    """Returns a request's method, path and body."""
    call, other = rng.sample(calls, 2)
    first, second = rng.sample(descriptions, 2)
    return rng.choice([
        ("POST", f"/incidents/{call}/merge", {"incident_id": other, "leader_id": cora.id}),
        ("POST", f"/incidents/{call}/separate", {"call_ids": [call], "leader_id": cora.id}),
        ("POST", "/matches", {"first_id": first, "second_id": second}),
        ("PUT", f"/descriptions/{first}/status", {"status": "safe"}),
        ("POST", f"/incidents/{call}/tasks", {"text": "Ring back"}),
        ("POST", f"{rng.choice(movable)}/move", {"call_id": call}),
        ("POST", f"/incidents/{call}/close", None),
        ("PATCH", f"/calls/{call}", {"radius": rng.randrange(1000), "reason": "Misheard"}),
        ("PATCH", f"/descriptions/{first}", {"name": rng.choice(["Urs", None]), "reason": "Misheard"}),
        ("PUT", f"/calls/{call}/caller", {"same_caller_as": rng.choice([other, None]), "reason": "Misheard"}),
    ])


def read_all(cora, path):
    items, after = [], ""
    while after is not None:
        page = cora.ok("GET", f"{path}?after={after}")
        items, after = items + page["items"], page.get("next")
    return items


def check_incidents(cora, calls, descriptions, team_out, first_task, added_tasks):
    views = [cora.ok("GET", f"/incidents/{call}") for call in calls]
    incidents = {shown["id"]: shown for shown in views}.values()
    people = [person["descriptions"] for shown in incidents for person in shown["people"]]
    assert sorted(call["id"] for shown in incidents for call in shown["calls"]) == calls
    assert sorted(one["id"] for person in people for one in person) == descriptions
    assert all(len({one["caller_id"] for one in person}) == len(person) for person in people)
    assert sorted(task["id"] for shown in incidents for task in shown["tasks"]) == sorted([first_task] + added_tasks)
    for shown in incidents:
        assert not shown["is_closed"] or (shown["headcount"]["missing_at_most"], shown["tasks"]) == (0, [])

    # The team and the task are each in one place, and the logs' lines lead there without a gap.
    lines = {line["id"]: line["text"] for shown in incidents
             for line in read_all(cora, f"/incidents/{shown['id']}/log")}
    for name, number, subject in [("deployments", team_out, "Rega"), ("tasks", first_task, f"Task {first_task}")]:
        [now] = [one for shown in incidents for one in shown[name] if one["id"] == number]
        assert not now.get("is_back") and "answer" not in now
        found = [re.match(rf"{subject} moved from call (\d+) to call (\d+)", lines[at]) for at in sorted(lines)]
        moves = [pair for pair, _ in itertools.groupby((int(one[1]), int(one[2])) for one in found if one)]
        assert moves and [calls[0]] + [to for _, to in moves] == [start for start, _ in moves] + [now["call_id"]]

    # Each caller goes by their lowest call, and each call's corrections lead to what it has now.
    reports = {call["id"]: call for shown in incidents for call in shown["calls"]}
    for report in reports.values():
        assert report["caller_id"] == min(
            other["id"] for other in reports.values() if other["caller_id"] == report["caller_id"])
        listed = read_all(cora, f"/calls/{report['id']}/corrections")
        radii = [change for one in listed for change in one["changes"] if change["field"] == "radius"]
        assert [0] + [one["to"] for one in radii] == [one["from"] for one in radii] + [report["radius"]]
        assert len(listed) == report["correction_count"]
    assert all(one["caller_id"] == reports[one["call_id"]]["caller_id"] for person in people for one in person)
