# Two Calls, One Rescue

A mountain rescue log that merges separate calls about one incident without losing a missing person, a deployed team or an unanswered task. It's an HTTP service on Postgres 14 or later. NOTES.md has the open questions and the finer rules.

Each call opens an incident, and the service suggests others that may be the same. A coordinator merges them, confirms which descriptions are of one person, and can take either decision back. An incident goes by the number of its first call, but any of its calls' numbers reaches it.

## Running it

    stet build
    export ADMIN_TOKEN=$(openssl rand -hex 16)
    kit/bin/with-database tmp/main &

That serves http://127.0.0.1:8080 on a development database. In production, run the program by itself with `DATABASE_URL`, and with `HOST`, `PORT` and `HOSTS` (the names that it answers to) as needed. It creates its own tables. Stop any copies of an older build before you start a newer one.

Point a monitor at `GET /healthz`, which needs no token. It's 200 while the database answers and 503 while it doesn't, and changes within ten seconds either way. If the database has gone silent, an answer can take five seconds.

Once it's up, add a coordinator, record two calls, and merge them:

    api() { curl -s -w '\n' -H "Authorization: Bearer $TOKEN" "127.0.0.1:8080$@"; }
    TOKEN=$ADMIN_TOKEN
    api /accounts --json '{"name": "Cora", "role": "coordinator"}'
    TOKEN=$(api /accounts/2/token -X POST | cut -d '"' -f 4)

    api /calls --json '{"relation": "witness", "place": "Piz Palü", "east": 2793000, "north": 1139000,
      "urgency": "critical", "summary": "Two fell", "people": [{"details": "red jacket"}, {"details": "blue helmet"}]}'
    api /calls --json '{"relation": "relative", "phone": "079 123 45 67", "place": "piz palue",
      "urgency": "medium", "summary": "My son is overdue", "people": [{"name": "Urs", "details": "wears red"}]}'
    api /incidents/1/merge --json '{"incident_id": 2, "leader_id": 2}'
    api /matches --json '{"first_id": 1, "second_id": 3}'
    api /incidents/1                 # critical, with two people
    api /incidents/1/close -X POST   # 409, someone is still missing

## Routes
Send a bearer token, and JSON. A write that's repeated with the same `Idempotency-Key` header is done once, apart from making a token. So send one, and repeat the write after any 5xx. A refusal by a rule is a 409 with a `code`, such as `same_caller`. A list takes `limit`, and `after` with the last page's `next`.

| Dispatchers and coordinators | Body, or what it shows |
|-|-|
| `POST /calls` | See below. The reply has `call_id`, and the `incident` with its suggestions |
| `GET /incidents` | The open ones, most urgent first, or with `?is_closed=true` the closed ones |
| `GET /incidents/:id` | Urgency, leader, headcount, people, matches, calls, deployments, tasks, suggestions and the newest 100 lines of the log |
| `GET`, `POST /incidents/:id/log` | The whole log, or a note's `text` |
| `POST /calls/:id/people` | `details` and an optional `name`, for someone whom the caller mentions later |
| `PATCH /calls/:id` | A `reason`, and any of `place`, `east`, `north`, `radius`, `happened_at`, `received_at`, `summary`, `relation`, `caller_name` and `urgency` |
| `PATCH /descriptions/:id` | A `reason`, and `name` or `details`. Only a coordinator corrects one that's matched |
| `GET /calls/:id/corrections` | Those of the call and its descriptions, oldest first |
| `PUT /descriptions/:id/status` | `status`: `missing`, `safe`, `evacuated`, `deceased` or `not_involved` |
| `POST /incidents/:id/deployments` | `team_id` |
| `POST /deployments/:id/return` | |
| `POST /incidents/:id/tasks`, `POST /tasks/:id/answer` | `text` |
| `POST /deployments/:id/move`, `POST /tasks/:id/move` | The `call_id` that takes it over, in any open incident |
| `GET /teams`, `GET /members` | The teams and where each is out, or those who can lead |

| Coordinators | Body |
|-|-|
| `POST /incidents/:id/merge` | The other's `incident_id`, and `leader_id` |
| `POST /incidents/:id/separate` | The `call_ids` that leave, and their `leader_id` |
| `POST /matches`, `DELETE /matches/:id` | Two descriptions, as `first_id` and `second_id` |
| `PUT /calls/:id/caller` | A `reason`, and perhaps `phone` and `same_caller_as`, which may be any other call |
| `PUT /incidents/:id/leader` | `leader_id` |
| `PUT /incidents/:id/urgency` | `urgency` |
| `POST /incidents/:id/close`, `POST /incidents/:id/reopen` | |
| `POST /teams` | `name` |

| Admins | Body |
|-|-|
| `POST /accounts` | `name`, and `role`: `dispatcher`, `coordinator` or `admin` |
| `POST /accounts/:id/token` | None. The reply has a new token, and the last one stops working |

A call needs a `place`, a `summary`, an `urgency` (`low`, `medium`, `high` or `critical`) and the caller's `relation` (`witness`, `hut_warden`, `relative`, `involved` or `other`). It may have:
- `people`, each with `details` and perhaps a `name`
- `caller_name`, `phone`, and `same_caller_as`, which is the number of an earlier call by the same caller
- `east` and `north` on the Swiss grid (LV95), and a `radius` in meters that they may be off by
- `received_at`, which is otherwise now, and `happened_at`, which is otherwise the same

A `phone` that begins with neither + nor 00 is refused if it has exactly ten digits and no leading 0, or a leading 0 and more than ten digits. That's a 400, in a correction too, which asks for + and the country's code.

In the headcount, `at_most` takes all who haven't been matched to be different people, and `missing_at_most` is how many of those are missing. `at_least` is the most that one caller listed. Someone who is `not_involved` is listed among the people and is accounted for, but counts in none of these.

A status is set for all the descriptions that count as one person. If a withdrawal or a separation parts them, it lapses, and the log names those who are missing again. Someone who is matched can't be marked `not_involved` (`is_matched`), and someone who is marked so can't be matched (`not_involved`). A matched person whom an earlier build stored as `not_involved` stays so until that's changed or lapses.

A team that's out or a task that has no answer can be moved to another call. It keeps its number, and goes with that call from then on. The reply is 204, and the incident that it left and the one that it joined each get a line in the log, or just one if they're the same. A move is refused as `already_back` or `already_answered`, as `unchanged` if that call already has it, or as `closed` or `too_large` if that call's incident can't take it.

A correction replies 204, writes a line in the log, and adds to the call's `correction_count` in the view. In a `PATCH`, `null` clears `caller_name`, `name`, `east` or `north`. Raising a call's `urgency` makes its incident at least that urgent, and lowering it leaves the incident as it is.

In `PUT /calls/:id/caller`, a `phone` that's left out stays as it's stored, and `null` clears it. A `same_caller_as` that's left out counts as naming another of that caller's calls, if there is one. With `null` no call is named, so the call goes to whoever else has its number, or is a caller of its own. To part two people who used one phone, send `null` for both. The correction is refused if the number and the named call are two callers' (`another_caller`), or if one person would have two descriptions from one caller (`same_caller`).

Each listed correction has `id`, `at`, `author_id`, `reason`, a `description_id` if it's of one, and `changes`. Those each have a `field`, `from` and `to`, where an absent value is `null`. A change of caller has the field `same_caller_as`, whose values are the caller's lowest other call before and after.

## When one caller is taken for two
Calls with one number have one caller, and an upgrade joins stored callers whom shared numbers link. These limits remain, and until a coordinator corrects such a caller, two people whom they listed can be matched:
- A foreign number that looks Swiss, such as `06 12 34 56 78`, is taken as Swiss. And `+31 06…` differs from `+31 6…`, since a 0 after the code is only dropped for Switzerland, France, Austria and Germany.
- A number that was stored without its code, or without Italy's 0, isn't recognized when it's typed in full.
- A group of callers that the upgrade left apart stays apart. It leaves a group if joining it would give one person two descriptions from one caller. Its calls show the same number with different values of `caller_id`.

To correct one, reopen any of the calls' incidents that's closed, and withdraw any match between people whom that caller listed. Then use `PUT /calls/:id/caller`, with a `reason`:
- For a wrong number, send each call that has it the right `phone`, with + and the country's code, and `same_caller_as` a call that has the right one.
- For a group, choose one of its callers. Send each of the others' calls `same_caller_as` a call of that one's, with `null` as the `phone`. When they all have one caller, send each its `phone` again.

## What makes sure of the rules
**Proved,** of an incident as the server holds it in memory:
- Two descriptions count as one person if a chain of confirmed matches links them, and otherwise never. Two with the same `caller_id` never count as one, and nobody is accounted for in two different ways.
- A merge keeps every call, description, match, deployment and task, and makes no new match. The result is open, with the higher urgency and the one leader who was named.
- A separation puts each call on exactly one side, with its descriptions, deployments and tasks. Each side has just the matches that lie within it. It's as urgent as its calls were, or as they were reported to be if that's higher.
- A move gives a deployment or a task to another call, and changes nothing else. It's then in that call's incident once, and gone from any that it left. Only a team that's out or a task with no answer can be moved, and only into an open incident.
- No other change takes a description, a deployment or a task out of an incident.
- A new person starts out missing, a new team out and a new task unanswered. A status changes only that person, a return only that deployment and an answer only that task. A return or an answer is final.
- A status is set for all the descriptions that count as one. If a withdrawal or a separation parts any two of them, it lapses for all of them. Nothing else of a description, a deployment or a task changes then. The server finds exactly who is missing again, but naming them in the log is only tested.
- Marking one description `not_involved` never accounts for another. A matched description can't be marked so, and a person who is marked so can't be matched. This doesn't cover what an earlier build stored.
- Apart from a merge or a separation, the leader only changes when it's set, the urgency when it's set or a correction raises it, and the matches when one is confirmed or withdrawn.
- A correction never makes or removes a match, changes a status or lowers the incident's urgency. It touches only the description that's corrected, or the call and its descriptions. In an open incident, a change of caller is refused just when a person would have two descriptions from one caller.
- The view lists each person once, with all of their descriptions. Leaving out those who are `not_involved`, `at_most` is how many there are, `missing_at_most` is how many of them aren't accounted for, and `at_least` is the most that one caller listed, which is never more than `at_most`.
- A closed incident has nobody missing, no team out and no task unanswered, and an open one like that can always be closed. It then refuses every change above but a merge, until it's reopened.

**Proved of every route,** including any that's added later:
- Only a coordinator merges, separates, confirms or withdraws a match, sets the leader or the urgency, closes or reopens. A match names the coordinator who confirmed it.
- Only a coordinator corrects a caller, a phone number or a matched description. A dispatcher can still raise the urgency, by correcting a call.
- A correction only changes a call's number if `phone` is sent. It only gives the call another caller if `same_caller_as` is sent, or no other call of its caller's was found. Finding those calls is only tested.
- What a call reported is only overwritten once a correction has been recorded with every field that changes. For the call's urgency and its `caller_id`, that's only tested. So are the names and values in a correction.
- A move only succeeds once the incident that it left and the one that it joined have each been given a line in the log. That the line names the right call and the right sender, and isn't doubled, is only tested.

**Where the proofs stop:**
- They don't see any SQL or JSON. So they don't show that a route loads the right incidents, asks for the right change with the right values, or saves the result.
- They don't show that a token leads to the right account and role.
- They take each call's `caller_id` as given. Recognizing someone who rings again is only tested. So is finding a corrected call's caller and renumbering the other calls, which may be in closed incidents.
- A route may refuse a change that these rules allow, as when the incident would be too large.
- They don't rule out a panic. That fails the request and saves nothing, unless it comes while `POST /calls` makes its reply, after the call is saved.

**Checked by the database** at each commit, whoever writes to it:
- An incident has one leader, and a team is out once at a time.
- Descriptions are stored as one person just when a chain of matches links them, and a match lies within one incident. A person has no two descriptions from one caller.
- Descriptions can't be parted while one of them is stored with a status that was set with the other.
- A closed incident has nothing left, whether it's being closed or something is being added or moved to it.
- No correction, deployment, task or line of the log can be deleted or rewritten, and no return or answer taken back. Of those, only a team that's still out or a task that still has no answer can be moved to another call. The database doesn't check that a move is logged.
- No description can be deleted or moved to another call. It has its call's caller, and its words only change as its latest correction says. The database doesn't check that of a call's report.

**Only tested:** all that's past the proofs, which includes loading and saving incidents, who may call the other routes, the rest of the view, the lists, the combined log, the corrections and their lines in it, the suggestions, the migrations of stored spellings, statuses and callers, the health check, and the limits. The tests take random steps on the server and on a plain model (src/model.tests), and after each they compare the incidents, their logs and suggestions, and the lists of incidents and teams. At the end they compare each call's corrections. They also draw histories of matches and statuses, stored callers to upgrade, and ways of writing a phone number, a name or a place. They race requests against each other, retry them through crashes, take the database away, and send it writes that it has to refuse. The scripts in test/ run the largest allowed incident, the longest corrections, and two copies of the server on one database.
