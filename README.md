# Two Calls, One Rescue

This is a log for a mountain rescue association, which may hear about one accident from a witness, a hut warden and a worried relative. It merges their calls into one incident without losing a missing person, a deployed team or an unanswered task. It's an HTTP service that keeps its data in Postgres 14 or later.

A dispatcher records each call, with a description of each person involved. The call opens an incident, and the service suggests others that may be the same. A coordinator merges them, confirms which descriptions are of one person, and can take either decision back. An admin only looks after the accounts.

Start with [the example](#a-first-rescue). After it come [the routes](#routes), [the limits](#limits), and [what's proved and what's only tested](#whats-proved-and-whats-only-tested). NOTES.md has the finer rules, and AGENTS.md is for whoever changes the code.

## A first rescue
You need Stet, Postgres, openssl, and curl 7.82 or later. Run all of these in one shell, in this folder. The lines that begin with `#` show what you'll see.

Build the service, and start it on a new, empty development database. The last line waits until it's up.

    stet build
    export ADMIN_TOKEN=$(openssl rand -hex 16)
    DATA=$(mktemp -d) kit/bin/with-database tmp/main > server.log 2>&1 &
    curl -fs -o /dev/null --retry 30 --retry-delay 1 --retry-all-errors 127.0.0.1:8080/healthz

As the admin, add a coordinator called Cora, and go on with her token.

    api() { curl -s -w ' %{http_code}\n' -H "Authorization: Bearer $TOKEN" "127.0.0.1:8080$@"; }
    TOKEN=$ADMIN_TOKEN
    api /accounts --json '{"name": "Cora", "role": "coordinator"}'
    # {"id":2} 201
    TOKEN=$(api /accounts/2/token -X POST | cut -d '"' -f 4)

A witness reports that two climbers fell, and then a mother rings about her son. Each reply shows the whole new incident, so `grep` picks out a part. The second one suggests that the first incident may be the same.

    api /calls --json '{"relation": "witness", "place": "Piz Palü", "urgency": "critical",
      "summary": "Two fell", "people": [{"details": "red jacket"}, {"details": "blue helmet"}]}' |
      grep -o '"headcount":[^}]*}'
    # "headcount":{"at_least":2,"at_most":2,"missing_at_most":2}
    api /calls --json '{"relation": "relative", "phone": "079 123 45 67", "place": "piz palue",
      "urgency": "medium", "summary": "My son is overdue", "people": [{"name": "Urs", "details": "wears red"}]}' |
      grep -o '"suggestions":[^}]*}]'
    # "suggestions":[{"incident_id":1,"is_closed":false,"reasons":["same_place","close_in_time"]}]

Cora merges the two, with herself as the leader. There may now be three people, until she confirms that the red jacket (description 1) is Urs (description 3).

    api /incidents/1/merge --json '{"incident_id": 2, "leader_id": 2}'
    # {"id":1} 200
    api /incidents/1 | grep -o '"headcount":[^}]*}'
    # "headcount":{"at_least":2,"at_most":3,"missing_at_most":3}
    api /matches --json '{"first_id": 1, "second_id": 3}'
    # {"id":1} 201
    api /incidents/1 | grep -o '"headcount":[^}]*}'
    # "headcount":{"at_least":2,"at_most":2,"missing_at_most":2}

She sends out a team. The incident can't close until both people are accounted for and the team is back.

    api /teams --json '{"name": "Pontresina"}'
    # {"id":1} 201
    api /incidents/1/deployments --json '{"team_id": 1}'
    # {"id":1} 201
    api /incidents/1/close -X POST
    # {"error":"someone is still missing","code":"person_missing"} 409
    api /descriptions/1/status -X PUT --json '{"status": "evacuated"}'
    #  204
    api /descriptions/2/status -X PUT --json '{"status": "safe"}'
    #  204
    api /incidents/1/close -X POST
    # {"error":"a team is still out","code":"team_is_out"} 409
    api /deployments/1/return -X POST
    #  204
    api /incidents/1/close -X POST
    #  204
    api /incidents/1 | cut -d , -f 1-3
    # {"id":1,"is_closed":true,"urgency":"critical"

`api /incidents/1` by itself shows the rest, including the log of all these steps. When you're done, stop the service, which stops its database too.

    kill $!

## Running it in production
Run the program by itself, with `DATABASE_URL` and an `ADMIN_TOKEN` of at least 16 bytes. Set `HOST`, `PORT` and `HOSTS` (the names that it answers to) as needed. It creates and upgrades its own tables. Stop any copies of an older build before you start a newer one.

Point a monitor at `GET /healthz`, which needs no token. It's 200 while the database answers and 503 while it doesn't, and changes within ten seconds either way.

## Routes
Send a bearer token, and JSON. An incident goes by the number of its first call, but any of its calls' numbers reaches it. A list takes `limit`, and `after` with the last page's `next`.

A refusal by a rule is a 409 with a `code`, such as `same_caller`. A write that's repeated with the same `Idempotency-Key` header is done once, apart from making a token. So send one, and repeat the write after any 5xx.

| Dispatchers and coordinators | Body, or what it shows |
|-|-|
| `POST /calls` | See "Recording a call". The reply has `call_id`, and the `incident` with its suggestions |
| `GET /incidents` | The open ones, most urgent first, or with `?is_closed=true` the closed ones |
| `GET /incidents/:id` | Urgency, leader, headcount, people, matches, calls, deployments, tasks, suggestions and the newest 100 lines of the log |
| `GET`, `POST /incidents/:id/log` | The whole log, or a note's `text` |
| `POST /calls/:id/people` | `details` and an optional `name`, for someone whom the caller mentions later |
| `PATCH /calls/:id` | A `reason`, and any of `place`, `east`, `north`, `radius`, `happened_at`, `received_at`, `summary`, `relation`, `caller_name` and `urgency` |
| `PATCH /descriptions/:id` | A `reason`, and `name` or `details`. Only a coordinator corrects one that's matched |
| `GET /calls/:id/corrections` | Those of the call and its descriptions, oldest first |
| `PUT /descriptions/:id/status` | `status`: `missing`, `safe`, `evacuated`, `deceased` or `not_involved` |
| `POST /incidents/:id/deployments` | `team_id` |
| `POST /deployments/:id/return` | |
| `POST /incidents/:id/tasks`, `POST /tasks/:id/answer` | `text` |
| `POST /deployments/:id/move`, `POST /tasks/:id/move` | The `call_id` that takes it over, in any open incident |
| `GET /teams`, `GET /members` | The teams and where each is out, or those who can lead |

| Coordinators | Body |
|-|-|
| `POST /incidents/:id/merge` | The other's `incident_id`, and `leader_id` |
| `POST /incidents/:id/separate` | The `call_ids` that leave, and their `leader_id` |
| `POST /matches`, `DELETE /matches/:id` | Two descriptions, as `first_id` and `second_id` |
| `PUT /calls/:id/caller` | A `reason`, and perhaps `phone` and `same_caller_as`, which may be any other call |
| `PUT /incidents/:id/leader` | `leader_id` |
| `PUT /incidents/:id/urgency` | `urgency` |
| `POST /incidents/:id/close`, `POST /incidents/:id/reopen` | |
| `POST /teams` | `name` |

| Admins | Body |
|-|-|
| `POST /accounts` | `name`, and `role`: `dispatcher`, `coordinator` or `admin` |
| `POST /accounts/:id/token` | None. The reply has a new token, and the last one stops working |

### Recording a call
A call needs a `place`, a `summary`, an `urgency` (`low`, `medium`, `high` or `critical`) and the caller's `relation` (`witness`, `hut_warden`, `relative`, `involved` or `other`). It may also have these fields:
- `people` lists those involved, each with `details` and perhaps a `name`.
- `caller_name`, `phone` and `same_caller_as` say who called. The last is the number of an earlier call by the same caller.
- `east` and `north` are a position on the Swiss grid (LV95), and `radius` is how many meters it may be off by.
- `received_at` is otherwise now, and `happened_at` is otherwise the same as that.

### Who called
Calls have one caller if they have the same phone number, or if `same_caller_as` says so. If the number and the named call are two callers', the request is refused as `another_caller`.

Two people whom one caller listed never count as one, even if that was in different calls. So when someone rings again, list only the people whom they haven't described yet. For a phone that several people use, such as a hut's, leave the number out.

A `phone` that begins with neither + nor 00 is refused if it has exactly ten digits and no leading 0, or a leading 0 and more than ten digits. That's a 400, in a correction too, which asks for + and the country's code.

### People and their status
In the headcount, `at_most` takes all who haven't been matched to be different people, and `missing_at_most` is how many of those are missing. `at_least` is the most that one caller listed. Someone who is `not_involved` is listed among the people and is accounted for, but counts in none of these.

A status is set for all the descriptions that count as one person. If a withdrawal or a separation parts them, it lapses for all of them, and the log names those who are missing again. Someone who is matched can't be marked `not_involved` (`is_matched`), and someone who is marked so can't be matched (`not_involved`).

### Moving a team or a task
A team that's out or a task that has no answer can be moved to another call. It keeps its number, and goes with that call from then on. The reply is 204, and the incident that it left and the one that it joined each get a line in the log, or just one if they're the same.

A move is refused as `already_back` or `already_answered`, as `unchanged` if that call already has it, or as `closed` or `too_large` if that call's incident can't take it.

### Correcting a call or a description
A correction replies 204, writes a line in the log, and adds to the call's `correction_count` in the view. A field that isn't sent stays as it is, and `null` clears `caller_name`, `name`, `east` or `north`. Raising a call's `urgency` makes its incident at least that urgent, and lowering it leaves the incident as it is.

Each listed correction has `id`, `at`, `author_id`, `reason`, a `description_id` if it's of one, and `changes`. Those each have a `field`, `from` and `to`, where an absent value is `null`. A change of caller has the field `same_caller_as`, whose values are the caller's lowest other call before and after.

### Correcting a caller
In `PUT /calls/:id/caller`, a `phone` that's left out stays as it's stored, and `null` clears it. A `same_caller_as` that's left out counts as naming another of that caller's calls, if there is one. With `null` no call is named, so the call goes to whoever else has its number, or is a caller of its own. The correction is refused if one person would have two descriptions from one caller (`same_caller`).

To part two people who used one phone, send `null` for both fields.

To join a caller who was taken for two, first reopen any of the calls' incidents that's closed, and withdraw any match between people whom that caller listed.
- If a number is wrong, send each call that has it the right `phone`, with + and the country's code, and `same_caller_as` a call that has the right one.
- For two phones, or a group that an upgrade left apart, choose one of the callers. Send each of the others' calls `same_caller_as` a call of that one's, with `null` as the `phone`. When they all have one caller, send each its `phone` again.

## Limits
### Size and load
- An incident has at most 200 calls, and 1,000 each of descriptions, deployments and tasks. A call starts with at most 200 people. A name or a place has up to 200 characters, other text 2,000, and a request 64 KiB.
- Changes that overlap are run again, which is ample for today's rate. Under far heavier load, such as 250 changes a second, some get 503, and can be repeated.
- If the database has gone silent, /healthz can take five seconds to answer.

### Suggestions
- Suggestions stop at 20, with no sign that there are more.
- People's names are compared by whole words, so "Hans-Peter" doesn't find "Hanspeter". Some Cyrillic names that the earliest builds stored aren't found.
- An e after a, o or u isn't compared, so the place "Esel" is found in "Basel".

### Callers
In the first three cases one caller is taken for two. Until a coordinator [corrects that](#correcting-a-caller), two people whom they listed can be matched.
- A foreign number that looks Swiss, such as `06 12 34 56 78`, is taken as Swiss. And `+31 06…` differs from `+31 6…`, since a 0 after the code is only dropped for Switzerland, France, Austria and Germany.
- A number that was stored without its code, or without Italy's 0, isn't recognized when it's typed in full.
- An upgrade joins stored callers whom shared numbers link, but leaves a group apart if one person would then have two descriptions from one caller. Its calls show the same number with different values of `caller_id`, and a new call goes to the latest caller with its number. Nothing lists such groups.
- Two phones that have each rung twice take three corrections to join. Give one call of the second phone to the first caller with `null` as its `phone`, then give them the other call, and then send the cleared number again.

### People, teams and accounts
- A status outlasts a correction of its description, even if the new words describe someone else.
- A matched person whom an earlier build stored as `not_involved` stays so until that's changed or lapses.
- Teams' names are compared exactly, so "Samedan" and "samedan" are two teams.
- Admins are trusted. They may make a token for any account, and the log names the account whose token was used.

### The database
- A hand edit can leave no trace, as when it overwrites a call's report or moves a task. It can also make an incident unusable, as when it gives one person two different statuses.
- An older build that's left running keeps its old rules.

## What's proved and what's only tested
A rule that's *proved* holds for every input, and `stet prove --thorough` checks that. One that's *tested* has been tried on chosen and random cases, by `stet test --thorough --scripts`. The proofs are about an incident as the server holds it in memory, and about who may ask for a change. Loading and saving it are only tested.

### The rules in SPEC.md
**Merging and separating lose nothing.** It's proved that a merge keeps every call, description, match, deployment and task, and that a separation puts each call on exactly one side, with its descriptions, deployments and tasks. Each side keeps just the matches that lie within it. Apart from a move, no other change takes a description, a deployment or a task out of an incident. The combined log is only tested.

**Two described people count as one only after a coordinator confirms it.** It's proved that descriptions count as one just when a chain of confirmed matches links them, that only a coordinator can confirm one, and that the match names them.

**They never count as one if the same caller listed both.** That's proved for descriptions with the same `caller_id`. Recognizing someone who rings again is only tested.

**A merged incident takes the higher urgency and has exactly one leader.** Both are proved.

**An incident can't close while any person or team is unaccounted for.** It's proved that a closed incident has nobody missing, no team out and no task unanswered, and that an open one like that can always be closed.

**The view shows the possible number of people.** It's proved that it lists each person once, and that the headcount is [as described above](#people-and-their-status). The rest of the view is only tested.

**The service suggests incidents that may be the same.** That's only tested.

### What else is proved
**Roles.** On every route, including any that's added later, only a coordinator merges, separates, confirms or withdraws a match, sets the leader or the urgency, closes or reopens. The same goes for correcting a caller, a phone number or a matched description. A dispatcher can still raise the urgency, by correcting a call.

**Statuses.** A new person starts out missing, and nobody is accounted for in two different ways. A status is set for one person, on all of their descriptions, and lapses for all of them if any two are parted. Marking a description `not_involved` never accounts for another, apart from what an earlier build stored. The server finds exactly who is missing again, but naming them in the log is only tested.

**Teams and tasks.** A new deployment is out, and a new task is unanswered. A return or an answer is final, and touches no other team or task. Only a team that's out or a task with no answer can be moved, and only into an open incident. It's then there once, and gone from any that it left, and nothing else changes. Both incidents get a line in the log, but the line's full wording, and that it isn't doubled, are only tested.

**Corrections.** A correction never makes or removes a match, changes a status or lowers the incident's urgency. What a call reported is only overwritten once a correction has been recorded with every field that changes. For the call's urgency and its `caller_id` that's only tested, and so are the names and values in a correction.

**Callers.** A correction only changes a call's number if `phone` is sent. It only gives the call another caller if `same_caller_as` is sent, or no other call of its caller's was found. Finding those calls and renumbering them are only tested.

**Leaders and urgency.** Apart from a merge or a separation, the leader only changes when it's set, and the urgency when it's set or a correction raises it. Each side of a separation is as urgent as its calls were, or as they were reported to be if that's higher.

**Closed incidents.** A closed incident refuses every change above but a merge, until it's reopened.

### Where the proofs stop
The proofs don't see any SQL or JSON. So they don't show that a token leads to the right account and role, or that a route loads the right incidents, asks for the right change and saves the result. A route may also refuse a change that the rules allow, as when the incident would be too large.

They don't rule out a panic. That fails the request and saves nothing, unless it comes while `POST /calls` makes its reply, after the call is saved.

### What the database checks
The database checks these at each commit, whoever writes to it.
- An incident has one leader, and a team is out once at a time.
- Descriptions are stored as one person just when a chain of matches within one incident links them, and a person has no two descriptions from one caller.
- Descriptions can't be parted while one of them is stored with a status that was set with the other.
- A closed incident has nobody missing, no team out and no task unanswered.
- No correction, deployment, task or line of the log can be deleted or rewritten, and no return or answer taken back. Only a team that's still out or a task that has no answer can be moved.
- No description can be deleted or moved to another call. It has its call's caller, and its words only change as its latest correction says.

### How the rest is tested
All else is only tested, including who may call the other routes, the lists, the upgrades, the health check and the limits on size.

The tests in src/scenes/ run the real server on Postgres. Besides trying each route, they race requests against each other, retry them through crashes, upgrade old data, take the database away, and send it writes that it has to refuse. They also take random steps on the server and on a plain model of it (src/model.tests), and compare the two after each. Other tests draw histories of matches, and ways of writing a phone number, a name or a place.

The scripts in test/ run the built program on the largest allowed incident and the longest corrections. Two of them send overlapping changes through two copies of the server. One sends up to 50 a second and allows no 503, and the other goes as fast as it can and allows four.
