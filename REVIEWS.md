# Reviews

## 2027-01-07, at 30afca5

### Bug
**A ten-digit foreign number that's typed without its + is taken for another caller's.** Liechtenstein's usual numbers are that long.
- Input: record a call with `"phone": "+423 791 23 46"` that lists "red jacket", and one with `"phone": "423 791 23 46"` that lists "blue helmet". Merge them, and match the two descriptions.
- Right answer: the calls have one caller and are suggested for each other, `at_least` is 2, and the match is a 409, `same_caller`. NOTES.md says that a country's code "may follow +, 00 or nothing", and SPEC.md that two people never count as one if the same caller listed both. A number that begins `00423` is recognized, as are German and American ones without the +.
- What it did: it stored `+4237912346` and `4237912346` as two callers, suggested nothing, showed `at_least` 1, and took the match with a 201. Once "red jacket" was marked `safe`, the incident closed.
- The match is also taken for Norway (`47 912 34 567`), Denmark (`4520123456`) and Singapore (`6591234567`), each against the same number with its +.

### For the owner to decide
Each of these was seen. They look deliberate, but could hurt someone.
1. **Adding a phone number parts a call from its caller's other calls.** Call 2 is recorded as `same_caller_as` call 1, and a match of their people is refused. A coordinator then sends only a `phone` and a `reason` to `PUT /calls/1/caller`. The reply is 204, and the same match is now taken. The only sign is `same_caller_as from 2 to none` in the correction. Likewise, sending only `same_caller_as` clears the number to ring back. Should either need to be asked for?
2. **A status outlasts a correction that describes someone else.** "Urs, red" is `safe`, and a dispatcher corrects that to "Anna, blue". Anna is shown as `safe`, and the incident closes. Rule 10 asks for this.
3. **Places and names are only compared by whole words.** With no position, nothing is suggested for "Eiger" and "Eigernordwand", "Hörnli-Hütte" and "Hörnlihütte", "Hans-Peter Müller" and "Mueller Hanspeter", or "Urs" and "Urs Meier". NOTES.md says only that "one's place is part of the other's", which a reader would take to cover the first pair.
4. **Suggestions stop at 20, with no sign that there are more.** After 21 unmerged calls from one spot, the next one from there wasn't shown the earlier call that named the same person.
5. **Other spellings of a number also make two callers,** whose people can then be matched: the Dutch `+31 06 12345678` against `+31 6 12345678`, and Andorra's `376312345`, which is stored as Swiss. NOTES.md's rules allow both.
6. **One team can be entered several times,** as "Samedan", "samedan" and "Samedan " with a space. Each is a team of its own, so "out on one incident at a time" doesn't reach across them.
7. **An admin can write in the log under a coordinator's name,** by making a token for that account. And someone who has been shut out that way can still be named as leader.

### What was tried
The built program was run on Postgres. Nothing else went wrong in:
- Moves: a repeated key after a later move, a closed target, and a bad `call_id`.
- Ten clients on two servers for 40 s, with one server killed every 4 s and requests retried by key. They moved, merged, separated, matched, withdrew, set statuses, closed and corrected callers. No team, task or description was lost or doubled, and the logs account for each of the 3,495 moves.
- Strangers, wrong roles, a replaced token, and one key sent with two bodies or by two people.
- Odd input: NUL and control characters, unknown and doubled fields, the largest numbers, the years 1 and 9999, nanoseconds, `null` and `"null"` in corrections, and pages of one item.
- 200 calls with 1,000 descriptions and 1,000 tasks, with text that all needs escaping. Two callers with 500 matches. A history of 12,000 calls, with a caller of 3,000 renumbered. None of the single requests that were timed took a second.

Upgrades from older builds, and writes straight to the database, weren't tried.

## 2027-01-07, a second review, at 6cd3f00
This looked where the first didn't: at upgrades, writes straight to the database, and a database that fails.

### Bugs
Both need calls that an early build recorded. To see them, run the build of e9bc6fe on an empty database, record the earlier calls, stop it, and start today's. No new bug was found on a database that today's build began.

**1. After an upgrade, someone who rings again is taken for another caller, though the number is typed exactly as before.**
- Input: on the early build, record call 1 with `"phone": "079 123 45 67"`, and call 2 with `"79 123 45 67"`. After the upgrade, record another with `"079 123 45 67"`. Each lists one person. Merge the new call with call 1, and match their descriptions.
- Right answer: those two have one caller, `at_least` is 2, and the match is a 409, `same_caller`. NOTES.md says that "calls with the same phone number have the same caller", and SPEC.md that one caller's two people never count as one. A comment in src/calls.stet allows for two callers with one number, but neither NOTES.md nor README.md does.
- What it did: all three calls show `+41791234567`, but call 1 has `caller_id` 1 and the new call has 2. `at_least` was 1, and the match was a 201. Once call 1's person was marked `safe`, the incident closed. A new call with call 1's own number and `"same_caller_as": 1` is refused, as `another_caller`.
- One earlier call is enough if its number is Italian, with a "(0)". Type `+39 (0)471 123 456` before the upgrade and again after it. The calls show `+39471123456` and `+390471123456`, nothing is suggested, the match is taken, and the incident closes in the same way.

**2. After an upgrade, some Cyrillic names aren't suggested for the very same name.**
- Input: on the early build, record a call that lists someone named "Андрей Ёлкин". After the upgrade, record another that lists that name, at a different place. Both are open.
- Right answer: the first is suggested with `same_name`, since by NOTES.md the calls share "a described person's name". Two such calls that are both recorded after the upgrade do get that.
- What it did: `suggestions` was empty. It's the same for "Їжак Ґанна", and where the text is both calls' place as well. Twenty other names, in Latin and other scripts, were found.

### For the owner to decide
Each of these was seen. They look deliberate, or are gaps that README.md names.
1. **An older build that's left running can write off a missing person.** With b2f38a9 still serving beside today's, marking a matched description `not_involved` through it was a 204. Today's build then counted nobody, and closed the incident. README.md says to stop older copies first. That build is kept from starting again, but not from going on.
2. **A hand edit can leave no trace.** The database let a call's summary be overwritten with no correction, and a task be moved with no line in the log, as README.md warns.
3. **A hand edit can make an incident unusable.** The database took `deceased` for one description of a person who was `safe`. Viewing that incident, adding a note and setting the status again were then each a 500.
4. **Two phones that have each rung twice can't be given one caller directly.** Correcting any of the four calls, with its own number and `same_caller_as` the other phone's call, is refused as `another_caller`. It works in three corrections, by clearing one call's number, joining the other and putting the number back, but nothing tells a coordinator so.
5. **A foreign number that's typed as it's dialed at home becomes Swiss,** even if it's too long for that. The German `0171 1234567` is shown as `+411711234567` to ring back, and its people can be matched with those of `+49 171 1234567`. NOTES.md's rule asks for this.
6. **`/healthz` answers 200 while the database is down,** and the list of incidents is a 503. So a monitor that watches only that would raise no alarm.

### What was tried
The built program was run on Postgres 15. Nothing else went wrong in:
- Upgrades from five builds (4e8aaef, e9bc6fe, b2f38a9, ccbc24c and 422f1c6), each with three random histories of 250 steps. The views were the same afterwards, apart from what the tickets changed. Writes that were repeated by key across the upgrade were done once, and 150 more steps gave no 5xx.
- Upgrading 8,000 calls, and an incident of 200 calls with five chains of 199 matches. Each upgrade took under a second, as did each request that was timed afterwards. Builds that are too old for the database refuse to start.
- Some 40 writes straight to the database, including `truncate`. It refused all those that README.md says it does.
- Four clients for 25 s, with the database's connections cut about three times a second, and 176 failed requests repeated by key. All 378 incidents closed, and the totals of calls, descriptions, matches, corrections and lines were exact.
- A call that another session kept locked for 8 s, a dump and a restore, one key sent to two paths, a refusal repeated by key once its cause was gone, and times with an offset.

Postgres 14, a pooler and a failover weren't tried.
