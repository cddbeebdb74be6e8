# Reviews

## 2027-01-07, at 30afca5

### Bug
**A ten-digit foreign number that's typed without its + is taken for another caller's.** Liechtenstein's usual numbers are that long.
- Input: record a call with `"phone": "+423 791 23 46"` that lists "red jacket", and one with `"phone": "423 791 23 46"` that lists "blue helmet". Merge them, and match the two descriptions.
- Right answer: the calls have one caller and are suggested for each other, `at_least` is 2, and the match is a 409, `same_caller`. NOTES.md says that a country's code "may follow +, 00 or nothing", and SPEC.md that two people never count as one if the same caller listed both. A number that begins `00423` is recognized, as are German and American ones without the +.
- What it did: it stored `+4237912346` and `4237912346` as two callers, suggested nothing, showed `at_least` 1, and took the match with a 201. Once "red jacket" was marked `safe`, the incident closed.
- The match is also taken for Norway (`47 912 34 567`), Denmark (`4520123456`) and Singapore (`6591234567`), each against the same number with its +.

### For the owner to decide
Each of these was seen. They look deliberate, but could hurt someone.
1. **Adding a phone number parts a call from its caller's other calls.** Call 2 is recorded as `same_caller_as` call 1, and a match of their people is refused. A coordinator then sends only a `phone` and a `reason` to `PUT /calls/1/caller`. The reply is 204, and the same match is now taken. The only sign is `same_caller_as from 2 to none` in the correction. Likewise, sending only `same_caller_as` clears the number to ring back. Should either need to be asked for?
2. **A status outlasts a correction that describes someone else.** "Urs, red" is `safe`, and a dispatcher corrects that to "Anna, blue". Anna is shown as `safe`, and the incident closes. Rule 10 asks for this.
3. **Places and names are only compared by whole words.** With no position, nothing is suggested for "Eiger" and "Eigernordwand", "Hörnli-Hütte" and "Hörnlihütte", "Hans-Peter Müller" and "Mueller Hanspeter", or "Urs" and "Urs Meier". NOTES.md says only that "one's place is part of the other's", which a reader would take to cover the first pair.
4. **Suggestions stop at 20, with no sign that there are more.** After 21 unmerged calls from one spot, the next one from there wasn't shown the earlier call that named the same person.
5. **Other spellings of a number also make two callers,** whose people can then be matched: the Dutch `+31 06 12345678` against `+31 6 12345678`, and Andorra's `376312345`, which is stored as Swiss. NOTES.md's rules allow both.
6. **One team can be entered several times,** as "Samedan", "samedan" and "Samedan " with a space. Each is a team of its own, so "out on one incident at a time" doesn't reach across them.
7. **An admin can write in the log under a coordinator's name,** by making a token for that account. And someone who has been shut out that way can still be named as leader.

### What was tried
The built program was run on Postgres. Nothing else went wrong in:
- Moves: a repeated key after a later move, a closed target, and a bad `call_id`.
- Ten clients on two servers for 40 s, with one server killed every 4 s and requests retried by key. They moved, merged, separated, matched, withdrew, set statuses, closed and corrected callers. No team, task or description was lost or doubled, and the logs account for each of the 3,495 moves.
- Strangers, wrong roles, a replaced token, and one key sent with two bodies or by two people.
- Odd input: NUL and control characters, unknown and doubled fields, the largest numbers, the years 1 and 9999, nanoseconds, `null` and `"null"` in corrections, and pages of one item.
- 200 calls with 1,000 descriptions and 1,000 tasks, with text that all needs escaping. Two callers with 500 matches. A history of 12,000 calls, with a caller of 3,000 renumbered. None of the single requests that were timed took a second.

Upgrades from older builds, and writes straight to the database, weren't tried.
