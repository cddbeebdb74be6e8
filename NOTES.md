# Notes

## Open questions
None.

## What must always hold
1. Nothing is lost. No merge, separation, withdrawal or move loses or doubles a described person, a deployed team or a task, or loses a line of the log. None of them returns a team, answers a task, or changes anything of a description but a status that lapses.
2. Two descriptions count as one person only while a coordinator's confirmations link them.
3. Two people whom the same caller listed never count as one, even by way of a third description, and however callers are corrected.
4. A merged incident has the higher urgency, and every incident has exactly one leader.
5. No incident is closed while a person is missing, a team is out or a task is unanswered.
6. Only a coordinator merges, separates, matches or closes, or corrects a caller or a description that counts as one with another.
7. Nobody stays accounted for by a status that was set for them along with somebody from whom they're now parted. Marking a description `not_involved` never accounts for any other, then or by a later match.
8. Whatever was once recorded of a call or a description can still be read, with who changed it, when and why. No correction is ever edited or lost. The log of an incident that a team or a task has left says where it went, and who sent it.
9. A correction never makes or removes a match, changes a status, or lowers an incident's urgency. It never parts a call from its caller's other calls unless `same_caller_as` is sent, or changes its number unless `phone` is sent.
10. Calls that show the same number have one caller, except in a group that the upgrade had to leave apart.

## Other rules
These add to SPEC.md and README.md.

### Calls and callers
- A call's time can't be in the future, nor the accident after the call, give or take five minutes.
- A number's spaces, dashes and brackets don't count, nor a "(0)" after any country's code but Italy's. The code may follow + or 00, or nothing if the number has eleven digits or more. One with no code is Swiss if it has nine digits, or a leading 0 and at most ten. A shorter one, such as 1414, stays as it is.
- A `caller_id` is the lowest number among that caller's calls. A correction gives only one call and its descriptions to another caller, but may renumber others, even in closed incidents. They get no correction and no line in the log.
- A corrected call's caller is decided against all the other calls, and a number counts as the caller's of the latest one that has it. So a call can't leave its caller and keep a number that the caller's other calls have.

### Suggestions
- An incident is suggested if two calls, one from each, are within 2 km plus both radii, or share a caller or a described person's name, or one's place is part of the other's. Unless both incidents are open, those calls also have to be within a day of each other, each counted from its accident to its call.
- Those with the most reasons come first, then the nearest, and then the newest. A suggestion's distance is the least between two such calls.
- A place is part of another if it's a run of the other's whole words. It also is if, without spaces and punctuation, it's anywhere in the other and has at least four letters or digits.
- Case, accents and the order of a person's names don't count. Nor does an e after a, o or u, in a place even across a space. So "Baer" is "Bär" and has three letters, and "Eggli" is part of "Blaueggli".

### Incidents
- A leader is a dispatcher or a coordinator. Whoever records a call leads it until a coordinator names someone else, and the calls that stay in a separation keep their leader.
- An urgency that a coordinator sets goes to every call that's in the incident then, so both sides keep it in a separation. One that came by a merge leaves with the call that brought it. Neither side is then less urgent than its calls' reports, as corrected.
- After a separation, both sides have the log from the time that they were one. The matches between them are dropped, and merging again doesn't bring those back.
- A closed incident takes only notes, a reopening or a merge. A merged incident is always open.

### Matches and statuses
- A match needs both descriptions to be in one incident, and is refused if they were accounted for in different ways, such as `safe` and `deceased`. Any other refusal comes before `is_matched` or `not_involved`.
- A status replaces any that the person's descriptions had. One that's matched with them later still shows its own status, but the person is accounted for. Anyone with no standing status is `missing`, and matching again doesn't bring back one that has lapsed.

### Teams and tasks
- Until it's moved, a deployment or a task belongs to the call whose number was in its path. Any text answers a task, even "No longer needed".
- A move's refusals come in this order: 400 for the body, 404, 400 for a `call_id` that isn't a call, `already_back` or `already_answered` (even in a closed incident), `unchanged`, and then `closed` or `too_large`.
- A move's line in the log reads like `Rega moved from call 1 to call 2` or `Task 4 moved from call 1 to call 2: Ring back`. If the two incidents are merged later, both of their lines are shown.

### Corrections
- A corrected call has to pass the checks on a new one. `happened_at` doesn't follow a corrected `received_at`, and `radius` stays when the position is cleared.
- Lowering a call's reported urgency, or sending the one that it has, leaves the call as urgent as it is, even through a separation.
- A correction's refusals come in this order: 400, the 403 for a matched description, `closed`, and any other 409. One that changes nothing is refused as `unchanged`.
- A correction's changes go by the request's names, so the reported urgency is `urgency`. Its line in the log reads like `Call 2 corrected: east from 2739000 to 2793000; caller_name from none to "Urs". Reason: Misheard`. Earlier lines stay as written.

### Accounts
- An admin's own token can't see or change incidents. Accounts aren't removed, so someone who has left is shut out by replacing their token.
- The first admin signs in with `ADMIN_TOKEN`, and with the last token that was made for account 1, if any. Replacing one doesn't end the other.

### Data from earlier builds
- The migration `join_callers_by_phone` joins callers even in closed incidents, and a group that it leaves apart stays wholly as stored. It changes no match or status, and writes no correction and no line in the log.
- A status that was stored before the migration `set_statuses_together` counts as set for all the descriptions that its person had then.
