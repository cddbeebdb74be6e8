# Notes

## Open questions
None.

## What must always hold
1. Merging or separating never loses a described person, a deployed team, a task or a line of the log. A withdrawal or a separation loses no description, and changes nothing of one but a status that lapses.
2. Two descriptions count as one person only while a coordinator's confirmations link them.
3. Two people whom the same caller listed never count as one, even by way of a third description, and however callers are corrected.
4. A merged incident has the higher urgency, and every incident has exactly one leader.
5. No incident is closed while a person is missing, a team is out or a task is unanswered.
6. Only a coordinator merges, separates, matches or closes, or corrects a caller or a description that counts as one with another.
7. When a match is taken back, by a withdrawal or a separation, nobody stays accounted for by a status that was set for them along with somebody from whom they're now parted.
8. Marking a description `not_involved` never accounts for any other description, then or by a later match.
9. Whatever was once recorded of a call or a description can still be read, with who changed it, when and why. No correction is ever edited or lost, through any merge or separation.
10. A correction never makes or removes a match, changes a status, or lowers an incident's urgency.
11. A move never loses or doubles a team or a task, and never returns or answers one.
12. The log of an incident that a team or a task has left says where it went, and who sent it.
13. A correction never parts a call from its caller's other calls unless `same_caller_as` is sent, and never changes its number unless `phone` is sent.
14. Calls that show the same number have one caller, except in a group that the upgrade had to leave apart.

## Other rules
- For a phone that several people use, such as a hut's, leave the number out.
- The migration `join_callers_by_phone` makes one caller of all whom shared numbers link, even in closed incidents. If one person would then have two descriptions from that caller, the whole group stays as stored. It changes no match or status, and writes no correction and no line in the log.
- In a group that was left apart, a number counts as the caller's of the latest other call that has it.
- A number's spaces, dashes and brackets don't count, and its country's code may follow + or 00, or nothing if it has eleven digits or more. One that has no code is Swiss, if it has nine digits, or a leading 0 and at most ten. A 0 after the code is dropped for Switzerland, France, Austria and Germany, and a "(0)" for any country but Italy.
- `same_caller_as` is refused if the call's phone number is already another caller's.
- A correction of a caller decides who called from the call's number and the call that's named, against all the other calls. So a call can't leave its caller and keep a number that the caller's other calls have. Only that call and its descriptions change hands.
- A `caller_id` is the lowest number among that caller's calls. So correcting one call's caller may renumber others, even in closed incidents. They get no correction and no line in the log.
- "The same caller listed both" reaches across calls. So when someone rings again, list only the people whom they haven't described yet.
- A corrected call has to pass the checks on a new one, and a field that isn't sent stays as it is. So `happened_at` doesn't follow a corrected `received_at`, and `radius` stays when the position is cleared.
- Raising a call's reported urgency makes the call at least that urgent. Lowering it, or sending the one that it has, leaves the call as urgent as it is, even through a separation.
- A correction's refusals come in this order: 400, the 403 for a matched description, `closed`, and any other 409. One that changes nothing is refused as `unchanged`.
- A correction's changes go by the request's names, so the reported urgency is `urgency`. Its line in the log reads like `Call 2 corrected: east from 2739000 to 2793000; caller_name from none to "Urs". Reason: Misheard`. Earlier lines stay as written.
- A call's time can't be in the future, nor the accident after the call, give or take five minutes.
- An incident is suggested if two calls, one from each, are within 2 km plus both radii, or share a caller or a described person's name, or one's place is part of the other's. Case, accents and the order of a person's names don't count, nor whether ä, ö or ü is typed out with an e.
- Those two calls also have to be within a day of each other, each counted from its accident to its call, unless both incidents are open. The 20 with the most reasons are shown, the nearest first among equals, and then the newest. A suggestion's distance is the least between two such calls.
- A place is part of another if it's a run of the other's whole words. It also is if, without spaces and punctuation, it's anywhere in the other and has at least four letters or digits. People's names are only compared by whole words.
- An e after a, o or u isn't compared, even across a space. So "Baer" has three letters, and "Eggli" is part of "Blaueggli", as "Esel" is of "Basel".
- A match needs both descriptions to be in one incident, and is refused if they were accounted for in different ways, such as `safe` and `deceased`.
- A status is set for all the descriptions that count as one person at that moment, whichever is named, and replaces any that they had. One that's matched with them later still shows its own status, but the person is accounted for.
- A status stands while all whom it was set for count as one. Once a withdrawal or a separation parts them, it lapses for all of them, and matching them again doesn't bring it back. Anyone with no standing status is `missing`.
- The log's line for a withdrawal or a separation names, by number, each description whose person was accounted for and is now missing, as in "Missing again: descriptions 1, 2".
- A status that was stored before the migration `set_statuses_together` counts as set for all the descriptions that its person had then.
- `not_involved` is refused for a description that counts as one with another (`is_matched`), and a match is refused if either person is `not_involved` (`not_involved`). Any other refusal comes before these.
- A separation drops the matches between its two sides, and merging again doesn't bring them back.
- A deployment or a task belongs to the call whose number was in its path until it's moved, and then to the call that it was moved to. It goes with its call in a separation.
- A move's refusals come in this order: 400 for the body, 404, 400 for a `call_id` that isn't a call, `already_back` or `already_answered` (even in a closed incident), `unchanged`, and then `closed` or `too_large` for the incident that it would join.
- A move's line in the log reads like `Rega moved from call 1 to call 2` or `Task 4 moved from call 1 to call 2: Ring back`. Two incidents each have their own line, so both are shown if they're merged later.
- After a separation, both sides have the log from the time that they were one, and neither is less urgent than its calls' reports, as corrected. The calls that stay keep their leader.
- An urgency that a coordinator sets goes to every call that's in the incident then, so both sides keep it in a separation. One that came by a merge leaves with the call that brought it.
- A closed incident takes only notes, a reopening or a merge. A merged incident is always open.
- A team is out on one incident at a time. A return or an answer is final.
- An unanswered task stops a closing. "No longer needed" is an answer.
- Teams' names are compared exactly, so "Samedan" and "samedan" are two teams.
- Whoever records a call leads it until a coordinator names someone else.
- A leader is a dispatcher or a coordinator. An admin's own token can't see or change incidents.
- Admins are trusted, and may make a token for any account. The log names the account whose token was used. Accounts aren't removed, so someone who has left is shut out by replacing their token.
- The first admin signs in with `ADMIN_TOKEN`, and with the last token that was made for account 1, if any. Replacing one doesn't end the other.
- An incident has at most 200 calls, and 1,000 each of descriptions, deployments and tasks. A call starts with at most 200 people. A name or a place has up to 200 characters, other text 2,000, and a request 64 KiB.
- Changes that overlap are run again, which is ample for today's rate. Under far heavier load, such as 250 changes a second, some get 503, and can be repeated.
