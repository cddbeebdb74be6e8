# Notes

## Open questions
- **Does an unanswered task stop an incident from closing?** The spec names only people and teams, but also says that no task is lost. Here it does stop it. "No longer needed" is an answer.
- **Does "the same caller listed both" reach across calls?** Here it does, since counting one too many is the safer mistake. So when someone rings again, list only the people whom they haven't described yet.
- **Who leads an incident that was never merged?** Here it's whoever recorded the call, until a coordinator names someone else.

## What must always hold
1. Merging or separating never loses a described person, a deployed team, a task or a line of the log.
2. Two descriptions count as one person only while a coordinator's confirmations link them.
3. Two people whom the same caller listed never count as one, even by way of a third description.
4. A merged incident has the higher urgency, and every incident has exactly one leader.
5. No incident is closed while a person is missing, a team is out or a task is unanswered.
6. Only a coordinator merges, separates, matches or closes.
