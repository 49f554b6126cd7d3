# Notes

## Open questions
None.

## Rules that must always hold
1. An identity check never excuses a disclosure that came before it.
2. An obligation that never arose counts toward neither my earned nor my possible points.
3. I never lose points for a step that was due before the call reached me, however long it waited in a queue.
4. If I did the steps in order and in time, I get the points.
5. Every point that I didn't earn is accounted for. What I lost comes with the moments behind it. In a summary, my lost and forfeited points add up to those that I didn't earn, and each is traced to its call.
6. An automatic failure fails only the agent who answers for it, and neither other points nor any number of good calls can make up for it.
7. An obligation that arose on a person's turn counts for exactly one person, unless it's waived. A queue never earns or loses anything.
8. In a summary, each of my calls counts exactly once, and the order in which the calls are given changes nothing.
9. Grace never lowers my score, and never changes my possible points.
10. A loss never says that my step came too late if it was inside the grace that it had.
11. How the accents in an agent's name or a call's id are encoded never changes a report or a summary.

## Other rules that a user would notice

### Steps and their times
- A tag that's marked twice in one second counts once, and each step of a sequence needs a later second than the one before it.
- A step isn't used up: one check, or one consent, covers every trigger that it's in time for.
- A `before` step that's exactly `within` old still counts. One in its trigger's own second doesn't, since nobody can tell which came first.
- A withdrawal undoes a step in its own second, and one in the trigger's second undoes them all. That holds for a handoff too. All the steps then have to be done again, so the terms have to be read before a new consent.
- An `after` step counts in its trigger's own second and in its deadline's. With `falls_due`, the deadline is the second before the transfer. If the call ends before a time limit does, the step is missed, unless a tag such as a dropped line waives it.
- A waived obligation counts as one that never arose. If the steps were done in time anyway, it's met.
- A `never` rule arises only when it's broken, so keeping it earns nothing.

### Who answers
- A tag in the second of a transfer belongs to the agent who receives the call. The handoff itself belongs to the one who passes it on.
- An agent who gets the call back has one scorecard, but with `resets` they have to do the steps again.
- With `passes`, an obligation that's met goes to the last person who held the call at any time from its trigger to the second in which its steps were done. A miss goes to the last person who had time, or else to the person who held the call at the trigger. Someone who picks up in the very second of the deadline, or with more steps left than seconds, had no time. All of that applies when the trigger is in a queue's turn too, and if there's no such person, the obligation counts for nobody.

### Grace
- Who answers for an obligation, its deadline and whether it's waived are settled as if there were no grace, even with `passes`.
- A try that was too early, too old or undone doesn't stop a new one in the grace from being forgiven.
- The grace for a handoff at 1:00 starts with that very second, so any grace above 0:00 forgives a step at 1:00, and 0:03 of it reaches 1:03, even with `resets`. A step's age is still measured at the handoff. A withdrawal in the grace wipes out the steps so far, but steps that were all done in an earlier second stay forgiven. If the handoff isn't forgiven, every withdrawal up to the grace's last second counts in choosing the step that's named.
- Someone whose only rule was an automatic failure worth no points is "Not scored" once it's forgiven, as if they had been on time.

### Reports
- A report lists agents in the order in which they first held the call. An automatic failure still shows the points that were earned.
- Points and counts are written without commas, as in "1500 of 3000 points" and "10000 calls".
- A loss shows each miss in the order of time: its trigger, the transfer if it passed to this agent, and the nearest tries on either side at the first step that's missing. A tag that counted as an earlier step isn't shown as a try.
- A try "came in the same second as" the trigger if it's a `before` step in the trigger's second, or as the previous step if it's in the second in which that step counted. It isn't called late or out of order. A try is "out of order" only if nothing else was wrong with it.
- A try that "was undone by" a withdrawal names the first one in or after its own second, even if that's the trigger's second too. Within one second, that's the first in `undone_by`.
- The step to follow is marked "(in the grace)" only if it would have been too late without it. That includes one in a handoff's own second.

### Summaries
- A person's forfeits come after their losses, one for each call, by id.
- A rule that's worth no points is still listed as met or lost, even under "Not scored".
- A call that only queues held counts among a summary's calls.
- The library's summary of no calls is empty, and isn't refused.

### Names and refusals
- A queue's name is composed and checked like a person's. Tags, and the names and ids in a rubric, are compared and shown exactly as written.
- A call is refused if it has a tag that the rubric doesn't list or that's after the end, two agents starting at once, a transfer to the agent who has the call, or a transfer at or after the end.
- A rubric is refused if a rule names an unlisted tag, has no trigger or no steps, uses one tag in two roles (trigger, step, undoing or waiving), or has a trigger that its kind can't have. So is one with a repeated rule id, two bands with one start, a tag named like a built-in trigger, or more points than can be added up.
- A JSON field that isn't known is refused, in either file, and so is any null.
- A summary names a bad rubric first, and then every bad call file in the order in which they were given. Without a good rubric, only a tag that it doesn't list goes unnoticed.
- If every file is good, a summary is refused for one reason: a repeated id, or else a name that's a queue's and a person's, or else its totals. Of several ids or names, it gives the first, going through the calls by id. A file that's given twice is two calls with one id.
- A summary's totals are too large only if one that it shows would pass 2^63 - 1: a person's possible points, or what the team lost on one rule. `--min-calls` can't be larger than that either.
