# Notes

## Open questions
SPEC.md is a brief, so these were decided here. The owner may want them otherwise.

1. **The first agent skips the identity check, and the second reads out a balance. Who loses?** The second. The check fell due at the disclosure, which was theirs. A rubric that also wants the first agent to check can give them a time limit from the start of the call.
2. **A time limit is still running at a transfer. Whose step is it?** It stays with the agent who held the call when it arose, though a later agent can still do it in time. A rule can say otherwise, by `on_transfer`.
3. **A check and a disclosure are tagged in the same second. Which came first?** Nobody can tell, so the check doesn't cover the disclosure.
4. **A rule arises several times for one agent. How often does it count?** Once, and it's earned only if it was met every time. Otherwise nine proper disclosures would nearly make up for one that came before the check.
5. **The call ends before a time limit does. Is the step missed?** Yes, unless the rule names a tag that waives it, such as a dropped line.
6. **Consent to a transfer is withdrawn in the transfer's own second. Does the agent who handed off lose?** Yes, since it may have come first, though that second otherwise belongs to the next agent. The alternative is to ignore it for a handoff.
7. **A queue or a phone menu is listed as an agent. Should it answer for steps?** It does, like anyone else. So with `passes`, an agent who sends an unlogged complaint to a queue, where the call ends, loses nothing. And if a menu opens the call, no person answers for a `call_started` rule. The alternative is a way to mark a turn as nobody's.
8. **Consent is withdrawn and then given again. Do the terms have to be read again?** Yes, since `undone_by` wipes out every step. The alternative is to undo only the last.

## Rules that must always hold
1. An identity check never excuses a disclosure that came before it.
2. An obligation that never arose counts toward neither my earned nor my possible points.
3. I never lose points for a step that was due before the call reached me.
4. If I did the steps in order and in time, I get the points.
5. Every point that I lose comes with the moments behind it.
6. An automatic failure can't be made up for by other points, and it fails only the agent who answers for it.

## Other rules that a user would notice
- A tag in the second of a transfer belongs to the agent who receives the call. The handoff itself belongs to the one who passes it on.
- Each step of a sequence needs a later second than the one before it.
- An `after` step counts in its trigger's own second and in its deadline's. With `falls_due`, the deadline is the second before the transfer.
- A `before` step that's exactly `within` old still counts. A withdrawal in its own second, or in the trigger's, undoes it.
- A step isn't used up: one check, or one consent, covers every trigger that it's in time for.
- With `passes`, an agent who picks up in the very second of the deadline doesn't lose for it. Nor does one who picks up with more steps left than seconds. The miss goes to the last agent who had time, or else to the one who held the call at the trigger.
- A waived obligation counts as one that never arose. If the steps were done in time anyway, it's met.
- A `never` rule arises only when it's broken, so keeping it earns nothing.
- An agent who gets the call back has one scorecard, but with `resets` they have to do the steps again.
- Agents are listed in the order in which they first held the call. Names of agents and tags are compared exactly, so "Ann" and "ann" are two people.
- An automatic failure still shows the points that were earned.
- A loss shows each miss in the order of time: its trigger, the transfer if it passed to this agent, and the nearest tries on either side at the first step that's missing. A try is "out of order" only if nothing else was wrong with it. A tag that counted as an earlier step isn't shown as a try.
- A tag that's marked twice in one second counts once.
- A call is refused if it has a tag that the rubric doesn't list or that's after the end, an agent with no name, two agents starting at once, a transfer to the agent who has the call, or a transfer at or after the end.
- A rubric is refused if a rule names an unlisted tag, has no trigger or no steps, uses one tag in two roles (trigger, step, undoing or waiving), or has a trigger that its kind can't have. So is one with a repeated rule id, two bands with one start, a tag named like a built-in trigger, or more points than can be added up.
- A JSON field that isn't known is refused, in either file.
