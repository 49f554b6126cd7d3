# Notes

## Open questions
SPEC.md is a brief, so these were decided here. The owner may want them otherwise.

1. **The first agent skips the identity check, and the second reads out a balance. Who loses?** The second. The check fell due at the disclosure, which was theirs. A rubric that also wants the first agent to check can give them a time limit from the start of the call.
2. **A time limit is still running at a transfer. Whose step is it?** It stays with the agent who held the call when it arose, though a later agent can still do it in time. A rule can say otherwise, by `on_transfer`.
3. **A check and a disclosure are tagged in the same second. Which came first?** Nobody can tell, so the check doesn't cover the disclosure.
4. **A rule arises several times for one agent. How often does it count?** Once, and it's earned only if it was met every time. Otherwise nine proper disclosures would nearly make up for one that came before the check.
5. **The call ends before a time limit does. Is the step missed?** Yes, unless the rule names a tag that waives it, such as a dropped line.

## Rules that must always hold
1. An identity check never excuses a disclosure that came before it.
2. An obligation that never arose counts toward neither my earned nor my possible points.
3. I never lose points for a step that was due before the call reached me.
4. If I did the steps in order and in time, I get the points.
5. Every point that I lose comes with the moments behind it.
6. An automatic failure can't be made up for by other points, and it fails only the agent who answers for it.
