# Reviews

## 2027-01-07, at ceb142a
**No bug found.**

### What I tried
- 6,000 random calls under 1,200 rubrics, with queues, ties, repeated steps and graces up to 0:10, against a separate brute-force model. Every met and lost rule agreed, and each note on a try fitted its times. Their 1,200 summaries had the points and moments of the calls' own reports, with losses in the right order.
- Odd files and command lines: bad graces, unknown, repeated and null fields, the largest points and times, files that were cut short, doubled, deeply nested or not UTF-8, invisible and control characters in names, a slow pipe and a full disk.
- A month of 10,000 calls of 60 tags each. It took 1 s with the example rubric, and 14 s and 2.6 GB with 90 rules, which printed 5 million lines. With 10,000 bad files, each got its line. A call through 100,000 queues took 3 s.
- The library from another project: README.md's example, each grace from 0 to 11, no calls and a repeated call.

### For the owner to decide
An owner could fairly want each of these, but each could hurt someone. They use rules from examples/rubric.json, with a grace of 0:03. Ann takes the call first.

1. **A consent that's tagged a second late gets no grace** (question 1 in NOTES.md). With the terms at 0:20, `overdraft_enrolled` at 0:35 and `consent_given` at 0:36, Ann loses 25. The ticket on grace would forgive that, but SPEC.md forbids it for an identity check, and a rubric can't tell the two apart.
2. **A late step can score better than a timely one** (question 2). Give `transfer` an `undone_by`, and hand off at 1:00. Agreed at 0:59 and withdrawn at 1:00, it's lost. Agreed at 1:01 and withdrawn at 1:02, it's met.
3. **A loss can blame a step that was inside the grace, and not name the one that cost the points.** Give `fee-terms` a second step that's never tagged, with the quote at 0:10 and the terms at 1:11. The report says only that the terms were needed by 1:10, and "came too late". The ticket asks for the report to stay as it was, but an agent who knows of the grace will dispute it.
4. **One tag can cover two agents' handoffs, even with `resets`.** Ann hands off at 1:00 and Bo at 2:00, and the only `transfer_agreed` is at 1:02. Both get the points, though only one of them asked.
5. **A trigger that's tagged late, in a transfer's second, goes to whoever takes the call.** Ann verifies at 0:50, and `address_changed` is tagged at 1:00, as Bo picks up. Bo fails automatically, with no second in which he could have verified. And `pin_requested` in the second that Ann sends the call to a queue fails nobody, and is shown nowhere.
6. **A call that ends suddenly costs whoever has it.** Ann doesn't log a complaint from 0:10, and Bo picks up at 2:59 of a 3:00 call. He loses 10, and she loses nothing. In a call of 0:02, she loses the greeting for which she had 15 seconds.
7. **`"within": null` silently means no time limit.** A null `grace`, `queue` or `automatic_failure` is refused, and so is a misspelled `within`. A rubric that's exported with a blank limit is loosened with no warning.
