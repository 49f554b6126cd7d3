# Reviews

## 2027-01-07, at ceb142a
**No bug found.**

### What I tried
- 6,000 random calls under 1,200 rubrics, with queues, ties, repeated steps and graces up to 0:10, against a separate brute-force model. Every met and lost rule agreed, and each note on a try fitted its times. Their 1,200 summaries had the points and moments of the calls' own reports, with losses in the right order.
- Odd files and command lines: bad graces, unknown, repeated and null fields, the largest points and times, files that were cut short, doubled, deeply nested or not UTF-8, invisible and control characters in names, a slow pipe and a full disk.
- A month of 10,000 calls of 60 tags each. It took 1 s with the example rubric, and 14 s and 2.6 GB with 90 rules, which printed 5 million lines. With 10,000 bad files, each got its line. A call through 100,000 queues took 3 s.
- The library from another project: README.md's example, each grace from 0 to 11, no calls and a repeated call.

### For the owner to decide
An owner could fairly want each of these, but each could hurt someone. They use rules from examples/rubric.json, with a grace of 0:03. Ann takes the call first.

1. **A consent that's tagged a second late gets no grace** (question 1 in NOTES.md). With the terms at 0:20, `overdraft_enrolled` at 0:35 and `consent_given` at 0:36, Ann loses 25. The ticket on grace would forgive that, but SPEC.md forbids it for an identity check, and a rubric can't tell the two apart.
2. **A late step can score better than a timely one** (question 2). Give `transfer` an `undone_by`, and hand off at 1:00. Agreed at 0:59 and withdrawn at 1:00, it's lost. Agreed at 1:01 and withdrawn at 1:02, it's met.
3. **A loss can blame a step that was inside the grace, and not name the one that cost the points.** Give `fee-terms` a second step that's never tagged, with the quote at 0:10 and the terms at 1:11. The report says only that the terms were needed by 1:10, and "came too late". The ticket asks for the report to stay as it was, but an agent who knows of the grace will dispute it.
4. **One tag can cover two agents' handoffs, even with `resets`.** Ann hands off at 1:00 and Bo at 2:00, and the only `transfer_agreed` is at 1:02. Both get the points, though only one of them asked.
5. **A trigger that's tagged late, in a transfer's second, goes to whoever takes the call.** Ann verifies at 0:50, and `address_changed` is tagged at 1:00, as Bo picks up. Bo fails automatically, with no second in which he could have verified. And `pin_requested` in the second that Ann sends the call to a queue fails nobody, and is shown nowhere.
6. **A call that ends suddenly costs whoever has it.** Ann doesn't log a complaint from 0:10, and Bo picks up at 2:59 of a 3:00 call. He loses 10, and she loses nothing. In a call of 0:02, she loses the greeting for which she had 15 seconds.
7. **`"within": null` silently means no time limit.** A null `grace`, `queue` or `automatic_failure` is refused, and so is a misspelled `within`. A rubric that's exported with a blank limit is loosened with no warning.

## 2027-01-08, at 07a202e
**No bug found.** The code is the same as in the review above, so I looked where that one didn't.

### What I tried
- 3,000 calls built from a known answer: sequences of up to 15 steps around the hour mark, placed a second inside, on and a second outside each time limit or grace. All were judged rightly.
- 600 random calls, changed in ways that shouldn't matter: tags shuffled and doubled, triggers doubled, agents and bands reversed, unused tags added, times written as `H:MM:SS`, and each rule scored alone. No answer changed.
- A field of one kind of rule on another kind, escaped field names, numbers such as `30.0` and `3e1`, signs and other digits in times, a byte-order mark, UTF-16, and names in other scripts.
- Files reached through links, broken links and stalled pipes, a file replaced during 500 runs, a report piped back in, and closed or non-blocking output. Nothing was lost or mixed up.
- A month of 10,000 calls and nearly as many people, as JSON. It took 1.3 s, and works with only 32 open files allowed. With 90 rules it took 16 s and 3.4 GB, and printed 1.2 GB.
- The library's reports and summaries, written as JSON and decoded again. The only change is that a summary's `never` rule then prints "in 1 of 1 call" for "in 1 call". README.md doesn't offer decoding.

### For the owner to decide
These go on from the seven above, and use rules from examples/rubric.json. Ann takes the call first, unless a menu does.

8. **Behind a long menu, a recording notice that's never given is shown nowhere, even with `passes`.** Give `recording` `passes`, as README.md advises, and tag no notice. If Ann takes the call from the menu at 0:29, she loses 10, with a second to have said it. From 0:30 on, nobody loses, and the report doesn't mention it. The rule's limit runs from 0:00, and can't start at the first person.
9. **Two spellings that look the same can keep an automatic failure off a person's month.** Write José with `\u00e9` in a good call, and with `e\u0301` in one with `pin_requested`. The summary has "José: 100%, Exceeds" and "José: 0%, Automatic failure", with no warning. Likewise a call counts twice if its copy's id is "C-1 " for "C-1". A blank id is accepted too, and its loss is traced to "Call ".
10. **A trigger that's tagged late costs points, whatever the grace.** With a grace of 0:03, `fee_terms_read` at 0:11 and `fee_quoted` at 0:12, Ann loses 15, even if the quote is also tagged at 0:10. The ticket excludes early steps, but it's the same slow hand.
11. **A hold that's marked as a queue can fail an agent automatically.** Ann verifies at 0:20, a queue has the call from 1:00, and she takes it back at 1:30 and changes the address at 1:40. She fails for not verifying again, and loses 5 for not greeting again. README.md doesn't say how to mark a hold.
12. **A report names only the last withdrawal.** Tag the terms at 0:10, consent at 0:20, `consent_withdrawn` at 0:30 and 1:00, and `overdraft_enrolled` at 1:00. The terms are reported as "undone by consent_withdrawn at 1:00", and 0:30 isn't shown, so a clear breach looks like a tie that Ann could dispute. Even a step in a withdrawal's own second is put down to a later one, though NOTES.md reads otherwise. The score is right.
13. **Grace stops at the end of the call.** With a grace of 0:03, `complaint_logged` at 5:01 of a 5:00 call refuses the call, and so any summary that it's in. A step that's due by the end of the call can never be forgiven.
14. **A rule that nobody can meet is accepted.** Give `address` `"within": "0:00"`, as someone might to mean no limit. Every person who changes an address then fails automatically, even with a check one second earlier.
15. **A refusal doesn't always name the unknown field.** Put `"grace"` on a rule, and the reason is like `"rules[0]": line 47: the name at column 4 isn't allowed here`. That's hard to follow in a file that was exported as one line.

## 2027-01-08, the owner's answers
Cases 3, 7, 9, 12 and 14 were slips, and are mended. The others stand, and so do the answers to both questions that NOTES.md had. README.md now covers 8 and 11.
