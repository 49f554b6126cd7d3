# Bank call quality review

Scores a tagged customer call against a rubric of required sequences, time limits and automatic failures. Each person who held the call gets a score, a band and the moments behind any lost points. It can also total each person's scores over a month of calls. It's a Stet library with a small command.

    stet build
    tmp/main examples/rubric.json examples/call.json
    tmp/main --json examples/rubric.json examples/call.json

The first report begins:

    Call C-1042, scored against Retail banking

    Ann: 30%, Needs coaching (20 of 65 points)
      Met: greeting, recording, transfer
      Lost 30 on identity: Verify identity before a disclosure
         0:35  balance_disclosed needed identity_verified first
         0:50  identity_verified came too late
      Lost 15 on fee-terms: Read the terms within a minute of quoting a fee
         1:10  fee_quoted needed fee_terms_read by 2:10
         2:45  fee_terms_read (Bo) came too late

It exits with 0 if the call was scored, however badly, 1 if the rubric or the call is refused, 2 for a wrong command line or a file that can't be read, and 3 if the report can't be written, or 141 if that's because a pipe was closed.

## A call
See [examples/call.json](examples/call.json). A call has an `id`, a `length`, its `agents` with the time that each took it, starting at 0:00, and its `tags`. Both lists can be in any order. Times are written `M:SS` or `H:MM:SS`.

The id and the agents' names are taken in Unicode's composed form (NFC) wherever they're compared, sorted or shown, so it doesn't matter how their accents are encoded. A call is refused if one of them is blank, or begins or ends with a blank character: a space of any kind, a tab, a line break, U+200B to U+200D, U+2060 or U+FEFF. **Other look-alikes stay different,** such as a Latin "A" and a Cyrillic one, or one space and two inside a name. "Ann" and "ann" are two people.

List a queue or a phone menu among the agents, with `"queue": true`. One name can't be both a queue's and a person's.
- A queue has no scorecard, so a call that only queues held is reported with no agents.
- Tags in its turn still count as steps, withdrawals and waivers, and are shown under its name.
- Time limits keep running. Going into or out of a queue is a transfer, and a person who sends the call there has `handed_off`.
- Without `passes`, an obligation that would be a queue's counts for nobody, even an automatic failure. So a `call_started` rule needs `passes` to reach the person behind a menu.
- A time limit that runs out in an opening menu counts for nobody, even with `passes`.
- A hold stays in the agent's turn, and isn't a queue. Listing it as one would make it two transfers.

## A rubric
See [examples/rubric.json](examples/rubric.json). A rubric has a `name`, the `tags` that reviewers may use, its `bands`, one of which starts at 0, and its `rules`. It may have a [`grace`](#grace).

Every rule has an `id`, a `title`, `points`, a `kind` and `when`, which lists its triggers. With `"automatic_failure": true`, breaking it makes that agent's score 0.

| `kind` | It means | `when` can also have |
|-|-|-|
| `before` | The `steps` were done, in order, before the trigger | `handed_off`: an agent passes the call on |
| `after` | The `steps` are done, in order, after the trigger and by the end of the call | `call_started`, and `picked_up`: any agent takes the call |
| `never` | The trigger mustn't happen | |

| Option | In `before` | In `after` |
|-|-|-|
| `within` | No step may be older than this | The time limit for all the steps |
| `undone_by` | Tags that wipe out the steps so far, as when consent is withdrawn | |
| `waived_by` | | Tags that lift the rule, if they come between the trigger and the deadline |
| `on_transfer` | `carries` (default): an earlier agent's steps count. `resets`: they don't | `stays` (default): a later agent can do the steps, but the one at the trigger answers for them. `falls_due`: they're due before the transfer. `passes`: the last person to have the call from the trigger until they're done or due answers for them, leaving out anyone it reached too late to finish |

Leave `within` out for no limit. A `null` refuses the rubric, and so does a limit that nobody could meet. A `before` rule needs a second for each step, and an `after` rule needs one fewer. Grace doesn't count toward that.

A rule counts once for each agent that it arose for, and earns its points only if they met it every time. The score is earned over possible points, as a percentage that's rounded down. An agent with no possible points and no automatic failure is "Not scored". [NOTES.md](NOTES.md) has the fine points.

### Grace
Reviewers often tag a step a little after it was said. A rubric's `"grace"` allows for that. It's a time from `"0:00"`, the default, to `"0:10"`, and any other value refuses the rubric.

- A miss is forgiven if its steps were all tagged, in order and each in its own second, no more than the grace after they fell due. A sequence gets one grace.
- It's then met like any other, for the person who would have lost for it, if there is one.
- A miss that isn't forgiven keeps its original deadline. Its loss names the first step that's missing even with the grace, as in "needed fee_accepted by 1:10, to follow fee_terms_read at 1:11 (in the grace)", and shows that step's tries.
- Grace runs on across a transfer, except with `falls_due`.
- It doesn't help a step that came too early, was too old or was undone. Waivers get no grace, and what's waived stays waived.
- **A `before` step gets grace only at `handed_off`.** Any tag might be a disclosure, and a later identity check must never excuse one.

## A summary
    tmp/main --summary [--json] [--min-calls N] RUBRIC CALL...

This scores each call as it's scored alone, and lists everyone who held any of them. Queues aren't listed.

    4 calls, scored against Retail

    Ann: 76%, Automatic failure (130 of 170 points, 4 scored calls)
      Met: identity, address
      Lost 0 on pin, an automatic failure, in 1 call: Never ask for a PIN
        Call C-3
           0:40  pin_requested is never allowed
      Lost 5 on greeting, in 1 of 4 calls: Greet the customer
        Call C-4
           0:00  picked_up needed greeting by 0:15
           0:20  greeting came too late
      Forfeited 35 in call C-3, for an automatic failure

    Team
      Lost 0 on pin, an automatic failure, in 1 scorecard: Never ask for a PIN
      Lost 5 on greeting, in 1 of 4 scorecards: Greet the customer

- A person's points are totaled, and the score is earned over possible, rounded down once.
- A call that they failed automatically adds its possible points, and what they had earned in it is forfeited. Their band is then "Automatic failure", whatever the score, which is 0 if no points were possible.
- A scored call is one in which they had possible points or an automatic failure. With none they're "Not scored". With fewer than `--min-calls`, which is 1 by default, the band is "Too few calls", unless it's "Automatic failure".
- "Met" has the rules that arose for them and that they never broke, in the rubric's order. Each rule that they broke says in how many calls, of those in which it arose for them. A `never` rule gives just the first number.
- "Team" totals each broken rule over all scorecards, or says "Nothing lost". A scorecard is one person in one call.
- Losses come with automatic failures first, then by most points lost, and then in the rubric's order. People go by name and calls by id, comparing character codes, so C-10 precedes C-9.

A refused run prints no summary. Each bad file is named on its own line, and the exit code is 2 if any can't be read, or else 1. It's also 1 for two calls with one id, a name that's a queue's in one call and a person's in another, or totals too large to add up. `--min-calls` below 1, or without `--summary`, exits with 2.

## The library
Add this folder to your project by `stet add DIR bank/call_review`. [call_review.stet](call_review.stet) lists what you can import.

`review` takes a `Rubric` and a `Call`, and returns the scorecards. Make those two from values, as here, or from JSON by `read_rubric` and `read_call`. A queue's `Leg` has `is_queue: true`. `Rubric(…, grace: 3)` gives a grace in seconds, and fails if it's over 10. `Report(rubric, call)` reviews a call and adds the moments, and has `to_text` and `to_json`. So does `Summary(rubric, calls, min_calls: 1)`, which fails with a `SummaryProblem`. A person's loss there has its figures in `total.value`, a `RuleTotal` like the team's. Only the command touches files.

```stet
import bank/call_review { Band, Call, Leg, Prerequisite, Rubric, Rule, Tag }

test "a check that comes after the disclosure earns nothing" {
  identity = Rule {
    id: "identity",
    title: "Verify identity before a disclosure",
    points: 30,
    triggers: [:tag("disclosed")],
    demand: :before(Prerequisite { steps: ["verified"] }),
  }

  bands = [Band { name: "Pass", from: 80 }, Band { name: "Coach", from: 0 }]
  rubric = Rubric("Retail", ["verified", "disclosed"], [identity], bands)
  tags = [Tag { at: 35, name: "disclosed" }, Tag { at: 50, name: "verified" }]
  call = Call("C-1", 300, [Leg { start: 0, agent: "Ann" }], tags)
  expect call_review.review(rubric, call)[0].grade == :scored(0, "Coach")
  expect call_review.Summary(rubric, [call]).agents[0].lost[0].total.value.points == 30
}
```

## What's proved, and what's tested
These are proved of the library, for every rubric and call. An *obligation* is one time that a rule was triggered, and a *miss* is one that was broken.

**Reading**
- Once a file's JSON is decoded, the rubric has exactly its name, tags, bands, grace and rules, with every trigger, step, option and automatic failure. The call has exactly its id, length, agents and tags, with the id and the agents' names in composed form. So does one from `Call(…)`.
- A time is read as the time that it stands for, and written as one that reads back the same.
- `Rubric(…)`, `Call(…)` and `review` refuse what this page and NOTES.md say they do, and nothing else.

**Scorecards,** from `review`
- If a required check wasn't tagged before a disclosure on a person's turn, they lose that rule's points, whatever comes later and whatever the grace.
- A rule that nothing triggered adds to nobody's earned or possible points.
- An agent never loses for something that was due before the call reached them. They lose only if they had the call at some time from the trigger to the deadline, or the trigger was their own handoff. A `before` step is due at its trigger, so whoever discloses with no check loses, even if an earlier agent could have done it.
- An agent loses for steps that they took over only if there was a second left for each one that was still owed.
- An obligation is met exactly when its steps were tagged in order and in time, or [grace](#grace) forgives it. Each agent's points, score and band follow from that.
- An agent fails automatically exactly when they broke a rule that says so, even one that's worth no points.
- Each person who held the call has one scorecard, in the order of their first turns, and there are no others, so a queue has none. Each obligation that counts for a person is on theirs once.
- An obligation that arose on a person's turn and wasn't waived is on exactly one person's scorecard, wherever the call went next.
- With `passes`, an obligation passes only to people, and skips any queue. That changes nothing in a call with no queue.

**Grace**
- Adding grace, or more of it, never lowers a person's score, gives them an automatic failure or changes their possible points, in a call or in a summary. "Not scored" is taken as 0 here, since a forgiven failure with no points possible leaves them unscored.
- With 0:00, every obligation is judged just as if there were no grace.
- Grace only turns a miss into a met obligation, for the same person. Every other miss stays a miss, and every waiver a waiver, with the same person and deadline.
- An obligation isn't met if one of its steps was never tagged, or only after the grace ran out.
- A miss never says that a step "came too late" if it was on time, or inside the grace that it had. So a step that a report or a summary calls late was past the grace of one of that loss's misses. That it's listed under that very miss is only tested.

**Reports,** from `Report(…)`
- A report has those same agents, with the right points, score, band and automatic failure.
- Each rule that arose for an agent is listed once: as met if they kept it, and otherwise as lost, with its title, points and automatic failure mark. No other rule is listed, and the losses add up to the points that weren't earned.
- A loss shows the trigger of every time that the agent broke the rule.
- Every moment that's shown really happened, at that time and under that agent. It's the trigger of one of those misses, the transfer that passed one on, or a tag for one of the rule's steps.
- The text from `to_json` is JSON for exactly that report.
- The text from `to_text` has each of an agent's losses in that agent's section, with its rule and points. Under each loss is a line for every one of its moments, in the report's order, with the time, the tag, the note, and the agent if that's someone else. Only characters that are unsafe to print are replaced.

**Summaries,** from `Summary(…)`
- Everyone who held any call is listed once, by name, and nobody else is.
- Each of a person's calls counts exactly once. Their points, scored calls, score, band and met rules are as this page says.
- Each rule that they broke is listed once, with the right points and counts. Under it is each call in which they broke it, by id, with the trigger of every miss, and only moments that really happened and bear on those misses.
- Each call in which they forfeited points is listed once, with those points. Their lost and forfeited points add up to those that they didn't earn.
- One automatic failure makes their band "Automatic failure", whatever their other calls hold. Without one of their own they haven't failed and forfeit nothing.
- The team has each rule that anyone broke once, with the right points and counts. There and for each person, automatic failures come first, and then the most points lost.
- Calls that get a summary in one order get the same summary in any other.
- It's refused exactly for a repeated id, an unlisted tag, a name that's both a queue's and a person's, or a total that's too large.
- The text from `to_text` has each of a person's losses in their section, with its rule and points, and under that each of its calls and every moment.

Reading, reviewing, summarizing and writing a report or a summary never panic. The proofs rely on Stet's own libraries, such as its JSON reader, and suppose that memory doesn't run out.

src/meaning.stet and src/summary_meaning.stet say what the rules mean. The harms that can't happen are in src/promises.stet, src/grace_promises.stet and src/summary_promises.stet.

**Only tested**
- The JSON's field names and defaults, and that unknown, missing or null fields are refused.
- That `read_rubric` and `read_call` accept every good file, and the reason that a refusal gives.
- That a whole report or summary is the same, however its calls' ids and agents' names are encoded.
- Which tries at a step and which transfers a loss shows, and the order of its moments.
- The rest of what each moment's note says, such as which step was needed and by when, or why a try didn't count.
- That `to_text` prints the rest of a report or a summary correctly. That includes each person's name, score, band and total points, as well as titles, met rules, automatic failure marks, counts, forfeits and the team's losses.
- In a summary: its JSON, that a call's moments are just those of its own report, that tied losses are in the rubric's order, and the reason that a refusal gives.
- All of the command itself: what it reads and prints, its exit codes, and that it doesn't panic.

For those, the command is run on random files, and its text and JSON are compared with a model that replays each call second by second, and adds up months of up to six calls. Those calls last under 15 seconds, so a call of several hours is written out by hand, and the built command is run on one of 200,000 tags, one of 20,000 queues, one of 20,000 agents with grace, and a month of 10,000 calls.
