# Bank call quality review

This program scores how a bank's agents handled a customer's call. A reviewer listens to the call and marks what happened and when, such as an identity check at 0:50. Each mark is a *tag*. The program holds those tags to a *rubric*, which is a list of rules about what must happen before what. Each person who held the call gets a score, a band such as "Meets", and the moments behind any points that they lost. It can also total each person's scores over a month of calls.

It's a Stet library with a small command.

## Scoring a call
In this call, [examples/month/C-1.json](examples/month/C-1.json), Ann reads out a balance before she checks who is calling.

```json
{
  "id": "C-1",
  "length": "2:00",
  "agents": [{"from": "0:00", "name": "Ann"}],
  "tags": [
    {"at": "0:03", "tag": "greeting"},
    {"at": "0:08", "tag": "recording_notice"},
    {"at": "0:35", "tag": "balance_disclosed"},
    {"at": "0:50", "tag": "identity_verified"}
  ]
}
```

That breaks this rule, which is one of those in [examples/rubric.json](examples/rubric.json). `when` lists the rule's *triggers*, the events that make it apply. Its *steps* are the tags that it then asks for.

```json
{
  "id": "identity", "title": "Verify identity before a disclosure", "points": 30,
  "kind": "before", "when": ["balance_disclosed"], "steps": ["identity_verified"]
}
```

Build the command with `stet build`, and give it the rubric and the call. It prints a *report*.

    $ tmp/main examples/rubric.json examples/month/C-1.json
    Call C-1, scored against Retail banking

    Ann: 33%, Needs coaching (15 of 45 points)
      Met: greeting, recording
      Lost 30 on identity: Verify identity before a disclosure
         0:35  balance_disclosed needed identity_verified first
         0:50  identity_verified came too late

The report has a *scorecard* for each person, which is their result for this one call. Under each loss are its *moments*, the places in the recording to listen to. Add `--json` to get the same report as JSON. [examples/call.json](examples/call.json) is a longer call to try, with three agents.

A rule counts once for each person that it arose for, and earns its points only if they met it every time. Rules that nothing triggered don't count. The score is earned over possible points, as a percentage that's rounded down. A person with no possible points and no automatic failure is "Not scored".

The command exits with 0 if the call was scored, however badly, and with 1 if the rubric or the call is refused. It exits with 2 for a wrong command line or a file that can't be read. If the report can't be written it exits with 3, or with 141 if that's because a pipe was closed.

## Writing a call
A call has an `id`, a `length`, its `agents` and its `tags`. Each agent is listed with the time at which they took the call, starting at 0:00, and their *turn* lasts until the next one takes it. That change of hands is a *transfer*. Both lists can be in any order. Times are written `M:SS` or `H:MM:SS`.

The id and the agents' names are taken in Unicode's composed form (NFC) wherever they're compared, sorted or shown, so it doesn't matter how their accents are encoded. A call is refused if one of them is blank, or begins or ends with a blank character: a space of any kind, a tab, a line break, U+200B to U+200D, U+2060 or U+FEFF. Other look-alikes stay different, such as a Latin "A" and a Cyrillic one, or one space and two inside a name. "Ann" and "ann" are two people.

## Writing a rubric
A rubric has a `name`, the `tags` that reviewers may use, its `bands` and its `rules`. Each band has a `name` and the score that it runs `from`, and one has to start at 0. A rubric may also have a [`grace`](#grace).

Every rule has an `id`, a `title`, `points`, a `kind` and `when`. If it has `"automatic_failure": true`, a person who breaks it scores 0 for the call. Any tag can be a trigger, and so can three events that nobody has to tag.

| `kind` | What it means | Its other triggers |
|-|-|-|
| `before` | The `steps` were done, in order, before the trigger. | `handed_off` is when an agent passes the call on. |
| `after` | The `steps` are done, in order, after the trigger and by the end of the call. | `call_started` is 0:00, and `picked_up` is when any agent takes the call. |
| `never` | The trigger mustn't happen. | It has none. |

A rule with steps can have these options.

| Option | In a `before` rule | In an `after` rule |
|-|-|-|
| `within` | No step may be older than this. | This is the time limit for all the steps. |
| `undone_by` | These tags, the *withdrawals*, wipe out the steps so far, as when consent is taken back. | |
| `waived_by` | | These tags, the *waivers*, lift the rule if they come between the trigger and the deadline. |
| `on_transfer` | It's `carries`, the default, or `resets`. | It's `stays`, the default, `falls_due` or `passes`. |

- With `carries`, an earlier agent's steps count. With `resets`, they don't.
- With `stays`, a later agent can do the steps, but the one who had the call at the trigger answers for them.
- With `falls_due`, the steps are due before the transfer.
- With `passes`, the last person to have the call from the trigger until the steps are done or due answers for them, leaving out anyone it reached too late to finish.

Leave `within` out for no limit. A `null` refuses the rubric, and so does a limit that nobody could meet. A `before` rule needs a second for each step, and an `after` rule needs one fewer. Grace doesn't count toward that. [NOTES.md](NOTES.md) has the fine points, such as what happens when two tags share a second.

### Queues
List a queue or a phone menu among a call's agents, with `"queue": true`. One name can't be both a queue's and a person's.
- A queue has no scorecard, so a call that only queues held is reported with no agents.
- Tags in its turn still count as steps, withdrawals and waivers, and are shown under its name.
- Time limits keep running. Going into or out of a queue is a transfer, and a person who sends the call there has `handed_off`.
- Without `passes`, whatever a queue would answer for counts for nobody, even an automatic failure. So a `call_started` rule needs `passes` to reach the person behind a menu.
- A time limit that runs out in an opening menu counts for nobody, even with `passes`.
- A hold stays in the agent's turn, and isn't a queue. Listing it as one would make it two transfers.

### Grace
Reviewers often tag a step a little after it was said. A rubric's `"grace"` allows for that. It's a time from `"0:00"`, the default, which forgives nothing, to `"0:10"`. Any other value refuses the rubric.

- A *miss*, which is one time that a rule was broken, is forgiven if its steps were all tagged, in order and each in its own second, no more than the grace after they fell due. The steps share one grace.
- The rule is then met that time, for the person who would have lost for it, if there is one.
- A miss that isn't forgiven keeps its original deadline. Its loss names the first step that's missing even with the grace, as in "needed fee_accepted by 1:10, to follow fee_terms_read at 1:11 (in the grace)", and shows the nearest tries at that step.
- Grace runs on across a transfer, except with `falls_due`.
- It doesn't help a step that came too early, was too old or was undone. Waivers get no grace, and what's waived stays waived.
- **A `before` step gets grace only at `handed_off`.** Any tag might be a disclosure, and a later identity check must never excuse one.

## Summing up a month
With `--summary`, the command takes any number of calls. It scores each as it's scored alone, and lists every person who held any of them. In the second call here, Ann does everything right and passes the call to Bo, who asks for a PIN.

    $ tmp/main --summary examples/rubric.json examples/month/C-1.json examples/month/C-2.json
    2 calls, scored against Retail banking

    Ann: 68%, Needs coaching (65 of 95 points, 2 scored calls)
      Met: greeting, recording, transfer
      Lost 30 on identity, in 1 of 2 calls: Verify identity before a disclosure
        Call C-1
           0:35  balance_disclosed needed identity_verified first
           0:50  identity_verified came too late

    Bo: 0%, Automatic failure (0 of 5 points, 1 scored call)
      Met: greeting
      Lost 0 on pin, an automatic failure, in 1 call: Never ask for a PIN
        Call C-2
           2:10  pin_requested is never allowed
      Forfeited 5 in call C-2, for an automatic failure

    Team
      Lost 0 on pin, an automatic failure, in 1 scorecard: Never ask for a PIN
      Lost 30 on identity, in 1 of 2 scorecards: Verify identity before a disclosure

- A person's points are totaled, and the score is earned over possible, rounded down once.
- A call that they failed automatically adds its possible points, and what they had earned in it is forfeited. Their band is then "Automatic failure", whatever the score, which is 0 if no points were possible.
- A *scored call* is one in which they had possible points or an automatic failure. With none they're "Not scored". With fewer than `--min-calls N`, which is 1 by default, the band is "Too few calls", unless it's "Automatic failure".
- "Met" has the rules that arose for them and that they never broke, in the rubric's order. Each rule that they broke says in how many calls, of those in which it arose for them. A `never` rule gives just the first number.
- "Team" totals each broken rule over all scorecards, or says "Nothing lost".
- Losses come with automatic failures first, then by most points lost, and then in the rubric's order. People go by name and calls by id, comparing character codes, so C-10 precedes C-9.

`--json` works here too. A refused run prints no summary. Each bad file is named on its own line, and the exit code is 2 if any can't be read, or else 1. It's also 1 for two calls with one id, a name that's a queue's in one call and a person's in another, or totals too large to add up. The command exits with 2 if `--min-calls` is below 1, or is given without `--summary`.

## Using the library
Add this folder to your project by `stet add DIR bank/call_review`. [call_review.stet](call_review.stet) lists what you can import. Only the command touches files.

- Make a `Rubric` and a `Call` from values, as below, or from JSON by `read_rubric` and `read_call`. A turn is a `Leg`, and a queue's has `is_queue: true`. `Rubric(…, grace: 3)` gives a grace in seconds, and fails if it's over 10.
- `review(rubric, call)` returns the scorecards. They list each time that a rule was triggered, which is an `Obligation`.
- `Report(rubric, call)` reviews a call and adds the moments, each of which is an `Entry`. It has `to_text` and `to_json`.
- `Summary(rubric, calls, min_calls: 1)` has those two as well, and fails with a `SummaryProblem`. A person's loss there has its figures in `total.value`, a `RuleTotal` like the team's.

```stet
import bank/call_review { Band, Call, Leg, Prerequisite, Rubric, Rule, Tag }

test "a check that comes after the disclosure earns nothing" {
  identity = Rule {
    id: "identity",
    title: "Verify identity before a disclosure",
    points: 30,
    triggers: [:tag("disclosed")],
    demand: :before(Prerequisite { steps: ["verified"] }),
  }

  bands = [Band { name: "Pass", from: 80 }, Band { name: "Coach", from: 0 }]
  rubric = Rubric("Retail", ["verified", "disclosed"], [identity], bands)
  tags = [Tag { at: 35, name: "disclosed" }, Tag { at: 50, name: "verified" }]
  call = Call("C-1", 300, [Leg { start: 0, agent: "Ann" }], tags)
  expect call_review.review(rubric, call)[0].grade == :scored(0, "Coach")
  expect call_review.Summary(rubric, [call]).agents[0].lost[0].total.value.points == 30
}
```

## What's proved, and what's only tested
`stet prove` proves these of the library, for every rubric and call.

- **Scores are right.** Each time that a rule is triggered, it's met exactly when its steps were tagged in order and in time, or grace forgives them. Each person who held the call has one scorecard, whose points, score, band and automatic failure follow from that. A queue has none.
- **A late check excuses nothing.** If a required check wasn't tagged before a disclosure on a person's turn, they lose that rule's points, whatever the grace.
- **Nobody is blamed unfairly.** A rule that nothing triggered adds to nobody's points. Nobody loses for a step that was due before the call reached them, or for steps that they took over without a second left for each. A `before` step is due at its trigger, so whoever discloses with no check loses, even if an earlier agent could have done it.
- **Nothing is dropped.** Whatever arose on a person's turn and wasn't waived is on exactly one scorecard.
- **Grace only forgives.** More of it never lowers a score, causes an automatic failure or changes anyone's possible points, in a call or in a summary. "Not scored" is taken as 0 here.
- **Every lost point is explained.** A report lists each rule that arose for a person once, as met or as lost. A loss shows the trigger of every miss, and only moments that really happened and bear on one of those misses. A step that it says "came too late" was past the grace of at least one of them.
- **A summary adds up.** Each of a person's calls counts once. Their totals, band, losses and forfeits are right, and so are the team's totals. Each loss is traced to its calls, and the order in which the calls are given changes nothing.
- **Nothing is lost on the way in or out.** Once a file's JSON is decoded, the rubric or the call holds exactly what it says, with the call's id and names composed. A report's JSON is exactly that report. The text of a report or a summary has each of a person's losses, with its rule, its points and every moment. Only characters that are unsafe to print are replaced.
- **Only bad input is refused.** `Rubric(…)`, `Call(…)`, `review` and `Summary(…)` refuse the values that this page and NOTES.md say they do, and no others. Reading, reviewing, summarizing and writing never panic.

The proofs rely on Stet's own libraries, such as its JSON reader, and suppose that memory doesn't run out. The files in src/ whose names end in `meaning.stet` say what the rules mean, and those that end in `promises.stet` state the harms that can't happen.

The rest is only tested, by `stet test --scripts`.

- The command is only tested, including what it reads and prints, its exit codes, and that it doesn't panic.
- So is decoding the files: their field names and defaults, that every good file is accepted, and that unknown, missing or null fields are refused. So is the reason that any refusal gives.
- So is the choice of which tries and transfers a loss shows, their order, which miss each is listed under, and the rest of what their notes say.
- So is the rest of the printed text, including each person's name, score, band and total points, and a summary's forfeits and team.
- So are a summary's JSON, the order of its tied losses, and that it gives a call just the moments of that call's own report.
- So is the rule that the encoding of an id or a name never changes a whole report or summary.

The tests compare the command's text and JSON, on random files, with a slow model that replays each call second by second. Those calls last under 15 seconds, and a month has up to six, so longer ones are written out in src/command/. The scripts in test/ run the built command on a call of 200,000 tags, one of 20,000 queues, one of 20,000 agents with grace, and a month of 10,000 calls.
