import random
import ./calls { Tag }
import ./generators
import ./model
import ./rubrics { FollowUp, Prerequisite, Rule }
import ./samples

fn second_of(moment: Entry) -> Seconds { clock.read(moment.at) else panic("a moment has a time") }

fn story(demand: Demand, timeline: Str, grace: Seconds = 0, trigger: Str = "cue") -> Text {
  call = samples.call(timeline)
  found = obligations.of_rule(samples.rule(trigger, demand), call, grace)
  all = found.flat_map(obligation => moments(obligation, demand, call))
  all.map(shown => "{second_of(shown)} {shown.agent} {shown.tag} {shown.note}").join("; ")
}

test "a prerequisite that's missed says why the step didn't count" {
  demand = Demand.before(Prerequisite {
    steps: ["a"],
    within: 60,
    on_transfer: :resets,
    undone_by: ["no"],
  })

  expect story(demand, "5 a, 9 cue") == ""
  expect story(demand, "9 cue") == "9 Ann cue needed a first"
  expect story(demand, "9 cue, 9 a")
    == "9 Ann cue needed a first; 9 Ann a came in the same second as cue"
  expect story(demand, "9 cue, 10 a") == "9 Ann cue needed a first; 10 Ann a came too late"
  expect story(demand, "5 a, 70 cue") == "70 Ann cue needed a first; 5 Ann a was more than 1:00 old"
  expect story(demand, "5 a, 7 >Bo, 9 cue")
    == "9 Bo cue needed a first; 5 Ann a came before the transfer at 0:07"
  expect story(demand, "5 a, 7 no, 9 cue")
    == "9 Ann cue needed a first; 5 Ann a was undone by no at 0:07"
}

test "a sequence says which step broke it" {
  expect story(:before(Prerequisite { steps: ["a", "b"] }), "3 b, 5 a, 9 cue")
    == "9 Ann cue needed b first, to follow a at 0:05; 3 Ann b was out of order"
}

test "a try in the second of the step ahead of it isn't called out of order" {
  steps: List<Text> = ["a", "b"]
  expect story(:before(Prerequisite { steps }), "5 a, 5 b, 9 cue")
    == "9 Ann cue needed b first, to follow a at 0:05; 5 Ann b came in the same second as a"
  expect story(:after(FollowUp { steps }), "5 cue, 5 a, 5 b")
    == "5 Ann cue needed b by 5:00, to follow a at 0:05; 5 Ann b came in the same second as a"
}

test "a try keeps its note if a tie isn't what kept it from counting" {
  expect story(:before(Prerequisite { steps: ["a", "b", "c"] }), "1 a, 1 c, 2 b, 9 cue")
    == "9 Ann cue needed c first, to follow b at 0:02; 1 Ann c was out of order"
  expect story(:before(Prerequisite { steps: ["a"], undone_by: ["no"] }), "9 a, 9 no, 9 cue")
    == "9 Ann cue needed a first; 9 Ann a was undone by no at 0:09"
}

test "a later step that was withdrawn, reset, stale or early isn't called out of order" {
  steps: List<Text> = ["a", "b"]
  demand =
    Demand.before(Prerequisite { steps, within: 60, on_transfer: :resets, undone_by: ["no"] })
  expect story(demand, "1 a, 2 b, 3 no, 4 a, 9 cue")
    == "9 Ann cue needed b first, to follow a at 0:04; 2 Ann b was undone by no at 0:03"
  expect story(demand, "1 a, 2 b, 3 >Bo, 4 a, 9 cue")
    == "9 Bo cue needed b first, to follow a at 0:04; 2 Ann b came before the transfer at 0:03"
  expect story(demand, "1 a, 2 b, 50 a, 90 cue")
    == "90 Ann cue needed b first, to follow a at 0:50; 2 Ann b was more than 1:00 old"
  expect story(:after(FollowUp { steps }), "1 a, 2 b, 3 cue, 4 a")
    == "3 Ann cue needed b by 5:00, to follow a at 0:04; 2 Ann b came too early"
}

test "a try is undone by the first withdrawal in or after its own second" {
  demand = Demand.before(Prerequisite { steps: ["a"], undone_by: ["stop", "no"] })
  (withdrawals, named) = each(
    ("4 no, 6 no, 7 stop, 9 no", "no at 0:06"),
    ("5 no, 7 stop", "no at 0:05"),
    ("6 no, 6 stop, 8 no", "stop at 0:06"),
    ("6 no, 6 stop", "stop at 0:06"),
  )
  expect story(demand, "5 a, 9 cue, {withdrawals}")
    == "9 Ann cue needed a first; 5 Ann a was undone by {named}"
}

test "a step that's asked for twice isn't held against the agent the time that it counted" {
  twice = Demand.before(Prerequisite { steps: ["a", "a"], within: 60 })
  expect story(twice, "5 a, 9 cue") == "9 Ann cue needed a first, to follow a at 0:05"
  expect story(twice, "1 a, 85 a, 90 cue")
    == "90 Ann cue needed a first, to follow a at 1:25; 1 Ann a was more than 1:00 old"

  around = Demand.after(FollowUp { steps: ["a", "b", "a"] })
  expect story(around, "1 cue, 2 a, 4 b") == "1 Ann cue needed a by 5:00, to follow b at 0:04"
  expect story(around, "1 cue, 2 a, 3 a, 4 b")
    == "1 Ann cue needed a by 5:00, to follow b at 0:04; 3 Ann a was out of order"
}

test "a follow-up that's missed gives its deadline, and the nearest tries" {
  expect story(:after(FollowUp { steps: ["a"], within: 10 }), "1 a, 2 a, 5 cue, 20 a, 21 a")
    == "5 Ann cue needed a by 0:15; 2 Ann a came too early; 20 Ann a came too late"
}

test "a follow-up that passed to another agent shows the transfer" {
  expect story(:after(FollowUp { steps: ["a"], on_transfer: :passes }), "5 cue, 9 >Bo")
    == "5 Ann cue needed a by 5:00; 9 Bo picked_up took over what was still owed"
}

test "an agent who takes the call back is shown taking over, from a queue as from a person" {
  timeline = each("5 cue, 7 >Bo, 9 >Ann", "5 cue, 7 ~Hold, 9 >Ann")
  expect story(:after(FollowUp { steps: ["a"], on_transfer: :passes }), timeline)
    == "5 Ann cue needed a by 5:00; 9 Ann picked_up took over what was still owed"
}

test "the step to follow is in the grace only if it's past the deadline" {
  demand = Demand.after(FollowUp { steps: ["a", "b"], within: 10 })
  expect story(demand, "5 cue, 15 a", grace: 3) == "5 Ann cue needed b by 0:15, to follow a at 0:15"
  expect story(demand, "5 cue, 16 a, 16 b", grace: 3)
    == "5 Ann cue needed b by 0:15, to follow a at 0:16 (in the grace); "
      + "16 Ann b came in the same second as a"
  expect story(demand, "5 cue, 19 a", grace: 3)
    == "5 Ann cue needed a by 0:15; 19 Ann a came too late"
}

test "a step that had no grace still came too late" {
  steps: List<Text> = ["a", "b"]
  expect story(:before(Prerequisite { steps }), "5 cue, 6 a", grace: 3)
    == "5 Ann cue needed a first; 6 Ann a came too late"
  expect story(:after(FollowUp { steps, on_transfer: :falls_due }), "5 cue, 9 >Bo, 9 a", grace: 3)
    == "5 Ann cue needed a by 0:08; 9 Bo a came too late"
}

// Ann hands off at 0:10, and has three seconds of grace.
fn handoff_story(timeline: Str) -> Text {
  demand = Demand.before(Prerequisite { steps: ["a", "b"], undone_by: ["no"] })
  story(demand, "10 >Bo, {timeline}", grace: 3, trigger: "handed_off")
}

test "a handoff's own second is in its grace" {
  expect handoff_story("9 a") == "10 Ann handed_off needed b first, to follow a at 0:09"
  expect handoff_story("10 a")
    == "10 Ann handed_off needed b first, to follow a at 0:10 (in the grace)"
}

test "withdrawals up to the grace's last second choose the step that a handoff missed" {
  expect handoff_story("5 a, 13 no")
    == "10 Ann handed_off needed a first; 5 Ann a was undone by no at 0:13"
  expect handoff_story("5 a, 14 no") == "10 Ann handed_off needed b first, to follow a at 0:05"
}

expect story(:forbidden, "5 cue") == "5 Ann cue is never allowed"

// A try at a step, which is shown as one of the moments behind a miss.
data Attempt { at: Seconds, shown: Entry, miss: Obligation, rule: Rule, call: Call }

fn random_attempts(seed: u64) -> List<Attempt> {
  var rng = random.new(seed), all = List<Attempt>()
  for _ in 0..10 {
    seconds = generators.random_seconds(edit rng)
    call = generators.shuffled_call(seconds, edit rng)
    for rule in generators.random_rules(edit rng) {
      for miss in obligations.of_rule(rule, call, grace: 0) {
        :missed(gap) = miss.outcome else continue
        for shown in moments(miss, rule.demand, call) {
          if shown.tag == gap.step {
            all.push(Attempt { at: second_of(shown), shown, miss, rule, call })
          }
        }
      }
    }
  }

  all
}

// Judges the same trigger again, under this demand and with only the tags that are kept.
fn Attempt.replay(self, demand: Demand, keep: fn(Tag) -> Bool) -> obligations.Outcome {
  var tags = List<Tag>()
  for name, times in @call.times { tags.append(times.map(at => Tag { at, name })) }
  call = Call(@call.id, @call.length, @call.legs, tags.filter(keep))
  all = obligations.of_rule(Rule { ..@rule, demand }, call, grace: 0)
  again = all.first_where(found => found.arose == @miss.arose) else panic("the trigger is kept")
  again.outcome
}

test "a try is out of order, or tied, exactly when it would have counted alone" (seed: u64) {
  for attempt in random_attempts(seed) {
    Attempt { at, shown, .. } = attempt
    alone: Demand = match attempt.rule.demand {
      :before(needed) => :before(Prerequisite { ..needed, steps: [shown.tag] })
      :after(owed) => :after(FollowUp { ..owed, steps: [shown.tag] })
      :forbidden => panic("it has no steps to try")
    }

    outcome = attempt.replay(alone, tag => tag.name != shown.tag or tag.at == at)
    :missed(gap) = attempt.miss.outcome else panic("only a miss has tries")
    if gap.counted.last() is some(previous) and previous.at == at {
      expect shown.note == "came in the same second as {previous.name}" and outcome is :met
    } else {
      expect (shown.note == "was out of order") == (outcome is :met)
    }
  }
}

test "a note puts a try before or after something only if their seconds differ" (seed: u64) {
  for attempt in random_attempts(seed) {
    Attempt { at, shown, miss, rule, .. } = attempt
    :missed(gap) = miss.outcome else panic("only a miss has tries")
    if shown.note == "came too late" { expect at > miss.due }
    if shown.note == "came too early" { expect at < miss.arose.at }
    if shown.note == "was out of order" { expect gap.counted.any(step => at < step.at) }
    if shown.note.strip_prefix("came before the transfer at ") is some(time) {
      expect clock.read(time) is some(transfer) and at < transfer
    }

    if shown.note.strip_prefix("came in the same second as ") is some(name) {
      other = Tag { at, name }
      trigger = Tag { at: miss.arose.at, name: model.name_of(miss.arose.trigger) }
      expect gap.counted.last() == other or rule.demand is :before(_) and trigger == other
    }
  }
}

test "a try that's shown counted for nothing, so the agent gets as far without it" (seed: u64) {
  for attempt in random_attempts(seed) {
    tried = Tag { at: attempt.at, name: attempt.shown.tag }
    outcome = attempt.replay(attempt.rule.demand, tag => tag != tried)
    expect attempt.miss.outcome is :missed(gap)
      and outcome is :missed(without)
      and without.counted == gap.counted
  }
}
