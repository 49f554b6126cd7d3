// Compares `review` with a slow model, which replays a call one second at a time. The calls are
// short and have few tags, so that ties, transfers and deadlines often fall together.
import random
import ./calls { Call, Leg, Tag }
import ./rubrics { Band, Carryover, FollowUp, Handover, Prerequisite, Rubric, Rule, Trigger }
import ./scoring

// Who holds the call in each second, and what's tagged in it.
data Second { agent: Text, tags: List<Text> }

const names: List<Text> = ["cue", "other_cue", "a", "b", "cancel"]
const agents: List<Text> = ["Ann", "Bo", "Cy"]

fn pick<T: Copy>(edit rng: random.Rng, choices: [T]) -> T { choices[rng.below(choices.size)] }

fn random_seconds(edit rng: random.Rng) -> List<Second> {
  var seconds = List<Second>(), agent = agents[0]
  length = rng.below(14)
  for at in 0..=length {
    if at < length and rng.below(3) == 0 { agent = pick(edit rng, agents) }
    var tags = List<Text>()
    for name in names {
      if rng.below(if name.size == 1 { 3 } else { 7 }) == 0 { tags.push(name) }
    }

    seconds.push(Second { agent, tags })
  }

  seconds
}

fn random_rule(edit rng: random.Rng, id: Str) -> Rule {
  runs: List<List<Text>> = [["a"], ["b"], ["a", "b"], ["a", "a"], ["b", "a", "b"]]
  steps = pick(edit rng, runs)
  within: Size? = if rng.below(3) == 0 { none } else { rng.below(7) }
  cancels: List<Text> = if rng.below(2) == 0 { [] } else { ["cancel"] }
  var rule = Rule {
    id,
    title: "",
    points: rng.below(30),
    is_automatic_failure: rng.below(6) == 0,
    triggers: [],
    demand: :forbidden,
  }

  var triggers: List<Trigger> = [:tag("cue"), :tag("other_cue")]
  kind = rng.below(5)
  if kind < 2 {
    on_transfer = pick(edit rng, Carryover.all)
    rule.demand = :before(Prerequisite { steps, within, on_transfer, undone_by: cancels })
    triggers.push(:handed_off)
  } else if kind < 4 {
    on_transfer = pick(edit rng, Handover.all)
    rule.demand = :after(FollowUp { steps, within, on_transfer, waived_by: cancels })
    triggers.extend([:call_started, :picked_up])
  }

  rule.triggers = [pick(edit rng, triggers), pick(edit rng, triggers)]
  rule
}

fn is_transfer(seconds: [Second], at: Int) -> Bool {
  0 < at < seconds.size and seconds[at].agent != seconds[at - 1].agent
}

fn shuffled_call(seconds: [Second], edit rng: random.Rng) -> Call {
  var legs = List<Leg>(), tags = List<Tag>()
  for at, second in seconds {
    if at == 0 or is_transfer(seconds, at) { legs.push(Leg { start: at, agent: second.agent }) }
    for name in second.tags { tags.push(Tag { at, name }) }
  }

  rng.shuffle(edit legs)
  rng.shuffle(edit tags)
  Call("", seconds.size - 1, legs, tags)
}

// Walks back in time from the trigger, and ticks off the steps from the last to the first.
fn was_prepared(needed: Prerequisite, seconds: [Second], now: Int, is_handoff: Bool) -> Bool {
  var left = needed.steps.size
  for at in reverse 0..=now {
    if needed.undone_by.any(name => seconds[at].tags.has(name)) { return false }
    if needed.within is some(limit) and now - at > limit { return false }
    if at < now and seconds[at].tags.has(needed.steps[left - 1]) { left -= 1 }
    if left == 0 { return true }
    is_own_handoff = is_handoff and at == now
    if needed.on_transfer is :resets and is_transfer(seconds, at) and not is_own_handoff { break }
  }

  false
}

data Mark { agent: Text, is_met: Bool }

// Walks on from the trigger until the steps are done or time is up. Returns none for a waiver.
fn follow(owed: FollowUp, seconds: [Second], start: Int) -> Mark? {
  var done = 0, is_waived = false, agent = seconds[start].agent
  for at in start..seconds.size {
    passes = owed.on_transfer is :passes
    if seconds[at].tags.has(owed.steps[done]) { done += 1 }
    if done == owed.steps.size {
      return Mark { agent: if passes { seconds[at].agent } else { agent }, is_met: true }
    }

    if owed.waived_by.any(name => seconds[at].tags.has(name)) { is_waived = true }
    if owed.within == at - start or at == seconds.size - 1 { break }
    if owed.on_transfer is :falls_due and is_transfer(seconds, at + 1) { break }
    if passes { agent = seconds[at].agent }
  }

  if is_waived { none } else { Mark { agent, is_met: false } }
}

fn marks(rule: Rule, seconds: [Second]) -> List<Mark> {
  var all = List<Mark>()
  for at, second in seconds {
    for trigger in Set.of(rule.triggers) {
      has_happened = match trigger {
        :tag(name) => second.tags.has(name)
        :call_started => at == 0
        :picked_up => at == 0 or is_transfer(seconds, at)
        :handed_off => is_transfer(seconds, at)
      }

      if not has_happened { continue }
      is_handoff = trigger is :handed_off
      agent = seconds[if is_handoff { at - 1 } else { at }].agent
      match rule.demand {
        :before(needed) => {
          all.push(Mark { agent, is_met: was_prepared(needed, seconds, at, is_handoff) })
        }
        :after(owed) => if follow(owed, seconds, at) is some(mark) { all.push(mark) }
        :forbidden => all.push(Mark { agent, is_met: false })
      }
    }
  }

  all
}

data Summary { agent: Text, earned: Int, possible: Int, score: Int?, band: Text, misses: Int }

fn model(agent: Str, rules: [Rule], seconds: [Second]) -> Summary {
  var earned = 0, possible = 0, misses = 0, has_failed = false
  for rule in rules {
    own = marks(rule, seconds).filter(mark => mark.agent == agent)
    if own.is_empty() { continue }
    missed = own.count(mark => not mark.is_met)
    misses += missed
    possible += rule.points
    if missed == 0 { earned += rule.points } else if rule.is_automatic_failure { has_failed = true }
  }

  unscored = Summary { agent, earned, possible, score: none, band: "Not scored", misses }
  if has_failed {
    return Summary { ..unscored, score: 0, band: "Automatic failure" }
  }

  if possible == 0 { return unscored }
  band = if earned * 2 >= possible { "High" } else { "Low" }
  Summary { ..unscored, score: earned * 100 / possible, band }
}

test "scorecards match the model's" (seed: u64) {
  var rng = random.new(seed)
  for _ in 0..50 {
    seconds = random_seconds(edit rng)
    rules: List<Rule> = [
      random_rule(edit rng, "1"),
      random_rule(edit rng, "2"),
      random_rule(edit rng, "3"),
    ]

    rubric =
      Rubric("", names, rules, [Band { name: "High", from: 50 }, Band { name: "Low", from: 0 }])
    summaries = scoring.review(rubric, shuffled_call(seconds, edit rng)).map(card => Summary {
      agent: card.agent,
      earned: card.earned,
      possible: card.possible,
      score: card.grade.score(),
      band: card.grade.band(),
      misses: card.lines.sum(line => line.obligations.count(each_one => each_one.is_broken())),
    })

    in_order = Set.of(seconds.map(second => second.agent)).keys()
    expect summaries == in_order.map(agent => model(agent, rules, seconds))
  }
}
