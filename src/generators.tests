// Random calls and rules for the other tests. The calls are short and have few tags, so that ties,
// transfers and deadlines often fall together.
import random
import ./calls { Call, Leg, Tag }
import ./rubrics { Band, Carryover, FollowUp, Handover, Prerequisite, Rule, Trigger }

// Who holds the call in each second, and what's tagged in it.
pub data Second { agent: Text, tags: List<Text> }

pub const names: List<Text> = ["cue", "other_cue", "a", "b", "cancel", "other_cancel"]
const people: List<Text> = ["Ann", "Bo", "Cy"]
pub const queues: List<Text> = ["Menu", "Hold"]
pub const bands: List<Band> = [Band { name: "High", from: 50 }, Band { name: "Low", from: 0 }]

pub fn pick<T: Copy>(edit rng: random.Rng, choices: [T]) -> T { choices[rng.below(choices.size)] }

pub fn random_seconds(edit rng: random.Rng) -> List<Second> {
  agents = if rng.below(2) == 0 { people } else { queues + people }
  var seconds = List<Second>(), agent = pick(edit rng, agents)
  length = rng.below(14)
  for at in 0..=length {
    if at < length and rng.below(3) == 0 { agent = pick(edit rng, agents) }
    var tags = List<Text>()
    for name in names {
      if rng.below(if name.size == 1 { 3 } else { 7 }) == 0 { tags.push(name) }
    }

    seconds.push(Second { agent, tags })
  }

  seconds
}

// A time limit that a rubric would refuse is raised to the shortest that it accepts.
pub fn random_rule(edit rng: random.Rng, id: Str) -> Rule {
  runs: List<List<Text>> = [["a"], ["b"], ["a", "b"], ["a", "a"], ["b", "a", "b"]]
  steps = pick(edit rng, runs)
  within: Size? = if rng.below(3) == 0 { none } else { rng.below(7) }
  var cancels: List<Text> = ["cancel", "other_cancel"]
  rng.shuffle(edit cancels)
  cancels.truncate(pick(edit rng, [0, 0, 1, 2]))
  var rule = Rule {
    id,
    title: "Rule {id}",
    points: if rng.below(3) == 0 { rng.below(2) } else { rng.below(30) },
    is_automatic_failure: rng.below(6) == 0,
    triggers: [],
    demand: :forbidden,
  }

  var triggers: List<Trigger> = [:tag("cue"), :tag("other_cue")]
  kind = rng.below(5)
  if kind < 2 {
    on_transfer = pick(edit rng, Carryover.all)
    lifetime: Size? = if within is some(drawn) { max(drawn, steps.size) } else { none }
    rule.demand = :before(Prerequisite { steps, within: lifetime, on_transfer, undone_by: cancels })
    triggers.push(:handed_off)
  } else if kind < 4 {
    on_transfer = pick(edit rng, Handover.all)
    limit: Size? = if within is some(drawn) { max(drawn, steps.size - 1) } else { none }
    rule.demand = :after(FollowUp { steps, within: limit, on_transfer, waived_by: cancels })
    triggers.extend([:call_started, :picked_up])
  }

  rule.triggers = [pick(edit rng, triggers), pick(edit rng, triggers)]
  rule
}

pub fn random_rules(edit rng: random.Rng) -> List<Rule> {
  var rules = List<Rule>()
  for i in 0..rng.below(12) { rules.push(random_rule(edit rng, "r{i}")) }
  rules
}

// Most are short, so that they run out before the call does.
pub fn random_grace(edit rng: random.Rng) -> Int { pick(edit rng, [0, 0, 0, 1, 1, 2, 3, 10]) }

pub fn is_transfer(seconds: [Second], at: Int) -> Bool {
  0 < at < seconds.size and seconds[at].agent != seconds[at - 1].agent
}

pub fn shuffled_call(seconds: [Second], edit rng: random.Rng, id: Str = "C-1") -> Call {
  var legs = List<Leg>(), tags = List<Tag>()
  for at, second in seconds {
    if at == 0 or is_transfer(seconds, at) {
      legs.push(Leg { start: at, agent: second.agent, is_queue: queues.has(second.agent) })
    }

    for name in second.tags { tags.push(Tag { at, name }) }
  }

  rng.shuffle(edit legs)
  rng.shuffle(edit tags)
  Call(id, seconds.size - 1, legs, tags)
}

// In the order that a summary gives them.
const ids: List<Text> = ["B-7", "C-1", "C-10", "C-2", "C-9", "c-0"]

pub data Replay { id: Text, seconds: List<Second> }

// Returns one or more calls, in the order of their ids.
pub fn random_month(edit rng: random.Rng) -> List<Replay> {
  var month = List<Replay>()
  for id in ids[rng.below(ids.size)..] {
    month.push(Replay { id, seconds: random_seconds(edit rng) })
  }

  month
}
