// Works out each time that a rule applied in a call, who answers for it, and how it turned out.
import ./calls { Call, Leg, Tag }
import ./clock { Seconds }
import ./meaning
import ./rubrics { Demand, FollowUp, Prerequisite, Rule, Trigger }
import ./sequences { Gap, Opening, Search }

// One time that a trigger happened.
pub data Occasion { at: Seconds, trigger: Trigger }

pub data Obligation {
  arose: Occasion,
  due: Seconds,
  owner: Leg,  // the turn of the agent who answers for it. If that's a queue's, nobody does.
  outcome: Outcome,
}

pub type Outcome = met | waived | missed(Gap) | violated

pub fn Obligation.is_broken(self) -> Bool { @outcome is :missed(_) | :violated }

// One that's waived, or is a queue's, is treated as if it never arose.
pub fn Obligation.is_counted(self) -> Bool { @outcome is not :waived and not @owner.is_queue }

// They're in the order in which they arose, and no occasion comes twice.
pub spec fn are_in_order(all: [Obligation]) -> Bool {
  every j in 0..all.size {
    every i in 0..j {
      all[i].arose.at <= all[j].arose.at and all[i].arose != all[j].arose
    }
  }
}

pub proof fn filter_keeps_order(all: [Obligation], keep: fn(Obligation) -> Bool) {
  require are_in_order(all)
  claim are_in_order(all.filter(keep))
  decreases all.size

  if all.size > 0 { filter_keeps_order(all[..all.size - 1], keep) }
}

// Returns the rule's obligations, in the order in which they arose.
pub fn of_rule(rule: Rule, call: Call, grace: Seconds) -> List<Obligation> {
  claim are_in_order(result)
  claim every obligation in result { meaning.is_right(obligation, rule, call, grace) }
  claim every obligation in result {
    meaning.has_true_evidence(obligation, rule.demand, call, grace)
  }

  claim every occasion: Occasion {
    if meaning.triggers(occasion, rule.triggers, call) {
      any obligation in result { obligation.arose == occasion }
    }
  }

  occasions(rule.triggers, call).map(occasion => judge(rule, occasion, call, grace))
}

fn occasions(triggers: [Trigger], call: Call) -> List<Occasion> {
  claim every occasion: Occasion {
    result.has(occasion) == meaning.triggers(occasion, triggers, call)
  }

  claim result.all_distinct(occasion => occasion)
  claim every j in 0..result.size {
    every i in 0..j { result[i].at <= result[j].at }
  }

  var all = List<Occasion>()
  for i, trigger in triggers {
    if triggers[..i].has(trigger) { continue }
    all.append(times_of(trigger, call).map(at => Occasion { at, trigger }))
  }

  all.sort_by_int(occasion => occasion.at)
  all
}

fn times_of(trigger: Trigger, call: Call) -> List<Seconds> {
  claim calls.is_rising(result)
  claim every at: Seconds { result.has(at) == meaning.happens(trigger, at, call) }

  match trigger {
    :tag(name) => call.times.get(name) else []
    :call_started => [0]
    :picked_up => call.legs.map(leg => leg.start)
    :handed_off => call.legs[1..].map(leg => leg.start)
  }
}

// A handoff is the last act of the agent who held the call until then.
pub fn holder(occasion: Occasion, call: Call) -> Leg {
  claim meaning.is_holder(result, occasion, call)

  call.leg_at(if occasion.trigger is :handed_off { occasion.at - 1 } else { occasion.at })
}

// Grace changes only the outcome of a miss, so it can't move an obligation or bring a waived one
// back.
fn judge(rule: Rule, arose: Occasion, call: Call, grace: Seconds) -> Obligation {
  claim result.arose == arose and meaning.has_true_evidence(result, rule.demand, call, grace)
  claim if meaning.triggers(arose, rule.triggers, call) {
    meaning.is_right(result, rule, call, grace)
  }

  var obligation = judge_strictly(rule, arose, call)
  if obligation.outcome is :missed(_)
      and search_with_grace(obligation, rule.demand, call, grace) is some(search) {
    obligation.outcome = outcome_of(search)
  }

  obligation
}

fn outcome_of(take search: Search) -> Outcome {
  match search {
    :done(_) => :met
    :missing(gap) => :missed(gap)
  }
}

// Looks for the steps again, up to the end of the grace. Returns none if this miss gets no grace.
fn search_with_grace(miss: Obligation, demand: Demand, call: Call, grace: Seconds) -> Search? {
  claim if demand is not :after(owed) or meaning.is_deadline(miss.due, owed, miss.arose.at, call) {
    (result is some(:done(_))) == meaning.is_forgiven(miss, demand, call, grace)
  }

  if grace == 0 { return none }
  arose = miss.arose
  match demand {
    // Any tag may be a disclosure, which a later check must never excuse. A handoff isn't one.
    :before(needed) if arose.trigger is :handed_off =>
      search_past_handoff(needed, miss, call, grace)
    :after(owed) => {
      opening = Opening { from: arose.at, cause: :trigger }
      last_second = min(miss.due + grace, cutoff(owed, arose.at, call))
      sequences.find(call, owed.steps, opening, last_second)
    }
    :before(_) | :forbidden => none
  }
}

// Tries each second of the grace, since a withdrawal only wipes out steps that aren't yet complete.
// If they never are, it returns what's missing in the last second, after every withdrawal.
fn search_past_handoff(
  needed: Prerequisite,
  miss: Obligation,
  call: Call,
  grace: Seconds,
) -> Search? {
  claim (result is some(:done(_))) == any now in miss.due..=min(miss.due + grace, call.length) {
    meaning.is_prepared(needed, miss.due, now, miss.owner, call)
  }

  last_second = min(miss.due + grace, call.length)
  for now in miss.due..last_second + 1 {
    invariant now == miss.due or now <= last_second

    opening = earliest_valid(needed, miss.due, now, miss.owner, call)
    search = sequences.find(call, needed.steps, opening, now)
    if search is :done(_) or now == last_second { return search }
  }

  none
}

fn judge_strictly(rule: Rule, arose: Occasion, call: Call) -> Obligation {
  claim result.arose == arose and meaning.has_true_evidence(result, rule.demand, call, grace: 0)
  claim if meaning.triggers(arose, rule.triggers, call) {
    meaning.is_strictly_right(result, rule, call)
  }

  match rule.demand {
    :before(needed) => judge_prerequisite(needed, arose, call)
    :after(owed) => judge_follow_up(owed, arose, call)
    :forbidden => Obligation {
      arose,
      due: arose.at,
      owner: holder(arose, call),
      outcome: :violated,
    }
  }
}

fn judge_prerequisite(needed: Prerequisite, arose: Occasion, call: Call) -> Obligation {
  claim result.arose == arose and meaning.is_right_prerequisite(result, needed, call)
  claim meaning.has_true_evidence(result, :before(needed), call, grace: 0)

  owner = holder(arose, call)
  opening = earliest_valid(needed, arose.at, arose.at, owner, call)

  // A step in the trigger's own second may have come after it, so it doesn't count.
  outcome = outcome_of(sequences.find(call, needed.steps, opening, arose.at - 1))
  Obligation { arose, due: arose.at, owner, outcome }
}

// Returns how far back a step can be, and still be good at `now`. It stops aging when it's due.
fn earliest_valid(
  needed: Prerequisite,
  due: Seconds,
  now: Seconds,
  owner: Leg,
  call: Call,
) -> Opening {
  claim if call.legs.has(owner) { result.is_true(call) }
  claim if result.cause is :undone(tag) { needed.undone_by.has(tag.name) }
  claim meaning.stays_good(needed, result.from, due, now, owner, call)
  claim every from: Int {
    if meaning.stays_good(needed, from, due, now, owner, call) { from >= result.from }
  }

  var opening = Opening { from: 0, cause: :call_start }
  if needed.within is some(lifetime) { opening.delay(due - lifetime, :expiry(lifetime)) }
  if needed.on_transfer is :resets { opening.delay(owner.start, :transfer(owner.start)) }
  for name in needed.undone_by {
    // A withdrawal in this very second may have come first, so it counts.
    if call.last_before(name, now + 1) is some(at) {
      opening.delay(at + 1, :undone(Tag { at, name }))
    }
  }

  opening
}

fn judge_follow_up(owed: FollowUp, arose: Occasion, call: Call) -> Obligation {
  claim result.arose == arose and meaning.has_true_evidence(result, :after(owed), call, grace: 0)
  claim if arose.at <= call.length { meaning.is_right_follow_up(result, owed, call) }

  due = deadline(owed, arose.at, call)
  search = sequences.find(call, owed.steps, Opening { from: arose.at, cause: :trigger }, due)
  is_waived = owed.waived_by.any(name => call.first_from(name, arose.at) is some(at) and at <= due)
  outcome: Outcome = match search {
    :done(_) => :met
    :missing(gap) => if is_waived { :waived } else { :missed(gap) }
  }

  prove if search is :done(at) { meaning.is_done_at(max(arose.at, at), owed, arose.at, call) }
  settled = if owed.on_transfer is not :passes {
    arose.at
  } else if search is :done(at) {
    max(arose.at, at)
  } else {
    last_chance(owed.steps, arose.at, due, call)
  }

  owner = call.last_person(arose.at, settled) else call.leg_at(arose.at)
  Obligation { arose, due, owner, outcome }
}

// Returns the last second in which the steps could pass to another agent, or else `arose`. One who
// picks up in the very second of the deadline has no time, and nor does one who finds more steps
// left than seconds.
fn last_chance(steps: [Text], arose: Seconds, due: Seconds, call: Call) -> Seconds {
  claim meaning.is_last_chance(result, steps, arose, due, call)

  opening = Opening { from: arose, cause: :trigger }
  for at in reverse arose + 1..due {
    seconds_left = due - at + 1
    already_due = steps[..max(0, steps.size - seconds_left)]
    if sequences.find(call, already_due, opening, at - 1) is :done(_) { return at }
  }

  arose
}

// Returns the last second in which the steps still count.
fn deadline(owed: FollowUp, arose: Seconds, call: Call) -> Seconds {
  claim meaning.is_deadline(result, owed, arose, call)

  last_second = cutoff(owed, arose, call)
  if owed.within is some(limit) { min(last_second, arose + limit) } else { last_second }
}

// Returns the second that neither a time limit nor grace runs past.
fn cutoff(owed: FollowUp, arose: Seconds, call: Call) -> Seconds {
  if owed.on_transfer is :falls_due and call.transfer_after(arose) is some(at) { return at - 1 }
  call.length
}
