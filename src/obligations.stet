// Works out each time that a rule applied in a call, who answers for it, and how it turned out.
import ./calls { Call, Leg, Tag }
import ./clock { Seconds }
import ./meaning
import ./rubrics { Demand, FollowUp, Prerequisite, Rule, Trigger }
import ./sequences { Gap, Opening, Search }

// One time that a trigger happened.
pub data Occasion { at: Seconds, trigger: Trigger }

pub data Obligation {
  arose: Occasion,
  due: Seconds,
  owner: Leg,  // the turn of the agent who answers for it. If that's a queue's, nobody does.
  outcome: Outcome,
}

pub type Outcome = met | waived | missed(Gap) | violated

pub fn Obligation.is_broken(self) -> Bool { @outcome is :missed(_) | :violated }

// One that's waived, or is a queue's, is treated as if it never arose.
pub fn Obligation.is_counted(self) -> Bool { @outcome is not :waived and not @owner.is_queue }

// They're in the order in which they arose, and no occasion comes twice.
pub spec fn are_in_order(all: [Obligation]) -> Bool {
  every j in 0..all.size {
    every i in 0..j {
      all[i].arose.at <= all[j].arose.at and all[i].arose != all[j].arose
    }
  }
}

pub proof fn filter_keeps_order(all: [Obligation], keep: fn(Obligation) -> Bool) {
  require are_in_order(all)
  claim are_in_order(all.filter(keep))
  decreases all.size

  if all.size > 0 { filter_keeps_order(all[..all.size - 1], keep) }
}

// Returns the rule's obligations, in the order in which they arose.
pub fn of_rule(rule: Rule, call: Call, grace: Seconds) -> List<Obligation> {
  claim are_in_order(result)
  claim every obligation in result { meaning.is_right(obligation, rule, call, grace) }
  claim every obligation in result {
    meaning.has_true_evidence(obligation, rule.demand, call, grace)
  }

  claim every occasion: Occasion {
    if meaning.triggers(occasion, rule.triggers, call) {
      any obligation in result { obligation.arose == occasion }
    }
  }

  occasions(rule.triggers, call).map(occasion => judge(rule, occasion, call, grace))
}

fn occasions(triggers: [Trigger], call: Call) -> List<Occasion> {
  claim every occasion: Occasion {
    result.has(occasion) == meaning.triggers(occasion, triggers, call)
  }

  claim result.all_distinct(occasion => occasion)
  claim every j in 0..result.size {
    every i in 0..j { result[i].at <= result[j].at }
  }

  var all = List<Occasion>()
  for i, trigger in triggers {
    if triggers[..i].has(trigger) { continue }
    all.append(times_of(trigger, call).map(at => Occasion { at, trigger }))
  }

  all.sort_by_int(occasion => occasion.at)
  all
}

fn times_of(trigger: Trigger, call: Call) -> List<Seconds> {
  claim calls.is_rising(result)
  claim every at: Seconds { result.has(at) == meaning.happens(trigger, at, call) }

  match trigger {
    :tag(name) => call.times.get(name) else []
    :call_started => [0]
    :picked_up => call.legs.map(leg => leg.start)
    :handed_off => call.legs[1..].map(leg => leg.start)
  }
}

// A handoff is the last act of the agent who held the call until then.
pub fn holder(occasion: Occasion, call: Call) -> Leg {
  claim meaning.is_holder(result, occasion, call)

  call.leg_at(if occasion.trigger is :handed_off { occasion.at - 1 } else { occasion.at })
}

// Grace changes only the outcome of a miss, so it can't move an obligation or bring a waived one
// back.
fn judge(rule: Rule, arose: Occasion, call: Call, grace: Seconds) -> Obligation {
  proved require meaning.triggers(arose, rule.triggers, call)
  claim result.arose == arose and meaning.has_true_evidence(result, rule.demand, call, grace)
  claim meaning.is_right(result, rule, call, grace)

  var obligation = judge_strictly(rule, arose, call)
  if obligation.outcome is :missed(_)
      and search_with_grace(obligation, rule.demand, call, grace) is some(search) {
    obligation.outcome = outcome_of(search)
  }

  obligation
}

fn judge_strictly(rule: Rule, arose: Occasion, call: Call) -> Obligation {
  proved require meaning.triggers(arose, rule.triggers, call)
  claim result.arose == arose and meaning.has_true_evidence(result, rule.demand, call, grace: 0)
  claim meaning.is_strictly_right(result, rule, call)

  due = if rule.demand is :after(owed) { deadline(owed, arose.at, call) } else { arose.at }
  last_second = last_on_time(rule.demand, due)
  match rule.demand {
    :before(needed) => {
      owner = holder(arose, call)
      outcome = outcome_of(search_before(needed, due, last_second, owner, call))
      Obligation { arose, due, owner, outcome }
    }
    :after(owed) => {
      search = search_after(owed.steps, arose.at, last_second, call)
      prove if search is :done(at) { meaning.is_done_at(max(arose.at, at), owed, arose.at, call) }
      owner = follow_up_owner(owed, arose.at, due, search, call)
      outcome: Outcome = if search is :missing(_) and is_waived(owed, arose.at, due, call) {
        :waived
      } else {
        outcome_of(search)
      }

      Obligation { arose, due, owner, outcome }
    }
    :forbidden => Obligation { arose, due, owner: holder(arose, call), outcome: :violated }
  }
}

// Returns the last second in which a step counts without grace. A `before` step in its trigger's
// own second may have come after it, so that second is too late.
pub fn last_on_time(demand: Demand, due: Seconds) -> Int {
  if demand is :before(_) { due - 1 } else { due }
}

fn outcome_of(take search: Search) -> Outcome {
  match search {
    :done(_) => :met
    :missing(gap) => :missed(gap)
  }
}

// Looks for the steps again, up to the end of the grace. Returns none if this miss gets no grace.
fn search_with_grace(miss: Obligation, demand: Demand, call: Call, grace: Seconds) -> Search? {
  proved require miss.due <= call.length
  claim if demand is not :after(owed) or meaning.is_deadline(miss.due, owed, miss.arose.at, call) {
    (result is some(:done(_))) == meaning.is_forgiven(miss, demand, call, grace)
  }

  if grace == 0 { return none }
  arose = miss.arose
  match demand {
    // Any tag may be a disclosure, which a later check must never excuse. A handoff isn't one.
    :before(needed) if arose.trigger is :handed_off =>
      search_past_handoff(needed, miss, min(miss.due + grace, call.length), call)
    :after(owed) =>
      search_after(owed.steps, arose.at, min(miss.due + grace, cutoff(owed, arose.at, call)), call)
    :before(_) | :forbidden => none
  }
}

// Tries each second of the grace, since a withdrawal only wipes out steps that aren't yet complete.
// If they never are, it returns what's missing in the last second, after every withdrawal.
fn search_past_handoff(
  needed: Prerequisite,
  miss: Obligation,
  last_second: Seconds,
  call: Call,
) -> Search {
  proved require miss.due <= last_second <= call.length
  claim (result is :done(_)) == any now in miss.due..=last_second {
    meaning.is_prepared(needed, miss.due, now, miss.owner, call)
  }

  for now in miss.due..last_second {
    search = search_before(needed, miss.due, now, miss.owner, call)
    if search is :done(_) { return search }
  }

  search_before(needed, miss.due, last_second, miss.owner, call)
}

// Looks for steps that are done by `last_second`, and are good both then and when they're due.
inline fn search_before(
  needed: Prerequisite,
  due: Seconds,
  last_second: Int,
  owner: Leg,
  call: Call,
) -> Search {
  proved require last_second <= call.length
  claim never panics
  claim (result is :done(_)) == meaning.is_prepared(needed, due, last_second, owner, call)

  opening = earliest_valid(needed, due, max(due, last_second), owner, call)
  sequences.find(call, needed.steps, opening, last_second)
}

// Returns how far back a step can be, and still be good at `now`. It stops aging when it's due.
fn earliest_valid(
  needed: Prerequisite,
  due: Seconds,
  now: Seconds,
  owner: Leg,
  call: Call,
) -> Opening {
  claim if call.legs.has(owner) { result.is_true(call) }
  claim if result.cause is :undone(tag) { needed.undone_by.has(tag.name) }
  claim meaning.stays_good(needed, result.from, due, now, owner, call)
  claim every from: Int {
    if meaning.stays_good(needed, from, due, now, owner, call) { from >= result.from }
  }

  var opening = Opening { from: 0, cause: :call_start }
  if needed.within is some(lifetime) { opening.delay(due - lifetime, :expiry(lifetime)) }
  if needed.on_transfer is :resets { opening.delay(owner.start, :transfer(owner.start)) }
  for name in needed.undone_by {
    // A withdrawal in this very second may have come first, so it counts.
    if call.last_before(name, now + 1) is some(at) {
      opening.delay(at + 1, :undone(Tag { at, name }))
    }
  }

  opening
}

// Looks for steps from their trigger's own second, up to and including `last_second`.
fn search_after(steps: [Text], arose: Seconds, last_second: Int, call: Call) -> Search {
  claim never panics

  sequences.find(call, steps, Opening { from: arose, cause: :trigger }, last_second)
}

fn is_waived(owed: FollowUp, arose: Seconds, due: Seconds, call: Call) -> Bool {
  owed.waived_by.any(name => call.first_from(name, arose) is some(at) and at <= due)
}

// Returns the turn of whoever answers for the steps, given what was found by their deadline.
fn follow_up_owner(
  owed: FollowUp,
  arose: Seconds,
  due: Seconds,
  search: Search,
  call: Call,
) -> Leg {
  settled = if owed.on_transfer is not :passes {
    arose
  } else if search is :done(at) {
    max(arose, at)
  } else {
    last_chance(owed.steps, arose, due, call)
  }

  call.last_person(arose, settled) else call.leg_at(arose)
}

// Returns the last second in which the steps could pass to another agent, or else `arose`. One who
// picks up in the very second of the deadline has no time, and nor does one who finds more steps
// left than seconds.
fn last_chance(steps: [Text], arose: Seconds, due: Seconds, call: Call) -> Seconds {
  claim meaning.is_last_chance(result, steps, arose, due, call)

  for at in reverse arose + 1..due {
    seconds_left = due - at + 1
    already_due = steps[..max(0, steps.size - seconds_left)]
    if search_after(already_due, arose, at - 1, call) is :done(_) { return at }
  }

  arose
}

// Returns the last second in which the steps still count.
fn deadline(owed: FollowUp, arose: Seconds, call: Call) -> Seconds {
  claim meaning.is_deadline(result, owed, arose, call)

  last_second = cutoff(owed, arose, call)
  if owed.within is some(limit) { min(last_second, arose + limit) } else { last_second }
}

// Returns the second that neither a time limit nor grace runs past.
fn cutoff(owed: FollowUp, arose: Seconds, call: Call) -> Seconds {
  if owed.on_transfer is :falls_due and call.transfer_after(arose) is some(at) { return at - 1 }
  call.length
}
