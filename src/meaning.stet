// What each kind of rule means, in terms that only claims use. None of it runs.
import ./calls { Call, Leg }
import ./obligations { Obligation, Occasion }
import ./rubrics { Demand, FollowUp, Prerequisite, Rule, Trigger }
import ./sequences { occurs }

pub spec fn happens(trigger: Trigger, at: Int, call: Call) -> Bool {
  match trigger {
    :tag(name) => call.is_tagged(name, at)
    :call_started => at == 0
    :picked_up => any leg in call.legs { leg.start == at }
    :handed_off => at > 0 and any leg in call.legs { leg.start == at }
  }
}

pub spec fn triggers(occasion: Occasion, listed: [Trigger], call: Call) -> Bool {
  listed.has(occasion.trigger) and happens(occasion.trigger, occasion.at, call)
}

pub spec fn is_holder(leg: Leg, occasion: Occasion, call: Call) -> Bool {
  call.is_held_by(leg, if occasion.trigger is :handed_off { occasion.at - 1 } else { occasion.at })
}

// The obligation really arose, and has the right deadline, owner and outcome.
pub spec fn is_right(obligation: Obligation, rule: Rule, call: Call, grace: Int) -> Bool {
  any strict: Obligation {
    is_strictly_right(strict, rule, call) and obligation == graced(strict, rule.demand, call, grace)
  }
}

// A miss that's forgiven is met, and nothing else changes.
pub spec fn graced(strict: Obligation, demand: Demand, call: Call, grace: Int) -> Obligation {
  if strict.outcome is :missed(_) and is_forgiven(strict, demand, call, grace) {
    Obligation { ..strict, outcome: :met }
  } else {
    strict
  }
}

pub spec fn is_forgiven(miss: Obligation, demand: Demand, call: Call, grace: Int) -> Bool {
  grace > 0 and any now: Int {
    miss.due <= now <= min(miss.due + grace, call.length) and is_made_good(miss, demand, now, call)
  }
}

// The steps were all done by `now`, and nothing is wrong with them but that they're late.
pub spec fn is_made_good(miss: Obligation, demand: Demand, now: Int, call: Call) -> Bool {
  arose = miss.arose
  match demand {
    :before(needed) =>
      arose.trigger is :handed_off and is_prepared(needed, miss.due, now, miss.owner, call)
    :after(owed) =>
      occurs(call, owed.steps, arose.at, now) and not is_cut_off(now, owed, arose.at, call)
    :forbidden => false
  }
}

// A step at `at` wouldn't be late, given whatever grace this miss had.
pub spec fn is_soon_enough(
  at: Int,
  miss: Obligation,
  demand: Demand,
  call: Call,
  grace: Int,
) -> Bool {
  at <= miss.due
    or at <= miss.due + grace and match demand {
      :before(_) => miss.arose.trigger is :handed_off
      :after(owed) => not is_cut_off(at, owed, miss.arose.at, call)
      :forbidden => false
    }
}

// The obligation is right for a rubric that has no grace.
pub spec fn is_strictly_right(obligation: Obligation, rule: Rule, call: Call) -> Bool {
  triggers(obligation.arose, rule.triggers, call) and match rule.demand {
    :before(needed) => is_right_prerequisite(obligation, needed, call)
    :after(owed) => is_right_follow_up(obligation, owed, call)
    :forbidden => is_due_at_once(obligation, call) and obligation.outcome is :violated
  }
}

pub spec fn is_due_at_once(obligation: Obligation, call: Call) -> Bool {
  obligation.due == obligation.arose.at and is_holder(obligation.owner, obligation.arose, call)
}

pub spec fn is_right_prerequisite(
  obligation: Obligation,
  needed: Prerequisite,
  call: Call,
) -> Bool {
  is_due_at_once(obligation, call)
    and if is_prepared(needed, obligation.due, obligation.due - 1, obligation.owner, call) {
      obligation.outcome is :met
    } else {
      obligation.outcome is :missed(_)
    }
}

// The steps were all done by `last_second`, and are still good both then and when they're due.
pub spec fn is_prepared(
  needed: Prerequisite,
  due: Int,
  last_second: Int,
  owner: Leg,
  call: Call,
) -> Bool {
  any from: Int {
    stays_good(needed, from, due, max(due, last_second), owner, call)
      and occurs(call, needed.steps, from, last_second)
  }
}

// What's done at `from` or later hasn't expired or been reset by `due`, or been undone by `now`.
pub spec fn stays_good(
  needed: Prerequisite,
  from: Int,
  due: Int,
  now: Int,
  owner: Leg,
  call: Call,
) -> Bool {
  from >= 0
    and (if needed.within is some(lifetime) { due - from <= lifetime } else { true })
    and (needed.on_transfer is :carries or from >= owner.start)
    and not is_any_tagged(needed.undone_by, from, now, call)
}

pub spec fn is_any_tagged(names: [Text], from: Int, to: Int, call: Call) -> Bool {
  any name in names {
    any at: Int { call.is_tagged(name, at) and from <= at <= to }
  }
}

pub spec fn is_right_follow_up(obligation: Obligation, owed: FollowUp, call: Call) -> Bool {
  arose = obligation.arose.at
  due = obligation.due
  is_deadline(due, owed, arose, call)
    and is_right_owner(obligation, owed, call)
    and if occurs(call, owed.steps, arose, due) {
      obligation.outcome is :met
    } else if is_any_tagged(owed.waived_by, arose, due, call) {
      obligation.outcome is :waived
    } else {
      obligation.outcome is :missed(_)
    }
}

pub spec fn is_deadline(due: Int, owed: FollowUp, arose: Int, call: Call) -> Bool {
  is_in_time(due, owed, arose, call) and not is_in_time(due + 1, owed, arose, call)
}

pub spec fn is_in_time(at: Int, owed: FollowUp, arose: Int, call: Call) -> Bool {
  at <= call.length
    and (if owed.within is some(limit) { at - arose <= limit } else { true })
    and not is_cut_off(at, owed, arose, call)
}

// The steps had to come before a transfer, which has happened by `at`.
pub spec fn is_cut_off(at: Int, owed: FollowUp, arose: Int, call: Call) -> Bool {
  owed.on_transfer is :falls_due and any leg in call.legs { arose < leg.start <= at }
}

pub spec fn is_right_owner(obligation: Obligation, owed: FollowUp, call: Call) -> Bool {
  arose = obligation.arose.at
  if owed.on_transfer is not :passes { return call.is_held_by(obligation.owner, arose) }
  if obligation.outcome is :met {
    return any at: Int {
      is_done_at(at, owed, arose, call) and call.is_left_with(obligation.owner, arose, at)
    }
  }

  any at: Int {
    is_last_chance(at, owed.steps, arose, obligation.due, call)
      and call.is_left_with(obligation.owner, arose, at)
  }
}

// The last second before the deadline in which no step is overdue, or else the trigger's.
pub spec fn is_last_chance(at: Int, steps: [Text], arose: Int, due: Int, call: Call) -> Bool {
  (at == arose or arose < at < due and not is_overdue(at, steps, arose, due, call))
    and every later in at + 1..due { is_overdue(later, steps, arose, due, call) }
}

// More steps are left at `now` than there are seconds to do them in, so one was due already.
pub spec fn is_overdue(now: Int, steps: [Text], arose: Int, due: Int, call: Call) -> Bool {
  now > due or not occurs(call, steps[..max(0, steps.size - (due - now + 1))], arose, now - 1)
}

// The first second by which all the steps were done.
pub spec fn is_done_at(at: Int, owed: FollowUp, arose: Int, call: Call) -> Bool {
  at >= arose and occurs(call, owed.steps, arose, at) and every earlier: Int {
    not (arose <= earlier < at and occurs(call, owed.steps, arose, earlier))
  }
}

// If a step was missed, it's one of the rule's, and the tries that are held against it were made.
// A late one is tied with the trigger, or past any grace.
pub spec fn has_true_evidence(
  obligation: Obligation,
  demand: Demand,
  call: Call,
  grace: Int,
) -> Bool {
  :missed(gap) = obligation.outcome else return true
  last_second = if demand is :before(_) { obligation.due - 1 } else { obligation.due }
  asks_for(demand, gap.step)
    and gap.is_true(call, last_second)
    and gap.opening.is_true(call)
    and (gap.opening.cause is not :undone(tag) or demand.cancels().has(tag.name))
    and not (gap.too_late is some(at)
      and at != obligation.arose.at
      and is_soon_enough(at, obligation, demand, call, grace))
}

pub spec fn asks_for(demand: Demand, step: Str) -> Bool {
  match demand {
    :before(needed) => needed.steps.has(step)
    :after(owed) => owed.steps.has(step)
    :forbidden => false
  }
}

// The obligation is one of the rule's, and is on this agent's account.
pub spec fn counts(obligation: Obligation, rule: Rule, agent: Str, call: Call, grace: Int) -> Bool {
  is_right(obligation, rule, call, grace)
    and obligation.owner.agent == agent
    and not obligation.owner.is_queue
    and obligation.outcome is not :waived
}

pub spec fn arose_for(rule: Rule, agent: Str, call: Call, grace: Int) -> Bool {
  any obligation: Obligation { counts(obligation, rule, agent, call, grace) }
}

// One time that the agent broke the rule.
pub spec fn is_miss(
  obligation: Obligation,
  rule: Rule,
  agent: Str,
  call: Call,
  grace: Int,
) -> Bool {
  counts(obligation, rule, agent, call, grace) and obligation.outcome is not :met
}

pub spec fn is_broken_by(rule: Rule, agent: Str, call: Call, grace: Int) -> Bool {
  any obligation: Obligation { is_miss(obligation, rule, agent, call, grace) }
}

// Two right answers for one occasion can differ only in their evidence.
pub proof fn has_one_answer(a: Obligation, b: Obligation, rule: Rule, call: Call, grace: Int) {
  require is_right(a, rule, call, grace), is_right(b, rule, call, grace), a.arose == b.arose
  claim a.owner == b.owner and a.due == b.due
  claim (a.outcome is :met) == (b.outcome is :met)
    and (a.outcome is :waived) == (b.outcome is :waived)
}
