// The harms that grace must never do, in the words of those they'd hurt.
import ./calls { Call }
import ./meaning { arose_for, graced, is_broken_by, is_right, is_strictly_right }
import ./obligations { Obligation }
import ./promises
import ./report_meaning
import ./reports { AgentReport }
import ./rubrics { Rubric, Rule }
import ./scoring { earned_by, possible_for }
import ./sequences
import ./summaries { AgentSummary }
import ./summary_meaning { earned_in, failed_in, is_right_agent }

// With a grace of 0:00, every obligation is judged as if there were no such thing.
pub proof fn no_grace_forgives_nothing(obligation: Obligation, rule: Rule, call: Call) {
  claim is_right(obligation, rule, call, 0) == is_strictly_right(obligation, rule, call)
}

// A miss that isn't forgiven is the one that I'd have had with no grace, with the same deadline.
// Only its evidence may differ. Whatever wasn't a miss, such as a waiver, stays as it was.
pub proof fn grace_only_forgives(obligation: Obligation, rule: Rule, call: Call, grace: Int) {
  claim if is_right(obligation, rule, call, grace) and obligation.outcome is not :met {
    is_strictly_right(obligation, rule, call)
  }

  claim if is_strictly_right(obligation, rule, call) and obligation.outcome is not :missed(_) {
    is_right(obligation, rule, call, grace)
  }
}

// A step that the customer never got, or got after the grace had run out, isn't forgiven.
pub proof fn grace_runs_out(
  obligation: Obligation,
  rule: Rule,
  call: Call,
  grace: Int,
  step: Text,
) {
  require grace >= 0, is_right(obligation, rule, call, grace), meaning.asks_for(rule.demand, step)
  require every at: Int {
    if call.is_tagged(step, at) { at > obligation.due + grace }
  }

  claim obligation.outcome is not :met

  steps: [Text] = match rule.demand {
    :before(needed) => needed.steps
    :after(owed) => owed.steps
    :forbidden => []
  }

  prove every from: Int, to: Int {
    if to <= obligation.due + grace { not sequences.occurs(call, steps, from, to) }
  } by {
    promises.needs_every_step(call, steps, step, from, to)
  }
}

// Giving a rubric grace, or more of it, never lowers my score for a call, fails me or changes my
// possible points.
pub proof fn grace_never_lowers_my_score(
  was: AgentReport,
  now: AgentReport,
  strict: Rubric,
  lenient: Rubric,
  call: Call,
) {
  require strict.rules == lenient.rules, strict.grace <= lenient.grace, was.agent == now.agent
  require report_meaning.has_right_score(was, strict, call),
    report_meaning.has_right_score(now, lenient, call)
  claim now.possible == was.possible and now.earned >= was.earned
  claim was.automatic_failure or not now.automatic_failure
  claim (now.score else 0) >= (was.score else 0)

  more_grace_in_a_call(was.agent, strict.rules, call, strict.grace, lenient.grace)
}

// Nor does it over a month.
pub proof fn grace_never_lowers_my_month(
  was: AgentSummary,
  now: AgentSummary,
  strict: Rubric,
  lenient: Rubric,
  held: [Call],
  min_calls: Int,
) {
  require strict.rules == lenient.rules, strict.grace <= lenient.grace, was.agent == now.agent
  require is_right_agent(was, strict, held, min_calls),
    is_right_agent(now, lenient, held, min_calls)
  claim now.possible == was.possible and now.earned >= was.earned
  claim was.automatic_failure or not now.automatic_failure
  claim (now.score else 0) >= (was.score else 0)

  more_grace_in_a_month(was.agent, strict.rules, held, strict.grace, lenient.grace)
  prove now.possible == 0 or now.scored_calls > 0
}

proof fn more_grace_in_a_month(agent: Str, rules: [Rule], held: [Call], less: Int, more: Int) {
  require less <= more

  spec possible = held.sum(call => possible_for(agent, rules, call, more))
  claim possible == held.sum(call => possible_for(agent, rules, call, less))
  claim held.sum(call => earned_in(call, agent, rules, more))
    >= held.sum(call => earned_in(call, agent, rules, less))
  claim every call in held {
    failed_in(call, agent, rules, less) or not failed_in(call, agent, rules, more)
  }

  // Forgiving a failure can leave a call unscored, but not one in which points were possible.
  claim possible == 0 or held.count(call => summary_meaning.is_scored(call, agent, rules, more)) > 0

  decreases held.size

  if held.last() is some(last) {
    more_grace_in_a_month(agent, rules, held[..held.size - 1], less, more)
    more_grace_in_a_call(agent, rules, last, less, more)
  }
}

spec fn is_no_worse(agent: Str, rules: [Rule], call: Call, less: Int, more: Int) -> Bool {
  possible_for(agent, rules, call, more) == possible_for(agent, rules, call, less)
    and earned_by(agent, rules, call, more) >= earned_by(agent, rules, call, less)
    and earned_in(call, agent, rules, more) >= earned_in(call, agent, rules, less)
    and (failed_in(call, agent, rules, less) or not failed_in(call, agent, rules, more))
}

proof fn more_grace_in_a_call(agent: Str, rules: [Rule], call: Call, less: Int, more: Int) {
  require less <= more
  claim is_no_worse(agent, rules, call, less, more)

  prove every rule in rules {
    arose_for(rule, agent, call, more) == arose_for(rule, agent, call, less)
      and (is_broken_by(rule, agent, call, less) or not is_broken_by(rule, agent, call, more))
  } by {
    more_grace_for_a_rule(agent, rule, call, less, more)
  }
}

proof fn more_grace_for_a_rule(agent: Str, rule: Rule, call: Call, less: Int, more: Int) {
  require less <= more
  claim arose_for(rule, agent, call, more) == arose_for(rule, agent, call, less)
  claim is_broken_by(rule, agent, call, less) or not is_broken_by(rule, agent, call, more)

  prove every strict: Obligation {
    if is_strictly_right(strict, rule, call) {
      is_right(graced(strict, rule.demand, call, less), rule, call, less)
        and is_right(graced(strict, rule.demand, call, more), rule, call, more)
    }
  }
}
