// The harms that a summary must never do, in the words of those they'd hurt.
import ./calls { Call }
import ./meaning { arose_for, is_broken_by }
import ./months
import ./rubrics { Rubric, Rule }
import ./scoring { earned_by, possible_for }
import ./summaries { AgentSummary, MinCalls, Summary }
import ./summary_meaning { earned_in, forfeited_in, held_by, is_right_agent, times_broken }

// Of the calls that were given, each one that I held counts once, and no other does.
pub proof fn each_of_my_calls_counts_once(
  shown: AgentSummary,
  rubric: Rubric,
  month: [Call],
  min_calls: Int,
  given: [Call],
) {
  require is_permutation(month, given)
  require is_right_agent(shown, rubric, held_by(shown.agent, month), min_calls)
  claim summary_meaning.has_right_totals(
    shown,
    rubric.rules,
    held_by(shown.agent, given),
    rubric.grace,
  )

  permutation_filter(month, given, call => call.is_person(shown.agent))
}

// What I lost and forfeited accounts for every point that I didn't earn, and for no more.
pub proof fn my_month_adds_up(shown: AgentSummary, rubric: Rubric, held: [Call], min_calls: Int) {
  require is_right_agent(shown, rubric, held, min_calls)
  claim shown.lost.sum(lost => lost.total.value.points)
      + shown.forfeited.sum(forfeit => forfeit.points)
    == shown.possible - shown.earned

  agent = shown.agent
  rules = rubric.rules
  forfeits_add_up(shown, rules, held, rubric.grace)
  losses_by_rule_or_by_call(agent, rules, held, rubric.grace)
}

proof fn forfeits_add_up(shown: AgentSummary, rules: [Rule], held: [Call], grace: Int) {
  require summary_meaning.has_right_forfeits(shown, rules, held, grace)
  claim shown.forfeited.sum(forfeit => forfeit.points)
    == held.sum(call => forfeited_in(call, shown.agent, rules, grace))

  filter_sum(
    held,
    call => forfeited_in(call, shown.agent, rules, grace) > 0,
    call => forfeited_in(call, shown.agent, rules, grace),
  )
}

spec fn lost_on(rule: Rule, agent: Str, call: Call, grace: Int) -> Int {
  if is_broken_by(rule, agent, call, grace) { rule.points } else { 0 }
}

proof fn losses_by_rule_or_by_call(agent: Str, rules: [Rule], held: [Call], grace: Int) {
  claim rules.sum(rule => rule.points * times_broken(rule, agent, held, grace))
      + held.sum(call => forfeited_in(call, agent, rules, grace))
    == held.sum(call => possible_for(agent, rules, call, grace))
      - held.sum(call => earned_in(call, agent, rules, grace))

  prove every rule in rules {
    rule.points * times_broken(rule, agent, held, grace)
      == held.sum(call => lost_on(rule, agent, call, grace))
  } by {
    lost_on_a_rule(rule, agent, held, grace)
  }

  sum_by_rows_or_columns(
    rules,
    held,
    (rule, call) => lost_on(rule, agent, call, grace),
    rule => rule.points * times_broken(rule, agent, held, grace),
    call => possible_for(agent, rules, call, grace) - earned_by(agent, rules, call, grace),
  )
}

proof fn lost_on_a_rule(rule: Rule, agent: Str, held: [Call], grace: Int) {
  claim rule.points * times_broken(rule, agent, held, grace)
    == held.sum(call => lost_on(rule, agent, call, grace))
  decreases held.size

  if held.size > 0 { lost_on_a_rule(rule, agent, held[..held.size - 1], grace) }
}

// If I failed any one of the calls, that's my band, whatever the others hold.
pub proof fn good_calls_dont_lift_a_failure(
  shown: AgentSummary,
  rubric: Rubric,
  month: [Call],
  min_calls: Int,
  at: Int,
  rule: Rule,
) {
  require is_right_agent(shown, rubric, held_by(shown.agent, month), min_calls)
  require 0 <= at < month.size, rubric.rules.has(rule)
  require rule.is_automatic_failure, is_broken_by(rule, shown.agent, month[at], rubric.grace)
  claim shown.automatic_failure and shown.band == "Automatic failure"

  agent = shown.agent
  held = held_by(agent, month)
  prove month[at].is_person(agent)
  prove any call in held {
    summary_meaning.failed_in(call, agent, rubric.rules, rubric.grace)
  }

  prove summary_meaning.has_right_totals(shown, rubric.rules, held, rubric.grace)
  prove shown.automatic_failure and shown.scored_calls > 0
}

// If I broke no such rule myself, I haven't failed and I forfeit nothing, whoever else did. A
// rubric could give one of its own bands that name.
pub proof fn only_my_own_failure_fails_me(
  shown: AgentSummary,
  rubric: Rubric,
  month: [Call],
  min_calls: Int,
) {
  require is_right_agent(shown, rubric, held_by(shown.agent, month), min_calls)
  require every call in month {
    every rule in rubric.rules {
      not (rule.is_automatic_failure and is_broken_by(rule, shown.agent, call, rubric.grace))
    }
  }

  claim not shown.automatic_failure and shown.forfeited.size == 0
  claim shown.band != "Automatic failure" or any band in rubric.bands { band.name == shown.band }

  prove every call in held_by(shown.agent, month) {
    not summary_meaning.failed_in(call, shown.agent, rubric.rules, rubric.grace)
  }
}

// If the calls get a summary in one order, they get that same summary in any other.
pub proof fn the_order_of_calls_changes_nothing(
  rubric: Rubric,
  given: [Call],
  shuffled: [Call],
  min_calls: MinCalls,
) {
  require is_permutation(given, shuffled)
  claim if Summary.new(rubric, given, min_calls) returns summary {
    Summary.new(rubric, shuffled, min_calls) == summary
  }

  if months.in_order(rubric, given) returns a and months.in_order(rubric, shuffled) returns b {
    months.have_one_order(a, b, given, shuffled)
  }
}
