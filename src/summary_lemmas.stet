// Why adding up the tallies gives what summary_meaning asks of the calls. None of it runs.
part of summaries

spec fn is_total_over(total: RuleTotal, rule: Rule, all: [Tally]) -> Bool {
  is_total_of(
    total,
    rule,
    all.count(tally => tally.broke(rule)),
    all.count(tally => tally.answered_for(rule)),
  )
}

spec fn are_totals_over(totals: [RuleTotal], rules: [Rule], all: [Tally]) -> Bool {
  totals.all_distinct(total => total.rule)
    and (every rule in rules {
      if all.count(tally => tally.broke(rule)) > 0 {
        any total in totals { total.rule == rule.id }
      }
    })
    and (every total in totals {
      total.broken > 0 and any rule in rules { is_total_over(total, rule, all) }
    })
    and totals.sum(total => total.points)
      == rules.sum(rule => rule.points * all.count(tally => tally.broke(rule)))
}

spec fn lists_calls(lost: AgentLoss, own: [Tally]) -> Bool {
  id = lost.total.value.rule
  broken = own.filter(tally => tally.lost.has(id))
  lost.calls.size == broken.size and every i, shown in lost.calls {
    shown.call == broken[i].call and broken[i].lost.get(id) == shown.moments
  }
}

// Filtering the tallies and their calls alike leaves them side by side.
proof fn stay_paired(
  own: [Tally],
  held: [Call],
  agent: Str,
  rules: [Rule],
  by_tally: fn(Tally) -> Bool,
  by_call: fn(Call) -> Bool,
  grace: Int,
) {
  require tallies.are_right(own, agent, rules, held, grace)
  require every i, tally in own { by_tally(tally) == by_call(held[i]) }
  claim tallies.are_right(own.filter(by_tally), agent, rules, held.filter(by_call), grace)
  decreases own.size

  last = own.size - 1
  if last >= 0 {
    stay_paired(own[..last], held[..last], agent, rules, by_tally, by_call, grace)
  }
}

proof fn tallies_add_up(own: [Tally], agent: Str, rules: [Rule], held: [Call], grace: Int) {
  require tallies.are_right(own, agent, rules, held, grace)
  claim own.sum(tally => tally.possible)
    == held.sum(call => scoring.possible_for(agent, rules, call, grace))
  claim own.sum(tally => tally.earned)
    == held.sum(call => summary_meaning.earned_in(call, agent, rules, grace))
  claim own.count(tally => tally.is_scored())
    == held.count(call => summary_meaning.is_scored(call, agent, rules, grace))
  claim own.any(tally => tally.has_failed)
    == any call in held { summary_meaning.failed_in(call, agent, rules, grace) }
  claim 0 <= own.sum(tally => tally.earned) <= own.sum(tally => tally.possible)
  claim (own.count(tally => tally.is_scored()) > 0)
    == (own.sum(tally => tally.possible) > 0 or own.any(tally => tally.has_failed))

  prove every i, tally in own { tally.has_points_of(agent, rules, held[i], grace) }
}

proof fn tallies_count_a_rule(
  own: [Tally],
  agent: Str,
  rules: [Rule],
  held: [Call],
  rule: Rule,
  grace: Int,
) {
  require tallies.are_right(own, agent, rules, held, grace), rules.has(rule)
  claim own.count(tally => tally.broke(rule)) == times_broken(rule, agent, held, grace)
  claim own.count(tally => tally.answered_for(rule)) == times_arisen(rule, agent, held, grace)
  claim (times_broken(rule, agent, held, grace) > 0) == was_broken(rule, agent, held, grace)
  claim is_kept(rule, own) == summary_meaning.was_kept(rule, agent, held, grace)

  prove every i, tally in own { tally.is_right_about(rule, agent, held[i], grace) }
}

proof fn met_rules_are_right(own: [Tally], agent: Str, rules: [Rule], held: [Call], grace: Int) {
  require tallies.are_right(own, agent, rules, held, grace)
  claim identical(
    rules.filter(rule => is_kept(rule, own)),
    rules.filter(rule => summary_meaning.was_kept(rule, agent, held, grace)),
  )

  prove every rule in rules {
    is_kept(rule, own) == summary_meaning.was_kept(rule, agent, held, grace)
  } by {
    tallies_count_a_rule(own, agent, rules, held, rule, grace)
  }
}

proof fn forfeits_are_right(
  shown: AgentSummary,
  own: [Tally],
  rules: [Rule],
  held: [Call],
  grace: Int,
) {
  require tallies.are_right(own, shown.agent, rules, held, grace)
  require shown.forfeited == own
    .filter(tally => tally.forfeited > 0)
    .map(tally => Forfeit { call: tally.call, points: tally.forfeited })
  claim summary_meaning.has_right_forfeits(shown, rules, held, grace)

  agent = shown.agent
  stay_paired(
    own,
    held,
    agent,
    rules,
    tally => tally.forfeited > 0,
    call => summary_meaning.forfeited_in(call, agent, rules, grace) > 0,
    grace,
  )
}

proof fn totals_survive_sorting(
  ordered: [RuleTotal],
  totals: [RuleTotal],
  rules: [Rule],
  all: [Tally],
) {
  spec broken = rules.filter(rule => all.any(tally => tally.broke(rule)))

  require rules.all_distinct(rule => rule.id), is_permutation(ordered, totals)
  require totals.size == broken.size,
    every i, total in totals { is_total_over(total, broken[i], all) }

  claim are_totals_over(ordered, rules, all)

  prove every rule in rules {
    all.any(tally => tally.broke(rule)) == (all.count(tally => tally.broke(rule)) > 0)
  }

  prove broken.all_distinct(rule => rule.id)
  prove totals.all_distinct(total => total.rule)
  permutation_distinct(ordered, totals, total => total.rule)
  prove totals.sum(total => total.points)
    == broken.sum(rule => rule.points * all.count(tally => tally.broke(rule)))
  filter_sum(
    rules,
    rule => all.any(tally => tally.broke(rule)),
    rule => rule.points * all.count(tally => tally.broke(rule)),
  )
  prove are_totals_over(totals, rules, all)
}

proof fn loss_is_traced(
  lost: AgentLoss,
  own: [Tally],
  agent: Str,
  rules: [Rule],
  held: [Call],
  rule: Rule,
  grace: Int,
) {
  require tallies.are_right(own, agent, rules, held, grace), rules.has(rule)
  require lost.total.value.rule == rule.id, lists_calls(lost, own)
  claim summary_meaning.is_traced(lost, rule, agent, held, grace)

  prove every i, tally in own { tally.is_right_about(rule, agent, held[i], grace) }

  stay_paired(
    own,
    held,
    agent,
    rules,
    tally => tally.lost.has(rule.id),
    call => meaning.is_broken_by(rule, agent, call, grace),
    grace,
  )
  broken = held.filter(call => meaning.is_broken_by(rule, agent, call, grace))
  prove every i, tally in own.filter(each_one => each_one.lost.has(rule.id)) {
    tally.has_points_of(agent, rules, broken[i], grace)
      and tally.is_right_about(rule, agent, broken[i], grace)
  }
}

proof fn losses_are_right(
  shown: AgentSummary,
  totals: [RuleTotal],
  own: [Tally],
  rules: [Rule],
  held: [Call],
  grace: Int,
) {
  require tallies.are_right(own, shown.agent, rules, held, grace),
    are_totals_over(totals, rules, own)
  require shown.lost.size == totals.size
  require every i, lost in shown.lost { lost.total.value == totals[i] and lists_calls(lost, own) }
  claim summary_meaning.has_right_losses(shown, rules, held, grace)
  claim identical(shown.lost.map(lost => lost.total.value), totals)

  agent = shown.agent
  prove every rule in rules {
    own.count(tally => tally.broke(rule)) == times_broken(rule, agent, held, grace)
      and own.count(tally => tally.answered_for(rule)) == times_arisen(rule, agent, held, grace)
      and (times_broken(rule, agent, held, grace) > 0) == was_broken(rule, agent, held, grace)
  } by {
    tallies_count_a_rule(own, agent, rules, held, rule, grace)
  }

  prove every lost in shown.lost {
    every rule in rules {
      if lost.total.value.rule == rule.id {
        summary_meaning.is_traced(lost, rule, agent, held, grace)
      }
    }
  } by {
    loss_is_traced(lost, own, agent, rules, held, rule, grace)
  }

  prove shown.lost.sum(lost => lost.total.value.points) == totals.sum(total => total.points)
}

proof fn team_counts_a_rule(
  names: [Text],
  by_person: Map<Text, List<Tally>>,
  rules: [Rule],
  month: [Call],
  rule: Rule,
  grace: Int,
) {
  require tallies.are_split(by_person, rules, month, grace), rules.has(rule)
  require every name in names { by_person.has(name) }

  spec all = names.flat_map(name => by_person[name])
  claim all.count(tally => tally.broke(rule))
    == summary_meaning.team_broke(rule, names, month, grace)
  claim all.count(tally => tally.answered_for(rule))
    == summary_meaning.team_answered_for(rule, names, month, grace)

  decreases names.size

  if names.last() is some(last) {
    team_counts_a_rule(names[..names.size - 1], by_person, rules, month, rule, grace)
    tallies_count_a_rule(by_person[last], last, rules, held_by(last, month), rule, grace)
  }
}

// The team lost at least what any one person did.
proof fn too_large_for_one(agent: Text, rules: [Rule], names: [Text], month: [Call], grace: Int) {
  require names.has(agent), summary_meaning.is_too_large(rules, [agent], month, grace)
  claim summary_meaning.is_too_large(rules, names, month, grace)

  prove every rule in rules {
    summary_meaning.team_broke(rule, [agent], month, grace)
      <= summary_meaning.team_broke(rule, names, month, grace)
  }
}
