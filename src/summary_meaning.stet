// What a summary has to say, in terms of what happened in each call. None of it runs.
import ./calls { Call }
import ./meaning { arose_for, is_broken_by }
import ./report_meaning
import ./rubrics { Rubric, Rule }
import ./scoring { earned_by, possible_for }
import ./summaries { AgentLoss, AgentSummary, RuleTotal, Summary }

// The calls that are this person's, however many turns they had in each.
pub spec fn held_by(agent: Str, month: [Call]) -> [Call] {
  month.filter(call => call.is_person(agent))
}

pub spec fn failed_in(call: Call, agent: Str, rules: [Rule], grace: Int) -> Bool {
  any rule in rules {
    rule.is_automatic_failure and is_broken_by(rule, agent, call, grace)
  }
}

pub spec fn earned_in(call: Call, agent: Str, rules: [Rule], grace: Int) -> Int {
  if failed_in(call, agent, rules, grace) { 0 } else { earned_by(agent, rules, call, grace) }
}

pub spec fn forfeited_in(call: Call, agent: Str, rules: [Rule], grace: Int) -> Int {
  if failed_in(call, agent, rules, grace) { earned_by(agent, rules, call, grace) } else { 0 }
}

pub spec fn is_scored(call: Call, agent: Str, rules: [Rule], grace: Int) -> Bool {
  possible_for(agent, rules, call, grace) > 0 or failed_in(call, agent, rules, grace)
}

pub spec fn has_right_totals(shown: AgentSummary, rules: [Rule], held: [Call], grace: Int) -> Bool {
  shown.possible == held.sum(call => possible_for(shown.agent, rules, call, grace))
    and shown.earned == held.sum(call => earned_in(call, shown.agent, rules, grace))
    and shown.scored_calls == held.count(call => is_scored(call, shown.agent, rules, grace))
    and shown.automatic_failure == any call in held { failed_in(call, shown.agent, rules, grace) }
}

// The score and the band follow from the totals.
pub spec fn has_right_grade(shown: AgentSummary, rubric: Rubric, min_calls: Int) -> Bool {
  if shown.scored_calls == 0 { return shown.score is none and shown.band == "Not scored" }
  percent = shown.score else return false
  is_rounded_down = if shown.possible == 0 {
    percent == 0
  } else {
    percent * shown.possible <= shown.earned * 100 < (percent + 1) * shown.possible
  }

  is_rounded_down
    and if shown.automatic_failure {
      shown.band == "Automatic failure"
    } else if shown.scored_calls < min_calls {
      shown.band == "Too few calls"
    } else {
      any band in rubric.bands {
        band.name == shown.band and rubric.is_band_for(band, percent)
      }
    }
}

// Each call in which points were forfeited is listed once, with those points.
pub spec fn has_right_forfeits(
  shown: AgentSummary,
  rules: [Rule],
  held: [Call],
  grace: Int,
) -> Bool {
  failed = held.filter(call => forfeited_in(call, shown.agent, rules, grace) > 0)
  shown.forfeited.size == failed.size and every i, forfeit in shown.forfeited {
    forfeit.call == failed[i].id
      and forfeit.points == forfeited_in(failed[i], shown.agent, rules, grace)
  }
}

pub spec fn was_kept(rule: Rule, agent: Str, held: [Call], grace: Int) -> Bool {
  (any call in held { arose_for(rule, agent, call, grace) })
    and not was_broken(rule, agent, held, grace)
}

pub spec fn was_broken(rule: Rule, agent: Str, held: [Call], grace: Int) -> Bool {
  any call in held { is_broken_by(rule, agent, call, grace) }
}

pub spec fn times_broken(rule: Rule, agent: Str, held: [Call], grace: Int) -> Int {
  held.count(call => is_broken_by(rule, agent, call, grace))
}

pub spec fn times_arisen(rule: Rule, agent: Str, held: [Call], grace: Int) -> Int {
  held.count(call => arose_for(rule, agent, call, grace))
}

pub spec fn is_total_of(total: RuleTotal, rule: Rule, broken: Int, arose: Int) -> Bool {
  total.rule == rule.id
    and total.title == rule.title
    and total.automatic_failure == rule.is_automatic_failure
    and total.is_never == (rule.demand is :forbidden)
    and total.points == rule.points * broken
    and total.broken == broken
    and total.arose == arose
}

// Each call in which the rule was broken is listed once, with the moments behind it.
pub spec fn is_traced(lost: AgentLoss, rule: Rule, agent: Str, held: [Call], grace: Int) -> Bool {
  broken = held.filter(call => is_broken_by(rule, agent, call, grace))
  lost.calls.size == broken.size and every i, shown in lost.calls {
    shown.call == broken[i].id
      and report_meaning.are_right_moments(shown.moments, rule, agent, broken[i], grace)
  }
}

// Each rule that the person broke is listed once, and no other is.
pub spec fn has_right_losses(shown: AgentSummary, rules: [Rule], held: [Call], grace: Int) -> Bool {
  agent = shown.agent
  shown.lost.all_distinct(lost => lost.total.value.rule)
    and (every rule in rules {
      if was_broken(rule, agent, held, grace) {
        any lost in shown.lost { lost.total.value.rule == rule.id }
      }
    })
    and (every lost in shown.lost {
      any rule in rules {
        was_broken(rule, agent, held, grace)
          and is_total_of(
            lost.total.value,
            rule,
            times_broken(rule, agent, held, grace),
            times_arisen(rule, agent, held, grace),
          )
          and is_traced(lost, rule, agent, held, grace)
      }
    })
    and shown.lost.sum(lost => lost.total.value.points)
      == rules.sum(rule => rule.points * times_broken(rule, agent, held, grace))
}

pub spec fn is_right_agent(
  shown: AgentSummary,
  rubric: Rubric,
  held: [Call],
  min_calls: Int,
) -> Bool {
  opaque

  has_right_totals(shown, rubric.rules, held, rubric.grace)
    and has_right_grade(shown, rubric, min_calls)
    and has_right_forfeits(shown, rubric.rules, held, rubric.grace)
    and shown.met
      == rubric.rules
        .filter(rule => was_kept(rule, shown.agent, held, rubric.grace))
        .map(rule => rule.id)
    and has_right_losses(shown, rubric.rules, held, rubric.grace)
    and are_worst_first(shown.lost.map(lost => lost.total.value))
}

// Automatic failures come first, and then the most points lost.
pub spec fn are_worst_first(totals: [RuleTotal]) -> Bool {
  every j in 0..totals.size {
    every i in 0..j {
      if totals[i].automatic_failure == totals[j].automatic_failure {
        totals[i].points >= totals[j].points
      } else {
        totals[i].automatic_failure
      }
    }
  }
}

// The names are those of the people who held any of the calls, once each, in order.
pub spec fn are_people_of(names: [Text], month: [Call]) -> Bool {
  (every name: Text {
    names.has(name) == any call in month { call.is_person(name) }
  })
    and every j in 0..names.size {
      every i in 0..j { names[i] < names[j] }
    }
}

// The scorecards on which the rule was broken, among all these people's.
pub spec fn team_broke(rule: Rule, names: [Text], month: [Call], grace: Int) -> Int {
  names.sum(name => times_broken(rule, name, held_by(name, month), grace))
}

pub spec fn team_answered_for(rule: Rule, names: [Text], month: [Call], grace: Int) -> Int {
  names.sum(name => times_arisen(rule, name, held_by(name, month), grace))
}

// Each rule that anyone broke is listed once, and no other is.
pub spec fn is_right_team(
  team: [RuleTotal],
  rules: [Rule],
  names: [Text],
  month: [Call],
  grace: Int,
) -> Bool {
  team.all_distinct(total => total.rule)
    and (every rule in rules {
      if team_broke(rule, names, month, grace) > 0 {
        any total in team { total.rule == rule.id }
      }
    })
    and (every total in team {
      total.broken > 0 and any rule in rules {
        is_total_of(
          total,
          rule,
          team_broke(rule, names, month, grace),
          team_answered_for(rule, names, month, grace),
        )
      }
    })
    and are_worst_first(team)
}

// Someone's possible points, or what the team lost on one rule, won't fit in an Int.
pub spec fn is_too_large(rules: [Rule], names: [Text], month: [Call], grace: Int) -> Bool {
  (any name in names {
    held_by(name, month).sum(call => possible_for(name, rules, call, grace)) > Int.max_value()
  })
    or any rule in rules {
      rule.points * team_broke(rule, names, month, grace) > Int.max_value()
    }
}

pub spec fn has_too_many_points(rules: [Rule], month: [Call], grace: Int) -> Bool {
  any names: List<Text> {
    are_people_of(names, month) and is_too_large(rules, names, month, grace)
  }
}

pub spec fn is_right(summary: Summary, rubric: Rubric, month: [Call], min_calls: Int) -> Bool {
  summary.rubric == rubric.name
    and summary.calls == month.size
    and are_people_of(summary.agents.map(shown => shown.agent), month)
    and is_right_team(
      summary.team,
      rubric.rules,
      summary.agents.map(shown => shown.agent),
      month,
      rubric.grace,
    )
    and every shown in summary.agents {
      is_right_agent(shown, rubric, held_by(shown.agent, month), min_calls)
    }
}
