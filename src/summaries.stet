// Each person's score over many calls, and what the whole team lost.
part summary_lemmas, summary_text

import format { Flat }
import json { Json }
import printf
import ./calls { Call }
import ./meaning
import ./months { Problem }
import ./reports { Entry }
import ./rubrics { Percent, Points, Rubric, Rule }
import ./scoring { Grade }
import ./summary_meaning {
  held_by, is_right_agent, is_total_of, times_arisen, times_broken, was_broken,
}
import ./tallies { Tally }
import ./wording { counted }

// The fewest scored calls that earn one of the rubric's bands.
pub type MinCalls = Int where 1 <= it, "has to be at least 1"

pub data Summary { rubric: Text, calls: Size, agents: List<AgentSummary>, team: List<RuleTotal> }

pub data AgentSummary {
  agent: Text,
  score: Percent?,
  band: Text,
  automatic_failure: Bool,
  earned: Points,
  possible: Points,
  scored_calls: Size,
  met: List<Text>,  // the ids of the rules that arose and were never broken
  lost: List<AgentLoss>,
  forfeited: List<Forfeit>,
}

// What was lost on one rule, over one person's scorecards or everyone's.
pub data RuleTotal {
  rule: Text,
  title: Text,
  points: Points,
  automatic_failure: Bool,
  broken: Size,            // the scorecards on which it was broken
  arose: Size,             // the scorecards on which it arose
  is_never: Bool = false,  // a `never` rule, which arises only when it's broken
}

pub data AgentLoss { total: Flat<RuleTotal>, calls: List<CallMoments> }

// The moments that a call's own report gives for a loss.
pub data CallMoments { call: Text, moments: List<Entry> }

// What a person had earned in a call that they failed automatically.
pub data Forfeit { call: Text, points: Points }

pub Summary is Json
pub AgentSummary is Json { writes_null = true }
pub RuleTotal is Json { skip is_never }

// The calls can be in any order.
pub fn Summary.new(rubric: Rubric, calls: [Call], min_calls: MinCalls = 1) -> Summary
    fails Problem {
  claim never panics
  claim if not months.fit_together(rubric, calls) { fails }
  claim if fails and months.fit_together(rubric, calls) {
    months.in_order(rubric, calls) returns month
      and summary_meaning.has_too_many_points(rubric.rules, month, rubric.grace)
  }

  claim if succeeds {
    months.in_order(rubric, calls) returns month
      and summary_meaning.is_right(result, rubric, month, min_calls)
  }

  of_month(rubric, months.in_order(rubric, calls), min_calls)
}

fn of_month(rubric: Rubric, month: [Call], min_calls: MinCalls) -> Summary {
  proved require every call in month { scoring.are_tags_listed(rubric, call) }
  claim never panics
  claim if fails {
    summary_meaning.has_too_many_points(rubric.rules, month, rubric.grace)
  }

  claim if succeeds { summary_meaning.is_right(result, rubric, month, min_calls) }

  by_person = tallies.by_person(rubric, month)
  names = by_person.keys().sorted()
  prove every agent: Text { names.has(agent) == by_person.has(agent) }
  prove summary_meaning.are_people_of(names, month)
  all = names.flat_map(agent => by_person[agent])
  prove every rule in rubric.rules {
    all.count(tally => tally.broke(rule))
        == summary_meaning.team_broke(rule, names, month, rubric.grace)
      and all.count(tally => tally.answered_for(rule))
        == summary_meaning.team_answered_for(rule, names, month, rubric.grace)
  } by {
    team_counts_a_rule(names, by_person, rubric.rules, month, rule, rubric.grace)
  }

  prove every agent in names {
    if summary_meaning.is_too_large(rubric.rules, [agent], month, rubric.grace) {
      summary_meaning.is_too_large(rubric.rules, names, month, rubric.grace)
    }
  } by {
    too_large_for_one(agent, rubric.rules, names, month, rubric.grace)
  }

  prove if summary_meaning.is_too_large(rubric.rules, names, month, rubric.grace) {
    summary_meaning.has_too_many_points(rubric.rules, month, rubric.grace)
  }

  agents = names.map(agent => agent_summary(agent, by_person[agent], rubric, month, min_calls))
  prove agents.map(shown => shown.agent) == names
  team = rule_totals(rubric.rules, all)
  Summary { rubric: rubric.name, calls: month.size, agents, team }
}

// Only the claims read `month`.
fn agent_summary(
  agent: Str,
  own: [Tally],
  rubric: Rubric,
  month: [Call],
  min_calls: MinCalls,
) -> AgentSummary {
  spec held = held_by(agent, month)
  proved require tallies.are_right(own, agent, rubric.rules, held, rubric.grace)
  claim never panics
  claim if succeeds {
    result.agent == agent and is_right_agent(result, rubric, held, min_calls)
  }

  proof tallies_add_up(own, agent, rubric.rules, held, rubric.grace)
  prove every rule in rubric.rules {
    own.count(tally => tally.broke(rule))
      == summary_meaning.team_broke(rule, [agent], month, rubric.grace)
  } by {
    tallies_count_a_rule(own, agent, rubric.rules, held, rule, rubric.grace)
  }

  possible = total_possible(own)
  earned = own.sum(tally => tally.earned)
  scored_calls = own.count(tally => tally.is_scored())
  has_failed = own.any(tally => tally.has_failed)
  grade = scoring.grade_for(earned, possible, rubric)
  band: Text = if has_failed {
    Grade.automatic_failure.band()
  } else if 0 < scored_calls < min_calls {
    "Too few calls"
  } else {
    grade.band()
  }

  totals = rule_totals(rubric.rules, own)
  shown = AgentSummary {
    agent,
    score: if has_failed and possible == 0 { 0 } else { grade.score() },
    band,
    automatic_failure: has_failed,
    earned,
    possible,
    scored_calls,
    met: rubric.rules.filter(rule => is_kept(rule, own)).map(rule => rule.id),
    lost: totals.map(total => agent_loss(total, own)),
    forfeited: own
      .filter(tally => tally.forfeited > 0)
      .map(tally => Forfeit { call: tally.call, points: tally.forfeited }),
  }

  prove summary_meaning.has_right_totals(shown, rubric.rules, held, rubric.grace)
  prove summary_meaning.has_right_grade(shown, rubric, min_calls)
  proof forfeits_are_right(shown, own, rubric.rules, held, rubric.grace)
  proof met_rules_are_right(own, agent, rubric.rules, held, rubric.grace)
  proof losses_are_right(shown, totals, own, rubric.rules, held, rubric.grace)
  shown
}

// A person's other totals are no larger than this one.
fn total_possible(own: [Tally]) -> Points {
  claim succeeds == (own.sum(tally => tally.possible) <= Int.max_value())
  claim if succeeds { result == own.sum(tally => tally.possible) }

  var total = 0
  for tally in own {
    total = total.checked_add(tally.possible) else fail Problem.too_many_points
  }

  total
}

fn is_kept(rule: Rule, own: [Tally]) -> Bool {
  own.any(tally => tally.answered_for(rule)) and not own.any(tally => tally.broke(rule))
}

// Returns the rules that were broken: automatic failures first, and then by most points lost. The
// sort is stable, so ties stay in the rubric's order.
fn rule_totals(rules: [Rule], all: [Tally]) -> List<RuleTotal> {
  proved require rules.all_distinct(rule => rule.id)
  claim never panics
  claim succeeds == every rule in rules {
    rule.points * all.count(tally => tally.broke(rule)) <= Int.max_value()
  }

  claim if succeeds {
    are_totals_over(result, rules, all) and summary_meaning.are_worst_first(result)
  }

  broken = rules.filter(rule => all.any(tally => tally.broke(rule)))
  totals = broken.map(rule => rule_total(rule, all))
  spec unsorted = totals
  ordered = totals.sorted_by(total => (not total.automatic_failure, -total.points))
  proof totals_survive_sorting(ordered, unsorted, rules, all)
  ordered
}

fn rule_total(rule: Rule, all: [Tally]) -> RuleTotal {
  claim succeeds == (rule.points * all.count(tally => tally.broke(rule)) <= Int.max_value())
  claim if succeeds { is_total_over(result, rule, all) }

  broken = all.count(tally => tally.broke(rule))
  points = rule.points.checked_mul(broken) else fail Problem.too_many_points
  RuleTotal {
    rule: rule.id,
    title: rule.title,
    points,
    automatic_failure: rule.is_automatic_failure,
    broken,
    arose: all.count(tally => tally.answered_for(rule)),
    is_never: rule.demand is :forbidden,
  }
}

fn agent_loss(total: RuleTotal, own: [Tally]) -> AgentLoss {
  claim never panics
  claim result.total.value == total and lists_calls(result, own)

  calls = own
    .filter(tally => tally.lost.has(total.rule))
    .map(tally => CallMoments { call: tally.call, moments: tally.lost[total.rule] })
  AgentLoss { total: Flat(total), calls }
}
