// Each person's score over many calls, and what the whole team lost.
part summary_text

import format { Flat }
import json { Json }
import ./calls { Call }
import ./cards { Card }
import ./months { Problem }
import ./reports { Entry }
import ./rubrics { Percent, Points, Rubric, Rule }
import ./scoring

// The fewest scored calls that earn one of the rubric's bands.
pub type MinCalls = Int where 1 <= it, "has to be at least 1"

pub data Summary { rubric: Text, calls: Size, agents: List<AgentSummary>, team: List<RuleTotal> }

pub data AgentSummary {
  agent: Text,
  score: Percent?,
  band: Text,
  automatic_failure: Bool,
  earned: Points,
  possible: Points,
  scored_calls: Size,
  met: List<Text>,  // the ids of the rules that arose and were never broken
  lost: List<AgentLoss>,
  forfeited: List<Forfeit>,
}

// What was lost on one rule, over one person's scorecards or everyone's.
pub data RuleTotal {
  rule: Text,
  title: Text,
  points: Points,
  automatic_failure: Bool,
  broken: Size,            // the scorecards on which it was broken
  arose: Size,             // the scorecards on which it arose
  is_never: Bool = false,  // a `never` rule, which arises only when it's broken
}

pub data AgentLoss { total: Flat<RuleTotal>, calls: List<CallMoments> }

// The moments that a call's own report gives for a loss.
pub data CallMoments { call: Text, moments: List<Entry> }

// What a person had earned in a call that they failed automatically.
pub data Forfeit { call: Text, points: Points }

pub Summary is Json
pub AgentSummary is Json { writes_null = true }
pub RuleTotal is Json { skip is_never }

// The calls can be in any order.
pub fn Summary.new(rubric: Rubric, calls: [Call], min_calls: MinCalls = 1) -> Summary
    fails Problem {
  by_person = cards.by_person(rubric, months.in_order(rubric, calls))
  names = by_person.keys().sorted()
  agents = names.map(agent => agent_summary(agent, by_person[agent], rubric, min_calls))
  team = rule_totals(rubric.rules, names.flat_map(agent => by_person[agent]))
  Summary { rubric: rubric.name, calls: calls.size, agents, team }
}

fn agent_summary(agent: Str, own: [Card], rubric: Rubric, min_calls: MinCalls) -> AgentSummary {
  possible = total_possible(own)
  earned = own.sum(card => card.earned)
  scored_calls = own.count(card => card.is_scored())
  has_failed = own.any(card => card.has_failed)
  grade = scoring.grade_for(earned, possible, rubric)
  band: Text = if has_failed {
    "Automatic failure"
  } else if 0 < scored_calls < min_calls {
    "Too few calls"
  } else {
    grade.band()
  }

  AgentSummary {
    agent,
    score: if has_failed and possible == 0 { 0 } else { grade.score() },
    band,
    automatic_failure: has_failed,
    earned,
    possible,
    scored_calls,
    met: rubric.rules.filter(rule => is_kept(rule, own)).map(rule => rule.id),
    lost: rule_totals(rubric.rules, own).map(total => agent_loss(total, own)),
    forfeited: own
      .filter(card => card.forfeited > 0)
      .map(card => Forfeit { call: card.call, points: card.forfeited }),
  }
}

// A person's other totals are no larger than this one.
fn total_possible(own: [Card]) -> Points {
  var total = 0
  for card in own {
    total = total.checked_add(card.possible) else fail Problem.too_many_points
  }

  total
}

fn is_kept(rule: Rule, own: [Card]) -> Bool {
  own.any(card => card.answered_for(rule)) and not own.any(card => card.broke(rule))
}

// Returns the rules that were broken: automatic failures first, and then by most points lost. The
// sort is stable, so ties stay in the rubric's order.
fn rule_totals(rules: [Rule], all: [Card]) -> List<RuleTotal> {
  broken = rules.filter(rule => all.any(card => card.broke(rule)))
  totals = broken.map(rule => rule_total(rule, all))
  totals.sorted_by(total => (not total.automatic_failure, -total.points))
}

fn rule_total(rule: Rule, all: [Card]) -> RuleTotal {
  broken = all.count(card => card.broke(rule))
  points = rule.points.checked_mul(broken) else fail Problem.too_many_points
  RuleTotal {
    rule: rule.id,
    title: rule.title,
    points,
    automatic_failure: rule.is_automatic_failure,
    broken,
    arose: all.count(card => card.answered_for(rule)),
    is_never: rule.demand is :forbidden,
  }
}

fn agent_loss(total: RuleTotal, own: [Card]) -> AgentLoss {
  calls = own
    .filter(card => card.lost.has(total.rule))
    .map(card => CallMoments { call: card.call, moments: card.lost[total.rule] })
  AgentLoss { total: Flat(total), calls }
}
