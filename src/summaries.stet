// Each person's score over many calls.
import ./calls { Call }
import ./cards { Card }
import ./months { Problem }
import ./rubrics { Percent, Points, Rubric }
import ./scoring

// The fewest scored calls that earn one of the rubric's bands.
pub type MinCalls = Int where 1 <= it, "has to be at least 1"

pub data Summary { rubric: Text, calls: Size, agents: List<AgentSummary> }

pub data AgentSummary {
  agent: Text,
  score: Percent?,
  band: Text,
  automatic_failure: Bool,
  earned: Points,
  possible: Points,
  scored_calls: Size,
  forfeited: List<Forfeit>,
}

// What a person had earned in a call that they failed automatically.
pub data Forfeit { call: Text, points: Points }

// The calls can be in any order.
pub fn Summary.new(rubric: Rubric, calls: [Call], min_calls: MinCalls = 1) -> Summary
    fails Problem {
  by_person = cards.by_person(rubric, months.in_order(rubric, calls))
  names = by_person.keys().sorted()
  agents = names.map(agent => agent_summary(agent, by_person[agent], rubric, min_calls))
  Summary { rubric: rubric.name, calls: calls.size, agents }
}

fn agent_summary(agent: Str, own: [Card], rubric: Rubric, min_calls: MinCalls) -> AgentSummary {
  possible = total_possible(own)
  earned = own.sum(card => card.earned)
  scored_calls = own.count(card => card.is_scored())
  has_failed = own.any(card => card.has_failed)
  grade = scoring.grade_for(earned, possible, rubric)
  band: Text = if has_failed {
    "Automatic failure"
  } else if 0 < scored_calls < min_calls {
    "Too few calls"
  } else {
    grade.band()
  }

  AgentSummary {
    agent,
    score: if has_failed and possible == 0 { 0 } else { grade.score() },
    band,
    automatic_failure: has_failed,
    earned,
    possible,
    scored_calls,
    forfeited: own
      .filter(card => card.forfeited > 0)
      .map(card => Forfeit { call: card.call, points: card.forfeited }),
  }
}

// A person's other totals are no larger than this one.
fn total_possible(own: [Card]) -> Points {
  var total = 0
  for card in own {
    total = total.checked_add(card.possible) else fail Problem.too_many_points
  }

  total
}
