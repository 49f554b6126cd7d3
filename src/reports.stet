// Each person's score for one call, and the moments behind what they lost.
part report_lemmas, report_text

import json { Json }
import printf
import ./calls { Call }
import ./evidence
import ./meaning
import ./obligations { Obligation }
import ./report_meaning { are_right_moments, is_about, is_right_agent }
import ./rubrics { Percent, Points, Rubric, Rule }
import ./scoring { Line, Scorecard }
import ./wording

pub data Report { call: Text, rubric: Text, agents: List<AgentReport> }

pub data AgentReport {
  agent: Text,
  score: Percent?,
  band: Text,
  automatic_failure: Bool,
  earned: Points,
  possible: Points,
  met: List<Text>,  // the ids of the rules that earned their points
  lost: List<Loss>,
}

pub data Loss {
  rule: Text,
  title: Text,
  points: Points,
  automatic_failure: Bool,
  moments: List<Entry>,
}

// One of the moments behind a loss: what happened in the call, who held it then, and why it
// matters. The name `Moment` is taken by Stet's own type for a date and time.
pub data Entry { at: Text, agent: Text, tag: Text, note: Text }

pub Report is Json
pub AgentReport is Json { writes_null = true }

pub fn Report.new(rubric: Rubric, call: Call) -> Report fails scoring.UnknownTag {
  claim never panics
  claim succeeds == scoring.are_tags_listed(rubric, call)
  claim if succeeds { result.call == call.id and result.rubric == rubric.name }
  claim if succeeds { call.is_roster(result.agents.map(shown => shown.agent)) }
  claim if succeeds {
    every shown in result.agents { is_right_agent(shown, rubric, call) }
  }

  agents = scoring.review(rubric, call).map(card => agent_report(card, rubric, call))
  Report { call: call.id, rubric: rubric.name, agents }
}

// Only the claims read `rubric`.
fn agent_report(card: Scorecard, rubric: Rubric, call: Call) -> AgentReport {
  proved require scoring.is_right_card(card, rubric, call)
  claim result.agent == card.agent and is_right_agent(result, rubric, call)

  // So splitting the lines into met and lost splits the rubric's rules in the same way.
  prove every line in card.lines {
    line.is_lost() == meaning.is_broken_by(line.rule, card.agent, call, rubric.grace)
  }

  proof picks_same_rules(
    card.lines,
    line => line.is_lost(),
    rule => meaning.is_broken_by(rule, card.agent, call, rubric.grace),
  )
  proof picks_same_rules(
    card.lines,
    line => not line.is_lost(),
    rule => not meaning.is_broken_by(rule, card.agent, call, rubric.grace),
  )
  AgentReport {
    agent: card.agent,
    score: card.grade.score(),
    band: card.grade.band(),
    automatic_failure: card.grade is :automatic_failure,
    earned: card.earned,
    possible: card.possible,
    met: card.lines.filter(line => not line.is_lost()).map(line => line.rule.id),
    lost: card.lines
      .filter(line => line.is_lost())
      .map(line => loss(line, card.agent, call, rubric.grace)),
  }
}

// Only the claims read `agent` and `grace`.
fn loss(line: Line, agent: Str, call: Call, grace: Int) -> Loss {
  proved require scoring.are_own(line.obligations, line.rule, agent, call, grace)
  claim is_about(result, line.rule)
    and are_right_moments(result.moments, line.rule, agent, call, grace)

  rule = line.rule
  prove every own in line.obligations {
    call.legs.has(own.owner) and meaning.happens(own.arose.trigger, own.arose.at, call)
  }

  moments = line.obligations.flat_map(obligation => evidence.moments(obligation, rule.demand, call))

  // The trigger of each broken obligation is shown, and those stand for all of the agent's misses.
  prove every own in line.obligations {
    if own.is_broken() {
      any moment in moments { report_meaning.is_trigger_of(moment, own) }
    }
  }

  prove every miss: Obligation {
    if meaning.is_miss(miss, rule, agent, call, grace) {
      any own in line.obligations { own.arose == miss.arose and own.is_broken() }
    }
  } by {
    if line.obligations.first_where(own => own.arose == miss.arose) is some(own) {
      meaning.has_one_answer(own, miss, rule, call, grace)
    }
  }

  // Nothing is shown that doesn't belong to one of them.
  prove every moment in moments {
    any own in line.obligations {
      meaning.is_miss(own, rule, agent, call, grace)
        and report_meaning.is_evidence_of(moment, own, rule.demand, call, grace)
    }
  }

  Loss {
    rule: rule.id,
    title: rule.title,
    points: rule.points,
    automatic_failure: rule.is_automatic_failure,
    moments,
  }
}
