// What a report has to say, in terms of what happened in the call. None of it runs.
import ./calls { Call }
import ./clock
import ./evidence { Exhibit }
import ./meaning
import ./obligations { Obligation }
import ./reports { AgentReport, Entry, Loss }
import ./rubrics { Rubric, Rule }
import ./scoring

// All that a report promises of one person.
pub spec fn is_right_agent(shown: AgentReport, rubric: Rubric, call: Call) -> Bool {
  has_right_score(shown, rubric, call)
    and has_right_rules(shown, rubric, call)
    and every lost in shown.lost {
      any rule in rubric.rules {
        is_about(lost, rule)
          and are_right_moments(lost.moments, rule, shown.agent, call, rubric.grace)
      }
    }
}

// The points, score and band are those that the rules call for.
pub spec fn has_right_score(shown: AgentReport, rubric: Rubric, call: Call) -> Bool {
  shown.possible == scoring.possible_for(shown.agent, rubric.rules, call, rubric.grace)
    and shown.earned == scoring.earned_by(shown.agent, rubric.rules, call, rubric.grace)
    and shown.automatic_failure == (any rule in rubric.rules {
      rule.is_automatic_failure and meaning.is_broken_by(rule, shown.agent, call, rubric.grace)
    })
    and if shown.automatic_failure {
      shown.score == 0 and shown.band == "Automatic failure"
    } else if shown.possible == 0 {
      shown.score is none and shown.band == "Not scored"
    } else {
      shown.score is some(percent)
        and scoring.is_right_grade(
          :scored(percent, shown.band),
          shown.earned,
          shown.possible,
          rubric,
        )
    }
}

// Each rule that arose for the agent is listed once, as met or as lost, in the rubric's order.
pub spec fn has_right_rules(shown: AgentReport, rubric: Rubric, call: Call) -> Bool {
  arisen = rubric.rules.filter(rule => meaning.arose_for(rule, shown.agent, call, rubric.grace))
  kept = arisen.filter(rule => not meaning.is_broken_by(rule, shown.agent, call, rubric.grace))
  broken = arisen.filter(rule => meaning.is_broken_by(rule, shown.agent, call, rubric.grace))
  shown.met == kept.map(rule => rule.id)
    and shown.lost.size == broken.size
    and every i, lost in shown.lost { is_about(lost, broken[i]) }
}

pub spec fn is_about(lost: Loss, rule: Rule) -> Bool {
  lost.rule == rule.id
    and lost.title == rule.title
    and lost.points == rule.points
    and lost.automatic_failure == rule.is_automatic_failure
}

// Each time that the agent broke the rule is shown. Each moment that's shown really happened, and
// bears fairly on one of those times.
pub spec fn are_right_moments(
  moments: [Entry],
  rule: Rule,
  agent: Str,
  call: Call,
  grace: Int,
) -> Bool {
  (every miss: Obligation {
    if meaning.is_miss(miss, rule, agent, call, grace) {
      any moment in moments {
        any shown: Exhibit { shows(moment, shown) and shown.is_trigger_of(miss) }
      }
    }
  })
    and every moment in moments {
      any shown: Exhibit, miss: Obligation {
        shows(moment, shown)
          and shown.happened(call)
          and meaning.is_miss(miss, rule, agent, call, grace)
          and shown.bears_on(miss, rule.demand)
          and shown.is_fair_to(miss, rule.demand, call, grace)
      }
    }
}

pub spec fn shows(moment: Entry, shown: Exhibit) -> Bool {
  moment.at == clock.show(shown.at)
    and moment.agent == shown.agent
    and moment.tag == shown.tag
    and moment.note == shown.note
}
