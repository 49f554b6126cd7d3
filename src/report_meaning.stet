// What a report has to say, in terms of what happened in the call. None of it runs.
import ./calls { Call }
import ./clock { Seconds }
import ./meaning
import ./obligations { Obligation }
import ./reports { AgentReport, Entry, Loss }
import ./rubrics { Demand, Rubric, Rule }
import ./scoring

// All that a report promises of one person.
pub spec fn is_right_agent(shown: AgentReport, rubric: Rubric, call: Call) -> Bool {
  has_right_score(shown, rubric, call)
    and has_right_rules(shown, rubric, call)
    and every lost in shown.lost {
      any rule in rubric.rules {
        is_about(lost, rule)
          and are_right_moments(lost.moments, rule, shown.agent, call, rubric.grace)
      }
    }
}

// The points, score and band are those that the rules call for.
pub spec fn has_right_score(shown: AgentReport, rubric: Rubric, call: Call) -> Bool {
  shown.possible == scoring.possible_for(shown.agent, rubric.rules, call, rubric.grace)
    and shown.earned == scoring.earned_by(shown.agent, rubric.rules, call, rubric.grace)
    and shown.automatic_failure == (any rule in rubric.rules {
      rule.is_automatic_failure and meaning.is_broken_by(rule, shown.agent, call, rubric.grace)
    })
    and if shown.automatic_failure {
      shown.score == 0 and shown.band == "Automatic failure"
    } else if shown.possible == 0 {
      shown.score is none and shown.band == "Not scored"
    } else {
      shown.score is some(percent)
        and scoring.is_right_grade(
          :scored(percent, shown.band),
          shown.earned,
          shown.possible,
          rubric,
        )
    }
}

// Each rule that arose for the agent is listed once, as met or as lost, in the rubric's order.
pub spec fn has_right_rules(shown: AgentReport, rubric: Rubric, call: Call) -> Bool {
  arisen = rubric.rules.filter(rule => meaning.arose_for(rule, shown.agent, call, rubric.grace))
  kept = arisen.filter(rule => not meaning.is_broken_by(rule, shown.agent, call, rubric.grace))
  broken = arisen.filter(rule => meaning.is_broken_by(rule, shown.agent, call, rubric.grace))
  shown.met == kept.map(rule => rule.id)
    and shown.lost.size == broken.size
    and every i, lost in shown.lost { is_about(lost, broken[i]) }
}

pub spec fn is_about(lost: Loss, rule: Rule) -> Bool {
  lost.rule == rule.id
    and lost.title == rule.title
    and lost.points == rule.points
    and lost.automatic_failure == rule.is_automatic_failure
}

// Each time that the agent broke the rule is shown. Each moment that's shown really happened, and
// bears fairly on one of those times.
pub spec fn are_right_moments(
  moments: [Entry],
  rule: Rule,
  agent: Str,
  call: Call,
  grace: Int,
) -> Bool {
  (every miss: Obligation {
    if meaning.is_miss(miss, rule, agent, call, grace) {
      any moment in moments { is_trigger_of(moment, miss) }
    }
  })
    and every moment in moments {
      any miss: Obligation {
        meaning.is_miss(miss, rule, agent, call, grace)
          and is_evidence_of(moment, miss, rule.demand, call, grace)
      }
    }
}

pub spec fn is_trigger_of(moment: Entry, miss: Obligation) -> Bool {
  moment.at == clock.show(miss.arose.at) and names_trigger(moment, miss)
}

spec fn names_trigger(moment: Entry, miss: Obligation) -> Bool {
  match miss.arose.trigger {
    :tag(name) => moment.tag == name
    :call_started => moment.tag == "call_started"
    :picked_up => moment.tag == "picked_up"
    :handed_off => moment.tag == "handed_off"
  }
}

// A moment has its time as text. Here and below, `at` is the second that it stands for.
pub spec fn is_evidence_of(
  moment: Entry,
  miss: Obligation,
  demand: Demand,
  call: Call,
  grace: Int,
) -> Bool {
  any at: Seconds {
    moment.at == clock.show(at)
      and happened(moment, at, call)
      and bears_on(moment, at, miss, demand)
      // It doesn't call a step late that was inside the grace that it had.
      and (moment.note != "came too late"
        or not meaning.is_soon_enough(at, miss, demand, call, grace))
  }
}

// It really happened at that time, and its agent had the call.
spec fn happened(moment: Entry, at: Int, call: Call) -> Bool {
  any leg in call.legs {
    leg.agent == moment.agent
      and (call.is_tagged(moment.tag, at) and call.is_held_by(leg, at)
        or moment.tag == "call_started" and at == 0 and leg.start == 0
        or moment.tag == "picked_up" and leg.start == at
        or moment.tag == "handed_off"
          and call.is_held_by(leg, at - 1)
          and any next in call.legs { next.start == at })
  }
}

// It's the miss's trigger, the transfer that passed it on, or a try at one of its steps.
spec fn bears_on(moment: Entry, at: Int, miss: Obligation, demand: Demand) -> Bool {
  at == miss.arose.at and names_trigger(moment, miss)
    or moment.tag == "picked_up" and miss.arose.at < at == miss.owner.start
    or meaning.asks_for(demand, moment.tag)
}
