// The harms that must never happen, in the words of those they'd hurt. Each lemma is about any
// scorecard for which `is_right_card` holds, which `scoring.review` proves of all that it returns.
import ./calls { Call, Leg }
import ./meaning
import ./obligations { Obligation, Occasion }
import ./rubrics { Rubric, Rule }
import ./scoring { Scorecard, is_right_card }
import ./sequences { Gap, Opening }

// If a step wasn't tagged before a disclosure, then the agent who held the call loses that rule,
// whatever happened later.
pub proof fn a_late_check_excuses_nothing(
  card: Scorecard,
  rubric: Rubric,
  call: Call,
  rule: Rule,
  disclosure: Occasion,
  holder: Leg,
  step: Text,
) {
  require is_right_card(card, rubric, call), rubric.rules.has(rule)
  require rule.demand is :before(needed) and needed.steps.has(step)
  require disclosure.trigger is :tag(name) and call.is_tagged(name, disclosure.at)
  require rule.triggers.has(disclosure.trigger)
  require call.is_held_by(holder, disclosure.at), holder.agent == card.agent
  require every at: Int {
    if call.is_tagged(step, at) { at >= disclosure.at }
  }

  claim any line in card.lines { line.rule == rule and line.is_lost() }
  claim card.earned <= card.possible - rule.points
  claim if rule.is_automatic_failure { card.grade is :automatic_failure }

  if rule.demand is :before(needed) {
    prove every from: Int {
      not sequences.occurs(call, needed.steps, from, disclosure.at - 1)
    } by {
      needs_every_step(call, needed.steps, step, from, disclosure.at - 1)
    }
  }

  gap = Gap {
    step,
    opening: Opening { from: 0, cause: :call_start },
    too_early: none,
    too_late: none,
  }

  missed = Obligation {
    arose: disclosure,
    due: disclosure.at,
    owner: holder,
    outcome: :missed(gap),
  }

  prove meaning.counts(missed, rule, card.agent, call)
}

proof fn needs_every_step(call: Call, steps: [Text], step: Text, from: Int, to: Int) {
  require steps.has(step),
    every at: Int {
      if call.is_tagged(step, at) { at > to }
    }

  claim not sequences.occurs(call, steps, from, to)
  decreases steps.size

  if steps[0] != step {
    prove every at: Int { not sequences.occurs(call, steps[1..], at + 1, to) } by {
      needs_every_step(call, steps[1..], step, at + 1, to)
    }
  }
}

// Adding a rule that nothing in the call triggers changes nobody's points.
pub proof fn an_idle_rule_counts_for_nothing(
  agent: Str,
  above: [Rule],
  idle: Rule,
  below: [Rule],
  call: Call,
) {
  require every trigger in idle.triggers {
    every at: Int { not meaning.happens(trigger, at, call) }
  }

  claim scoring.possible_for(agent, above + [idle] + below, call)
    == scoring.possible_for(agent, above + below, call)
  claim scoring.earned_by(agent, above + [idle] + below, call)
    == scoring.earned_by(agent, above + below, call)

  prove not meaning.arose_for(idle, agent, call)
}

// Whatever is on my scorecard, the call had reached me by the time that it was due. If I lost
// for something that arose before the call reached me, then I had time left to do it.
pub proof fn nothing_was_due_before_my_turn(card: Scorecard, rubric: Rubric, call: Call) {
  require is_right_card(card, rubric, call)
  claim every line in card.lines {
    every obligation in line.obligations {
      if obligation.is_broken() {
        any leg in call.legs {
          leg.agent == card.agent
            and (leg.start < obligation.due or leg.start == obligation.arose.at == obligation.due)
        }
      }
    }
  }
}
