// The harms that must never happen, in the words of those they'd hurt. Each lemma is about any
// scorecard or report that meets the claims of `scoring.review` or `Report.new`.
import ./calls { Call, Leg, Tag }
import ./meaning
import ./obligations { Obligation, Occasion }
import ./report_meaning
import ./reports { AgentReport }
import ./rubrics { FollowUp, Rubric, Rule }
import ./scoring { Line, Scorecard, is_right_card }
import ./sequences { Gap, Opening }

// If a step wasn't tagged before a disclosure, then the person who held the call loses that rule,
// whatever happened later.
pub proof fn a_late_check_excuses_nothing(
  card: Scorecard,
  rubric: Rubric,
  call: Call,
  rule: Rule,
  disclosure: Occasion,
  holder: Leg,
  step: Text,
) {
  require is_right_card(card, rubric, call), rubric.rules.has(rule)
  require rule.demand is :before(needed) and needed.steps.has(step)
  require disclosure.trigger is :tag(name) and call.is_tagged(name, disclosure.at)
  require rule.triggers.has(disclosure.trigger)
  require call.is_held_by(holder, disclosure.at), holder.agent == card.agent, not holder.is_queue
  require every at: Int {
    if call.is_tagged(step, at) { at >= disclosure.at }
  }

  claim any line in card.lines { line.rule == rule and line.is_lost() }
  claim card.earned <= card.possible - rule.points
  claim if rule.is_automatic_failure { card.grade is :automatic_failure }

  if rule.demand is :before(needed) {
    prove every from: Int {
      not sequences.occurs(call, needed.steps, from, disclosure.at - 1)
    } by {
      needs_every_step(call, needed.steps, step, from, disclosure.at - 1)
    }
  }

  gap = Gap {
    step,
    opening: Opening { from: 0, cause: :call_start },
    counted: [],
    too_early: none,
    too_late: none,
  }

  missed = Obligation {
    arose: disclosure,
    due: disclosure.at,
    owner: holder,
    outcome: :missed(gap),
  }

  prove meaning.counts(missed, rule, card.agent, call, rubric.grace)
}

pub proof fn needs_every_step(call: Call, steps: [Text], step: Text, from: Int, to: Int) {
  require steps.has(step),
    every at: Int {
      if call.is_tagged(step, at) { at > to }
    }

  claim not sequences.occurs(call, steps, from, to)
  decreases steps.size

  if steps[0] != step {
    prove every at: Int { not sequences.occurs(call, steps[1..], at + 1, to) } by {
      needs_every_step(call, steps[1..], step, at + 1, to)
    }
  }
}

// Adding a rule that nothing in the call triggers changes nobody's points.
pub proof fn an_idle_rule_counts_for_nothing(
  agent: Str,
  above: [Rule],
  idle: Rule,
  below: [Rule],
  call: Call,
  grace: Int,
) {
  require every trigger in idle.triggers {
    every at: Int { not meaning.happens(trigger, at, call) }
  }

  claim scoring.possible_for(agent, above + [idle] + below, call, grace)
    == scoring.possible_for(agent, above + below, call, grace)
  claim scoring.earned_by(agent, above + [idle] + below, call, grace)
    == scoring.earned_by(agent, above + below, call, grace)

  prove not meaning.arose_for(idle, agent, call, grace)
}

// Whatever is on my scorecard, the call had reached me by the time that it was due. If I lost
// for something that arose before the call reached me, then its deadline was still ahead.
pub proof fn nothing_was_due_before_my_turn(card: Scorecard, rubric: Rubric, call: Call) {
  require is_right_card(card, rubric, call)
  claim every line in card.lines {
    every obligation in line.obligations {
      if obligation.is_broken() {
        any leg in call.legs {
          leg.agent == card.agent
            and (leg.start < obligation.due or leg.start == obligation.arose.at == obligation.due)
        }
      }
    }
  }

  prove every line in card.lines {
    every obligation in line.obligations {
      meaning.counts(obligation, line.rule, card.agent, call, rubric.grace)
        and call.legs.has(obligation.owner)
    }
  }
}

// Having had the call at some other time isn't enough. If I lost for something, then I had the call
// in a second from its trigger to its deadline, or it was my own handoff.
pub proof fn it_was_owed_on_my_turn(
  card: Scorecard,
  rubric: Rubric,
  call: Call,
  line: Line,
  miss: Obligation,
) {
  require is_right_card(card, rubric, call),
    card.lines.has(line),
    line.obligations.has(miss),
    miss.is_broken()
  claim miss.owner.agent == card.agent
  claim (any at in miss.arose.at..=miss.due { call.is_held_by(miss.owner, at) })
    or miss.arose.trigger is :handed_off and call.is_held_by(miss.owner, miss.due - 1)

  prove meaning.counts(miss, line.rule, card.agent, call, rubric.grace)
  prove call.is_held_by(miss.owner, miss.owner.start)
}

// If I lost for steps that I took over, then I could have finished them. When I picked up, there
// was a second left for each one that hadn't been done.
pub proof fn what_i_took_over_could_be_done(
  card: Scorecard,
  rubric: Rubric,
  call: Call,
  line: Line,
  owed: FollowUp,
  miss: Obligation,
) {
  require is_right_card(card, rubric, call), card.lines.has(line), line.obligations.has(miss)
  require line.rule.demand == :after(owed), miss.is_broken(), miss.arose.at < miss.owner.start
  claim any done in 0..=owed.steps.size {
    sequences.occurs(call, owed.steps[..done], miss.arose.at, miss.owner.start - 1)
      and owed.steps.size - done <= miss.due - miss.owner.start + 1
  }

  prove meaning.counts(miss, line.rule, card.agent, call, rubric.grace)

  // No step was overdue in some second of my turn, so none was at its start.
  arose = miss.arose.at
  start = miss.owner.start
  prove every at: Int {
    if start <= at and not meaning.is_overdue(at, owed.steps, arose, miss.due, call) {
      not meaning.is_overdue(start, owed.steps, arose, miss.due, call)
    }
  } by {
    was_not_overdue_earlier(start, at, owed.steps, arose, miss.due, call)
  }
}

proof fn was_not_overdue_earlier(
  earlier: Int,
  now: Int,
  steps: [Text],
  arose: Int,
  due: Int,
  call: Call,
) {
  require earlier <= now, not meaning.is_overdue(now, steps, arose, due, call)
  claim not meaning.is_overdue(earlier, steps, arose, due, call)

  done = max(0, steps.size - (due - now + 1))
  fewer = max(0, steps.size - (due - earlier + 1))
  each_step_takes_a_second(call, steps[..done], fewer, arose, now - 1)
}

proof fn each_step_takes_a_second(call: Call, steps: [Text], count: Int, from: Int, to: Int) {
  require 0 <= count <= steps.size, sequences.occurs(call, steps, from, to)
  claim steps.size == 0 or from + steps.size - 1 <= to
  claim sequences.occurs(call, steps[..count], from, to - (steps.size - count))
  decreases steps.size

  if steps.size > 0 {
    rest = max(0, count - 1)
    prove every at: Int {
      if at <= to and sequences.occurs(call, steps[1..], at + 1, to) {
        at + steps.size - 1 <= to
          and sequences.occurs(call, steps[1..][..rest], at + 1, to - (steps.size - 1 - rest))
      }
    } by {
      each_step_takes_a_second(call, steps[1..], rest, at + 1, to)
    }
  }
}

// A queue has no scorecard to earn or lose anything on.
pub proof fn a_queue_answers_for_nothing(cards: [Scorecard], call: Call, queue: Leg) {
  require call.is_roster(cards.map(card => card.agent)), call.legs.has(queue), queue.is_queue
  claim every card in cards { card.agent != queue.agent }
}

// What arose on a person's turn and wasn't waived is on exactly one scorecard, which is a person's,
// wherever the call went next. `Rubric.new` accepts only rules that are usable.
pub proof fn one_person_answers_for_it(
  cards: [Scorecard],
  rubric: Rubric,
  call: Call,
  rule: Rule,
  obligation: Obligation,
  holder: Leg,
) {
  require call.is_roster(cards.map(card => card.agent))
  require every card in cards { is_right_card(card, rubric, call) }
  require rubric.rules.has(rule), rule.is_usable(rubric.tags)
  require meaning.is_right(obligation, rule, call, rubric.grace), obligation.outcome is not :waived
  require meaning.is_holder(holder, obligation.arose, call), not holder.is_queue
  claim any i in 0..cards.size {
    call.is_person(cards[i].agent)
      and every j in 0..cards.size { is_on(cards[j], rule, obligation.arose) == (j == i) }
  }

  owner = obligation.owner
  prove call.legs.has(owner) and not owner.is_queue
  prove every card in cards {
    is_on(card, rule, obligation.arose) == (card.agent == owner.agent)
  } by {
    is_on_its_owners_card(card, rubric, call, rule, obligation)
  }
}

proof fn is_on_its_owners_card(
  card: Scorecard,
  rubric: Rubric,
  call: Call,
  rule: Rule,
  obligation: Obligation,
) {
  require is_right_card(card, rubric, call), rubric.rules.has(rule)
  require meaning.counts(obligation, rule, obligation.owner.agent, call, rubric.grace)
  claim is_on(card, rule, obligation.arose) == (card.agent == obligation.owner.agent)

  prove every line in card.lines {
    every own in line.obligations {
      if line.rule == rule and own.arose == obligation.arose {
        card.agent == obligation.owner.agent
      }
    }
  } by {
    prove meaning.counts(own, rule, card.agent, call, rubric.grace)
    meaning.has_one_answer(own, obligation, rule, call, rubric.grace)
  }
}

pub spec fn is_on(card: Scorecard, rule: Rule, arose: Occasion) -> Bool {
  any line in card.lines {
    line.rule == rule and any obligation in line.obligations { obligation.arose == arose }
  }
}

// In a call with no queue, steps that pass on are simply those of whoever has the call.
pub proof fn only_a_queue_is_passed_over(call: Call, owner: Leg, from: Int, to: Int) {
  require 0 <= from <= to, every leg in call.legs { not leg.is_queue }
  claim call.is_left_with(owner, from, to) == call.is_held_by(owner, to)
}

// If something that fails a call was tagged while I had it, my report says 0%, whatever the rule's
// points and whatever else I did.
pub proof fn a_forbidden_tag_fails_its_agent(
  shown: AgentReport,
  rubric: Rubric,
  call: Call,
  rule: Rule,
  tag: Tag,
  holder: Leg,
) {
  require report_meaning.has_right_score(shown, rubric, call), rubric.rules.has(rule)
  require rule.demand is :forbidden, rule.is_automatic_failure, rule.triggers.has(:tag(tag.name))
  require call.is_tagged(tag.name, tag.at),
    call.is_held_by(holder, tag.at),
    holder.agent == shown.agent,
    not holder.is_queue
  claim shown.automatic_failure and shown.score == 0

  arose = Occasion { at: tag.at, trigger: :tag(tag.name) }
  violation = Obligation { arose, due: tag.at, owner: holder, outcome: :violated }
  prove meaning.is_miss(violation, rule, shown.agent, call, rubric.grace)
}

// Each rule that I broke is among my losses, with its points and at least one moment behind it.
pub proof fn my_losses_come_with_moments(shown: AgentReport, rubric: Rubric, call: Call) {
  require report_meaning.is_right_agent(shown, rubric, call)
  claim every rule in rubric.rules {
    if meaning.is_broken_by(rule, shown.agent, call, rubric.grace) {
      any lost in shown.lost { lost.rule == rule.id and lost.points == rule.points }
    }
  }

  claim every lost in shown.lost { lost.moments.size > 0 }
}

// The losses that I'm shown account for every point that I didn't earn, and for no more.
pub proof fn my_losses_add_up(shown: AgentReport, rubric: Rubric, call: Call) {
  require report_meaning.has_right_score(shown, rubric, call),
    report_meaning.has_right_rules(shown, rubric, call)
  claim shown.lost.sum(lost => lost.points) == shown.possible - shown.earned

  broken = rubric.rules
    .filter(rule => meaning.arose_for(rule, shown.agent, call, rubric.grace))
    .filter(rule => meaning.is_broken_by(rule, shown.agent, call, rubric.grace))
  prove shown.lost.sum(lost => lost.points) == broken.sum(rule => rule.points)
  unearned_is_broken(shown.agent, rubric.rules, call, rubric.grace)
}

proof fn unearned_is_broken(agent: Str, rules: [Rule], call: Call, grace: Int) {
  claim scoring.possible_for(agent, rules, call, grace)
      - scoring.earned_by(agent, rules, call, grace)
    == rules
      .filter(rule => meaning.arose_for(rule, agent, call, grace))
      .filter(rule => meaning.is_broken_by(rule, agent, call, grace))
      .sum(rule => rule.points)
  decreases rules.size

  if rules.size > 0 {
    unearned_is_broken(agent, rules[..rules.size - 1], call, grace)
  }
}
