// Adds up each person's obligations in a call, into a scorecard with points and a grade.
import ./calls { Call, Tag }
import ./clock { Seconds }
import ./meaning { arose_for, is_broken_by }
import ./obligations { Obligation }
import ./rubrics { Percent, Points, Rubric, Rule }

// A rule that arose for an agent, and each time that it did. However often that was, the rule
// counts once, so that doing it right later can't water down a miss.
pub data Line { rule: Rule, obligations: List<Obligation> }

pub fn Line.is_lost(self) -> Bool { @obligations.any(obligation => obligation.is_broken()) }

pub type Grade =
  | scored(percent: Percent, band: Text)
  | automatic_failure
  | not_scored  // No points were possible.

pub fn Grade.score(self) -> Percent? {
  match self {
    :scored(percent, _) => percent
    :automatic_failure => 0
    :not_scored => none
  }
}

pub fn Grade.band(self) -> Text {
  match self {
    :scored(_, band) => band
    :automatic_failure => "Automatic failure"
    :not_scored => "Not scored"
  }
}

pub data Scorecard {
  agent: Text,
  lines: List<Line>,
  earned: Points,
  possible: Points,
  grade: Grade,
}

// A misspelled tag would otherwise hide a disclosure, or cost an agent a step that they did.
pub data UnknownTag { tag: Tag }

pub UnknownTag is Shown {
  fn text(self) -> Text {
    "{@tag.name} at {clock.show(@tag.at)} isn't one of the rubric's tags"
  }
}

// Returns a scorecard for each person, in the order in which they first held the call.
pub fn review(rubric: Rubric, call: Call) -> List<Scorecard> {
  claim never panics
  claim succeeds == are_tags_listed(rubric, call)

  // Each person who held the call has one scorecard, and nobody else has any.
  claim if succeeds { call.is_roster(result.map(card => card.agent)) }
  claim if succeeds {
    every card in result { is_right_card(card, rubric, call) }
  }

  check_tags(rubric, call)
  by_rule = rubric.rules.map(rule => counted_by_agent(rule, call, rubric.grace))
  call.people().map(agent => scorecard(agent, rubric, by_rule, call))
}

// This is the only way that a review can fail.
pub fn check_tags(rubric: Rubric, call: Call) fails UnknownTag {
  claim succeeds == are_tags_listed(rubric, call)

  for name, times in call.times {
    if not rubric.tags.has(name) { fail UnknownTag { tag: Tag { at: times[0], name } } }
  }
}

pub spec fn are_tags_listed(rubric: Rubric, call: Call) -> Bool {
  every name, _ in call.times { rubric.tags.has(name) }
}

pub spec fn is_right_card(card: Scorecard, rubric: Rubric, call: Call) -> Bool {
  are_right_lines(card.lines, card.agent, rubric.rules, call, rubric.grace)
    and card.possible == possible_for(card.agent, rubric.rules, call, rubric.grace)
    and card.earned == earned_by(card.agent, rubric.rules, call, rubric.grace)
    and if any rule in rubric.rules {
      rule.is_automatic_failure and is_broken_by(rule, card.agent, call, rubric.grace)
    } {
      card.grade is :automatic_failure
    } else {
      is_right_grade(card.grade, card.earned, card.possible, rubric)
    }
}

pub spec fn possible_for(agent: Str, rules: [Rule], call: Call, grace: Int) -> Int {
  rules.sum(rule => if arose_for(rule, agent, call, grace) { rule.points } else { 0 })
}

pub spec fn earned_by(agent: Str, rules: [Rule], call: Call, grace: Int) -> Int {
  rules.sum(
    rule => if arose_for(rule, agent, call, grace) and not is_broken_by(rule, agent, call, grace) {
      rule.points
    } else {
      0
    }
  )
}

// There's one line for each rule that arose for the agent, in the rubric's order.
pub spec fn are_right_lines(
  lines: [Line],
  agent: Str,
  rules: [Rule],
  call: Call,
  grace: Int,
) -> Bool {
  lines.map(line => line.rule) == rules.filter(rule => arose_for(rule, agent, call, grace))
    and (every line in lines {
      rules.has(line.rule) and are_own(line.obligations, line.rule, agent, call, grace)
    })
    and every rule in rules {
      if arose_for(rule, agent, call, grace) {
        any line in lines { line.rule == rule }
      }
    }
}

// The obligations are the agent's under this rule: all of them, once each, in the order of time.
pub spec fn are_own(own: [Obligation], rule: Rule, agent: Str, call: Call, grace: Int) -> Bool {
  opaque

  own.size > 0
    and obligations.are_in_order(own)
    and (every obligation in own { meaning.counts(obligation, rule, agent, call, grace) })
    and (every obligation in own {
      meaning.has_true_evidence(obligation, rule.demand, call, grace)
    })
    and (every right: Obligation {
      if meaning.counts(right, rule, agent, call, grace) {
        any found in own { found.arose == right.arose }
      }
    })
    and is_broken_by(rule, agent, call, grace)
      == any obligation in own { obligation.outcome is not :met }
}

pub spec fn is_right_grade(grade: Grade, earned: Int, possible: Int, rubric: Rubric) -> Bool {
  if possible == 0 { return grade is :not_scored }
  grade is :scored(percent, name)
    and percent * possible <= earned * 100 < (percent + 1) * possible
    and any band in rubric.bands { band.name == name and rubric.is_band_for(band, percent) }
}

spec fn is_right_split(
  split: Map<Text, List<Obligation>>,
  rule: Rule,
  call: Call,
  grace: Int,
) -> Bool {
  every agent: Text {
    if split.get(agent) is some(own) {
      are_own(own, rule, agent, call, grace)
    } else {
      not arose_for(rule, agent, call, grace)
    }
  }
}

fn counted_by_agent(rule: Rule, call: Call, grace: Seconds) -> Map<Text, List<Obligation>> {
  claim is_right_split(result, rule, call, grace)

  all = obligations.of_rule(rule, call, grace)
  prove every a: Obligation, b: Obligation {
    if meaning.is_right(a, rule, call, grace)
        and meaning.is_right(b, rule, call, grace)
        and a.arose == b.arose {
      a.owner == b.owner
        and (a.outcome is :met) == (b.outcome is :met)
        and (a.outcome is :waived) == (b.outcome is :waived)
    }
  } by {
    // So the obligations that were found stand for all that `arose_for` ranges over.
    meaning.has_one_answer(a, b, rule, call, grace)
  }

  counted = all.filter(obligation => obligation.is_counted())
  prove every right: Obligation {
    if meaning.is_right(right, rule, call, grace) and right.is_counted() {
      any found in counted {
        found.arose == right.arose
          and found.owner == right.owner
          and (found.outcome is :met) == (right.outcome is :met)
      }
    }
  }

  split = counted.group_by(obligation => obligation.owner.agent)
  prove every agent, own in split {
    every found in own { counted.has(found) and found.owner.agent == agent }
  }

  proof obligations.filter_keeps_order(all, obligation => obligation.is_counted())
  prove every agent, own in split { obligations.are_in_order(own) } by {
    obligations.filter_keeps_order(counted, obligation => obligation.owner.agent == agent)
  }

  prove every found in counted { split.get(found.owner.agent) is some(own) and own.has(found) }
  prove every agent, own in split {
    every found in own { meaning.counts(found, rule, agent, call, grace) }
  }

  split
}

// `by_rule` has an entry for each of the rubric's rules. Only the claims read `call`.
fn scorecard(
  agent: Str,
  rubric: Rubric,
  by_rule: [Map<Text, List<Obligation>>],
  call: Call,
) -> Scorecard {
  proved require by_rule.size == rubric.rules.size
  proved require every i in 0..by_rule.size {
    is_right_split(by_rule[i], rubric.rules[i], call, rubric.grace)
  }

  claim result.agent == agent and is_right_card(result, rubric, call)

  var lines = List<Line>(), earned = 0, possible = 0, has_failed = false
  for i, rule in rubric.rules {
    invariant are_right_lines(lines, agent, rubric.rules[..i], call, rubric.grace)

    // The totals are those of the rules so far.
    invariant possible == possible_for(agent, rubric.rules[..i], call, rubric.grace)
    invariant earned == earned_by(agent, rubric.rules[..i], call, rubric.grace)
    invariant 0 <= earned <= possible <= rubric.rules[..i].sum(done => done.points)
    invariant has_failed == any done in rubric.rules[..i] {
      done.is_automatic_failure and is_broken_by(done, agent, call, rubric.grace)
    }

    // The rubric's points can be added up, so the agent's can't overflow.
    prove rubric.rules[..i + 1].sum(done => done.points) <= rubric.rules.sum(done => done.points)

    // Without these two steps, the first invariant needs the longer search.
    proof filter_join(rubric.rules[..i], [rule], done => arose_for(done, agent, call, rubric.grace))
    prove if by_rule[i].get(agent) is some(found) {
      are_own(found, rule, agent, call, rubric.grace)
        and meaning.counts(found[0], rule, agent, call, rubric.grace)
        and arose_for(rule, agent, call, rubric.grace)
    } else {
      not arose_for(rule, agent, call, rubric.grace)
    }

    own = by_rule[i].get(agent) else continue
    line = Line { rule, obligations: own }
    possible += rule.points
    if not line.is_lost() {
      earned += rule.points
    } else if rule.is_automatic_failure {
      has_failed = true
    }

    lines.push(line)
  }

  grade: Grade = if has_failed { :automatic_failure } else { grade_for(earned, possible, rubric) }
  Scorecard { agent, lines, earned, possible, grade }
}

// The score is rounded down, so that rounding never lifts an agent into a higher band.
pub fn grade_for(earned: Points, possible: Points, rubric: Rubric) -> Grade {
  proved require earned <= possible
  claim never panics
  claim is_right_grade(result, earned, possible, rubric)

  if possible == 0 { return :not_scored }
  percent = Int(i128(earned) * 100 / i128(possible))
  :scored(percent, rubric.band_for(percent).name)
}
