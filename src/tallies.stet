// Takes each call's report apart into a tally for each person, which a summary adds up.
import ./calls { Call }
import ./meaning
import ./report_meaning
import ./reports { AgentReport, Entry, Report }
import ./rubrics { Points, Rubric, Rule }
import ./scoring
import ./summary_meaning { earned_in, failed_in, forfeited_in, held_by }

// What one person's scorecard in one call adds to a summary.
pub data Tally {
  call: Text,
  earned: Points,
  forfeited: Points,  // what would have been earned, but for an automatic failure
  possible: Points,
  has_failed: Bool,
  met: Set<Text>,                // by the rule's id
  lost: Map<Text, List<Entry>>,  // the moments, by the rule's id
}

pub fn Tally.is_scored(self) -> Bool { @possible > 0 or @has_failed }
pub fn Tally.broke(self, rule: Rule) -> Bool { @lost.has(rule.id) }
pub fn Tally.answered_for(self, rule: Rule) -> Bool { @met.has(rule.id) or @broke(rule) }

pub spec fn Tally.has_points_of(self, agent: Str, rules: [Rule], call: Call, grace: Int) -> Bool {
  @call == call.id
    and @earned == earned_in(call, agent, rules, grace)
    and @forfeited == forfeited_in(call, agent, rules, grace)
    and @possible == scoring.possible_for(agent, rules, call, grace)
    and @has_failed == failed_in(call, agent, rules, grace)
    and @earned <= @possible
}

pub spec fn Tally.is_right_about(self, rule: Rule, agent: Str, call: Call, grace: Int) -> Bool {
  @answered_for(rule) == meaning.arose_for(rule, agent, call, grace)
    and @broke(rule) == meaning.is_broken_by(rule, agent, call, grace)
    and if @lost.get(rule.id) is some(moments) {
      report_meaning.are_right_moments(moments, rule, agent, call, grace)
    } else {
      true
    }
}

pub spec fn Tally.is_right(self, agent: Str, rules: [Rule], call: Call, grace: Int) -> Bool {
  opaque

  @has_points_of(agent, rules, call, grace)
    and every rule in rules { @is_right_about(rule, agent, call, grace) }
}

// There's one tally for each of the calls, in the same order.
pub spec fn are_right(own: [Tally], agent: Str, rules: [Rule], held: [Call], grace: Int) -> Bool {
  own.size == held.size and every i, tally in own { tally.is_right(agent, rules, held[i], grace) }
}

// Only the claims read `rubric`.
fn of_person(shown: AgentReport, rubric: Rubric, call: Call) -> Tally {
  proved require report_meaning.is_right_agent(shown, rubric, call)
  claim result.is_right(shown.agent, rubric.rules, call, rubric.grace)

  made = Tally {
    call: call.id,
    earned: if shown.automatic_failure { 0 } else { shown.earned },
    forfeited: if shown.automatic_failure { shown.earned } else { 0 },
    possible: shown.possible,
    has_failed: shown.automatic_failure,
    met: Set.of(shown.met),
    lost: Map.of(shown.lost, lost => (lost.rule, lost.moments)),
  }

  prove made.has_points_of(shown.agent, rubric.rules, call, rubric.grace)
  prove every rule in rubric.rules {
    made.is_right_about(rule, shown.agent, call, rubric.grace)
  } by {
    lists_by_id(shown, rubric, call, rule)
  }

  made
}

// No two rules have one id, so a report's ids say which rules were met and lost.
proof fn lists_by_id(shown: AgentReport, rubric: Rubric, call: Call, rule: Rule) {
  require report_meaning.has_right_rules(shown, rubric, call), rubric.rules.has(rule)

  spec arose = meaning.arose_for(rule, shown.agent, call, rubric.grace)
  spec is_broken = meaning.is_broken_by(rule, shown.agent, call, rubric.grace)
  claim shown.met.has(rule.id) == (arose and not is_broken)
  claim (any lost in shown.lost { lost.rule == rule.id }) == is_broken
  claim arose or not is_broken

  arisen = rubric.rules.filter(other => meaning.arose_for(other, shown.agent, call, rubric.grace))
  broken = arisen.filter(other => meaning.is_broken_by(other, shown.agent, call, rubric.grace))
  prove shown.lost.map(lost => lost.rule) == broken.map(other => other.id)
  picks_by_id(
    rubric.rules,
    other => meaning.arose_for(other, shown.agent, call, rubric.grace),
    other => meaning.is_broken_by(other, shown.agent, call, rubric.grace),
    rule,
  )
  picks_by_id(
    rubric.rules,
    other => meaning.arose_for(other, shown.agent, call, rubric.grace),
    other => not meaning.is_broken_by(other, shown.agent, call, rubric.grace),
    rule,
  )
}

proof fn picks_by_id(rules: [Rule], first: fn(Rule) -> Bool, second: fn(Rule) -> Bool, rule: Rule) {
  require rules.all_distinct(other => other.id), rules.has(rule)
  claim rules.filter(first).filter(second).map(other => other.id).has(rule.id)
    == (first(rule) and second(rule))
}

// Returns each person's tally, by their name.
fn of_call(rubric: Rubric, call: Call) -> Map<Text, Tally> {
  proved require scoring.are_tags_listed(rubric, call)
  claim every agent: Text { result.has(agent) == call.is_person(agent) }
  claim every agent, found in result { found.is_right(agent, rubric.rules, call, rubric.grace) }

  report = Report(rubric, call) catch _ { panic("the rubric lists the call's tags") }
  Map.of(report.agents, shown => (shown.agent, of_person(shown, rubric, call)))
}

pub spec fn are_split(
  tallies: Map<Text, List<Tally>>,
  rules: [Rule],
  month: [Call],
  grace: Int,
) -> Bool {
  every agent: Text {
    if tallies.get(agent) is some(own) {
      own.size > 0 and are_right(own, agent, rules, held_by(agent, month), grace)
    } else {
      held_by(agent, month).size == 0
    }
  }
}

// Returns each person's tallies, in the order of the calls.
pub fn by_person(rubric: Rubric, calls: [Call]) -> Map<Text, List<Tally>> {
  proved require every call in calls { scoring.are_tags_listed(rubric, call) }
  claim are_split(result, rubric.rules, calls, rubric.grace)

  var tallies = Map<Text, List<Tally>>()
  for i, call in calls {
    invariant are_split(tallies, rubric.rules, calls[..i], rubric.grace)

    // This call joins the calls of each person who held it, and nobody else's.
    prove every agent: Text {
      identical(
        held_by(agent, calls[..i + 1]),
        if call.is_person(agent) {
          held_by(agent, calls[..i]) + [call]
        } else {
          held_by(agent, calls[..i])
        },
      )
    }

    add_each(edit tallies, of_call(rubric, call))
  }

  tallies
}

fn add_each(edit tallies: Map<Text, List<Tally>>, added: Map<Text, Tally>) {
  claim every agent: Text {
    if added.get(agent) is some(last) {
      tallies.get(agent) is some(own)
        and identical(own, ((old tallies).get(agent) else []) + [last])
    } else {
      identical(tallies.get(agent), (old tallies).get(agent))
    }
  }

  for agent, last in added { tallies.get_or_insert(agent, []).push(last) }
}
