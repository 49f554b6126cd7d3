// The library's entry point: `review` scores a call against a rubric.
import ./calls { Call, Tag }
import ./clock
import ./obligations { Obligation }
import ./rubrics { Percent, Points, Rubric, Rule }

// A rule that arose for an agent, and each time that it did. However often that was, the rule
// counts once, so that doing it right later can't water down a miss.
pub data Line { rule: Rule, obligations: List<Obligation> }

pub fn Line.is_lost(self) -> Bool { @obligations.any(obligation => obligation.is_broken()) }

pub type Grade =
  | scored(percent: Percent, band: Text)
  | automatic_failure
  | not_scored  // No points were possible.

pub fn Grade.score(self) -> Percent? {
  match self {
    :scored(percent, _) => percent
    :automatic_failure => 0
    :not_scored => none
  }
}

pub fn Grade.band(self) -> Text {
  match self {
    :scored(_, band) => band
    :automatic_failure => "Automatic failure"
    :not_scored => "Not scored"
  }
}

pub data Scorecard {
  agent: Text,
  lines: List<Line>,
  earned: Points,
  possible: Points,
  grade: Grade,
}

// A misspelled tag would otherwise hide a disclosure, or cost an agent a step that they did.
pub data UnknownTag { tag: Tag }

pub UnknownTag is Shown {
  fn text(self) -> Text {
    "{@tag.name} at {clock.show(@tag.at)} isn't one of the rubric's tags"
  }
}

// Returns a scorecard for each agent, in the order in which they first held the call.
pub fn review(rubric: Rubric, call: Call) -> List<Scorecard> {
  for name, times in call.times {
    if not rubric.tags.has(name) { fail UnknownTag { tag: Tag { at: times[0], name } } }
  }

  by_rule = rubric.rules.map(rule => counted_by_agent(rule, call))
  call.agents().map(agent => scorecard(agent, lines_for(agent, rubric.rules, by_rule), rubric))
}

// A waived obligation is treated as if it never arose.
fn counted_by_agent(rule: Rule, call: Call) -> Map<Text, List<Obligation>> {
  counted = obligations.of_rule(rule, call).filter(obligation => obligation.outcome is not :waived)
  counted.group_by(obligation => obligation.owner.agent)
}

fn lines_for(agent: Str, rules: [Rule], by_rule: [Map<Text, List<Obligation>>]) -> List<Line> {
  var lines = List<Line>()
  for i, rule in rules {
    if by_rule[i].get(agent) is some(own) { lines.push(Line { rule, obligations: own }) }
  }

  lines
}

fn scorecard(agent: Str, take lines: List<Line>, rubric: Rubric) -> Scorecard {
  possible = lines.sum(line => line.rule.points)
  earned = lines.sum(line => if line.is_lost() { 0 } else { line.rule.points })
  has_failed = lines.any(line => line.rule.is_automatic_failure and line.is_lost())
  grade: Grade = if has_failed { :automatic_failure } else { grade_for(earned, possible, rubric) }
  Scorecard { agent, lines, earned, possible, grade }
}

// The score is rounded down, so that rounding never lifts an agent into a higher band.
fn grade_for(earned: Points, possible: Points, rubric: Rubric) -> Grade {
  if possible == 0 { return :not_scored }
  percent = Int(i128(earned) * 100 / i128(possible))
  :scored(percent, rubric.band_for(percent).name)
}
