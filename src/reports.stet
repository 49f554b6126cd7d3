// A reviewed call as it's handed out: text for people, or JSON for programs.
import json { Json }
import printf
import ./calls { Call }
import ./clock
import ./evidence
import ./meaning
import ./rubrics { Percent, Points, Rubric, Rule }
import ./scoring { Line, Scorecard }

pub data Report { call: Text, rubric: Text, agents: List<AgentReport> }

pub data AgentReport {
  agent: Text,
  score: Percent?,
  band: Text,
  automatic_failure: Bool,
  earned: Points,
  possible: Points,
  met: List<Text>,  // the ids of the rules that earned their points
  lost: List<Loss>,
}

pub data Loss {
  rule: Text,
  title: Text,
  points: Points,
  automatic_failure: Bool,
  moments: List<Entry>,
}

pub data Entry { at: Text, agent: Text, tag: Text, note: Text }

pub Report is Json
pub AgentReport is Json { writes_null = true }

pub fn Report.new(rubric: Rubric, call: Call) -> Report {
  claim fails == any name, _ in call.times { not rubric.tags.has(name) }
  claim if succeeds { result.call == call.id and result.rubric == rubric.name }
  claim if succeeds { call.is_roster(result.agents.map(shown => shown.agent)) }
  claim if succeeds {
    every shown in result.agents {
      has_right_score(shown, rubric, call) and has_right_rules(shown, rubric, call)
    }
  }

  // No agent is left out, and nor is any rule that they broke.
  claim if succeeds {
    every leg in call.legs {
      any shown in result.agents { shown.agent == leg.agent }
    }
  }

  claim if succeeds {
    every shown in result.agents {
      every rule in rubric.rules {
        if meaning.is_broken_by(rule, shown.agent, call) {
          any lost in shown.lost {
            lost.rule == rule.id and lost.points == rule.points and lost.moments.size > 0
          }
        }
      }
    }
  }

  agents = scoring.review(rubric, call).map(card => agent_report(card, rubric, call))
  Report { call: call.id, rubric: rubric.name, agents }
}

pub spec fn has_right_score(shown: AgentReport, rubric: Rubric, call: Call) -> Bool {
  shown.possible == scoring.possible_for(shown.agent, rubric.rules, call)
    and shown.earned == scoring.earned_by(shown.agent, rubric.rules, call)
    and shown.automatic_failure == (any rule in rubric.rules {
      rule.is_automatic_failure and meaning.is_broken_by(rule, shown.agent, call)
    })
    and if shown.automatic_failure {
      shown.score == 0 and shown.band == "Automatic failure"
    } else if shown.possible == 0 {
      shown.score is none and shown.band == "Not scored"
    } else {
      shown.score is some(percent)
        and scoring.is_right_grade(
          :scored(percent, shown.band),
          shown.earned,
          shown.possible,
          rubric,
        )
    }
}

// Each rule that arose for the agent is listed once, as met or as lost, in the rubric's order.
pub spec fn has_right_rules(shown: AgentReport, rubric: Rubric, call: Call) -> Bool {
  arisen = rubric.rules.filter(rule => meaning.arose_for(rule, shown.agent, call))
  kept = arisen.filter(rule => not meaning.is_broken_by(rule, shown.agent, call))
  broken = arisen.filter(rule => meaning.is_broken_by(rule, shown.agent, call))
  shown.met == kept.map(rule => rule.id)
    and shown.lost.size == broken.size
    and every i, lost in shown.lost { is_about(lost, broken[i]) }
}

pub spec fn is_about(lost: Loss, rule: Rule) -> Bool {
  lost.rule == rule.id
    and lost.title == rule.title
    and lost.points == rule.points
    and lost.automatic_failure == rule.is_automatic_failure
}

// Only the claims read `rubric`.
fn agent_report(card: Scorecard, rubric: Rubric, call: Call) -> AgentReport {
  proved require scoring.is_right_card(card, rubric, call)

  claim has_right_score(result, rubric, call)
  claim has_right_rules(result, rubric, call)

  // Each rule that was lost is listed, with its points and at least one moment.
  claim result.agent == card.agent
    and result.earned == card.earned
    and result.possible == card.possible
  claim every rule in rubric.rules {
    if meaning.is_broken_by(rule, card.agent, call) {
      any lost in result.lost { lost.rule == rule.id and lost.points == rule.points }
    }
  }

  claim every lost in result.lost { lost.moments.size > 0 }

  prove every line in card.lines {
    line.is_lost() == meaning.is_broken_by(line.rule, card.agent, call)
  }

  proof picks_same_rules(
    card.lines,
    line => line.is_lost(),
    rule => meaning.is_broken_by(rule, card.agent, call),
  )
  proof picks_same_rules(
    card.lines,
    line => not line.is_lost(),
    rule => not meaning.is_broken_by(rule, card.agent, call),
  )
  AgentReport {
    agent: card.agent,
    score: card.grade.score(),
    band: card.grade.band(),
    automatic_failure: card.grade is :automatic_failure,
    earned: card.earned,
    possible: card.possible,
    met: card.lines.filter(line => not line.is_lost()).map(line => line.rule.id),
    lost: card.lines.filter(line => line.is_lost()).map(line => loss(line, call)),
  }
}

proof fn picks_same_rules(lines: [Line], by_line: fn(Line) -> Bool, by_rule: fn(Rule) -> Bool) {
  require every line in lines { by_line(line) == by_rule(line.rule) }
  claim lines.filter(by_line).map(line => line.rule) == lines.map(line => line.rule).filter(by_rule)
}

fn loss(line: Line, call: Call) -> Loss {
  claim is_about(result, line.rule)
  claim if line.is_lost() { result.moments.size > 0 }

  rule = line.rule
  exhibits =
    line.obligations.flat_map(obligation => evidence.exhibits(obligation, rule.demand, call))
  Loss {
    rule: rule.id,
    title: rule.title,
    points: rule.points,
    automatic_failure: rule.is_automatic_failure,
    moments: exhibits.map(shown => Entry {
      at: clock.show(shown.at),
      agent: shown.agent,
      tag: shown.tag,
      note: shown.note,
    }),
  }
}

pub fn Report.to_json(self) -> Text { "{json.pretty(json.encode(self))}\n" }

pub fn Report.to_text(self) -> Text {
  var lines: List<Text> = ["Call {@call}, scored against {@rubric}"]
  for agent in @agents {
    lines.push("")
    lines.push(agent.headline())
    if not agent.met.is_empty() { lines.push("  Met: {agent.met.join(", ")}") }
    for lost in agent.lost { lines.append(lost.lines(agent.agent)) }
  }

  // A line break or an escape in a name could otherwise forge a line of the report.
  lines.map(line => "{printf.replace_control_chars(line)}\n").join("")
}

fn AgentReport.headline(self) -> Text {
  score = @score else return "{@agent}: {@band} (no points were possible)"
  "{@agent}: {score}%, {@band} ({@earned} of {@possible.with_noun("point", "points")})"
}

// A moment names its agent only if that's someone other than `owner`.
fn Loss.lines(self, owner: Str) -> List<Text> {
  failure = if @automatic_failure { ", an automatic failure" } else { "" }
  var lines: List<Text> = ["  Lost {@points} on {@rule}{failure}: {@title}"]
  for moment in @moments {
    who = if moment.agent == owner { "" } else { " ({moment.agent})" }
    lines.push("  {moment.at.pad_start(7)}  {moment.tag}{who} {moment.note}")
  }

  lines
}
