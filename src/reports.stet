// A reviewed call as it's handed out: text for people, or JSON for programs.
import json { Json }
import printf
import ./calls { Call }
import ./clock
import ./evidence { Exhibit }
import ./meaning
import ./obligations { Obligation }
import ./rubrics { Percent, Points, Rubric, Rule }
import ./scoring { Line, Scorecard }

pub data Report { call: Text, rubric: Text, agents: List<AgentReport> }

pub data AgentReport {
  agent: Text,
  score: Percent?,
  band: Text,
  automatic_failure: Bool,
  earned: Points,
  possible: Points,
  met: List<Text>,  // the ids of the rules that earned their points
  lost: List<Loss>,
}

pub data Loss {
  rule: Text,
  title: Text,
  points: Points,
  automatic_failure: Bool,
  moments: List<Entry>,
}

pub data Entry { at: Text, agent: Text, tag: Text, note: Text }

pub Report is Json
pub AgentReport is Json { writes_null = true }

pub fn Report.new(rubric: Rubric, call: Call) -> Report fails scoring.UnknownTag {
  claim never panics
  claim fails == any name, _ in call.times { not rubric.tags.has(name) }
  claim if succeeds { result.call == call.id and result.rubric == rubric.name }
  claim if succeeds { call.is_roster(result.agents.map(shown => shown.agent)) }
  claim if succeeds {
    every shown in result.agents {
      has_right_score(shown, rubric, call) and has_right_rules(shown, rubric, call)
    }
  }

  claim if succeeds {
    every shown in result.agents {
      every lost in shown.lost {
        any rule in rubric.rules {
          is_about(lost, rule)
            and are_right_moments(lost.moments, rule, shown.agent, call, rubric.grace)
        }
      }
    }
  }

  // No person is left out, and nor is any rule that they broke.
  claim if succeeds {
    every leg in call.legs {
      (any shown in result.agents { shown.agent == leg.agent }) == not leg.is_queue
    }
  }

  claim if succeeds {
    every shown in result.agents {
      every rule in rubric.rules {
        if meaning.is_broken_by(rule, shown.agent, call, rubric.grace) {
          any lost in shown.lost {
            lost.rule == rule.id and lost.points == rule.points and lost.moments.size > 0
          }
        }
      }
    }
  }

  agents = scoring.review(rubric, call).map(card => agent_report(card, rubric, call))
  Report { call: call.id, rubric: rubric.name, agents }
}

// The points, score and band are those that the rules call for.
pub spec fn has_right_score(shown: AgentReport, rubric: Rubric, call: Call) -> Bool {
  shown.possible == scoring.possible_for(shown.agent, rubric.rules, call, rubric.grace)
    and shown.earned == scoring.earned_by(shown.agent, rubric.rules, call, rubric.grace)
    and shown.automatic_failure == (any rule in rubric.rules {
      rule.is_automatic_failure and meaning.is_broken_by(rule, shown.agent, call, rubric.grace)
    })
    and if shown.automatic_failure {
      shown.score == 0 and shown.band == "Automatic failure"
    } else if shown.possible == 0 {
      shown.score is none and shown.band == "Not scored"
    } else {
      shown.score is some(percent)
        and scoring.is_right_grade(
          :scored(percent, shown.band),
          shown.earned,
          shown.possible,
          rubric,
        )
    }
}

// Each rule that arose for the agent is listed once, as met or as lost, in the rubric's order.
pub spec fn has_right_rules(shown: AgentReport, rubric: Rubric, call: Call) -> Bool {
  arisen = rubric.rules.filter(rule => meaning.arose_for(rule, shown.agent, call, rubric.grace))
  kept = arisen.filter(rule => not meaning.is_broken_by(rule, shown.agent, call, rubric.grace))
  broken = arisen.filter(rule => meaning.is_broken_by(rule, shown.agent, call, rubric.grace))
  shown.met == kept.map(rule => rule.id)
    and shown.lost.size == broken.size
    and every i, lost in shown.lost { is_about(lost, broken[i]) }
}

pub spec fn is_about(lost: Loss, rule: Rule) -> Bool {
  lost.rule == rule.id
    and lost.title == rule.title
    and lost.points == rule.points
    and lost.automatic_failure == rule.is_automatic_failure
}

// Each time that the agent broke the rule is shown. Each moment that's shown really happened, and
// bears fairly on one of those times.
pub spec fn are_right_moments(
  moments: [Entry],
  rule: Rule,
  agent: Str,
  call: Call,
  grace: Int,
) -> Bool {
  (every miss: Obligation {
    if meaning.is_miss(miss, rule, agent, call, grace) {
      any moment in moments {
        any shown: Exhibit { moment.shows(shown) and shown.is_trigger_of(miss) }
      }
    }
  })
    and every moment in moments {
      any shown: Exhibit, miss: Obligation {
        moment.shows(shown)
          and shown.happened(call)
          and meaning.is_miss(miss, rule, agent, call, grace)
          and shown.bears_on(miss, rule.demand)
          and shown.is_fair_to(miss, rule.demand, call, grace)
      }
    }
}

spec fn Entry.shows(self, shown: Exhibit) -> Bool {
  @at == clock.show(shown.at)
    and @agent == shown.agent
    and @tag == shown.tag
    and @note == shown.note
}

// Only the claims read `rubric`.
fn agent_report(card: Scorecard, rubric: Rubric, call: Call) -> AgentReport {
  proved require scoring.is_right_card(card, rubric, call)
  claim has_right_score(result, rubric, call)
  claim has_right_rules(result, rubric, call)
  claim every lost in result.lost {
    any rule in rubric.rules {
      is_about(lost, rule) and are_right_moments(lost.moments, rule, card.agent, call, rubric.grace)
    }
  }

  // Each rule that was lost is listed, with its points and at least one moment.
  claim result.agent == card.agent
    and result.earned == card.earned
    and result.possible == card.possible
  claim every rule in rubric.rules {
    if meaning.is_broken_by(rule, card.agent, call, rubric.grace) {
      any lost in result.lost { lost.rule == rule.id and lost.points == rule.points }
    }
  }

  claim every lost in result.lost { lost.moments.size > 0 }

  // So splitting the lines into met and lost splits the rubric's rules in the same way.
  prove every line in card.lines {
    line.is_lost() == meaning.is_broken_by(line.rule, card.agent, call, rubric.grace)
  }

  proof picks_same_rules(
    card.lines,
    line => line.is_lost(),
    rule => meaning.is_broken_by(rule, card.agent, call, rubric.grace),
  )
  proof picks_same_rules(
    card.lines,
    line => not line.is_lost(),
    rule => not meaning.is_broken_by(rule, card.agent, call, rubric.grace),
  )
  AgentReport {
    agent: card.agent,
    score: card.grade.score(),
    band: card.grade.band(),
    automatic_failure: card.grade is :automatic_failure,
    earned: card.earned,
    possible: card.possible,
    met: card.lines.filter(line => not line.is_lost()).map(line => line.rule.id),
    lost: card.lines
      .filter(line => line.is_lost())
      .map(line => loss(line, card.agent, call, rubric.grace)),
  }
}

proof fn picks_same_rules(lines: [Line], by_line: fn(Line) -> Bool, by_rule: fn(Rule) -> Bool) {
  require every line in lines { by_line(line) == by_rule(line.rule) }
  claim lines.filter(by_line).map(line => line.rule) == lines.map(line => line.rule).filter(by_rule)
}

// Only the claims read `agent` and `grace`.
fn loss(line: Line, agent: Str, call: Call, grace: Int) -> Loss {
  proved require scoring.are_own(line.obligations, line.rule, agent, call, grace)
  claim is_about(result, line.rule)
    and are_right_moments(result.moments, line.rule, agent, call, grace)
  claim if line.is_lost() { result.moments.size > 0 }

  rule = line.rule
  prove every own in line.obligations {
    call.legs.has(own.owner) and meaning.happens(own.arose.trigger, own.arose.at, call)
  }

  exhibits =
    line.obligations.flat_map(obligation => evidence.exhibits(obligation, rule.demand, call))

  // The trigger of each broken obligation is shown, and those stand for all of the agent's misses.
  prove every own in line.obligations {
    if own.is_broken() {
      any shown in exhibits { shown.is_trigger_of(own) }
    }
  }

  prove every miss: Obligation {
    if meaning.is_miss(miss, rule, agent, call, grace) {
      any own in line.obligations { own.arose == miss.arose and own.is_broken() }
    }
  } by {
    if line.obligations.first_where(own => own.arose == miss.arose) is some(own) {
      meaning.has_one_answer(own, miss, rule, call, grace)
    }
  }

  // Nothing is shown that doesn't belong to one of them.
  prove every shown in exhibits {
    shown.happened(call) and any own in line.obligations {
      meaning.is_miss(own, rule, agent, call, grace)
        and shown.bears_on(own, rule.demand)
        and shown.is_fair_to(own, rule.demand, call, grace)
    }
  }

  moments = exhibits.map(shown => Entry {
    at: clock.show(shown.at),
    agent: shown.agent,
    tag: shown.tag,
    note: shown.note,
  })

  prove moments.size == exhibits.size and every i, shown in exhibits { moments[i].shows(shown) }
  Loss {
    rule: rule.id,
    title: rule.title,
    points: rule.points,
    automatic_failure: rule.is_automatic_failure,
    moments,
  }
}

pub fn Report.to_json(self) -> Text {
  claim never panics
  claim json.means(result, self)

  "{json.pretty(json.encode(self))}\n"
}

pub fn Report.to_text(self) -> Text {
  claim never panics

  // After the title come all the lines of each agent in turn, and nothing else.
  spec body = @agents.flat_map(agent => agent.lines())
  spec printed = result.parts('\n')
  claim printed.size == body.size + 2 and printed[body.size + 1].size == 0
  claim every i, line in body { printed[1 + i] == printf.replace_control_chars(line).bytes }

  var lines: List<Text> = ["Call {@call}, scored against {@rubric}"]
  lines.append(@agents.flat_map(agent => agent.lines()))
  safe_text(lines)
}

// A line break or an escape in a name could otherwise forge a line of the report.
pub fn safe_text(lines: [Text]) -> Text {
  proved require lines.size > 0
  spec printed = result.parts('\n')
  claim printed.size == lines.size + 1 and printed[lines.size].size == 0
  claim every i, line in lines { printed[i] == printf.replace_control_chars(line).bytes }

  safe = lines.map(line => printf.replace_control_chars(line))
  proof splits_back(safe)
  "{safe.join("\n")}\n"
}

proof fn splits_back(lines: [Text]) {
  require lines.size > 0, every line in lines { not line.has('\n') }
  claim lines.join("\n").parts('\n') == lines.map(line => line.bytes)
  decreases lines.size

  above = lines[..lines.size - 1]
  if above.size > 0 { splits_back(above) }
}

fn AgentReport.lines(self) -> List<Text> {
  claim result[1] == @headline()
  claim result[if @met.is_empty() { 2 } else { 3 }..] == @lost.flat_map(lost => lost.lines(@agent))

  var lines: List<Text> = ["", @headline()]
  if not @met.is_empty() { lines.push("  Met: {@met.join(", ")}") }
  lines + @lost.flat_map(lost => lost.lines(@agent))
}

fn AgentReport.headline(self) -> Text {
  score = @score else return "{@agent}: {@band} (no points were possible)"
  unit = if @possible == 1 { "point" } else { "points" }
  "{@agent}: {score}%, {@band} ({@earned} of {@possible} {unit})"
}

fn Loss.lines(self, owner: Str) -> List<Text> {
  claim result.size == 1 + @moments.size
  claim result[0].starts_with("  Lost {@points} on {@rule}")
  claim every i, moment in @moments { moment.is_told_by(result[1 + i], owner) }

  failure = if @automatic_failure { ", an automatic failure" } else { "" }
  var lines: List<Text> = ["  Lost {@points} on {@rule}{failure}: {@title}"]
  for moment in @moments { lines.push(moment.line("  ", owner)) }
  lines
}

// A moment names its agent only if that's someone other than `owner`.
pub fn Entry.line(self, indent: Str, owner: Str) -> Text {
  who = if @agent == owner { "" } else { " ({@agent})" }
  "{indent}{@at.pad_start(7)}  {@tag}{who} {@note}"
}

// After its indent, the line has all of the moment and nothing else.
pub spec fn Entry.is_told_by(self, line: Str, owner: Str) -> Bool {
  told = if @agent == owner { "{@at}  {@tag} {@note}" } else { "{@at}  {@tag} ({@agent}) {@note}" }
  line.ends_with(told) and every i in 0..line.size - told.size { line[i] == ' ' }
}
