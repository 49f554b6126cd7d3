// A summary as it's handed out: text for people, or JSON for programs.
part of summaries

pub fn Summary.to_json(self) -> Text {
  claim never panics

  "{json.pretty(json.encode(self))}\n"
}

pub fn Summary.to_text(self) -> Text {
  claim never panics

  // After the title come all the lines of each person in turn.
  spec body = @agents.flat_map(agent => agent.lines())
  spec printed = result.parts('\n')
  claim printed.size == body.size + max(1, @team.size) + 4
  claim every i, line in body { printed[1 + i] == printf.replace_control_chars(line).bytes }

  var lines: List<Text> = ["{counted(@calls, "call")}, scored against {@rubric}"]
  lines.append(@agents.flat_map(agent => agent.lines()))
  lines.append(["", "Team"])
  lines.append(@team.map(total => total.line("scorecard")))
  if @team.is_empty() { lines.push("  Nothing lost") }
  wording.safe_text(lines)
}

fn AgentSummary.lines(self) -> List<Text> {
  claim result[1] == @headline()
  claim result[if @met.is_empty() { 2 } else { 3 }..]
    == @lost.flat_map(lost => lost.lines(@agent)) + @forfeited.map(forfeit => forfeit.line())

  wording.section_start(@headline(), @met)
    + @lost.flat_map(lost => lost.lines(@agent))
    + @forfeited.map(forfeit => forfeit.line())
}

fn AgentSummary.headline(self) -> Text {
  totals = "{wording.points(@earned, @possible)}, {counted(@scored_calls, "scored call")}"
  wording.headline(@agent, @score, @band, totals)
}

fn AgentLoss.lines(self, owner: Str) -> List<Text> {
  claim result[0].starts_with("  Lost {@total.value.points} on {@total.value.rule}")
  claim result[1..] == @calls.flat_map(call => call.lines(owner))

  [@total.value.line("call")] + @calls.flat_map(call => call.lines(owner))
}

fn CallMoments.lines(self, owner: Str) -> List<Text> {
  claim result.size == 1 + @moments.size and result[0] == "    Call {@call}"
  claim every i, moment in @moments { moment.is_told_by(result[1 + i], owner) }

  ["    Call {@call}"] + @moments.map(moment => moment.line("    ", owner))
}

// `noun` is what the counts are of.
fn RuleTotal.line(self, noun: Str) -> Text {
  how_often = if @is_never {
    counted(@broken, noun)
  } else {
    "{@broken} of {counted(@arose, noun)}"
  }

  "{wording.loss(@points, @rule, @automatic_failure)}, in {how_often}: {@title}"
}

fn Forfeit.line(self) -> Text {
  "  Forfeited {@points} in call {@call}, for an automatic failure"
}
