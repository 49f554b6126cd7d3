// A summary as it's handed out: text for people, or JSON for programs.
part of summaries

pub fn Summary.to_json(self) -> Text { "{json.pretty(json.encode(self))}\n" }

pub fn Summary.to_text(self) -> Text {
  var lines: List<Text> = ["{counted(@calls, "call")}, scored against {@rubric}"]
  lines.append(@agents.flat_map(agent => agent.lines()))
  lines.append(["", "Team"])
  lines.append(@team.map(total => total.line("scorecard")))
  if @team.is_empty() { lines.push("  Nothing lost") }
  reports.safe_text(lines)
}

fn AgentSummary.lines(self) -> List<Text> {
  var lines: List<Text> = ["", @headline()]
  if not @met.is_empty() { lines.push("  Met: {@met.join(", ")}") }
  lines + @lost.flat_map(lost => lost.lines(@agent)) + @forfeited.map(forfeit => forfeit.line())
}

fn AgentSummary.headline(self) -> Text {
  score = @score else return "{@agent}: {@band} (no points were possible)"
  points = "{@earned} of {counted(@possible, "point")}"
  "{@agent}: {score}%, {@band} ({points}, {counted(@scored_calls, "scored call")})"
}

fn AgentLoss.lines(self, owner: Str) -> List<Text> {
  [@total.value.line("call")] + @calls.flat_map(call => call.lines(owner))
}

fn CallMoments.lines(self, owner: Str) -> List<Text> {
  ["    Call {@call}"] + @moments.map(moment => moment.line("    ", owner))
}

// `noun` is what the counts are of.
fn RuleTotal.line(self, noun: Str) -> Text {
  failure = if @automatic_failure { ", an automatic failure" } else { "" }
  how_often = if @is_never {
    counted(@broken, noun)
  } else {
    "{@broken} of {counted(@arose, noun)}"
  }

  "  Lost {@points} on {@rule}{failure}, in {how_often}: {@title}"
}

fn Forfeit.line(self) -> Text {
  "  Forfeited {@points} in call {@call}, for an automatic failure"
}

// Unlike `with_noun`, this writes no commas.
fn counted(count: Int, noun: Str) -> Text { "{count} {noun}{if count == 1 { "" } else { "s" }}" }
