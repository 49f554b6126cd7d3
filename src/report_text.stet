// A report as it's handed out: text for people, or JSON for programs.
part of reports

pub fn Report.to_json(self) -> Text {
  claim never panics
  claim json.means(result, self)

  "{json.pretty(json.encode(self))}\n"
}

pub fn Report.to_text(self) -> Text {
  claim never panics

  // After the title come all the lines of each agent in turn, and nothing else.
  spec body = @agents.flat_map(agent => agent.lines())
  spec printed = result.parts('\n')
  claim printed.size == body.size + 2 and printed[body.size + 1].size == 0
  claim every i, line in body { printed[1 + i] == printf.replace_control_chars(line).bytes }

  var lines: List<Text> = ["Call {@call}, scored against {@rubric}"]
  lines.append(@agents.flat_map(agent => agent.lines()))
  wording.safe_text(lines)
}

fn AgentReport.lines(self) -> List<Text> {
  claim result[1] == @headline()
  claim result[if @met.is_empty() { 2 } else { 3 }..] == @lost.flat_map(lost => lost.lines(@agent))

  wording.section_start(@headline(), @met) + @lost.flat_map(lost => lost.lines(@agent))
}

fn AgentReport.headline(self) -> Text {
  wording.headline(@agent, @score, @band, wording.points(@earned, @possible))
}

fn Loss.lines(self, owner: Str) -> List<Text> {
  claim result.size == 1 + @moments.size
  claim result[0].starts_with("  Lost {@points} on {@rule}")
  claim every i, moment in @moments { moment.is_told_by(result[1 + i], owner) }

  var lines: List<Text> = ["{wording.loss(@points, @rule, @automatic_failure)}: {@title}"]
  for moment in @moments { lines.push(moment.line("  ", owner)) }
  lines
}

// A moment names its agent only if that's someone other than `owner`.
pub fn Entry.line(self, indent: Str, owner: Str) -> Text {
  who = if @agent == owner { "" } else { " ({@agent})" }
  "{indent}{@at.pad_start(7)}  {@tag}{who} {@note}"
}

// After its indent, the line has all of the moment and nothing else.
pub spec fn Entry.is_told_by(self, line: Str, owner: Str) -> Bool {
  told = if @agent == owner { "{@at}  {@tag} {@note}" } else { "{@at}  {@tag} ({@agent}) {@note}" }
  line.ends_with(told) and every i in 0..line.size - told.size { line[i] == ' ' }
}
