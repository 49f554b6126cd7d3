// A report as it's handed out: text for people, or JSON for programs.
part of reports

pub fn Report.to_json(self) -> Text {
  claim never panics
  claim json.means(result, self)

  "{json.pretty(json.encode(self))}\n"
}

pub fn Report.to_text(self) -> Text {
  claim never panics

  // After the title come all the lines of each agent in turn, and nothing else.
  spec body = @agents.flat_map(agent => agent.lines())
  spec printed = result.parts('\n')
  claim printed.size == body.size + 2 and printed[body.size + 1].size == 0
  claim every i, line in body { printed[1 + i] == printf.replace_control_chars(line).bytes }

  var lines: List<Text> = ["Call {@call}, scored against {@rubric}"]
  lines.append(@agents.flat_map(agent => agent.lines()))
  safe_text(lines)
}

// A line break or an escape in a name could otherwise forge a line of the report.
pub fn safe_text(lines: [Text]) -> Text {
  proved require lines.size > 0
  spec printed = result.parts('\n')
  claim printed.size == lines.size + 1 and printed[lines.size].size == 0
  claim every i, line in lines { printed[i] == printf.replace_control_chars(line).bytes }

  safe = lines.map(line => printf.replace_control_chars(line))
  proof splits_back(safe)
  "{safe.join("\n")}\n"
}

proof fn splits_back(lines: [Text]) {
  require lines.size > 0, every line in lines { not line.has('\n') }
  claim lines.join("\n").parts('\n') == lines.map(line => line.bytes)
  decreases lines.size

  above = lines[..lines.size - 1]
  if above.size > 0 { splits_back(above) }
}

fn AgentReport.lines(self) -> List<Text> {
  claim result[1] == @headline()
  claim result[if @met.is_empty() { 2 } else { 3 }..] == @lost.flat_map(lost => lost.lines(@agent))

  var lines: List<Text> = ["", @headline()]
  if not @met.is_empty() { lines.push("  Met: {@met.join(", ")}") }
  lines + @lost.flat_map(lost => lost.lines(@agent))
}

fn AgentReport.headline(self) -> Text {
  score = @score else return "{@agent}: {@band} (no points were possible)"
  unit = if @possible == 1 { "point" } else { "points" }
  "{@agent}: {score}%, {@band} ({@earned} of {@possible} {unit})"
}

fn Loss.lines(self, owner: Str) -> List<Text> {
  claim result.size == 1 + @moments.size
  claim result[0].starts_with("  Lost {@points} on {@rule}")
  claim every i, moment in @moments { moment.is_told_by(result[1 + i], owner) }

  failure = if @automatic_failure { ", an automatic failure" } else { "" }
  var lines: List<Text> = ["  Lost {@points} on {@rule}{failure}: {@title}"]
  for moment in @moments { lines.push(moment.line("  ", owner)) }
  lines
}

// A moment names its agent only if that's someone other than `owner`.
pub fn Entry.line(self, indent: Str, owner: Str) -> Text {
  who = if @agent == owner { "" } else { " ({@agent})" }
  "{indent}{@at.pad_start(7)}  {@tag}{who} {@note}"
}

// After its indent, the line has all of the moment and nothing else.
pub spec fn Entry.is_told_by(self, line: Str, owner: Str) -> Bool {
  told = if @agent == owner { "{@at}  {@tag} {@note}" } else { "{@at}  {@tag} ({@agent}) {@note}" }
  line.ends_with(told) and every i in 0..line.size - told.size { line[i] == ' ' }
}
