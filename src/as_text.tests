// Writes the model's rubrics and calls as a user would, and its reports as the command should. None
// of it uses the program's own JSON types or printing.
import json
import random
import ./generators { Second }
import ./model { time }
import ./reports { AgentReport }
import ./rubrics { Rule }
import ./summaries { AgentSummary, RuleTotal, Summary }

fn field(name: Str, value: Str) -> Text { "\"{name}\": {value}" }
fn text_field(name: Str, value: Str) -> Text { field(name, json.quote(value)) }
fn list_field(name: Str, items: [Text]) -> Text { field(name, "[{items.join(", ")}]") }

fn names_field(name: Str, items: [Text]) -> Text {
  list_field(name, items.map(item => json.quote(item)))
}

fn object(take fields: List<Text>, edit rng: random.Rng) -> Text {
  rng.shuffle(edit fields)
  "\{{fields.join(", ")}}"
}

// What README.md says that a rule has if the field is left out.
const defaults: List<Text> = [
  `"automatic_failure": false`,
  `"on_transfer": "carries"`,
  `"on_transfer": "stays"`,
  `"undone_by": []`,
  `"waived_by": []`,
]

fn rule_json(rule: Rule, edit rng: random.Rng) -> Text {
  var fields: List<Text> = [
    text_field("id", rule.id),
    text_field("title", rule.title),
    field("points", "{rule.points}"),
    field("automatic_failure", "{rule.is_automatic_failure}"),
    names_field("when", rule.triggers.map(trigger => model.name_of(trigger))),
  ]

  match rule.demand {
    :before(needed) => {
      fields.push(text_field("kind", "before"))
      fields.push(names_field("steps", needed.steps))
      fields.push(text_field("on_transfer", needed.on_transfer.name))
      fields.push(names_field("undone_by", needed.undone_by))
      if needed.within is some(limit) { fields.push(text_field("within", time(limit))) }
    }
    :after(owed) => {
      fields.push(text_field("kind", "after"))
      fields.push(names_field("steps", owed.steps))
      fields.push(text_field("on_transfer", owed.on_transfer.name))
      fields.push(names_field("waived_by", owed.waived_by))
      if owed.within is some(limit) { fields.push(text_field("within", time(limit))) }
    }
    :forbidden => fields.push(text_field("kind", "never"))
  }

  if rng.below(2) == 0 { fields.retain(written => not defaults.has(written)) }
  object(fields, edit rng)
}

pub fn rubric_json(name: Str, rules: [Rule], grace: Int, edit rng: random.Rng) -> Text {
  var bands = List<Text>(), written = List<Text>()
  for band in generators.bands {
    bands.push(object([text_field("name", band.name), field("from", "{band.from}")], edit rng))
  }

  for rule in rules { written.push(rule_json(rule, edit rng)) }
  var fields: List<Text> = [
    text_field("name", name),
    names_field("tags", generators.names),
    list_field("bands", bands),
    list_field("rules", written),
  ]

  if grace > 0 or rng.below(2) == 0 { fields.push(text_field("grace", time(grace))) }
  object(fields, edit rng)
}

pub fn call_json(id: Str, seconds: [Second], edit rng: random.Rng) -> Text {
  var agents = List<Text>(), tags = List<Text>()
  for at, second in seconds {
    if at == 0 or generators.is_transfer(seconds, at) {
      var turn: List<Text> = [text_field("from", time(at)), text_field("name", second.agent)]
      is_queue = generators.queues.has(second.agent)
      if is_queue or rng.below(2) == 0 { turn.push(field("queue", "{is_queue}")) }
      agents.push(object(turn, edit rng))
    }

    for name in second.tags {
      tags.push(object([text_field("at", time(at)), text_field("tag", name)], edit rng))
    }
  }

  rng.shuffle(edit agents)
  rng.shuffle(edit tags)
  fields: List<Text> = [
    text_field("id", id),
    text_field("length", time(seconds.size - 1)),
    list_field("agents", agents),
    list_field("tags", tags),
  ]

  object(fields, edit rng)
}

// The agent's part of the printed report, from the blank line above it.
pub fn section(shown: AgentReport) -> Text {
  var text = "\n{shown.agent}: "
  if shown.score is some(score) {
    unit = if shown.possible == 1 { "point" } else { "points" }
    text += "{score}%, {shown.band} ({shown.earned} of {shown.possible} {unit})\n"
  } else {
    text += "Not scored (no points were possible)\n"
  }

  if shown.met.size > 0 { text += "  Met: {shown.met.join(", ")}\n" }
  for lost in shown.lost {
    text += "  Lost {lost.points} on {lost.rule}"
    if lost.automatic_failure { text += ", an automatic failure" }
    text += ": {lost.title}\n"
    for moment in lost.moments {
      text += "     {moment.at}  {moment.tag} "
      if moment.agent != shown.agent { text += "({moment.agent}) " }
      text += "{moment.note}\n"
    }
  }

  text
}

fn plural(count: Int) -> Str {
  if count == 1 { "" } else { "s" }
}

fn total_line(total: RuleTotal, noun: Str) -> Text {
  var text = "  Lost {total.points} on {total.rule}, "
  if total.automatic_failure { text += "an automatic failure, " }
  text += "in "
  if not total.is_never { text += "{total.broken} of " }
  text + "{total.arose} {noun}{plural(total.arose)}: {total.title}\n"
}

fn summary_section(shown: AgentSummary) -> Text {
  var text = "\n{shown.agent}: "
  if shown.score is some(score) {
    text += "{score}%, {shown.band} ({shown.earned} of {shown.possible} point"
    text += "{plural(shown.possible)}, {shown.scored_calls} scored call{plural(shown.scored_calls)})\n"
  } else {
    text += "Not scored (no points were possible)\n"
  }

  if shown.met.size > 0 { text += "  Met: {shown.met.join(", ")}\n" }
  for lost in shown.lost {
    text += total_line(lost.total.value, "call")
    for call in lost.calls {
      text += "    Call {call.call}\n"
      for moment in call.moments {
        text += "       {moment.at}  {moment.tag} "
        if moment.agent != shown.agent { text += "({moment.agent}) " }
        text += "{moment.note}\n"
      }
    }
  }

  for forfeit in shown.forfeited {
    text += "  Forfeited {forfeit.points} in call {forfeit.call}, for an automatic failure\n"
  }

  text
}

pub fn summary(shown: Summary) -> Text {
  var text = "{shown.calls} call{plural(shown.calls)}, scored against {shown.rubric}\n"
  for agent in shown.agents { text += summary_section(agent) }
  text += "\nTeam\n"
  for total in shown.team { text += total_line(total, "scorecard") }
  if shown.team.is_empty() { text + "  Nothing lost\n" } else { text }
}
