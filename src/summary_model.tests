// Compares summaries with a slow model, which adds up the second-by-second model's reports by hand.
import format { Flat }
import random
import ./calls { Call }
import ./generators { Replay }
import ./model
import ./reports { AgentReport }
import ./rubrics { Rubric, Rule }
import ./summaries { AgentLoss, AgentSummary, CallMoments, Forfeit, RuleTotal, Summary }

// In the order that a summary gives them.
const people: List<Text> = ["Ann", "Bo", "Cy"]

data Sheet { call: Text, shown: AgentReport }

// Slots each broken rule in above the first one that it outranks.
fn model_losses(rules: [Rule], sheets: [Sheet]) -> List<AgentLoss> {
  var losses = List<AgentLoss>()
  for rule in rules {
    var calls = List<CallMoments>(), points = 0, kept = 0
    for sheet in sheets {
      if sheet.shown.met.has(rule.id) { kept += 1 }
      lost = sheet.shown.lost.first_where(each_one => each_one.rule == rule.id) else continue
      calls.push(CallMoments { call: sheet.call, moments: lost.moments })
      points += lost.points
    }

    if calls.is_empty() { continue }
    total = RuleTotal {
      rule: rule.id,
      title: rule.title,
      points,
      automatic_failure: rule.is_automatic_failure,
      broken: calls.size,
      arose: calls.size + kept,
      is_never: rule.demand is :forbidden,
    }

    at = losses.find_where(other => outranks(total, other.total.value)) else losses.size
    losses.insert(at, AgentLoss { total: Flat(total), calls })
  }

  losses
}

fn outranks(a: RuleTotal, b: RuleTotal) -> Bool {
  if a.automatic_failure == b.automatic_failure { a.points > b.points } else { a.automatic_failure }
}

fn model_agent(agent: Str, rules: [Rule], own: [Sheet], min_calls: Int) -> AgentSummary {
  var earned = 0, possible = 0, scored_calls = 0, has_failed = false, forfeited = List<Forfeit>()
  for Sheet { call, shown } in own {
    possible += shown.possible
    if shown.score is not none { scored_calls += 1 }
    if not shown.automatic_failure {
      earned += shown.earned
      continue
    }

    has_failed = true
    if shown.earned != 0 { forfeited.push(Forfeit { call, points: shown.earned }) }
  }

  percent = if possible == 0 { 0 } else { earned * 100 / possible }
  var band = if percent >= 50 { "High" } else { "Low" }
  if scored_calls < min_calls { band = "Too few calls" }
  if scored_calls == 0 { band = "Not scored" }
  if has_failed { band = "Automatic failure" }
  lost = model_losses(rules, own)
  met = rules.map(rule => rule.id).filter(id => {
    own.any(sheet => sheet.shown.met.has(id)) and lost.all(loss => loss.total.value.rule != id)
  })

  AgentSummary {
    agent,
    score: if scored_calls == 0 { none } else { percent },
    band,
    automatic_failure: has_failed,
    earned,
    possible,
    scored_calls,
    met,
    lost,
    forfeited,
  }
}

pub fn model_summary(
  name: Str,
  rules: [Rule],
  month: [Replay],
  min_calls: Int,
  grace: Int,
) -> Summary {
  sheets = month.flat_map(call => {
    model.model_reports(rules, call.seconds, grace).map(shown => Sheet { call: call.id, shown })
  })

  var agents = List<AgentSummary>()
  for agent in people {
    own = sheets.filter(sheet => sheet.shown.agent == agent)
    if own.size > 0 { agents.push(model_agent(agent, rules, own, min_calls)) }
  }

  team = model_losses(rules, sheets).map(lost => lost.total.value)
  Summary { rubric: name, calls: month.size, agents, team }
}

test "summaries match the model's, whatever the order of the calls" (seed: u64) {
  var rng = random.new(seed)
  for _ in 0..5 {
    rules = generators.random_rules(edit rng)
    grace = generators.random_grace(edit rng)
    month = generators.random_month(edit rng)
    min_calls = 1 + rng.below(4)
    var calls = List<Call>()
    for call in month {
      calls.push(generators.shuffled_call(call.seconds, edit rng, call.id))
    }

    rng.shuffle(edit calls)
    summary =
      Summary(Rubric("Random", generators.names, rules, generators.bands, grace), calls, min_calls)
    expect summary == model_summary("Random", rules, month, min_calls, grace)
  }
}
