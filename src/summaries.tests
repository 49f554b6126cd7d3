import ./rubrics { Band, FollowUp, Prerequisite, Rule }
import ./samples

fn rubric(tell_points: Points = 20) -> Rubric {
  Rubric(
    "Sample",
    ["verify", "tell", "fee", "terms", "rude", "slang", "pin"],
    [
      samples.rule("fee", :after(FollowUp { steps: ["terms"] })),
      samples.rule("tell", :before(Prerequisite { steps: ["verify"] }), tell_points),
      samples.rule("rude", :forbidden, 5),
      samples.rule("slang", :forbidden, 0),
      Rule { ..samples.rule("pin", :forbidden, 0), is_automatic_failure: true },
    ].map(rule => Rule { ..rule, title: "Rule {rule.id}" }),
    [Band { name: "Low", from: 0 }, Band { name: "High", from: 67 }],
  )
}

fn summary(entries: [Str], min_calls: MinCalls = 1) -> Summary {
  Summary(rubric(), samples.month(entries), min_calls)
}

fn results(entries: [Str], min_calls: MinCalls = 1) -> Text {
  people = summary(entries, min_calls).agents.map(shown => {
    score = if shown.score is some(percent) { "{percent}%" } else { "-" }
    "{shown.agent} {shown.earned}/{shown.possible} in {shown.scored_calls} {score} {shown.band}"
  })

  people.join(", ")
}

test "points are totaled, and the score is rounded down once" {
  expect results(["A: 1 verify, 2 tell", "B: 1 fee"]) == "Ann 20/30 in 2 66% Low"
  expect results(["A: 1 verify, 2 tell", "B: 1 rude", "C:"]) == "Ann 20/25 in 2 80% High"
}

test "each person is listed once, by name, and no queue is" {
  expect results(["A: 5 >al, 6 ~Hold, 7 >Ann", "B: 5 >Bo, 6 rude, 7 >Al"])
    == "Al 0/0 in 0 - Not scored, Ann 0/0 in 0 - Not scored, Bo 0/5 in 1 0% Low, "
      + "al 0/0 in 0 - Not scored"
}

test "a failed call forfeits what was earned in it, for that person alone" {
  entries = ["B: 1 verify, 2 tell, 3 pin, 9 >Bo, 10 tell", "A: 1 fee, 2 terms, 3 pin", "C: 1 pin"]
  expect results(entries) == "Ann 0/30 in 3 0% Automatic failure, Bo 20/20 in 1 100% High"
  agents = summary(entries).agents
  expect agents[0].forfeited
    == [Forfeit { call: "A", points: 10 }, Forfeit { call: "B", points: 20 }]
  expect agents[1].forfeited.is_empty()
}

test "good calls raise the score after an automatic failure, and never the band" {
  expect results(["A: 1 pin"]) == "Ann 0/0 in 1 0% Automatic failure"
  expect results(["A: 1 pin", "B: 1 verify, 2 tell"]) == "Ann 20/20 in 2 100% Automatic failure"
}

test "too few scored calls hold back a band, but not an automatic failure" {
  entries = ["A: 1 verify, 2 tell, 5 >Bo, 6 pin, 7 >Cy", "B: 1 rude", "C: 1 slang"]
  others = "Bo 0/0 in 1 0% Automatic failure, Cy 0/0 in 0 - Not scored"
  expect results(entries, 2) == "Ann 20/25 in 2 80% High, {others}"
  expect results(entries, 3) == "Ann 20/25 in 2 80% Too few calls, {others}"
}

test "a person's points are refused only once they can't be added up" {
  most = rubric(Int.max_value() - 15)
  entries = ["A: 1 verify, 2 tell, 5 >Bo, 6 tell", "B: 1 fee, 2 rude"]
  ann = Summary(most, samples.month(entries)).agents[0]
  expect ann.possible == Int.max_value() and ann.score == 99
  expect Summary(most, samples.month(entries) + samples.month(["C: 1 rude"])) fails :too_many_points
}

fn listed(totals: [RuleTotal]) -> Text {
  totals.map(total => "{total.rule} {total.points} in {total.broken}/{total.arose}").join(", ")
}

test "a rule is met only if it was never broken, and is listed in the rubric's order" {
  expect summary(["A: 1 verify, 2 tell", "B: 1 fee, 2 terms"]).agents[0].met == ["fee", "tell"]
  expect summary(["A: 1 verify, 2 tell", "B: 1 fee, 2 terms, 3 tell"]).agents[0].met == ["fee"]
}

test "losses go by automatic failure, then by points, and then in the rubric's order" {
  entries = ["A: 1 slang, 2 rude, 3 tell", "B: 1 rude, 2 fee", "C: 1 rude, 2 pin", "D: 1 rude"]
  shown = summary(entries)
  expected = "pin 0 in 1/1, tell 20 in 1/1, rude 20 in 4/4, fee 10 in 1/1, slang 0 in 1/1"
  expect listed(shown.agents[0].lost.map(lost => lost.total.value)) == expected
  expect listed(shown.team) == expected
}

test "a loss has each call once, by id, with the moments of its own report" {
  calls = samples.month(["C-9: 1 tell, 2 tell, 3 verify", "C-2: 1 verify, 2 tell", "C-10: 7 tell"])
  [lost] = Summary(rubric(), calls).agents[0].lost else panic("one rule was broken")
  expect listed([lost.total.value]) == "tell 40 in 2/3"
  expect lost.calls == [calls[2], calls[0]].map(call => CallMoments {
    call: call.id,
    moments: reports.Report(rubric(), call).agents[0].lost[0].moments,
  })
}

test "the team counts one scorecard for each person in each call" {
  entries = ["A: 1 tell, 5 >Bo, 6 tell, 7 >Ann, 8 tell", "B: 1 verify, 2 tell, 3 ~Hold, 4 rude"]
  expect listed(summary(entries).team) == "tell 40 in 2/3"
}

test "the team's loss on a rule can be too large, though nobody's own totals are" {
  half = Int.max_value() / 2
  calls = samples.month(["A: 1 tell, 5 >Bo, 6 tell, 7 fee"])
  expect Summary(rubric(half), calls).team[0].points == half * 2
  expect Summary(rubric(half + 1), calls) fails :too_many_points
}

test "a noun after 1 is singular, and a `never` rule doesn't say how often it arose" {
  calls = samples.month(["A: 1 tell, 5 >Bo, 6 slang"])
  expect Summary(rubric(1), calls).to_text() == """
    1 call, scored against Sample

    Ann: 0%, Low (0 of 1 point, 1 scored call)
      Lost 1 on tell, in 1 of 1 call: Rule tell
        Call A
           0:01  tell needed verify first

    Bo: Not scored (no points were possible)
      Lost 0 on slang, in 1 call: Rule slang
        Call A
           0:06  slang is never allowed

    Team
      Lost 1 on tell, in 1 of 1 scorecard: Rule tell
      Lost 0 on slang, in 1 scorecard: Rule slang

    """
  text = summary(["A: 1 rude", "B: 1 rude"]).to_text()
  expect text.contains("rude, in 2 calls:") and text.contains("rude, in 2 scorecards:")
}

test "a name or an id can't add a line to the text" {
  lines = summary(["A\nTeam: 5 >Bo\u{1b}, 6 fee, 7 terms, 8 pin"]).to_text().lines()
  expect lines.has("Bo\u{fffd}: 0%, Automatic failure (0 of 10 points, 1 scored call)")
  expect lines.has("    Call A\u{fffd}Team")
  expect lines.has("  Forfeited 10 in call A\u{fffd}Team, for an automatic failure")
}

test "the JSON has null for no score, and no mark for a `never` rule" {
  expected = `
    {"rubric": "Sample", "calls": 1, "agents": [
      {"agent": "Ann", "score": null, "band": "Not scored", "automatic_failure": false,
       "earned": 0, "possible": 0, "scored_calls": 0, "met": [], "lost": [
        {"rule": "slang", "title": "Rule slang", "points": 0, "automatic_failure": false,
         "broken": 1, "arose": 1, "calls": [{"call": "A", "moments": [
          {"at": "0:01", "agent": "Ann", "tag": "slang", "note": "is never allowed"}]}]}],
       "forfeited": []}],
     "team": [
      {"rule": "slang", "title": "Rule slang", "points": 0, "automatic_failure": false,
       "broken": 1, "arose": 1}]}
    `
  expect summary(["A: 1 slang"]).to_json() == "{json.pretty(expected)}\n"
}

expect summary([]).agents.is_empty()
