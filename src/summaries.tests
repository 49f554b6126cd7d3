import ./rubrics { Band, FollowUp, Prerequisite, Rule }
import ./samples

fn rubric(tell_points: Points = 20) -> Rubric {
  Rubric(
    "Sample",
    ["verify", "tell", "fee", "terms", "rude", "slang", "pin"],
    [
      samples.rule("fee", :after(FollowUp { steps: ["terms"] })),
      samples.rule("tell", :before(Prerequisite { steps: ["verify"] }), tell_points),
      samples.rule("rude", :forbidden, 5),
      samples.rule("slang", :forbidden, 0),
      Rule { ..samples.rule("pin", :forbidden, 0), is_automatic_failure: true },
    ],
    [Band { name: "Low", from: 0 }, Band { name: "High", from: 67 }],
  )
}

fn summary(entries: [Str], min_calls: MinCalls = 1) -> Summary {
  Summary(rubric(), samples.month(entries), min_calls)
}

fn results(entries: [Str], min_calls: MinCalls = 1) -> Text {
  people = summary(entries, min_calls).agents.map(shown => {
    score = if shown.score is some(percent) { "{percent}%" } else { "-" }
    "{shown.agent} {shown.earned}/{shown.possible} in {shown.scored_calls} {score} {shown.band}"
  })

  people.join(", ")
}

test "points are totaled, and the score is rounded down once" {
  expect results(["A: 1 verify, 2 tell", "B: 1 fee"]) == "Ann 20/30 in 2 66% Low"
  expect results(["A: 1 verify, 2 tell", "B: 1 rude", "C:"]) == "Ann 20/25 in 2 80% High"
}

test "each person is listed once, by name, and no queue is" {
  expect results(["A: 5 >al, 6 ~Hold, 7 >Ann", "B: 5 >Bo, 6 rude, 7 >Al"])
    == "Al 0/0 in 0 - Not scored, Ann 0/0 in 0 - Not scored, Bo 0/5 in 1 0% Low, "
      + "al 0/0 in 0 - Not scored"
}

test "a failed call forfeits what was earned in it, for that person alone" {
  entries = ["B: 1 verify, 2 tell, 3 pin, 9 >Bo, 10 tell", "A: 1 fee, 2 terms, 3 pin", "C: 1 pin"]
  expect results(entries) == "Ann 0/30 in 3 0% Automatic failure, Bo 20/20 in 1 100% High"
  agents = summary(entries).agents
  expect agents[0].forfeited
    == [Forfeit { call: "A", points: 10 }, Forfeit { call: "B", points: 20 }]
  expect agents[1].forfeited.is_empty()
}

test "good calls raise the score after an automatic failure, and never the band" {
  expect results(["A: 1 pin"]) == "Ann 0/0 in 1 0% Automatic failure"
  expect results(["A: 1 pin", "B: 1 verify, 2 tell"]) == "Ann 20/20 in 2 100% Automatic failure"
}

test "too few scored calls hold back a band, but not an automatic failure" {
  entries = ["A: 1 verify, 2 tell, 5 >Bo, 6 pin, 7 >Cy", "B: 1 rude", "C: 1 slang"]
  others = "Bo 0/0 in 1 0% Automatic failure, Cy 0/0 in 0 - Not scored"
  expect results(entries, 2) == "Ann 20/25 in 2 80% High, {others}"
  expect results(entries, 3) == "Ann 20/25 in 2 80% Too few calls, {others}"
}

test "a person's points are refused only once they can't be added up" {
  most = rubric(Int.max_value() - 15)
  entries = ["A: 1 verify, 2 tell, 5 >Bo, 6 tell", "B: 1 fee, 2 rude"]
  ann = Summary(most, samples.month(entries)).agents[0]
  expect ann.possible == Int.max_value() and ann.score == 99
  expect Summary(most, samples.month(entries) + samples.month(["C: 1 rude"])) fails :too_many_points
}

expect summary([]).agents.is_empty()
