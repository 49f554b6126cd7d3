import ./rubrics { Band, FollowUp, Prerequisite }
import ./samples

fn rubric() -> Rubric {
  Rubric(
    "sample",
    ["verify", "tell", "fee", "terms", "drop", "rude", "pin"],
    [
      samples.rule("tell", :before(Prerequisite { steps: ["verify"] }), 20),
      samples.rule("fee", :after(FollowUp { steps: ["terms"], within: 60, waived_by: ["drop"] })),
      samples.rule("rude", :forbidden, 5),
      Rule { ..samples.rule("pin", :forbidden, 0), is_automatic_failure: true },
    ],
    [Band { name: "Low", from: 0 }, Band { name: "High", from: 67 }],
  )
}

fn results(timeline: Str) -> Text {
  cards = review(rubric(), samples.call(timeline)).map(card => {
    score = if card.grade.score() is some(percent) { "{percent}%" } else { "-" }
    "{card.agent} {card.earned}/{card.possible} {score} {card.grade.band()}"
  })

  cards.join(", ")
}

test "only the rules that arose are counted" {
  expect results("1 verify, 2 tell") == "Ann 20/20 100% High"
  expect results("1 verify, 2 tell, 3 rude") == "Ann 20/25 80% High"
  expect results("1 verify, 2 terms") == "Ann 0/0 - Not scored"
}

test "a waived rule isn't counted" {
  expect results("1 verify, 2 tell, 3 fee, 4 drop") == "Ann 20/20 100% High"
}

test "a score is rounded down" {
  expect results("1 verify, 2 tell, 3 fee") == "Ann 20/30 66% Low"
}

test "later disclosures don't make up for one that came before the check" {
  expect results("1 tell, 2 verify, 3 tell, 4 tell, 5 tell") == "Ann 0/20 0% Low"
}

test "an agent doesn't lose for what was due before the transfer" {
  expect results("1 tell, 2 fee, 90 >Bo, 91 verify, 92 tell, 93 terms")
    == "Ann 0/30 0% Low, Bo 20/20 100% High"
}

test "an agent who gets the call back has one scorecard" {
  expect results("1 verify, 2 tell, 10 >Bo, 20 >Ann, 21 fee")
    == "Ann 20/30 66% Low, Bo 0/0 - Not scored"
}

test "an automatic failure outweighs all points, for that agent alone" {
  expect results("1 verify, 2 tell, 3 pin, 10 >Bo, 11 tell")
    == "Ann 20/20 0% Automatic failure, Bo 20/20 100% High"
  expect results("3 pin") == "Ann 0/0 0% Automatic failure"
}

test "the largest points don't overflow a score" {
  most = Int.max_value()
  expect grade_for(most - 1, most, rubric()) == :scored(99, "High")
}

expect results("5 tel") fails UnknownTag { tag: Tag { at: 5, name: "tel" } }
