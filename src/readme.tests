// The example in README.md. Importing the library by name shows only what other projects can use.
import call_review { Band, Call, Leg, Prerequisite, Rubric, Rule, Tag }

test "a check that comes after the disclosure earns nothing" {
  identity = Rule {
    id: "identity",
    title: "Verify identity before a disclosure",
    points: 30,
    triggers: [:tag("disclosed")],
    demand: :before(Prerequisite { steps: ["verified"] }),
  }

  bands = [Band { name: "Pass", from: 80 }, Band { name: "Coach", from: 0 }]
  rubric = Rubric("Retail", ["verified", "disclosed"], [identity], bands)
  tags = [Tag { at: 35, name: "disclosed" }, Tag { at: 50, name: "verified" }]
  call = Call("C-1", 300, [Leg { start: 0, agent: "Ann" }], tags)
  expect call_review.review(rubric, call)[0].grade == :scored(0, "Coach")
  expect call_review.Summary(rubric, [call]).agents[0].lost[0].total.value.points == 30
}
