import ./rubrics { Demand }
import ./samples

// Gives each obligation as its agent, the second that it was due and its outcome.
fn outcomes(rule: Rule, timeline: Str, grace: Seconds = 0) -> Text {
  lines = of_rule(rule, samples.call(timeline), grace).map(obligation => {
    word = match obligation.outcome {
      :met => "met"
      :waived => "waived"
      :missed(_) => "missed"
      :violated => "violated"
    }

    who = if obligation.owner.is_queue { "nobody" } else { obligation.owner.agent }
    "{who} {obligation.due} {word}"
  })

  lines.join(", ")
}

fn id_check() -> Prerequisite { Prerequisite { steps: ["verify"] } }
fn before_telling(needed: Prerequisite) -> Rule { samples.rule("tell", :before(needed)) }

test "an identity check covers later disclosures only" {
  rule = before_telling(id_check())
  expect outcomes(rule, "10 tell, 20 verify, 30 tell") == "Ann 10 missed, Ann 30 met"
  expect outcomes(rule, "20 verify, 20 tell") == "Ann 20 missed"
  expect outcomes(rule, "0 verify, 0 tell, 1 tell") == "Ann 0 missed, Ann 1 met"
  expect outcomes(rule, "20 verify") == ""
}

test "a check carries across a transfer, unless the rule resets it" {
  resetting = before_telling(Prerequisite { ..id_check(), on_transfer: :resets })
  expect outcomes(before_telling(id_check()), "10 verify, 60 >Bo, 70 tell") == "Bo 70 met"
  expect outcomes(resetting, "59 verify, 60 >Bo, 70 tell") == "Bo 70 missed"
  expect outcomes(resetting, "60 >Bo, 60 verify, 70 tell") == "Bo 70 met"
  expect outcomes(resetting, "10 verify, 60 >Bo, 90 >Ann, 95 tell") == "Ann 95 missed"
}

test "a check goes stale" {
  rule = before_telling(Prerequisite { ..id_check(), within: 60 })
  expect outcomes(rule, "10 verify, 70 tell, 71 tell") == "Ann 70 met, Ann 71 missed"
  expect outcomes(rule, "10 verify, 50 verify, 71 tell") == "Ann 71 met"
}

test "consent that's withdrawn has to be given again" {
  needed = Prerequisite { steps: ["terms", "consent"], undone_by: ["withdraw"] }
  rule = samples.rule("enroll", :before(needed))
  expect outcomes(rule, "1 terms, 2 consent, 3 enroll, 4 withdraw") == "Ann 3 met"
  expect outcomes(rule, "1 terms, 2 consent, 3 withdraw, 3 enroll") == "Ann 3 missed"
  expect outcomes(rule, "1 terms, 2 withdraw, 3 consent, 4 enroll") == "Ann 4 missed"
  expect outcomes(rule, "1 withdraw, 2 terms, 3 consent, 4 enroll") == "Ann 4 met"
}

test "a miss's opening has the last withdrawal, whichever one undid the steps" {
  rule = before_telling(Prerequisite { ..id_check(), undone_by: ["doubt"] })
  call = samples.call("1 verify, 2 doubt, 4 doubt, 5 tell, 6 doubt")
  expect of_rule(rule, call, grace: 0)[0].outcome is :missed(gap)
    and gap.opening == Opening { from: 5, cause: :undone(Tag { at: 4, name: "doubt" }) }
}

test "the agent who hands off answers for what had to come first" {
  rule = samples.rule("handed_off", :before(Prerequisite { steps: ["ask"], on_transfer: :resets }))
  expect outcomes(rule, "59 ask, 60 >Bo, 90 >Cy, 90 ask") == "Ann 60 met, Bo 90 missed"
  expect outcomes(rule, "") == ""
}

test "each forbidden tag is held against whoever had the call, once" {
  rule = samples.rule("pin rude pin", :forbidden)
  expect outcomes(rule, "59 rude, 60 >Bo, 60 pin") == "Ann 59 violated, Bo 60 violated"
}

fn terms_in_a_minute() -> FollowUp { FollowUp { steps: ["terms"], within: 60 } }
fn after_a_fee(owed: FollowUp) -> Rule { samples.rule("fee", :after(owed)) }

test "a follow-up counts from the trigger's second to the deadline's" {
  rule = after_a_fee(terms_in_a_minute())
  expect outcomes(rule, each("10 fee, 10 terms", "10 fee, 70 terms")) == "Ann 70 met"
  expect outcomes(rule, each("9 terms, 10 fee", "10 fee, 71 terms")) == "Ann 70 missed"
  expect outcomes(rule, "10 fee, 50 fee, 80 terms") == "Ann 70 missed, Ann 110 met"
}

test "the end of the call is a deadline too" {
  expect outcomes(after_a_fee(terms_in_a_minute()), "290 fee") == "Ann 300 missed"
  expect outcomes(after_a_fee(FollowUp { steps: ["terms"] }), "1 fee, 300 terms") == "Ann 300 met"
}

test "a waiver lifts steps that are still owed" {
  rule = after_a_fee(FollowUp { ..terms_in_a_minute(), waived_by: ["drop"] })
  expect outcomes(rule, each("10 fee, 10 drop", "10 fee, 70 drop")) == "Ann 70 waived"
  expect outcomes(rule, each("9 drop, 10 fee", "10 fee, 71 drop")) == "Ann 70 missed"
  expect outcomes(rule, "10 fee, 20 drop, 30 terms") == "Ann 70 met"
}

test "a follow-up stays with the agent who had the call when it arose" {
  rule = after_a_fee(terms_in_a_minute())
  expect outcomes(rule, "10 fee, 30 >Bo") == "Ann 70 missed"
  expect outcomes(rule, "10 fee, 30 >Bo, 40 terms") == "Ann 70 met"
}

test "a follow-up can fall due before a transfer" {
  rule = after_a_fee(FollowUp { ..terms_in_a_minute(), on_transfer: :falls_due })
  expect outcomes(rule, "10 fee, 29 terms, 30 >Bo") == "Ann 29 met"
  expect outcomes(rule, "10 fee, 30 >Bo, 30 terms") == "Ann 29 missed"
  expect outcomes(rule, "30 >Bo, 30 fee, 200 >Cy") == "Bo 90 missed"
}

test "a follow-up passes only to an agent who gets the call before it's due" {
  rule = after_a_fee(FollowUp { ..terms_in_a_minute(), on_transfer: :passes })
  expect outcomes(rule, "10 fee, 69 >Bo") == "Bo 70 missed"
  expect outcomes(rule, each("10 fee, 70 >Bo", "10 fee, 71 >Bo, 72 terms")) == "Ann 70 missed"
  expect outcomes(rule, "10 fee, 20 terms, 30 >Bo") == "Ann 70 met"
  expect outcomes(rule, "10 fee, 30 >Bo, 40 terms, 50 >Cy") == "Bo 70 met"
}

test "a sequence doesn't pass on once one of its steps is overdue" {
  // Each step needs a second of its own, so these are due by 68, 69 and 70.
  steps: List<Text> = ["terms", "consent", "confirm"]
  rule = after_a_fee(FollowUp { steps, within: 60, on_transfer: :passes })
  expect outcomes(rule, "10 fee, 69 >Bo, 69 terms, 70 consent, 71 confirm") == "Ann 70 missed"
  expect outcomes(rule, "10 fee, 30 >Bo, 69 >Cy") == "Bo 70 missed"
  expect outcomes(rule, "10 fee, 68 >Bo") == "Bo 70 missed"
  expect outcomes(rule, "10 fee, 68 terms, 69 >Bo") == "Bo 70 missed"
  expect outcomes(rule, "298 fee, 299 >Bo") == "Ann 300 missed"
}

test "a clock can start with the call, or each time that an agent picks up" {
  greeting = Demand.after(FollowUp { steps: ["greet"], within: 15, on_transfer: :falls_due })
  expect outcomes(samples.rule("call_started", greeting), "60 >Bo, 61 greet") == "Ann 15 missed"
  expect outcomes(samples.rule("picked_up", greeting), "60 >Bo, 61 greet")
    == "Ann 15 missed, Bo 75 met"
}

test "without `passes`, what arises in a queue is nobody's" {
  owed = FollowUp { ..terms_in_a_minute(), on_transfer: each(:stays, :falls_due) }
  expect outcomes(after_a_fee(owed), "5 ~Hold, 10 fee, 71 >Bo") == "nobody 70 missed"
  expect outcomes(after_a_fee(terms_in_a_minute()), "5 ~Hold, 10 fee, 20 >Bo, 21 terms")
    == "nobody 70 met"
  expect outcomes(before_telling(id_check()), "5 ~Hold, 5 tell, 6 >Bo") == "nobody 5 missed"
  expect outcomes(samples.rule("pin", :forbidden), "5 ~Hold, 5 pin") == "nobody 5 violated"
}

test "going into or out of a queue is a transfer" {
  asking = samples.rule("handed_off", :before(Prerequisite { steps: ["ask"] }))
  expect outcomes(asking, "5 ~Hold, 9 >Bo") == "Ann 5 missed, nobody 9 missed"
  resetting = before_telling(Prerequisite { ..id_check(), on_transfer: :resets })
  expect outcomes(resetting, "1 verify, 5 ~Hold, 6 verify, 9 >Ann, 10 tell") == "Ann 10 missed"
  prompt = after_a_fee(FollowUp { ..terms_in_a_minute(), on_transfer: :falls_due })
  expect outcomes(prompt, "1 fee, 5 ~Hold, 6 terms") == "Ann 4 missed"
}

test "a tag in a queue's turn is still a step, a withdrawal or a waiver" {
  checked = before_telling(Prerequisite { ..id_check(), undone_by: ["doubt"] })
  expect outcomes(checked, "5 ~Menu, 6 verify, 9 >Bo, 10 tell") == "Bo 10 met"
  expect outcomes(checked, "1 verify, 5 ~Menu, 6 doubt, 9 >Bo, 10 tell") == "Bo 10 missed"
  excused = after_a_fee(FollowUp { ..terms_in_a_minute(), waived_by: ["drop"] })
  expect outcomes(excused, "10 fee, 20 ~Hold, 30 drop") == "Ann 70 waived"
}

test "steps that are done in a queue go to the last person since the trigger" {
  rule = after_a_fee(FollowUp { ..terms_in_a_minute(), on_transfer: :passes })
  expect outcomes(rule, "10 fee, 11 ~Hold, 30 terms, 31 >Bo") == "Ann 70 met"
  expect outcomes(rule, "10 fee, 11 ~Hold, 30 terms, 30 >Bo") == "Bo 70 met"
  expect outcomes(rule, "5 ~Hold, 10 fee, 20 >Bo, 25 ~Menu, 26 ~Hold, 30 terms") == "Bo 70 met"
  expect outcomes(rule, "10 ~Hold, 10 fee, 30 terms, 31 >Bo") == "nobody 70 met"
}

test "steps that are missed in a queue go to the last person who had time" {
  rule = after_a_fee(FollowUp { ..terms_in_a_minute(), on_transfer: :passes })
  expect outcomes(rule, "10 fee, 20 >Bo, 30 ~Menu, 40 ~Hold") == "Bo 70 missed"
  expect outcomes(rule, "10 fee, 20 ~Hold, 69 >Bo") == "Bo 70 missed"
  expect outcomes(rule, "10 fee, 20 ~Hold, 70 >Bo") == "Ann 70 missed"
  expect outcomes(rule, "10 ~Hold, 10 fee, 69 >Bo") == "Bo 70 missed"
  expect outcomes(rule, "10 ~Hold, 10 fee, 70 >Bo") == "nobody 70 missed"

  three = after_a_fee(FollowUp { steps: ["a", "b", "c"], within: 60, on_transfer: :passes })
  expect outcomes(three, "10 fee, 20 ~Hold, 69 >Bo") == "Ann 70 missed"
  expect outcomes(three, "10 fee, 20 ~Hold, 30 a, 69 >Bo") == "Bo 70 missed"
}

test "a follow-up is forgiven up to the last second of the grace" {
  rule = after_a_fee(terms_in_a_minute())
  expect outcomes(rule, each("10 fee, 71 terms", "10 fee, 73 terms"), grace: 3) == "Ann 70 met"
  expect outcomes(rule, each("10 fee, 74 terms", "9 terms, 10 fee"), grace: 3) == "Ann 70 missed"
  expect outcomes(rule, "239 fee, 300 terms", grace: 3) == "Ann 299 met"
}

test "a sequence gets one grace, and still has to be in order" {
  rule = after_a_fee(FollowUp { steps: ["a", "b"], within: 60 })
  expect outcomes(rule, "10 fee, 71 a, 73 b", grace: 3) == "Ann 70 met"
  tries = each("72 a, 74 b", "71 b, 72 a", "71 a, 71 b")
  expect outcomes(rule, "10 fee, {tries}", grace: 3) == "Ann 70 missed"
}

test "grace runs on across a transfer, unless the steps fall due at it" {
  expect outcomes(after_a_fee(terms_in_a_minute()), "10 fee, 71 >Bo, 72 terms", grace: 3)
    == "Ann 70 met"
  rule = after_a_fee(FollowUp { ..terms_in_a_minute(), on_transfer: :falls_due })
  expect outcomes(rule, "10 fee, 71 terms, 72 >Bo", grace: 3) == "Ann 70 met"
  expect outcomes(rule, "10 fee, 72 terms, 72 >Bo", grace: 3) == "Ann 70 missed"
  expect outcomes(rule, "10 fee, 30 terms, 30 ~Hold", grace: 3) == "Ann 29 missed"
}

test "a forgiven follow-up is met for whoever would have lost for it" {
  rule = after_a_fee(FollowUp { ..terms_in_a_minute(), on_transfer: :passes })
  expect outcomes(rule, "10 fee, 69 >Bo, 71 >Cy, 72 terms", grace: 3) == "Bo 70 met"
  expect outcomes(rule, "10 fee, 70 >Bo, 71 terms", grace: 3) == "Ann 70 met"
  expect outcomes(rule, "5 ~Hold, 10 fee, 71 >Bo, 72 terms", grace: 3) == "nobody 70 met"

  three = after_a_fee(FollowUp { steps: ["a", "b", "c"], within: 60, on_transfer: :passes })
  expect outcomes(three, "10 fee, 69 >Bo, 69 a, 70 b, 71 c", grace: 3) == "Ann 70 met"
}

test "a waiver gets no grace, and grace doesn't take one away" {
  rule = after_a_fee(FollowUp { ..terms_in_a_minute(), waived_by: ["drop"] })
  expect outcomes(rule, "10 fee, 71 drop", grace: 3) == "Ann 70 missed"
  expect outcomes(rule, "10 fee, 70 drop, 71 terms", grace: 3) == "Ann 70 waived"
  expect outcomes(rule, "10 fee, 71 drop, 72 terms", grace: 3) == "Ann 70 met"
}

test "grace never lets a check excuse a disclosure that came before it" {
  at = each(10..=20)
  expect outcomes(before_telling(id_check()), "10 tell, {at} verify", grace: 10) == "Ann 10 missed"
}

test "a step that was due at a handoff is forgiven, whoever has the call by then" {
  needed = Prerequisite { steps: ["ask"], on_transfer: each(:carries, :resets) }
  rule = samples.rule("handed_off", :before(needed))
  expect outcomes(rule, each("60 >Bo, 60 ask", "60 ~Hold, 63 ask"), grace: 3) == "Ann 60 met"
  expect outcomes(rule, "60 >Bo, 64 ask", grace: 3) == "Ann 60 missed"
  expect outcomes(rule, "60 >Bo, 60 ask", grace: 0) == "Ann 60 missed"
  expect outcomes(rule, "299 >Bo, 300 ask", grace: 3) == "Ann 299 met"
}

test "a rule with both triggers has grace for its handoffs alone" {
  rule = samples.rule("tell handed_off", :before(id_check()))
  expect outcomes(rule, "59 tell, 60 >Bo, 61 verify", grace: 3) == "Ann 59 missed, Ann 60 met"
}

test "grace after a handoff doesn't revive a step that was too old, or age one that wasn't" {
  needed = Prerequisite { steps: ["a", "b"], within: 30, on_transfer: :resets }
  rule = samples.rule("handed_off", :before(needed))
  expect outcomes(rule, "29 a, 60 >Bo, 61 b", grace: 3) == "Ann 60 missed"
  expect outcomes(rule, "30 a, 60 >Bo, 63 b", grace: 3) == "Ann 60 met"
  expect outcomes(rule, "49 a, 50 >Bo, 60 >Cy, 61 b", grace: 3) == "Ann 50 missed, Bo 60 missed"
}

test "a withdrawal in the grace undoes the steps, unless they were all done before it" {
  rule = samples.rule("handed_off", :before(Prerequisite { steps: ["a", "b"], undone_by: ["no"] }))
  undone = each("50 a, 51 b, 60 no", "50 a, 61 no, 62 b", "50 a, 62 no, 62 b")
  expect outcomes(rule, "60 >Bo, {undone}", grace: 3) == "Ann 60 missed"
  done = each("50 a, 61 no, 62 a, 63 b", "50 a, 61 b, 62 no")
  expect outcomes(rule, "60 >Bo, {done}", grace: 3) == "Ann 60 met"
}
