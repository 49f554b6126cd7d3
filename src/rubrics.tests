import ./obligations
import ./samples

fn rule(trigger: Str, demand: Demand) -> Rule {
  Rule { id: "r", title: "", points: 1, triggers: [Trigger.named(trigger)], demand }
}

fn with_rules(rules: [Rule]) -> Rubric {
  Rubric("", ["a", "b", "c"], rules, [Band { name: "All", from: 0 }])
}

fn with_bands(starts: [Percent]) -> Rubric {
  Rubric("", [], [], starts.map(from => Band { name: "from {from}", from }))
}

test "a score is in the highest band that it reaches" {
  rubric = with_bands([70, 0, 90])
  expect [0, 69, 70, 89, 90, 100].map(score => rubric.band_for(score).from)
    == [0, 0, 70, 70, 90, 90]
}

test "every score has exactly one band" {
  expect with_bands([]) fails :no_lowest_band
  expect with_bands([1, 50]) fails :no_lowest_band
  expect with_bands([50, 0, 50]) fails :repeated_band(50)
}

test "a misspelled tag is refused, wherever it is in a rule" {
  misspelled = each(
    rule("x", :forbidden),
    rule("a", :before(Prerequisite { steps: ["b", "x"] })),
    rule("a", :before(Prerequisite { steps: ["b"], undone_by: ["x"] })),
    rule("a", :after(FollowUp { steps: ["x"] })),
    rule("a", :after(FollowUp { steps: ["b"], waived_by: ["x"] })),
  )
  expect with_rules([misspelled]) fails :bad_rule("r", :unknown_tag("x"))
}

test "a rule can't meet, undo or waive itself" {
  circular = each(
    rule("a", :after(FollowUp { steps: ["a"] })),
    rule("a", :after(FollowUp { steps: ["b"], waived_by: ["a"] })),
    rule("b", :before(Prerequisite { steps: ["a"], undone_by: ["a"] })),
  )
  expect with_rules([circular]) fails :bad_rule("r", :tag_in_two_roles("a"))
}

test "a rule can't ask for something of an agent who doesn't have the call" {
  unfair = each(
    rule("picked_up", :before(Prerequisite { steps: ["a"] })),
    rule("call_started", :before(Prerequisite { steps: ["a"] })),
    rule("handed_off", :after(FollowUp { steps: ["a"] })),
    rule("picked_up", :forbidden),
  )
  expect with_rules([unfair]) fails :bad_rule("r", :unfair_trigger(_))
}

test "a rule is accepted exactly if someone could meet it without grace" {
  // No agent can do better than to do every step in every second.
  best = samples.call(List.filled_by(41, at => "{at} b, {at} c, ").join("") + "20 a, 20 >Bo")
  steps = List.filled_by(each(1..=6), i => if i % 3 == 0 { "b".text() } else { "c".text() })
  within = each(0..=7)
  timed = each(
    rule("a", :before(Prerequisite { steps, within })),
    rule("handed_off", :before(Prerequisite { steps, within })),
    rule("a", :after(FollowUp { steps, within })),
    rule("call_started", :after(FollowUp { steps, within })),
  )
  grace = each(0, 10)
  bands = [Band { name: "All", from: 0 }]
  if obligations.of_rule(timed, best, grace: 0)[0].outcome is :met {
    expect Rubric("", ["a", "b", "c"], [timed], bands, grace) succeeds
  } else {
    expect Rubric("", ["a", "b", "c"], [timed], bands, grace) fails :bad_rule(
      "r",
      :too_little_time(_),
    )
  }
}

test "an empty or repeated rule is refused" {
  plain = rule("a", :forbidden)
  expect with_rules([plain]).rules == [plain]
  expect with_rules([plain, plain]) fails :repeated_rule("r")
  expect with_rules([Rule { ..plain, triggers: [] }]) fails :bad_rule("r", :no_trigger)
  expect with_rules([rule("a", :after(FollowUp { steps: [] }))]) fails :bad_rule("r", :no_steps)
}

test "a rule with several faults is refused for its triggers, steps, tags and then time limit" {
  (triggers, steps, undone_by, problem): (List<Trigger>, List<Text>, List<Text>, RuleProblem) =
    each(
      ([], [], ["x"], :no_trigger),
      ([:tag("x"), :picked_up, :call_started], [], [], :unfair_trigger(:picked_up)),
      ([:tag("x")], [], [], :no_steps),
      ([:tag("x")], ["y", "x"], ["z"], :unknown_tag("x")),
      ([:tag("a")], ["y", "b"], ["z", "b"], :unknown_tag("y")),
      ([:tag("a")], ["b", "y"], ["z", "b"], :tag_in_two_roles("b")),
      ([:tag("a")], ["y", "a"], [], :tag_in_two_roles("a")),
      ([:tag("a")], ["b"], ["z"], :unknown_tag("z")),
      ([:tag("a")], ["b"], ["c"], :too_little_time(1)),
    )
  faulty = Rule { ..rule("a", :before(Prerequisite { steps, within: 0, undone_by })), triggers }
  expect with_rules([faulty]) fails Problem.bad_rule("r", problem)
}

test "points that can't be added up are refused" {
  plain = rule("a", :forbidden)
  huge = Rule { ..plain, id: "huge", points: Int.max_value() }
  expect with_rules([plain, huge]) fails :too_many_points
}

test "a grace is optional, and at most ten seconds" {
  bands = [Band { name: "All", from: 0 }]
  expect Rubric("", [], [], bands).grace == 0
  expect Rubric("", [], [], bands, grace: 10).grace == 10
  expect Rubric("", [], [], bands, grace: 11) fails :too_much_grace
}

expect Rubric("", ["picked_up"], [], []) fails :reserved_tag("picked_up")
