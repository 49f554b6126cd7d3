import ./samples

fn search(timeline: Str, steps: [Text], from: Int, last_second: Int) -> Search {
  find(samples.call(timeline), steps, Opening { from, cause: :trigger }, last_second)
}

test "both ends of the window count" {
  expect search("10 a, 20 b", ["a", "b"], 10, 20) == :done(20)
  expect search("10 a, 20 b", ["a", "b"], 11, 20)
    is :missing(Gap { step: "a", too_early: 10, too_late: none, .. })
  expect search("10 a, 20 b", ["a", "b"], 10, 19)
    is :missing(Gap { step: "b", too_early: none, too_late: 20, .. })
}

test "a step out of order doesn't count, but can be done again" {
  expect search("10 b, 20 a", ["a", "b"], 0, 99) == :missing(Gap {
    step: "b",
    opening: Opening { from: 0, cause: :trigger },
    counted: [Tag { at: 20, name: "a" }],
    too_early: 10,
    too_late: none,
  })

  expect search("10 b, 20 a, 30 b, 40 a", ["a", "b"], 0, 99) == :done(30)
}

test "two steps in one second aren't in order" {
  expect search("10 a, 10 b", ["a", "b"], 0, 99) is :missing(Gap { step: "b", .. })
}

test "a step that's asked for twice has to be done twice" {
  expect search("10 a, 10 a", ["a", "a"], 0, 99) is :missing(_)
  expect search("10 a, 11 a", ["a", "a"], 0, 99) == :done(11)
}
