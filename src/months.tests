import ./rubrics { Band }
import ./samples

// Returns the ids in order, or else the reason for the refusal.
fn outcome(entries: [Str]) -> Text {
  rubric = Rubric("", ["hello"], [], [Band { name: "Any", from: 0 }])
  calls = samples.month(entries)
  ordered = in_order(rubric, calls) catch e { return "{e}" }
  ordered.map(call => call.id).join(" ")
}

test "calls go by the character codes of their ids" {
  expect outcome(["c-1:", "C-9:", "😀:", "C-10:", "Ａ:", "C-1:"]) == "C-1 C-10 C-9 c-1 Ａ 😀"
}

test "two calls with one id are refused, even if they're the same call" {
  expect outcome(["B: 1 hello", "A:", "B: 1 hello"]) == "two calls have the id B"
  expect outcome(["B:", "B: 1 helo", "A: 5 >Bo", "A:"]) == "two calls have the id A"
}

test "a tag that the rubric doesn't list is refused with its call's id" {
  expect outcome(["A: 1 hello", "B: 5 helo"])
    == "call B: helo at 0:05 isn't one of the rubric's tags"
}

test "a name can't be a queue's in one call and a person's in another" {
  expect outcome(["D: 5 >Lobby", "C: 5 ~Lobby", "B: 5 ~Lobby", "A: 5 >Lobby"])
    == "Lobby is the name of a queue in call B and of a person in call A"
  expect outcome(["A: 5 ~Lobby", "B: 5 >Lobby"])
    == "Lobby is the name of a queue in call A and of a person in call B"
  expect outcome(["A: 5 ~Lobby", "B: 5 ~Lobby, 9 >lobby"]) == "A B"
}
