fn leg(start: Seconds, agent: Str) -> Leg { Leg { start, agent } }
fn queue(start: Seconds, agent: Str) -> Leg { Leg { start, agent, is_queue: true } }
fn tag(at: Seconds, name: Str) -> Tag { Tag { at, name } }

test "the second of a transfer belongs to the agent who receives it" {
  call = Call("c", 300, [leg(120, "Bo"), leg(0, "Ann"), leg(200, "Ann")], [])
  holders = [0, 119, 120, 199, 200, 300].map(at => call.leg_at(at).agent)
  expect holders == ["Ann", "Ann", "Bo", "Bo", "Ann", "Ann"]
}

test "tags are found by time, whatever order they were marked in" {
  call = Call("c", 60, [leg(0, "Ann")], [tag(60, "a"), tag(20, "b"), tag(10, "a"), tag(10, "a")])
  expect call.times.get("a") == [10, 60]
  expect call.first_from("a", 10) == 10 and call.first_from("a", 11) == 60
  expect call.last_before("a", 60) == 10 and call.last_before("a", 61) == 60
  expect call.first_from("a", 61) is none and call.last_before("a", 10) is none
  expect call.first_from("c", 0) is none and call.last_before("c", 61) is none
}

test "a call that doesn't say who held it is refused" {
  ann = leg(0, "Ann")
  expect Call("c", 60, [], []) fails :no_first_agent
  expect Call("c", 60, [leg(5, "Ann")], []) fails :no_first_agent
  expect Call("c", 60, [ann, leg(9, " ")], []) fails :blank_agent(9)
  expect Call("c", 60, [ann, leg(0, "Bo")], []) fails :two_agents_at_once(0)
  expect Call("c", 60, [ann, leg(9, "Ann")], []) fails :transfer_to_self(9)
  expect Call("c", 60, [ann, leg(60, "Bo")], []) fails :transfer_after_end(60)
}

test "one name can't be both a queue's and a person's, even in turns that are side by side" {
  expect Call("c", 60, [queue(0, "Loans"), leg(9, "Ann"), queue(20, "Loans")], []) succeeds
  expect Call(
    "c",
    60,
    [queue(0, "Loans"), leg(9, "Ann"), leg(20, "Loans")],
    [],
  ) fails :queue_and_person("Loans")
  expect Call("c", 60, [leg(0, "Ann"), queue(9, "Ann")], []) fails :queue_and_person("Ann")
}

test "a tag after the end is refused" {
  expect Call("c", 60, [leg(0, "Ann")], [tag(61, "a")]) fails :tag_after_end(Tag { at: 61, .. })
}

test "an id and the agents' names are composed before they're compared" {
  call = Call("e\u{301}", 60, [leg(0, "Jose\u{301}"), leg(5, "jos\u{e9}"), leg(9, "Jos\u{e9}")], [])
  expect call.id == "\u{e9}" and call.people() == ["Jos\u{e9}", "jos\u{e9}"]
  first = leg(0, "Jos\u{e9}")
  expect Call("c", 60, [first, leg(9, "Jose\u{301}")], []) fails :transfer_to_self(9)
  expect Call("c", 60, [first, queue(9, "Jose\u{301}")], []) fails :queue_and_person("Jos\u{e9}")
}

test "a blank id is refused, and so is a blank at either end of an id or a name" {
  ann = leg(0, "Ann")
  expect Call(each("", " \u{200b}"), 60, [ann], []) fails :blank_id
  expect Call(" c ", 60, [ann], []) fails :padded_id(:start)
  expect Call("c\u{a0}", 60, [ann], []) fails :padded_id(:end)
  expect Call("c", 60, [ann, leg(9, "Ann ")], []) fails :padded_agent(9, :end)
  expect Call("c", 60, [ann, queue(9, "\u{200b}Loans")], []) fails :padded_agent(9, :start)
}

test "a call with several faults is refused for its id, its names, each turn and then its tags" {
  late = [tag(61, "a")]
  clashing = [leg(5, "Ann"), queue(9, "Ann"), leg(20, " ")]
  expect Call(" ", 60, clashing, late) fails :blank_id
  expect Call("c ", 60, clashing, late) fails :padded_id(:end)
  expect Call("c", 60, clashing, late) fails :queue_and_person("Ann")
  expect Call("c", 60, [leg(5, " ")], late) fails :no_first_agent

  // The earliest turn with a fault decides, and its name comes ahead of its time.
  ann = leg(0, "Ann")
  expect Call("c", 60, [leg(20, " "), ann, leg(9, "Ann")], late) fails :transfer_to_self(9)
  expect Call("c", 60, [leg(20, " "), ann, leg(9, " Bo ")], late) fails :padded_agent(9, :start)
  expect Call("c", 60, [ann, leg(0, " ")], late) fails :blank_agent(0)
  expect Call("c", 60, [ann, leg(0, "Ann")], late) fails :two_agents_at_once(0)
  expect Call("c", 60, [ann, leg(60, "Ann")], late) fails :transfer_to_self(60)
  expect Call("c", 60, [ann, leg(60, "Bo")], late) fails :transfer_after_end(60)
}
