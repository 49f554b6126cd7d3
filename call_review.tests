const rubric_file: [u8] = embed "examples/rubric.json"
const call_file: [u8] = embed "examples/call.json"

test "the example files are read and scored" {
  rubric = read_rubric(rubric_file)
  call = read_call(call_file)
  expect review(rubric, call).map(card => card.grade.score()) == [30, 92, 0]
  expect Report(rubric, call).agents.map(shown => shown.score) == [30, 92, 0]
}

test "a refusal reaches the caller" {
  expect read_rubric(call_file) fails json.Error { .. }
  expect read_call(call_file.replace("2:30", "0:00")) fails CallProblem.two_agents_at_once(0)
  misspelled = read_call(call_file.replace("address_changed", "adress_changed"))
  expect review(read_rubric(rubric_file), misspelled) fails UnknownTag { .. }
}

test "a summary is offered as values, text and JSON" {
  rubric = read_rubric(rubric_file)
  first = read_call(call_file)
  second = read_call(call_file.replace("C-1042", "C-1043"))
  summary = Summary(rubric, [first, second], min_calls: 3)
  expect summary.agents.map(shown => shown.earned) == [40, 120, 0]
  expect summary.to_text().contains("Bo: 92%, Too few calls (120 of 130 points, 2 scored calls)")
  expect json.parse(summary.to_json()).at("calls").int() == 2
  expect Summary(rubric, [first, first]) fails SummaryProblem.repeated_call("C-1042")
}
