const rubric_file: [u8] = embed "examples/rubric.json"
const call_file: [u8] = embed "examples/call.json"

test "the example files are read and scored" {
  rubric = read_rubric(rubric_file)
  call = read_call(call_file)
  expect review(rubric, call).map(card => card.grade.score()) == [30, 92, 0]
  expect Report(rubric, call).agents.map(shown => shown.score) == [30, 92, 0]
}

test "a refusal reaches the caller" {
  expect read_rubric(call_file) fails json.Error { .. }
  expect read_call(call_file.replace("2:30", "0:00")) fails CallProblem.two_agents_at_once(0)
  misspelled = read_call(call_file.replace("address_changed", "adress_changed"))
  expect review(read_rubric(rubric_file), misspelled) fails UnknownTag { .. }
}
