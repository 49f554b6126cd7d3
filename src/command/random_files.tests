// Compares what the command prints for random files with what the slow models say.
import json
import random
import server/scenarios { run_command, write_file }
import ../as_text
import ../generators
import ../main { printed, with_tool }
import ../model
import ../reports { Report }
import ../summary_model

test "random files get the model's report, as text and as JSON" (seed: u64) with scenarios {
  var rng = random.new(seed)
  seconds = generators.random_seconds(edit rng)
  rules = generators.random_rules(edit rng)
  grace = generators.random_grace(edit rng)
  rubric = as_text.rubric_json("Random", rules, grace, edit rng)
  call = as_text.call_json("C-1", seconds, edit rng)
  agents = model.model_reports(rules, seconds, grace)
  sections = agents.map(agent => as_text.section(agent)).join("")
  with_tool(() => {
    write_file("rubric", rubric)
    write_file("call", call)
    expect run_command("rubric call") == printed("Call C-1, scored against Random\n{sections}")
    expect json.decode_strict<Report>(run_command("--json rubric call").stdout)
      == Report { call: "C-1", rubric: "Random", agents }
  })
}

test "random files in any order get the model's summary" (seed: u64) with scenarios {
  var rng = random.new(seed)
  rules = generators.random_rules(edit rng)
  grace = generators.random_grace(edit rng)
  month = generators.random_month(edit rng)
  min_calls = 1 + rng.below(4)
  expected = summary_model.model_summary("Random", rules, month, min_calls, grace)
  var ids = month.map(call => call.id)
  rng.shuffle(edit ids)
  command = "--summary --min-calls {min_calls} rubric {ids.join(" ")}"
  with_tool(() => {
    write_file("rubric", as_text.rubric_json("Random", rules, grace, edit rng))
    for call in month {
      write_file(call.id, as_text.call_json(call.id, call.seconds, edit rng))
    }

    expect run_command(command) == printed(as_text.summary(expected))
    expect run_command("--json {command}") == printed(expected.to_json())
  })
}
