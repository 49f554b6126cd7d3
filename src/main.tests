// These tests run the real main on a simulated machine.
import json
import random
import server/scenarios { CommandResult, run_command, start_command, write_file }
import ./as_text
import ./command/retail {
  Rule, accepted_fee, address, complaint, consent, explained_transfer, fee_terms, fraud, greeting,
  identity, pin, recording, rubric, transfer,
}
import ./command/timelines { call_json, good_call }
import ./model
import ./summary_model

const rubric_file: [u8] = embed "../examples/rubric.json"
const call_file: [u8] = embed "../examples/call.json"

fn with_tool(scene: fn()) {
  scenarios.run(
    main,
    autostart: false,
    files: [("rubric", rubric_file), ("call", call_file)],
    scene,
  )
}

// Runs the command once. The rubric's file is named "rubric", and the calls' are 1, 2 and so on.
fn run_on(rubric_json: Str, calls: [Text], options: Str = "") -> CommandResult {
  var outcome = CommandResult {}
  with_tool(() => {
    var arguments = "{options} rubric"
    write_file("rubric", rubric_json)
    for i, call in calls {
      write_file("{i + 1}", call)
      arguments += " {i + 1}"
    }

    outcome = run_command(arguments.trim())
  })

  outcome
}

fn printed(output: Str) -> CommandResult { CommandResult { stdout: output } }
fn printed_json(output: Str) -> CommandResult { printed("{json.pretty(output)}\n") }

fn failure(exit_code: Int, messages: [Str]) -> CommandResult {
  CommandResult { exit_code, stderr: messages.map(message => "call-review: {message}\n").join("") }
}

test "the example call is scored" with scenarios {
  expected = """
    Call C-1042, scored against Retail banking

    Ann: 30%, Needs coaching (20 of 65 points)
      Met: greeting, recording, transfer
      Lost 30 on identity: Verify identity before a disclosure
         0:35  balance_disclosed needed identity_verified first
         0:50  identity_verified came too late
      Lost 15 on fee-terms: Read the terms within a minute of quoting a fee
         1:10  fee_quoted needed fee_terms_read by 2:10
         2:45  fee_terms_read (Bo) came too late

    Bo: 92%, Exceeds (60 of 65 points)
      Met: greeting, identity, consent
      Lost 5 on transfer: Ask before transferring
         5:40  handed_off needed transfer_agreed first
         2:20  transfer_agreed (Ann) came before the transfer at 2:30

    Cy: 0%, Automatic failure (5 of 35 points)
      Met: greeting
      Lost 30 on address, an automatic failure: Verify identity yourself before changing an address
         5:48  address_changed needed identity_verified first
         0:50  identity_verified (Ann) came before the transfer at 5:40

    """
  with_tool(() => { expect run_command("rubric call") == printed(expected) })
}

test "--json prints the same scores" with scenarios {
  with_tool(() => {
    report = json.decode<Report>(run_command("--json rubric call").stdout)
    expect report.agents.map(agent => agent.score) == [30, 92, 0]
    expect report.agents.map(agent => agent.automatic_failure) == [false, false, true]
  })
}

test "random files get the model's report, as text and as JSON" (seed: u64) with scenarios {
  var rng = random.new(seed)
  seconds = model.random_seconds(edit rng)
  rules = model.random_rules(edit rng)
  grace = model.random_grace(edit rng)
  random_rubric = as_text.rubric_json("Random", rules, grace, edit rng)
  call = as_text.call_json("C-1", seconds, edit rng)
  agents = model.model_reports(rules, seconds, grace)
  sections = agents.map(agent => as_text.section(agent)).join("")
  with_tool(() => {
    write_file("rubric", random_rubric)
    write_file("call", call)
    expect run_command("rubric call") == printed("Call C-1, scored against Random\n{sections}")
    expect json.decode_strict<Report>(run_command("--json rubric call").stdout)
      == Report { call: "C-1", rubric: "Random", agents }
  })
}

test "a call of several hours shows times and tries that are far apart" with scenarios {
  call = call_json("Long", "2:10:00", [
    "0:00 >Ann, 0:00 greeting, 0:00 identity_verified, 9:00 complaint_made, 90:00 address_changed",
    "2:10:00 recording_notice",
  ])
  expected = """
    Call Long, scored against Retail banking

    Ann: 0%, Automatic failure (5 of 55 points)
      Met: greeting
      Lost 10 on recording: Say that the call is recorded
         0:00  call_started needed recording_notice by 0:30
      2:10:00  recording_notice came too late
      Lost 30 on address, an automatic failure: Verify identity yourself before changing an address
      1:30:00  address_changed needed identity_verified first
         0:00  identity_verified was more than 5:00 old
      Lost 10 on complaint: Log a complaint before the call ends
         9:00  complaint_made needed complaint_logged by 2:10:00

    """
  with_tool(() => {
    write_file("call", call)
    expect run_command("rubric call") == printed(expected)
  })
}

test "an agent doesn't escape a rule by sending the call to a queue" with scenarios {
  call = call_json("C-1", "5:00", [
    "0:00 ~Menu, 0:05 recording_notice",
    "0:40 >Ann, 0:43 greeting, 1:00 complaint_made, 1:50 transfer_agreed",
    "2:00 ~Queue",
  ])
  expected = """
    Call C-1, scored against Retail

    Ann: 50%, Needs coaching (10 of 20 points)
      Met: greeting, transfer
      Lost 10 on complaint: Log a complaint
         1:00  complaint_made needed complaint_logged by 5:00

    """
  expect run_on(rubric([greeting, recording, transfer, complaint]), [call]) == printed(expected)
}

test "a menu's tags count as steps, and only a rule that passes reaches past it" with scenarios {
  call = call_json("C-2", "5:00", [
    "0:00 ~Menu, 0:03 balance_disclosed, 0:05 pin_requested, 0:15 identity_verified",
    "0:20 >Ann, 1:00 balance_disclosed",
    "2:00 ~Queue",
    "3:00 >Bo, 3:30 address_changed",
  ])
  expected = """
    Call C-2, scored against Retail

    Ann: 75%, Meets (30 of 40 points)
      Met: identity
      Lost 10 on recording: Say that the call is recorded
         0:00  call_started (Menu) needed recording_notice by 0:30
         0:20  picked_up took over what was still owed

    Bo: 0%, Automatic failure (0 of 30 points)
      Lost 30 on address, an automatic failure: Verify before changing an address
         3:30  address_changed needed identity_verified first
         0:15  identity_verified (Menu) came before the transfer at 3:00

    """
  rules = [Rule { ..recording, on_transfer: "passes" }, identity, address, pin]
  expect run_on(rubric(rules), [call]) == printed(expected)
}

test "a step that falls due in a queue isn't lost by whoever picks up next" with scenarios {
  call = call_json("C-3", "6:00", [
    "0:00 ~Menu",
    "0:30 >Ann, 1:00 complaint_made",
    "1:30 ~Queue",
    "4:00 >Bo, 4:20 complaint_logged",
  ])
  expected = """
    Call C-3, scored against Retail

    Ann: 0%, Needs coaching (0 of 10 points)
      Lost 10 on complaint: Log a complaint
         1:00  complaint_made needed complaint_logged by 2:00
         4:20  complaint_logged (Bo) came too late

    Bo: Not scored (no points were possible)

    """
  rules = [Rule { ..recording, on_transfer: "passes" }, Rule { ..complaint, within: "1:00" }]
  expect run_on(rubric(rules), [call]) == printed(expected)
}

test "the JSON has no queue among its agents, and names one in its moments" with scenarios {
  call = call_json("C-4", "6:00", [
    "0:00 >Ann, 1:00 complaint_made",
    "1:30 ~Menu, 1:45 complaint_logged",
    "2:00 ~Queue, 2:30 complaint_made",
    "4:00 >Bo",
    "5:00 ~Queue",
  ])
  expected = `
    {"call": "C-4", "rubric": "Retail", "agents": [
      {"agent": "Ann", "score": 100, "band": "Meets", "automatic_failure": false,
       "earned": 10, "possible": 10, "met": ["complaint"], "lost": []},
      {"agent": "Bo", "score": 0, "band": "Needs coaching", "automatic_failure": false,
       "earned": 0, "possible": 10, "met": [], "lost": [
        {"rule": "complaint", "title": "Log a complaint", "points": 10,
         "automatic_failure": false, "moments": [
          {"at": "2:30", "agent": "Queue", "tag": "complaint_made",
           "note": "needed complaint_logged by 6:00"},
          {"at": "4:00", "agent": "Bo", "tag": "picked_up",
           "note": "took over what was still owed"},
          {"at": "1:45", "agent": "Menu", "tag": "complaint_logged", "note": "came too early"}]}]}]}
    `
  expect run_on(rubric([complaint]), [call], "--json") == printed_json(expected)
}

test "a call that only queues held has no agents" with scenarios {
  call = call_json("C-5", "3:00", ["0:00 ~Menu, 0:40 ~Queue, 1:00 complaint_made"])
  expected = "Call C-5, scored against Retail\n"
  rules = [greeting, Rule { ..recording, on_transfer: "passes" }, complaint]
  expect run_on(rubric(rules), [call]) == printed(expected)
}

test "points have no commas, and tags in one second have no order" with scenarios {
  call = call_json("C-7", "2:00", [
    "0:00 >Ann, 0:03 greeting, 0:35 identity_verified, 0:35 balance_disclosed",
    "1:00 overdraft_terms_read, 1:00 consent_given, 1:10 overdraft_enrolled",
  ])
  expected = """
    Call C-7, scored against Retail

    Ann: 50%, Needs coaching (1500 of 3000 points)
      Met: greeting
      Lost 1000 on identity: Verify identity before a disclosure
         0:35  balance_disclosed needed identity_verified first
         0:35  identity_verified came in the same second as balance_disclosed
      Lost 500 on consent: Read the terms, then get consent, then enroll
         1:10  overdraft_enrolled needed consent_given first, to follow overdraft_terms_read at 1:00
         1:00  consent_given came in the same second as overdraft_terms_read

    """
  rules = [
    Rule { ..greeting, points: 1500 },
    Rule { ..identity, points: 1000 },
    Rule { ..consent, points: 500 },
  ]

  expect run_on(rubric(rules), [call]) == printed(expected)
}

test "a loss with many moments prints them all" with scenarios {
  var expected = """
    Call C-8, scored against Retail

    Ann: 0%, Needs coaching (0 of 30 points)
      Lost 30 on identity: Verify identity before a disclosure

    """
  var timeline: List<Text> = ["0:00 >Ann, 12:00 identity_verified"]
  for minute in 1..=11 {
    at = "{minute}:00"
    timeline.push("{at} balance_disclosed")
    expected += "{at.pad_start(9)}  balance_disclosed needed identity_verified first\n"
    expected += "    12:00  identity_verified came too late\n"
  }

  expect run_on(rubric([identity]), [call_json("C-8", "13:00", timeline)]) == printed(expected)
}

test "a bad rubric or call exits with 1, and names its file" with scenarios {
  with_tool(() => {
    write_file("bad", call_file.replace("address_changed", "adress_changed"))
    expect run_command("rubric bad")
      == failure(1, ["bad: adress_changed at 5:48 isn't one of the rubric's tags"])
    write_file("bad", call_file.replace("2:30", "0:00"))
    expect run_command("rubric bad") == failure(1, ["bad: two agents take the call at 0:00"])
    write_file("bad", rubric_file.replace(`["pin_requested"]`, `["pin"]`))
    expect run_command("bad call")
      == failure(1, ["bad: rule pin: pin isn't one of the rubric's tags"])
  })
}

test "a name that's both a queue's and a person's is refused" with scenarios {
  call = call_json("C-6", "3:00", ["0:00 ~Mortgages, 0:40 >Ann, 0:43 greeting, 2:00 >Mortgages"])
  with_tool(() => {
    write_file("call", call)
    expect run_command("rubric call")
      == failure(1, ["call: Mortgages is the name of both a queue and a person"])
  })
}

test "a missing file or operand exits with 2" with scenarios {
  with_tool(() => {
    expect run_command("rubric x") == failure(2, ["x: no such file or folder"])
    expect run_command("rubric").exit_code == 2
    expect run_command("--help").stdout.contains("usage")
  })
}

test "a reader that goes away ends the tool with 141" with scenarios {
  with_tool(() => {
    process = start_command("rubric call")
    process.close_output()
    expect process.wait_for_exit(1m) == 141
  })
}

// Summaries
test "a summary totals points, and traces each loss to its call" with scenarios {
  month = [
    call_json("C-9", "3:00", [
      "0:00 >Bo, 0:04 greeting, 0:40 fee_quoted",
      "1:00 >Ann, 1:05 greeting, 1:50 fee_terms_read, 2:00 balance_disclosed",
    ]),
    call_json("C-2", "2:00", [
      "0:00 >Ann, 0:03 greeting, 0:10 identity_verified, 0:30 balance_disclosed, 0:50 fee_quoted",
      "1:10 fee_terms_read",
    ]),
    call_json("C-10", "2:00", [
      "0:00 >Ann, 0:05 greeting, 0:20 fee_quoted, 0:35 balance_disclosed, 0:40 balance_disclosed",
      "0:50 identity_verified",
    ]),
    call_json("C-3", "0:40", ["0:00 >Bo, 0:02 greeting"]),
  ]

  expected = """
    4 calls, scored against Retail

    Ann: 44%, Needs coaching (60 of 135 points, 3 scored calls)
      Met: greeting
      Lost 60 on identity, in 2 of 3 calls: Verify identity before a disclosure
        Call C-10
           0:35  balance_disclosed needed identity_verified first
           0:50  identity_verified came too late
           0:40  balance_disclosed needed identity_verified first
           0:50  identity_verified came too late
        Call C-9
           2:00  balance_disclosed needed identity_verified first
      Lost 15 on fee-terms, in 1 of 2 calls: Read the terms of a fee
        Call C-10
           0:20  fee_quoted needed fee_terms_read by 1:20

    Bo: 40%, Needs coaching (10 of 25 points, 2 scored calls)
      Met: greeting
      Lost 15 on fee-terms, in 1 of 1 call: Read the terms of a fee
        Call C-9
           0:40  fee_quoted needed fee_terms_read by 1:40
           1:50  fee_terms_read (Ann) came too late

    Team
      Lost 60 on identity, in 2 of 3 scorecards: Verify identity before a disclosure
      Lost 30 on fee-terms, in 2 of 3 scorecards: Read the terms of a fee

    """
  expect run_on(rubric([greeting, fee_terms, identity]), month, "--summary") == printed(expected)
}

test "an automatic failure forfeits its call, and sets the band for the month" with scenarios {
  month = [
    call_json("C-1", "1:00", [
      "0:00 >Ann, 0:03 greeting, 0:10 identity_verified, 0:30 balance_disclosed",
    ]),
    call_json("C-2", "1:00", [
      "0:00 >Ann, 0:03 greeting, 0:10 identity_verified, 0:30 balance_disclosed",
      "0:45 address_changed",
    ]),
    call_json("C-3", "2:00", [
      "0:00 >Ann, 0:03 greeting, 0:10 identity_verified, 0:30 balance_disclosed",
      "0:40 pin_requested",
      "1:00 >Bo, 1:30 address_changed",
    ]),
    call_json("C-4", "1:00", [
      "0:00 >Ann, 0:20 greeting, 0:25 identity_verified, 0:30 balance_disclosed",
    ]),
  ]

  expected = """
    4 calls, scored against Retail

    Ann: 76%, Automatic failure (130 of 170 points, 4 scored calls)
      Met: identity, address
      Lost 0 on pin, an automatic failure, in 1 call: Never ask for a PIN
        Call C-3
           0:40  pin_requested is never allowed
      Lost 5 on greeting, in 1 of 4 calls: Greet the customer
        Call C-4
           0:00  picked_up needed greeting by 0:15
           0:20  greeting came too late
      Forfeited 35 in call C-3, for an automatic failure

    Bo: 0%, Automatic failure (0 of 35 points, 1 scored call)
      Lost 30 on address, an automatic failure, in 1 of 1 call: Verify before changing an address
        Call C-3
           1:30  address_changed needed identity_verified first
           0:10  identity_verified (Ann) came before the transfer at 1:00
      Lost 5 on greeting, in 1 of 1 call: Greet the customer
        Call C-3
           1:00  picked_up needed greeting by 1:15
           0:03  greeting (Ann) came too early

    Team
      Lost 30 on address, an automatic failure, in 1 of 2 scorecards: Verify before changing an address
      Lost 0 on pin, an automatic failure, in 1 scorecard: Never ask for a PIN
      Lost 10 on greeting, in 2 of 5 scorecards: Greet the customer

    """
  expect run_on(rubric([greeting, identity, pin, address]), month, "--summary") == printed(expected)
}

test "--min-calls counts only scored calls, and queues aren't listed" with scenarios {
  month = [
    call_json("C-1", "3:00", [
      "0:00 ~Menu, 0:20 identity_verified",
      "0:30 >Ann, 0:40 balance_disclosed",
      "1:00 >Bo, 1:30 balance_disclosed",
      "2:00 >Ann, 2:30 balance_disclosed",
    ]),
    call_json("C-2", "2:00", ["0:00 >Bo, 0:30 complaint_made, 1:00 ~Queue"]),
    call_json("C-3", "1:00", ["0:00 ~Menu, 0:10 balance_disclosed"]),
    call_json("C-4", "2:00", ["0:00 >Di, 0:30 >Ann, 1:00 >Cy, 1:20 pin_requested"]),
  ]

  expected = """
    4 calls, scored against Retail

    Ann: 100%, Too few calls (30 of 30 points, 1 scored call)
      Met: identity

    Bo: 75%, Meets (30 of 40 points, 2 scored calls)
      Met: identity
      Lost 10 on complaint, in 1 of 1 call: Log a complaint
        Call C-2
           0:30  complaint_made needed complaint_logged by 2:00

    Cy: 0%, Automatic failure (0 of 0 points, 1 scored call)
      Lost 0 on pin, an automatic failure, in 1 call: Never ask for a PIN
        Call C-4
           1:20  pin_requested is never allowed

    Di: Not scored (no points were possible)

    Team
      Lost 0 on pin, an automatic failure, in 1 scorecard: Never ask for a PIN
      Lost 10 on complaint, in 1 of 1 scorecard: Log a complaint

    """
  expect run_on(rubric([identity, complaint, pin]), month, "--summary --min-calls 2")
    == printed(expected)
}

test "--json prints the summary" with scenarios {
  month = [
    call_json("C-2", "2:00", [
      "0:00 >Ann, 0:10 identity_verified, 0:30 balance_disclosed, 0:40 pin_requested",
      "1:30 >Bo",
    ]),
    call_json("C-1", "1:00", ["0:00 >Ann, 0:30 balance_disclosed"]),
    call_json("C-3", "1:00", ["0:00 >Cy, 0:10 identity_verified, 0:30 balance_disclosed"]),
  ]

  expected = `
    {"rubric": "Retail", "calls": 3, "agents": [
      {"agent": "Ann", "score": 0, "band": "Automatic failure", "automatic_failure": true,
       "earned": 0, "possible": 60, "scored_calls": 2, "met": [], "lost": [
        {"rule": "pin", "title": "Never ask for a PIN", "points": 0, "automatic_failure": true,
         "broken": 1, "arose": 1, "calls": [{"call": "C-2", "moments": [
          {"at": "0:40", "agent": "Ann", "tag": "pin_requested", "note": "is never allowed"}]}]},
        {"rule": "identity", "title": "Verify identity before a disclosure", "points": 30,
         "automatic_failure": false, "broken": 1, "arose": 2, "calls": [{"call": "C-1", "moments": [
          {"at": "0:30", "agent": "Ann", "tag": "balance_disclosed",
           "note": "needed identity_verified first"}]}]}],
       "forfeited": [{"call": "C-2", "points": 30}]},
      {"agent": "Bo", "score": null, "band": "Not scored", "automatic_failure": false,
       "earned": 0, "possible": 0, "scored_calls": 0, "met": [], "lost": [], "forfeited": []},
      {"agent": "Cy", "score": 100, "band": "Meets", "automatic_failure": false, "earned": 30,
       "possible": 30, "scored_calls": 1, "met": ["identity"], "lost": [], "forfeited": []}],
     "team": [
      {"rule": "pin", "title": "Never ask for a PIN", "points": 0, "automatic_failure": true,
       "broken": 1, "arose": 1},
      {"rule": "identity", "title": "Verify identity before a disclosure", "points": 30,
       "automatic_failure": false, "broken": 1, "arose": 3}]}
    `
  expect run_on(rubric([identity, pin]), month, "--json --summary") == printed_json(expected)
}

test "a summary of one good call says that nothing was lost" with scenarios {
  expected = """
    1 call, scored against Retail

    Ann: 100%, Meets (35 of 35 points, 1 scored call)
      Met: greeting, identity

    Team
      Nothing lost

    """
  expect run_on(rubric([greeting, identity]), [good_call("C-1")], "--summary") == printed(expected)
}

test "two calls with one id are refused" with scenarios {
  month = [
    good_call("C-77"),
    good_call("C-2"),
    call_json("C-77", "1:00", ["0:00 >Cy, 0:03 greeting"]),
  ]
  expect run_on(rubric([greeting, identity]), month, "--summary")
    == failure(1, ["two calls have the id C-77"])
}

test "a name that's a queue's in one call and a person's in another is refused" with scenarios {
  month = [
    call_json("C-1", "1:00", ["0:00 ~Lobby, 0:02 >Ann, 0:03 greeting"]),
    call_json("C-2", "1:00", ["0:00 >Lobby, 0:02 >Bo, 0:03 greeting"]),
  ]

  message = "Lobby is the name of a queue in call C-1 and of a person in call C-2"
  expect run_on(rubric([greeting, identity]), month, "--summary") == failure(1, [message])
}

test "totals that are too large are refused" with scenarios {
  huge = Rule { ..identity, points: 5_000_000_000_000_000_000 }
  month = [good_call("C-1"), good_call("C-2")]
  expect run_on(rubric([huge]), month, "--summary")
    == failure(1, ["the calls' points are too many to add up"])
}

test "every refused call is named, and a repeated id isn't looked for" with scenarios {
  month = [
    call_json("C-1", "1:00", ["0:00 >Ann, 0:03 greting"]),
    good_call("C-2"),
    call_json("C-3", "1:00", ["0:00 >Ann, 1:30 greeting"]),
    good_call("C-2"),
    call_json("C-5", "1:00", [`0:00 >Ann, 0:03 a\nb`]),
  ]

  expected = failure(1, [
    "1: greting at 0:03 isn't one of the rubric's tags",
    "3: greeting at 1:30 is after the end of the call",
    `5: a\x0ab at 0:03 isn't one of the rubric's tags`,
  ])
  expect run_on(rubric([greeting, identity]), month, "--summary") == expected
}

test "a call that can't be read makes the exit code 2, wherever it comes" with scenarios {
  missing = "x: no such file or folder"
  refused = "bad: two agents take the call at 0:00"
  with_tool(() => {
    write_file("bad", call_file.replace("2:30", "0:00"))
    expect run_command("--summary rubric x call bad") == failure(2, [missing, refused])
    expect run_command("--summary --json rubric bad call x") == failure(2, [refused, missing])
  })
}

test "a summary reports a bad rubric as a report does, and then any bad calls" with scenarios {
  with_tool(() => {
    write_file("bad", rubric_file.replace(`["pin_requested"]`, `["pin"]`))
    expect run_command("--summary bad call") == run_command("bad call")
    expect run_command("--summary x call") == run_command("x call")
    expect run_command("--summary bad call x") == failure(2, [
      "bad: rule pin: pin isn't one of the rubric's tags",
      "x: no such file or folder",
    ])
  })
}

test "--min-calls takes a whole number from 1, and only with --summary" with scenarios {
  with_tool(() => {
    for count in ["0", "-1", "1.5", "two"] {
      refusal = run_command("--summary --min-calls {count} rubric call")
      expect refusal.exit_code == 2 and refusal.stdout == ""
    }

    expect run_command("--summary --min-calls 1 rubric call")
      == run_command("--summary rubric call")
    expect run_command("--min-calls 1 rubric call")
      == failure(2, ["--min-calls needs --summary (see --help)"])
  })
}

test "a summary needs a call, and a report takes only one" with scenarios {
  with_tool(() => {
    expect run_command("--summary rubric").exit_code == 2
    expect run_command("rubric call call")
      == failure(2, ["too many arguments for RUBRIC CALL: expected 2 (see --help)"])
  })
}

test "random files in any order get the model's summary" (seed: u64) with scenarios {
  var rng = random.new(seed)
  rules = model.random_rules(edit rng)
  grace = model.random_grace(edit rng)
  month = summary_model.random_month(edit rng)
  min_calls = 1 + rng.below(4)
  expected = summary_model.model_summary("Random", rules, month, min_calls, grace)
  var ids = month.map(call => call.id)
  rng.shuffle(edit ids)
  command = "--summary --min-calls {min_calls} rubric {ids.join(" ")}"
  with_tool(() => {
    write_file("rubric", as_text.rubric_json("Random", rules, grace, edit rng))
    for call in month {
      write_file(call.id, as_text.call_json(call.id, call.seconds, edit rng))
    }

    expect run_command(command) == printed(as_text.summary(expected))
    expect run_command("--json {command}") == printed(expected.to_json())
  })
}

// Grace
test "the grace's last second counts, and a later miss keeps its deadline" with scenarios {
  call = call_json("C-1", "2:00", ["0:00 >Ann, 0:18 greeting, 1:00 >Bo, 1:19 greeting"])
  expected = """
    Call C-1, scored against Retail

    Ann: 100%, Meets (5 of 5 points)
      Met: greeting

    Bo: 0%, Needs coaching (0 of 5 points)
      Lost 5 on greeting: Greet the customer
         1:00  picked_up needed greeting by 1:15
         0:18  greeting (Ann) came too early
         1:19  greeting came too late

    """
  expect run_on(rubric([greeting], grace: "0:03"), [call]) == printed(expected)
}

test "a sequence gets one grace, and has to be in order" with scenarios {
  call = call_json("C-2", "6:00", [
    "0:00 >Ann, 0:10 fraud_reported, 1:11 card_blocked, 1:13 case_opened",
    "2:00 >Bo, 2:10 fraud_reported, 3:12 card_blocked, 3:14 case_opened",
    "4:00 >Cy, 4:10 fraud_reported, 5:11 case_opened, 5:12 card_blocked",
  ])
  expected = """
    Call C-2, scored against Retail

    Ann: 100%, Meets (20 of 20 points)
      Met: fraud

    Bo: 0%, Needs coaching (0 of 20 points)
      Lost 20 on fraud: Block the card, then open a case
         2:10  fraud_reported needed case_opened by 3:10, to follow card_blocked at 3:12 (in the grace)
         1:13  case_opened (Ann) came too early
         3:14  case_opened came too late

    Cy: 0%, Needs coaching (0 of 20 points)
      Lost 20 on fraud: Block the card, then open a case
         4:10  fraud_reported needed case_opened by 5:10, to follow card_blocked at 5:12 (in the grace)
         5:11  case_opened was out of order

    """
  expect run_on(rubric([fraud], grace: "0:03"), [call]) == printed(expected)
}

test "grace crosses a transfer, except with falls_due" with scenarios {
  call = call_json("C-3", "3:00", [
    "0:00 >Ann",
    "0:16 >Bo, 0:17 greeting, 0:30 fee_quoted",
    "1:31 >Cy, 1:32 fee_terms_read, 1:35 greeting",
  ])
  expected = """
    Call C-3, scored against Retail

    Ann: 0%, Needs coaching (0 of 5 points)
      Lost 5 on greeting: Greet the customer
         0:00  picked_up needed greeting by 0:15
         0:17  greeting (Bo) came too late

    Bo: 100%, Meets (20 of 20 points)
      Met: greeting, fee-terms

    Cy: 100%, Meets (5 of 5 points)
      Met: greeting

    """
  expect run_on(rubric([greeting, fee_terms], grace: "0:03"), [call]) == printed(expected)
}

test "a forgiven step is met for whoever would have lost, or for nobody" with scenarios {
  call = call_json("C-4", "5:00", [
    "0:00 >Ann, 0:10 complaint_made",
    "0:40 >Bo",
    "1:11 >Cy, 1:12 complaint_logged",
    "2:00 ~Queue, 2:10 complaint_made",
    "3:11 >Di, 3:12 complaint_logged",
  ])
  expected = `
    {"call": "C-4", "rubric": "Retail", "agents": [
      {"agent": "Ann", "score": null, "band": "Not scored", "automatic_failure": false,
       "earned": 0, "possible": 0, "met": [], "lost": []},
      {"agent": "Bo", "score": 100, "band": "Meets", "automatic_failure": false,
       "earned": 10, "possible": 10, "met": ["complaint"], "lost": []},
      {"agent": "Cy", "score": null, "band": "Not scored", "automatic_failure": false,
       "earned": 0, "possible": 0, "met": [], "lost": []},
      {"agent": "Di", "score": null, "band": "Not scored", "automatic_failure": false,
       "earned": 0, "possible": 0, "met": [], "lost": []}]}
    `
  prompt = Rule { ..complaint, within: "1:00" }
  expect run_on(rubric([prompt], grace: "0:03"), [call], "--json") == printed_json(expected)
}

test "waivers get no grace, and stay waived" with scenarios {
  call = call_json("C-5", "4:00", [
    "0:00 >Ann, 0:10 fee_quoted, 0:50 line_dropped, 1:12 fee_terms_read",
    "2:00 >Bo, 2:10 fee_quoted, 3:11 line_dropped",
  ])
  expected = """
    Call C-5, scored against Retail

    Ann: Not scored (no points were possible)

    Bo: 0%, Needs coaching (0 of 15 points)
      Lost 15 on fee-terms: Read the terms of a fee
         2:10  fee_quoted needed fee_terms_read by 3:10
         1:12  fee_terms_read (Ann) came too early

    """
  expect run_on(rubric([fee_terms], grace: "0:03"), [call]) == printed(expected)
}

test "grace doesn't help a step that's too old or too early" with scenarios {
  call = call_json("C-6", "8:00", [
    "0:00 >Ann, 0:10 identity_verified, 5:12 address_changed, 5:59 fee_terms_read, 6:00 fee_quoted",
  ])
  expected = """
    Call C-6, scored against Retail

    Ann: 0%, Needs coaching (0 of 45 points)
      Lost 30 on address: Verify before changing an address
         5:12  address_changed needed identity_verified first
         0:10  identity_verified was more than 5:00 old
      Lost 15 on fee-terms: Read the terms of a fee
         6:00  fee_quoted needed fee_terms_read by 7:00
         5:59  fee_terms_read came too early

    """
  recent_check = Rule { ..address, on_transfer: none, automatic_failure: none }
  expect run_on(rubric([recent_check, fee_terms], grace: "0:03"), [call]) == printed(expected)
}

test "a summary shows a forgiven step as met, with no automatic failure" with scenarios {
  first = call_json("C-7", "2:00", [
    "0:00 >Ann, 0:25 greeting, 0:30 fraud_reported, 1:00 card_blocked, 1:40 case_opened",
  ])
  second = call_json("C-8", "1:00", ["0:00 >Ann, 0:26 greeting"])
  expected = """
    2 calls, scored against Retail

    Ann: 83%, Meets (25 of 30 points, 2 scored calls)
      Met: fraud
      Lost 5 on greeting, in 1 of 2 calls: Greet the customer
        Call C-8
           0:00  picked_up needed greeting by 0:15
           0:26  greeting came too late

    Team
      Lost 5 on greeting, in 1 of 2 scorecards: Greet the customer

    """
  strict_fraud = Rule { ..fraud, automatic_failure: true }
  expect run_on(rubric([greeting, strict_fraud], grace: "0:10"), [first, second], "--summary")
    == printed(expected)
}

test "a grace of more than ten seconds refuses the rubric" with scenarios {
  call = call_json("C-9", "1:00", ["0:00 >Ann, 0:05 greeting"])
  expect run_on(rubric([greeting], grace: "0:11"), [call])
    == failure(1, ["rubric: grace can't be more than 0:10"])
}

// Spellings
test "two encodings of a name are one person, who keeps their automatic failure" with scenarios {
  month = [
    call_json("C-1", "3:00", [`0:00 >Jos\u00e9, 0:02 greeting`]),
    call_json("C-2", "3:00", [`0:00 >Jose\u0301, 0:02 greeting, 0:20 pin_requested`]),
  ]

  expected = """
    2 calls, scored against Retail

    Jos\u{e9}: 50%, Automatic failure (5 of 10 points, 2 scored calls)
      Met: greeting
      Lost 0 on pin, an automatic failure, in 1 call: Never ask for a PIN
        Call C-2
           0:20  pin_requested is never allowed
      Forfeited 5 in call C-2, for an automatic failure

    Team
      Lost 0 on pin, an automatic failure, in 1 scorecard: Never ask for a PIN

    """
  expect run_on(rubric([greeting, pin]), month, "--summary") == printed(expected)
}

test "a space after a name doesn't make a second person" with scenarios {
  month = [good_call("C-1"), call_json("C-2", "3:00", ["0:00 >Ann , 0:20 pin_requested"])]
  message = "2: the name of the agent who takes the call at 0:00 ends with a blank character"
  expect run_on(rubric([greeting, pin]), month, "--summary") == failure(1, [message])
}

test "a space after an id doesn't make a call count twice" with scenarios {
  month = [good_call("C-1"), good_call("C-1 ")]
  expect run_on(rubric([greeting, pin]), month, "--summary")
    == failure(1, ["2: the call's id ends with a blank character"])
}

// Time limits
test "a null time limit doesn't let an old check cover a change" with scenarios {
  call = call_json("C-3", "30:00", ["0:00 >Ann, 0:10 identity_verified, 20:00 address_changed"])
  exported = `
    {"name": "Retail", "tags": ["identity_verified", "address_changed"],
     "bands": [{"name": "Any", "from": 0}], "rules": [
      {"id": "address", "title": "Verify before changing an address", "points": 30,
       "kind": "before", "when": ["address_changed"], "steps": ["identity_verified"],
       "within": null, "on_transfer": "resets", "automatic_failure": true}]}
    `
  expect run_on(exported, [call]) == failure(1, [`rubric: "rules[0].within": is null`])
}

test "a time limit that nobody can meet doesn't fail everyone" with scenarios {
  call = call_json("C-4", "3:00", ["0:00 >Ann, 0:19 identity_verified, 0:20 address_changed"])
  reason = "rule address: within has to be at least 0:01, or nobody could do its steps in time"
  rules = [Rule { ..address, within: "0:00" }]
  expect run_on(rubric(rules), [call]) == failure(1, ["rubric: {reason}"])
}

test "the shortest time limits that can be met are accepted" with scenarios {
  call = call_json("C-5", "3:00", [
    "0:00 >Ann, 0:18 overdraft_terms_read, 0:19 consent_given, 0:20 overdraft_enrolled",
    "1:00 fee_quoted, 1:00 fee_terms_read, 1:01 fee_accepted",
  ])
  expected = """
    Call C-5, scored against Retail

    Ann: 100%, Meets (40 of 40 points)
      Met: consent, fee-terms

    """
  rules = [Rule { ..consent, within: "0:02" }, Rule { ..accepted_fee, within: "0:01" }]
  expect run_on(rubric(rules), [call]) == printed(expected)
}

// The step and the withdrawal that a loss names
test "a loss names the first step that's missing even with the grace" with scenarios {
  call = call_json("C-6", "5:00", [
    "0:00 >Ann, 0:10 fee_quoted, 1:11 fee_terms_read",
    "2:00 >Bo, 2:01 transfer_explained",
    "3:00 >Cy, 3:01 transfer_explained, 3:02 transfer_refused, 3:03 transfer_agreed",
  ])
  expected = """
    Call C-6, scored against Retail

    Ann: 0%, Needs coaching (0 of 20 points)
      Lost 15 on fee-terms: Read the terms, then have the fee accepted
         0:10  fee_quoted needed fee_accepted by 1:10, to follow fee_terms_read at 1:11 (in the grace)
      Lost 5 on transfer: Explain a transfer, then ask
         2:00  handed_off needed transfer_agreed first, to follow transfer_explained at 2:01 (in the grace)
         3:03  transfer_agreed (Cy) came too late

    Bo: 0%, Needs coaching (0 of 5 points)
      Lost 5 on transfer: Explain a transfer, then ask
         3:00  handed_off needed transfer_explained first
         3:01  transfer_explained (Cy) was undone by transfer_refused at 3:02

    Cy: Not scored (no points were possible)

    """
  expect run_on(rubric([accepted_fee, explained_transfer], grace: "0:03"), [call])
    == printed(expected)
}

test "a loss names the withdrawal that undid the step, and not a later one" with scenarios {
  call = call_json("C-7", "3:00", [
    "0:00 >Ann, 0:10 overdraft_terms_read, 0:20 consent_given, 0:30 consent_withdrawn",
    "1:00 consent_withdrawn, 1:00 overdraft_enrolled",
  ])
  expected = """
    Call C-7, scored against Retail

    Ann: 0%, Needs coaching (0 of 25 points)
      Lost 25 on consent: Read the terms, then get consent, then enroll
         1:00  overdraft_enrolled needed overdraft_terms_read first
         0:10  overdraft_terms_read was undone by consent_withdrawn at 0:30

    """
  expect run_on(rubric([consent]), [call]) == printed(expected)
}
