// Runs the real main on a simulated machine. This file tests the command line and the examples. The
// tests in command/ share its helpers, and have a file for each other subject.
import json
import server/scenarios { CommandResult, run_command, start_command, write_file }

pub const rubric_file: [u8] = embed "../examples/rubric.json"
pub const call_file: [u8] = embed "../examples/call.json"

// The machine starts with the example files, named "rubric" and "call".
pub fn with_tool(scene: fn()) {
  scenarios.run(
    main,
    autostart: false,
    files: [("rubric", rubric_file), ("call", call_file)],
    scene,
  )
}

// Runs the command once. The rubric's file is named "rubric", and the calls' are 1, 2 and so on.
pub fn run_on(rubric_json: Str, calls: [Text], options: Str = "") -> CommandResult {
  var outcome = CommandResult {}
  with_tool(() => {
    var arguments = "{options} rubric"
    write_file("rubric", rubric_json)
    for i, call in calls {
      write_file("{i + 1}", call)
      arguments += " {i + 1}"
    }

    outcome = run_command(arguments.trim())
  })

  outcome
}

pub fn printed(output: Str) -> CommandResult { CommandResult { stdout: output } }
pub fn printed_json(output: Str) -> CommandResult { printed("{json.pretty(output)}\n") }

pub fn failure(exit_code: Int, messages: [Str]) -> CommandResult {
  CommandResult { exit_code, stderr: messages.map(message => "call-review: {message}\n").join("") }
}

test "the example call is scored" with scenarios {
  expected = """
    Call C-1042, scored against Retail banking

    Ann: 30%, Needs coaching (20 of 65 points)
      Met: greeting, recording, transfer
      Lost 30 on identity: Verify identity before a disclosure
         0:35  balance_disclosed needed identity_verified first
         0:50  identity_verified came too late
      Lost 15 on fee-terms: Read the terms within a minute of quoting a fee
         1:10  fee_quoted needed fee_terms_read by 2:10
         2:45  fee_terms_read (Bo) came too late

    Bo: 92%, Exceeds (60 of 65 points)
      Met: greeting, identity, consent
      Lost 5 on transfer: Ask before transferring
         5:40  handed_off needed transfer_agreed first
         2:20  transfer_agreed (Ann) came before the transfer at 2:30

    Cy: 0%, Automatic failure (5 of 35 points)
      Met: greeting
      Lost 30 on address, an automatic failure: Verify identity yourself before changing an address
         5:48  address_changed needed identity_verified first
         0:50  identity_verified (Ann) came before the transfer at 5:40

    """
  with_tool(() => { expect run_command("rubric call") == printed(expected) })
}

test "--json prints the same scores" with scenarios {
  with_tool(() => {
    report = json.decode<Report>(run_command("--json rubric call").stdout)
    expect report.agents.map(agent => agent.score) == [30, 92, 0]
    expect report.agents.map(agent => agent.automatic_failure) == [false, false, true]
  })
}

test "a missing file or operand exits with 2" with scenarios {
  with_tool(() => {
    expect run_command("rubric x") == failure(2, ["x: no such file or folder"])
    expect run_command("rubric").exit_code == 2
    expect run_command("--help").stdout.contains("usage")
  })
}

test "a reader that goes away ends the tool with 141" with scenarios {
  with_tool(() => {
    process = start_command("rubric call")
    process.close_output()
    expect process.wait_for_exit(1m) == 141
  })
}

test "--min-calls takes a whole number from 1, and only with --summary" with scenarios {
  with_tool(() => {
    for count in ["0", "-1", "1.5", "two"] {
      refusal = run_command("--summary --min-calls {count} rubric call")
      expect refusal.exit_code == 2 and refusal.stdout == ""
    }

    expect run_command("--summary --min-calls 1 rubric call")
      == run_command("--summary rubric call")
    expect run_command("--min-calls 1 rubric call")
      == failure(2, ["--min-calls needs --summary (see --help)"])
  })
}

test "a summary needs a call, and a report takes only one" with scenarios {
  with_tool(() => {
    expect run_command("--summary rubric").exit_code == 2
    expect run_command("rubric call call")
      == failure(2, ["too many arguments for RUBRIC CALL: expected 2 (see --help)"])
  })
}
