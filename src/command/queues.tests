// Calls that a queue or a phone menu held.
import server/scenarios { run_command, write_file }
import ../main { failure, printed, printed_json, run_on, with_tool }
import ./retail { Rule, address, complaint, greeting, identity, pin, recording, rubric, transfer }
import ./timelines { call_json }

test "an agent doesn't escape a rule by sending the call to a queue" with scenarios {
  call = call_json("C-1", "5:00", [
    "0:00 ~Menu, 0:05 recording_notice",
    "0:40 >Ann, 0:43 greeting, 1:00 complaint_made, 1:50 transfer_agreed",
    "2:00 ~Queue",
  ])
  expected = """
    Call C-1, scored against Retail

    Ann: 50%, Needs coaching (10 of 20 points)
      Met: greeting, transfer
      Lost 10 on complaint: Log a complaint
         1:00  complaint_made needed complaint_logged by 5:00

    """
  expect run_on(rubric([greeting, recording, transfer, complaint]), [call]) == printed(expected)
}

test "a menu's tags count as steps, and only a rule that passes reaches past it" with scenarios {
  call = call_json("C-2", "5:00", [
    "0:00 ~Menu, 0:03 balance_disclosed, 0:05 pin_requested, 0:15 identity_verified",
    "0:20 >Ann, 1:00 balance_disclosed",
    "2:00 ~Queue",
    "3:00 >Bo, 3:30 address_changed",
  ])
  expected = """
    Call C-2, scored against Retail

    Ann: 75%, Meets (30 of 40 points)
      Met: identity
      Lost 10 on recording: Say that the call is recorded
         0:00  call_started (Menu) needed recording_notice by 0:30
         0:20  picked_up took over what was still owed

    Bo: 0%, Automatic failure (0 of 30 points)
      Lost 30 on address, an automatic failure: Verify before changing an address
         3:30  address_changed needed identity_verified first
         0:15  identity_verified (Menu) came before the transfer at 3:00

    """
  rules = [Rule { ..recording, on_transfer: "passes" }, identity, address, pin]
  expect run_on(rubric(rules), [call]) == printed(expected)
}

test "a step that falls due in a queue isn't lost by whoever picks up next" with scenarios {
  call = call_json("C-3", "6:00", [
    "0:00 ~Menu",
    "0:30 >Ann, 1:00 complaint_made",
    "1:30 ~Queue",
    "4:00 >Bo, 4:20 complaint_logged",
  ])
  expected = """
    Call C-3, scored against Retail

    Ann: 0%, Needs coaching (0 of 10 points)
      Lost 10 on complaint: Log a complaint
         1:00  complaint_made needed complaint_logged by 2:00
         4:20  complaint_logged (Bo) came too late

    Bo: Not scored (no points were possible)

    """
  rules = [Rule { ..recording, on_transfer: "passes" }, Rule { ..complaint, within: "1:00" }]
  expect run_on(rubric(rules), [call]) == printed(expected)
}

test "the JSON has no queue among its agents, and names one in its moments" with scenarios {
  call = call_json("C-4", "6:00", [
    "0:00 >Ann, 1:00 complaint_made",
    "1:30 ~Menu, 1:45 complaint_logged",
    "2:00 ~Queue, 2:30 complaint_made",
    "4:00 >Bo",
    "5:00 ~Queue",
  ])
  expected = `
    {"call": "C-4", "rubric": "Retail", "agents": [
      {"agent": "Ann", "score": 100, "band": "Meets", "automatic_failure": false,
       "earned": 10, "possible": 10, "met": ["complaint"], "lost": []},
      {"agent": "Bo", "score": 0, "band": "Needs coaching", "automatic_failure": false,
       "earned": 0, "possible": 10, "met": [], "lost": [
        {"rule": "complaint", "title": "Log a complaint", "points": 10,
         "automatic_failure": false, "moments": [
          {"at": "2:30", "agent": "Queue", "tag": "complaint_made",
           "note": "needed complaint_logged by 6:00"},
          {"at": "4:00", "agent": "Bo", "tag": "picked_up",
           "note": "took over what was still owed"},
          {"at": "1:45", "agent": "Menu", "tag": "complaint_logged", "note": "came too early"}]}]}]}
    `
  expect run_on(rubric([complaint]), [call], "--json") == printed_json(expected)
}

test "a call that only queues held has no agents" with scenarios {
  call = call_json("C-5", "3:00", ["0:00 ~Menu, 0:40 ~Queue, 1:00 complaint_made"])
  expected = "Call C-5, scored against Retail\n"
  rules = [greeting, Rule { ..recording, on_transfer: "passes" }, complaint]
  expect run_on(rubric(rules), [call]) == printed(expected)
}

test "a name that's both a queue's and a person's is refused" with scenarios {
  call = call_json("C-6", "3:00", ["0:00 ~Mortgages, 0:40 >Ann, 0:43 greeting, 2:00 >Mortgages"])
  with_tool(() => {
    write_file("call", call)
    expect run_command("rubric call")
      == failure(1, ["call: Mortgages is the name of both a queue and a person"])
  })
}

test "a name that's a queue's in one call and a person's in another is refused" with scenarios {
  month = [
    call_json("C-1", "1:00", ["0:00 ~Lobby, 0:02 >Ann, 0:03 greeting"]),
    call_json("C-2", "1:00", ["0:00 >Lobby, 0:02 >Bo, 0:03 greeting"]),
  ]

  message = "Lobby is the name of a queue in call C-1 and of a person in call C-2"
  expect run_on(rubric([greeting, identity]), month, "--summary") == failure(1, [message])
}
