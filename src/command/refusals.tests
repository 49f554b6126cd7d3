// Which files a refused run names, in what order, and with what exit code.
import server/scenarios { run_command, write_file }
import ../main { call_file, failure, rubric_file, run_on, with_tool }
import ./retail { Rule, address, greeting, identity, rubric }
import ./timelines { call_json, good_call }

test "a bad rubric or call exits with 1, and names its file" with scenarios {
  with_tool(() => {
    write_file("bad", call_file.replace("address_changed", "adress_changed"))
    expect run_command("rubric bad")
      == failure(1, ["bad: adress_changed at 5:48 isn't one of the rubric's tags"])
    write_file("bad", call_file.replace("2:30", "0:00"))
    expect run_command("rubric bad") == failure(1, ["bad: two agents take the call at 0:00"])
    write_file("bad", rubric_file.replace(`["pin_requested"]`, `["pin"]`))
    expect run_command("bad call")
      == failure(1, ["bad: rule pin: pin isn't one of the rubric's tags"])
  })
}

test "two calls with one id are refused" with scenarios {
  month = [
    good_call("C-77"),
    good_call("C-2"),
    call_json("C-77", "1:00", ["0:00 >Cy, 0:03 greeting"]),
  ]
  expect run_on(rubric([greeting, identity]), month, "--summary")
    == failure(1, ["two calls have the id C-77"])
}

test "totals that are too large are refused" with scenarios {
  huge = Rule { ..identity, points: 5_000_000_000_000_000_000 }
  month = [good_call("C-1"), good_call("C-2")]
  expect run_on(rubric([huge]), month, "--summary")
    == failure(1, ["the calls' points are too many to add up"])
}

test "every refused call is named, and a repeated id isn't looked for" with scenarios {
  month = [
    call_json("C-1", "1:00", ["0:00 >Ann, 0:03 greting"]),
    good_call("C-2"),
    call_json("C-3", "1:00", ["0:00 >Ann, 1:30 greeting"]),
    good_call("C-2"),
    call_json("C-5", "1:00", [`0:00 >Ann, 0:03 a\nb`]),
  ]

  expected = failure(1, [
    "1: greting at 0:03 isn't one of the rubric's tags",
    "3: greeting at 1:30 is after the end of the call",
    `5: a\x0ab at 0:03 isn't one of the rubric's tags`,
  ])
  expect run_on(rubric([greeting, identity]), month, "--summary") == expected
}

test "a call that can't be read makes the exit code 2, wherever it comes" with scenarios {
  missing = "x: no such file or folder"
  refused = "bad: two agents take the call at 0:00"
  with_tool(() => {
    write_file("bad", call_file.replace("2:30", "0:00"))
    expect run_command("--summary rubric x call bad") == failure(2, [missing, refused])
    expect run_command("--summary --json rubric bad call x") == failure(2, [refused, missing])
  })
}

test "a summary reports a bad rubric as a report does, and then any bad calls" with scenarios {
  with_tool(() => {
    write_file("bad", rubric_file.replace(`["pin_requested"]`, `["pin"]`))
    expect run_command("--summary bad call") == run_command("bad call")
    expect run_command("--summary x call") == run_command("x call")
    expect run_command("--summary bad call x") == failure(2, [
      "bad: rule pin: pin isn't one of the rubric's tags",
      "x: no such file or folder",
    ])
  })
}

test "a call that can't be read outranks a rubric that's refused" with scenarios {
  with_tool(() => {
    write_file("bad", rubric([greeting], grace: "0:11"))
    write_file("good", call_json("C-9", "1:00", ["0:00 >Ann, 0:02 greeting"]))
    expect run_command("--summary bad good x")
      == failure(2, ["bad: grace can't be more than 0:10", "x: no such file or folder"])
  })
}

test "a rule's unlisted tag is named ahead of its time limit" with scenarios {
  faulty = Rule { ..address, steps: ["id_verified"], within: "0:00" }
  expect run_on(rubric([faulty]), [call_json("C-10", "1:00", ["0:00 >Ann"])])
    == failure(1, ["rubric: rule address: id_verified isn't one of the rubric's tags"])
}
