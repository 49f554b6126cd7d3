// What the command's report on one call shows.
import server/scenarios { run_command, write_file }
import ../main { printed, run_on, with_tool }
import ./retail { Rule, consent, fee_terms, greeting, identity, rubric }
import ./timelines { call_json }

test "a call of several hours shows times and tries that are far apart" with scenarios {
  call = call_json("Long", "2:10:00", [
    "0:00 >Ann, 0:00 greeting, 0:00 identity_verified, 9:00 complaint_made, 90:00 address_changed",
    "2:10:00 recording_notice",
  ])
  expected = """
    Call Long, scored against Retail banking

    Ann: 0%, Automatic failure (5 of 55 points)
      Met: greeting
      Lost 10 on recording: Say that the call is recorded
         0:00  call_started needed recording_notice by 0:30
      2:10:00  recording_notice came too late
      Lost 30 on address, an automatic failure: Verify identity yourself before changing an address
      1:30:00  address_changed needed identity_verified first
         0:00  identity_verified was more than 5:00 old
      Lost 10 on complaint: Log a complaint before the call ends
         9:00  complaint_made needed complaint_logged by 2:10:00

    """
  with_tool(() => {
    write_file("call", call)
    expect run_command("rubric call") == printed(expected)
  })
}

test "points have no commas, and tags in one second have no order" with scenarios {
  call = call_json("C-7", "2:00", [
    "0:00 >Ann, 0:03 greeting, 0:35 identity_verified, 0:35 balance_disclosed",
    "1:00 overdraft_terms_read, 1:00 consent_given, 1:10 overdraft_enrolled",
  ])
  expected = """
    Call C-7, scored against Retail

    Ann: 50%, Needs coaching (1500 of 3000 points)
      Met: greeting
      Lost 1000 on identity: Verify identity before a disclosure
         0:35  balance_disclosed needed identity_verified first
         0:35  identity_verified came in the same second as balance_disclosed
      Lost 500 on consent: Read the terms, then get consent, then enroll
         1:10  overdraft_enrolled needed consent_given first, to follow overdraft_terms_read at 1:00
         1:00  consent_given came in the same second as overdraft_terms_read

    """
  rules = [
    Rule { ..greeting, points: 1500 },
    Rule { ..identity, points: 1000 },
    Rule { ..consent, points: 500 },
  ]

  expect run_on(rubric(rules), [call]) == printed(expected)
}

test "a loss with many moments prints them all" with scenarios {
  var expected = """
    Call C-8, scored against Retail

    Ann: 0%, Needs coaching (0 of 30 points)
      Lost 30 on identity: Verify identity before a disclosure

    """
  var timeline: List<Text> = ["0:00 >Ann, 12:00 identity_verified"]
  for minute in 1..=11 {
    at = "{minute}:00"
    timeline.push("{at} balance_disclosed")
    expected += "{at.pad_start(9)}  balance_disclosed needed identity_verified first\n"
    expected += "    12:00  identity_verified came too late\n"
  }

  expect run_on(rubric([identity]), [call_json("C-8", "13:00", timeline)]) == printed(expected)
}

test "a loss names the withdrawal that undid the step, and not a later one" with scenarios {
  call = call_json("C-7", "3:00", [
    "0:00 >Ann, 0:10 overdraft_terms_read, 0:20 consent_given, 0:30 consent_withdrawn",
    "1:00 consent_withdrawn, 1:00 overdraft_enrolled",
  ])
  expected = """
    Call C-7, scored against Retail

    Ann: 0%, Needs coaching (0 of 25 points)
      Lost 25 on consent: Read the terms, then get consent, then enroll
         1:00  overdraft_enrolled needed overdraft_terms_read first
         0:10  overdraft_terms_read was undone by consent_withdrawn at 0:30

    """
  expect run_on(rubric([consent]), [call]) == printed(expected)
}

test "one point is singular, a loss can be worth none, and a name adds no line" with scenarios {
  call = call_json("C-5", "3:00", [
    "0:00 >Ann, 0:10 fee_quoted, 0:10 fee_terms_read",
    `1:00 >Bo\nAnn, 1:00 slang_used`,
  ])
  expected = """
    Call C-5, scored against Retail

    Ann: 100%, Meets (1 of 1 point)
      Met: fee-terms

    Bo\u{fffd}Ann: Not scored (no points were possible)
      Lost 0 on slang: Use no slang
         1:00  slang_used is never allowed

    """
  slang = Rule {
    id: "slang",
    title: "Use no slang",
    points: 0,
    kind: "never",
    when: ["slang_used"],
  }

  expect run_on(rubric([Rule { ..fee_terms, points: 1 }, slang]), [call]) == printed(expected)
}
