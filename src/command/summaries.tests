// What the command's summary of several calls shows.
import server/scenarios
import ../main { printed, printed_json, run_on }
import ./retail { address, complaint, fee_terms, greeting, identity, pin, recording, rubric }
import ./timelines { call_json, good_call }

test "a summary of one good call says that nothing was lost" with scenarios {
  expected = """
    1 call, scored against Retail

    Ann: 100%, Meets (35 of 35 points, 1 scored call)
      Met: greeting, identity

    Team
      Nothing lost

    """
  expect run_on(rubric([greeting, identity]), [good_call("C-1")], "--summary") == printed(expected)
}

test "a summary totals points, and traces each loss to its call" with scenarios {
  month = [
    call_json("C-9", "3:00", [
      "0:00 >Bo, 0:04 greeting, 0:40 fee_quoted",
      "1:00 >Ann, 1:05 greeting, 1:50 fee_terms_read, 2:00 balance_disclosed",
    ]),
    call_json("C-2", "2:00", [
      "0:00 >Ann, 0:03 greeting, 0:10 identity_verified, 0:30 balance_disclosed, 0:50 fee_quoted",
      "1:10 fee_terms_read",
    ]),
    call_json("C-10", "2:00", [
      "0:00 >Ann, 0:05 greeting, 0:20 fee_quoted, 0:35 balance_disclosed, 0:40 balance_disclosed",
      "0:50 identity_verified",
    ]),
    call_json("C-3", "0:40", ["0:00 >Bo, 0:02 greeting"]),
  ]

  expected = """
    4 calls, scored against Retail

    Ann: 44%, Needs coaching (60 of 135 points, 3 scored calls)
      Met: greeting
      Lost 60 on identity, in 2 of 3 calls: Verify identity before a disclosure
        Call C-10
           0:35  balance_disclosed needed identity_verified first
           0:50  identity_verified came too late
           0:40  balance_disclosed needed identity_verified first
           0:50  identity_verified came too late
        Call C-9
           2:00  balance_disclosed needed identity_verified first
      Lost 15 on fee-terms, in 1 of 2 calls: Read the terms of a fee
        Call C-10
           0:20  fee_quoted needed fee_terms_read by 1:20

    Bo: 40%, Needs coaching (10 of 25 points, 2 scored calls)
      Met: greeting
      Lost 15 on fee-terms, in 1 of 1 call: Read the terms of a fee
        Call C-9
           0:40  fee_quoted needed fee_terms_read by 1:40
           1:50  fee_terms_read (Ann) came too late

    Team
      Lost 60 on identity, in 2 of 3 scorecards: Verify identity before a disclosure
      Lost 30 on fee-terms, in 2 of 3 scorecards: Read the terms of a fee

    """
  expect run_on(rubric([greeting, fee_terms, identity]), month, "--summary") == printed(expected)
}

test "an automatic failure forfeits its call, and sets the band for the month" with scenarios {
  month = [
    call_json("C-1", "1:00", [
      "0:00 >Ann, 0:03 greeting, 0:10 identity_verified, 0:30 balance_disclosed",
    ]),
    call_json("C-2", "1:00", [
      "0:00 >Ann, 0:03 greeting, 0:10 identity_verified, 0:30 balance_disclosed",
      "0:45 address_changed",
    ]),
    call_json("C-3", "2:00", [
      "0:00 >Ann, 0:03 greeting, 0:10 identity_verified, 0:30 balance_disclosed",
      "0:40 pin_requested",
      "1:00 >Bo, 1:30 address_changed",
    ]),
    call_json("C-4", "1:00", [
      "0:00 >Ann, 0:20 greeting, 0:25 identity_verified, 0:30 balance_disclosed",
    ]),
  ]

  expected = """
    4 calls, scored against Retail

    Ann: 76%, Automatic failure (130 of 170 points, 4 scored calls)
      Met: identity, address
      Lost 0 on pin, an automatic failure, in 1 call: Never ask for a PIN
        Call C-3
           0:40  pin_requested is never allowed
      Lost 5 on greeting, in 1 of 4 calls: Greet the customer
        Call C-4
           0:00  picked_up needed greeting by 0:15
           0:20  greeting came too late
      Forfeited 35 in call C-3, for an automatic failure

    Bo: 0%, Automatic failure (0 of 35 points, 1 scored call)
      Lost 30 on address, an automatic failure, in 1 of 1 call: Verify before changing an address
        Call C-3
           1:30  address_changed needed identity_verified first
           0:10  identity_verified (Ann) came before the transfer at 1:00
      Lost 5 on greeting, in 1 of 1 call: Greet the customer
        Call C-3
           1:00  picked_up needed greeting by 1:15
           0:03  greeting (Ann) came too early

    Team
      Lost 30 on address, an automatic failure, in 1 of 2 scorecards: Verify before changing an address
      Lost 0 on pin, an automatic failure, in 1 scorecard: Never ask for a PIN
      Lost 10 on greeting, in 2 of 5 scorecards: Greet the customer

    """
  expect run_on(rubric([greeting, identity, pin, address]), month, "--summary") == printed(expected)
}

test "--min-calls counts only scored calls, and queues aren't listed" with scenarios {
  month = [
    call_json("C-1", "3:00", [
      "0:00 ~Menu, 0:20 identity_verified",
      "0:30 >Ann, 0:40 balance_disclosed",
      "1:00 >Bo, 1:30 balance_disclosed",
      "2:00 >Ann, 2:30 balance_disclosed",
    ]),
    call_json("C-2", "2:00", ["0:00 >Bo, 0:30 complaint_made, 1:00 ~Queue"]),
    call_json("C-3", "1:00", ["0:00 ~Menu, 0:10 balance_disclosed"]),
    call_json("C-4", "2:00", ["0:00 >Di, 0:30 >Ann, 1:00 >Cy, 1:20 pin_requested"]),
  ]

  expected = """
    4 calls, scored against Retail

    Ann: 100%, Too few calls (30 of 30 points, 1 scored call)
      Met: identity

    Bo: 75%, Meets (30 of 40 points, 2 scored calls)
      Met: identity
      Lost 10 on complaint, in 1 of 1 call: Log a complaint
        Call C-2
           0:30  complaint_made needed complaint_logged by 2:00

    Cy: 0%, Automatic failure (0 of 0 points, 1 scored call)
      Lost 0 on pin, an automatic failure, in 1 call: Never ask for a PIN
        Call C-4
           1:20  pin_requested is never allowed

    Di: Not scored (no points were possible)

    Team
      Lost 0 on pin, an automatic failure, in 1 scorecard: Never ask for a PIN
      Lost 10 on complaint, in 1 of 1 scorecard: Log a complaint

    """
  expect run_on(rubric([identity, complaint, pin]), month, "--summary --min-calls 2")
    == printed(expected)
}

test "people go by character code, and tied losses by the rubric's order" with scenarios {
  month = [
    call_json("C-7", "1:00", ["0:00 >ann, 0:02 greeting, 0:05 recording_notice"]),
    call_json("C-6", "1:00", ["0:00 >Zo, 0:05 recording_notice, 0:30 complaint_made"]),
    call_json("C-8", "1:00", ["0:00 >Zo"]),
  ]

  expected = """
    3 calls, scored against Retail

    Zo: 25%, Needs coaching (10 of 40 points, 2 scored calls)
      Lost 10 on greeting, in 2 of 2 calls: Greet the customer
        Call C-6
           0:00  picked_up needed greeting by 0:15
        Call C-8
           0:00  picked_up needed greeting by 0:15
      Lost 10 on recording, in 1 of 2 calls: Say that the call is recorded
        Call C-8
           0:00  call_started needed recording_notice by 0:30
      Lost 10 on complaint, in 1 of 1 call: Log a complaint
        Call C-6
           0:30  complaint_made needed complaint_logged by 1:00

    ann: 100%, Meets (15 of 15 points, 1 scored call)
      Met: greeting, recording

    Team
      Lost 10 on greeting, in 2 of 3 scorecards: Greet the customer
      Lost 10 on recording, in 1 of 3 scorecards: Say that the call is recorded
      Lost 10 on complaint, in 1 of 1 scorecard: Log a complaint

    """
  expect run_on(rubric([greeting, recording, complaint]), month, "--summary") == printed(expected)
}

test "--json prints the summary" with scenarios {
  month = [
    call_json("C-2", "2:00", [
      "0:00 >Ann, 0:10 identity_verified, 0:30 balance_disclosed, 0:40 pin_requested",
      "1:30 >Bo",
    ]),
    call_json("C-1", "1:00", ["0:00 >Ann, 0:30 balance_disclosed"]),
    call_json("C-3", "1:00", ["0:00 >Cy, 0:10 identity_verified, 0:30 balance_disclosed"]),
  ]

  expected = `
    {"rubric": "Retail", "calls": 3, "agents": [
      {"agent": "Ann", "score": 0, "band": "Automatic failure", "automatic_failure": true,
       "earned": 0, "possible": 60, "scored_calls": 2, "met": [], "lost": [
        {"rule": "pin", "title": "Never ask for a PIN", "points": 0, "automatic_failure": true,
         "broken": 1, "arose": 1, "calls": [{"call": "C-2", "moments": [
          {"at": "0:40", "agent": "Ann", "tag": "pin_requested", "note": "is never allowed"}]}]},
        {"rule": "identity", "title": "Verify identity before a disclosure", "points": 30,
         "automatic_failure": false, "broken": 1, "arose": 2, "calls": [{"call": "C-1", "moments": [
          {"at": "0:30", "agent": "Ann", "tag": "balance_disclosed",
           "note": "needed identity_verified first"}]}]}],
       "forfeited": [{"call": "C-2", "points": 30}]},
      {"agent": "Bo", "score": null, "band": "Not scored", "automatic_failure": false,
       "earned": 0, "possible": 0, "scored_calls": 0, "met": [], "lost": [], "forfeited": []},
      {"agent": "Cy", "score": 100, "band": "Meets", "automatic_failure": false, "earned": 30,
       "possible": 30, "scored_calls": 1, "met": ["identity"], "lost": [], "forfeited": []}],
     "team": [
      {"rule": "pin", "title": "Never ask for a PIN", "points": 0, "automatic_failure": true,
       "broken": 1, "arose": 1},
      {"rule": "identity", "title": "Verify identity before a disclosure", "points": 30,
       "automatic_failure": false, "broken": 1, "arose": 3}]}
    `
  expect run_on(rubric([identity, pin]), month, "--json --summary") == printed_json(expected)
}
