// What a rubric's grace forgives, and what a loss then says.
import server/scenarios
import ../main { failure, printed, printed_json, run_on }
import ./retail {
  Rule, accepted_fee, address, complaint, explained_transfer, fee_terms, fraud, greeting, identity,
  rubric, transfer,
}
import ./timelines { call_json }

test "the grace's last second counts, and a later miss keeps its deadline" with scenarios {
  call = call_json("C-1", "2:00", ["0:00 >Ann, 0:18 greeting, 1:00 >Bo, 1:19 greeting"])
  expected = """
    Call C-1, scored against Retail

    Ann: 100%, Meets (5 of 5 points)
      Met: greeting

    Bo: 0%, Needs coaching (0 of 5 points)
      Lost 5 on greeting: Greet the customer
         1:00  picked_up needed greeting by 1:15
         0:18  greeting (Ann) came too early
         1:19  greeting came too late

    """
  expect run_on(rubric([greeting], grace: "0:03"), [call]) == printed(expected)
}

test "a sequence gets one grace, and has to be in order" with scenarios {
  call = call_json("C-2", "6:00", [
    "0:00 >Ann, 0:10 fraud_reported, 1:11 card_blocked, 1:13 case_opened",
    "2:00 >Bo, 2:10 fraud_reported, 3:12 card_blocked, 3:14 case_opened",
    "4:00 >Cy, 4:10 fraud_reported, 5:11 case_opened, 5:12 card_blocked",
  ])
  expected = """
    Call C-2, scored against Retail

    Ann: 100%, Meets (20 of 20 points)
      Met: fraud

    Bo: 0%, Needs coaching (0 of 20 points)
      Lost 20 on fraud: Block the card, then open a case
         2:10  fraud_reported needed case_opened by 3:10, to follow card_blocked at 3:12 (in the grace)
         1:13  case_opened (Ann) came too early
         3:14  case_opened came too late

    Cy: 0%, Needs coaching (0 of 20 points)
      Lost 20 on fraud: Block the card, then open a case
         4:10  fraud_reported needed case_opened by 5:10, to follow card_blocked at 5:12 (in the grace)
         5:11  case_opened was out of order

    """
  expect run_on(rubric([fraud], grace: "0:03"), [call]) == printed(expected)
}

test "grace crosses a transfer, except with falls_due" with scenarios {
  call = call_json("C-3", "3:00", [
    "0:00 >Ann",
    "0:16 >Bo, 0:17 greeting, 0:30 fee_quoted",
    "1:31 >Cy, 1:32 fee_terms_read, 1:35 greeting",
  ])
  expected = """
    Call C-3, scored against Retail

    Ann: 0%, Needs coaching (0 of 5 points)
      Lost 5 on greeting: Greet the customer
         0:00  picked_up needed greeting by 0:15
         0:17  greeting (Bo) came too late

    Bo: 100%, Meets (20 of 20 points)
      Met: greeting, fee-terms

    Cy: 100%, Meets (5 of 5 points)
      Met: greeting

    """
  expect run_on(rubric([greeting, fee_terms], grace: "0:03"), [call]) == printed(expected)
}

test "a forgiven step is met for whoever would have lost, or for nobody" with scenarios {
  call = call_json("C-4", "5:00", [
    "0:00 >Ann, 0:10 complaint_made",
    "0:40 >Bo",
    "1:11 >Cy, 1:12 complaint_logged",
    "2:00 ~Queue, 2:10 complaint_made",
    "3:11 >Di, 3:12 complaint_logged",
  ])
  expected = `
    {"call": "C-4", "rubric": "Retail", "agents": [
      {"agent": "Ann", "score": null, "band": "Not scored", "automatic_failure": false,
       "earned": 0, "possible": 0, "met": [], "lost": []},
      {"agent": "Bo", "score": 100, "band": "Meets", "automatic_failure": false,
       "earned": 10, "possible": 10, "met": ["complaint"], "lost": []},
      {"agent": "Cy", "score": null, "band": "Not scored", "automatic_failure": false,
       "earned": 0, "possible": 0, "met": [], "lost": []},
      {"agent": "Di", "score": null, "band": "Not scored", "automatic_failure": false,
       "earned": 0, "possible": 0, "met": [], "lost": []}]}
    `
  prompt = Rule { ..complaint, within: "1:00" }
  expect run_on(rubric([prompt], grace: "0:03"), [call], "--json") == printed_json(expected)
}

test "waivers get no grace, and stay waived" with scenarios {
  call = call_json("C-5", "4:00", [
    "0:00 >Ann, 0:10 fee_quoted, 0:50 line_dropped, 1:12 fee_terms_read",
    "2:00 >Bo, 2:10 fee_quoted, 3:11 line_dropped",
  ])
  expected = """
    Call C-5, scored against Retail

    Ann: Not scored (no points were possible)

    Bo: 0%, Needs coaching (0 of 15 points)
      Lost 15 on fee-terms: Read the terms of a fee
         2:10  fee_quoted needed fee_terms_read by 3:10
         1:12  fee_terms_read (Ann) came too early

    """
  expect run_on(rubric([fee_terms], grace: "0:03"), [call]) == printed(expected)
}

test "grace doesn't help a step that's too old or too early" with scenarios {
  call = call_json("C-6", "8:00", [
    "0:00 >Ann, 0:10 identity_verified, 5:12 address_changed, 5:59 fee_terms_read, 6:00 fee_quoted",
  ])
  expected = """
    Call C-6, scored against Retail

    Ann: 0%, Needs coaching (0 of 45 points)
      Lost 30 on address: Verify before changing an address
         5:12  address_changed needed identity_verified first
         0:10  identity_verified was more than 5:00 old
      Lost 15 on fee-terms: Read the terms of a fee
         6:00  fee_quoted needed fee_terms_read by 7:00
         5:59  fee_terms_read came too early

    """
  recent_check = Rule { ..address, on_transfer: none, automatic_failure: none }
  expect run_on(rubric([recent_check, fee_terms], grace: "0:03"), [call]) == printed(expected)
}

test "the longest grace forgives a handoff's step, and never a late identity check" with scenarios {
  call = call_json("C-1", "3:00", [
    "0:00 >Ann, 0:20 balance_disclosed, 0:21 identity_verified",
    "1:00 >Bo, 1:10 transfer_agreed, 1:30 balance_disclosed",
    "2:00 >Cy",
  ])
  expected = """
    Call C-1, scored against Retail

    Ann: 14%, Needs coaching (5 of 35 points)
      Met: transfer
      Lost 30 on identity: Verify identity before a disclosure
         0:20  balance_disclosed needed identity_verified first
         0:21  identity_verified came too late

    Bo: 100%, Meets (35 of 35 points)
      Met: identity, transfer

    Cy: Not scored (no points were possible)

    """
  expect run_on(rubric([identity, transfer], grace: "0:10"), [call]) == printed(expected)
}

test "a withdrawal in the grace undoes a step in its own second, but not before" with scenarios {
  call = call_json("C-2", "3:00", [
    "0:00 >Ann",
    "1:00 >Bo, 1:01 transfer_agreed, 1:02 transfer_refused",
    "2:00 >Cy, 2:02 transfer_agreed, 2:02 transfer_refused",
  ])
  expected = """
    Call C-2, scored against Retail

    Ann: 100%, Meets (5 of 5 points)
      Met: transfer

    Bo: 0%, Needs coaching (0 of 5 points)
      Lost 5 on transfer: Ask before transferring
         2:00  handed_off needed transfer_agreed first
         2:02  transfer_agreed (Cy) was undone by transfer_refused at 2:02

    Cy: Not scored (no points were possible)

    """
  refusable = Rule { ..transfer, undone_by: ["transfer_refused"] }
  expect run_on(rubric([refusable], grace: "0:03"), [call]) == printed(expected)
}

test "a loss names the first step that's missing even with the grace" with scenarios {
  call = call_json("C-6", "5:00", [
    "0:00 >Ann, 0:10 fee_quoted, 1:11 fee_terms_read",
    "2:00 >Bo, 2:01 transfer_explained",
    "3:00 >Cy, 3:01 transfer_explained, 3:02 transfer_refused, 3:03 transfer_agreed",
  ])
  expected = """
    Call C-6, scored against Retail

    Ann: 0%, Needs coaching (0 of 20 points)
      Lost 15 on fee-terms: Read the terms, then have the fee accepted
         0:10  fee_quoted needed fee_accepted by 1:10, to follow fee_terms_read at 1:11 (in the grace)
      Lost 5 on transfer: Explain a transfer, then ask
         2:00  handed_off needed transfer_agreed first, to follow transfer_explained at 2:01 (in the grace)
         3:03  transfer_agreed (Cy) came too late

    Bo: 0%, Needs coaching (0 of 5 points)
      Lost 5 on transfer: Explain a transfer, then ask
         3:00  handed_off needed transfer_explained first
         3:01  transfer_explained (Cy) was undone by transfer_refused at 3:02

    Cy: Not scored (no points were possible)

    """
  expect run_on(rubric([accepted_fee, explained_transfer], grace: "0:03"), [call])
    == printed(expected)
}

test "a summary shows a forgiven step as met, with no automatic failure" with scenarios {
  first = call_json("C-7", "2:00", [
    "0:00 >Ann, 0:25 greeting, 0:30 fraud_reported, 1:00 card_blocked, 1:40 case_opened",
  ])
  second = call_json("C-8", "1:00", ["0:00 >Ann, 0:26 greeting"])
  expected = """
    2 calls, scored against Retail

    Ann: 83%, Meets (25 of 30 points, 2 scored calls)
      Met: fraud
      Lost 5 on greeting, in 1 of 2 calls: Greet the customer
        Call C-8
           0:00  picked_up needed greeting by 0:15
           0:26  greeting came too late

    Team
      Lost 5 on greeting, in 1 of 2 scorecards: Greet the customer

    """
  strict_fraud = Rule { ..fraud, automatic_failure: true }
  expect run_on(rubric([greeting, strict_fraud], grace: "0:10"), [first, second], "--summary")
    == printed(expected)
}

test "a grace of more than ten seconds refuses the rubric" with scenarios {
  call = call_json("C-9", "1:00", ["0:00 >Ann, 0:05 greeting"])
  expect run_on(rubric([greeting], grace: "0:11"), [call])
    == failure(1, ["rubric: grace can't be more than 0:10"])
}
