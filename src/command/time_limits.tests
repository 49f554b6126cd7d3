// The time limits that a rubric can have, and the steps that come right at one.
import server/scenarios
import ../main { failure, printed, run_on }
import ./retail { Rule, accepted_fee, address, consent, fraud, rubric }
import ./timelines { call_json }

test "a null time limit doesn't let an old check cover a change" with scenarios {
  call = call_json("C-3", "30:00", ["0:00 >Ann, 0:10 identity_verified, 20:00 address_changed"])
  exported = `
    {"name": "Retail", "tags": ["identity_verified", "address_changed"],
     "bands": [{"name": "Any", "from": 0}], "rules": [
      {"id": "address", "title": "Verify before changing an address", "points": 30,
       "kind": "before", "when": ["address_changed"], "steps": ["identity_verified"],
       "within": null, "on_transfer": "resets", "automatic_failure": true}]}
    `
  expect run_on(exported, [call]) == failure(1, [`rubric: "rules[0].within": is null`])
}

test "a time limit that nobody can meet doesn't fail everyone" with scenarios {
  call = call_json("C-4", "3:00", ["0:00 >Ann, 0:19 identity_verified, 0:20 address_changed"])
  reason = "rule address: within has to be at least 0:01, or nobody could do its steps in time"
  rules = [Rule { ..address, within: "0:00" }]
  expect run_on(rubric(rules), [call]) == failure(1, ["rubric: {reason}"])
}

test "the shortest time limits that can be met are accepted" with scenarios {
  call = call_json("C-5", "3:00", [
    "0:00 >Ann, 0:18 overdraft_terms_read, 0:19 consent_given, 0:20 overdraft_enrolled",
    "1:00 fee_quoted, 1:00 fee_terms_read, 1:01 fee_accepted",
  ])
  expected = """
    Call C-5, scored against Retail

    Ann: 100%, Meets (40 of 40 points)
      Met: consent, fee-terms

    """
  rules = [Rule { ..consent, within: "0:02" }, Rule { ..accepted_fee, within: "0:01" }]
  expect run_on(rubric(rules), [call]) == printed(expected)
}

test "steps pass only to an agent who has a second left for each" with scenarios {
  call = call_json("C-3", "5:00", [
    "0:00 >Ann, 0:10 fraud_reported",
    "1:09 >Bo, 2:10 fraud_reported, 2:30 card_blocked",
    "3:09 >Cy",
  ])
  expected = """
    Call C-3, scored against Retail

    Ann: 0%, Needs coaching (0 of 20 points)
      Lost 20 on fraud: Block the card, open a case, then confirm
         0:10  fraud_reported needed card_blocked by 1:10
         2:30  card_blocked (Bo) came too late

    Bo: Not scored (no points were possible)

    Cy: 0%, Needs coaching (0 of 20 points)
      Lost 20 on fraud: Block the card, open a case, then confirm
         2:10  fraud_reported (Bo) needed case_opened by 3:10, to follow card_blocked at 2:30
         3:09  picked_up took over what was still owed

    """
  confirmed_fraud = Rule {
    ..fraud,
    title: "Block the card, open a case, then confirm",
    steps: ["card_blocked", "case_opened", "case_confirmed"],
    on_transfer: "passes",
  }

  expect run_on(rubric([confirmed_fraud]), [call]) == printed(expected)
}

test "a check that's exactly at its limit counts, however the times are written" with scenarios {
  call = call_json("C-4", "95:00", [
    "90:00 >Ann, 0:00 >Ann, 1:00:00 >Bo",
    "1:30:30 address_changed, 1:29:00 address_changed, 90:30 address_changed",
    "1:24:00 identity_verified, 0:10 identity_verified, 5:10 address_changed",
  ])
  expected = """
    Call C-4, scored against Retail

    Ann: 0%, Automatic failure (0 of 30 points)
      Lost 30 on address, an automatic failure: Verify before changing an address
      1:30:30  address_changed needed identity_verified first
      1:24:00  identity_verified (Bo) came before the transfer at 1:30:00

    Bo: 100%, Meets (30 of 30 points)
      Met: address

    """
  expect run_on(rubric([address]), [call]) == printed(expected)
}
