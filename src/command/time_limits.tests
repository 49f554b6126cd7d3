// The time limits that a rubric can and can't have.
import server/scenarios
import ../main { failure, printed, run_on }
import ./retail { Rule, accepted_fee, address, consent, rubric }
import ./timelines { call_json }

test "a null time limit doesn't let an old check cover a change" with scenarios {
  call = call_json("C-3", "30:00", ["0:00 >Ann, 0:10 identity_verified, 20:00 address_changed"])
  exported = `
    {"name": "Retail", "tags": ["identity_verified", "address_changed"],
     "bands": [{"name": "Any", "from": 0}], "rules": [
      {"id": "address", "title": "Verify before changing an address", "points": 30,
       "kind": "before", "when": ["address_changed"], "steps": ["identity_verified"],
       "within": null, "on_transfer": "resets", "automatic_failure": true}]}
    `
  expect run_on(exported, [call]) == failure(1, [`rubric: "rules[0].within": is null`])
}

test "a time limit that nobody can meet doesn't fail everyone" with scenarios {
  call = call_json("C-4", "3:00", ["0:00 >Ann, 0:19 identity_verified, 0:20 address_changed"])
  reason = "rule address: within has to be at least 0:01, or nobody could do its steps in time"
  rules = [Rule { ..address, within: "0:00" }]
  expect run_on(rubric(rules), [call]) == failure(1, ["rubric: {reason}"])
}

test "the shortest time limits that can be met are accepted" with scenarios {
  call = call_json("C-5", "3:00", [
    "0:00 >Ann, 0:18 overdraft_terms_read, 0:19 consent_given, 0:20 overdraft_enrolled",
    "1:00 fee_quoted, 1:00 fee_terms_read, 1:01 fee_accepted",
  ])
  expected = """
    Call C-5, scored against Retail

    Ann: 100%, Meets (40 of 40 points)
      Met: consent, fee-terms

    """
  rules = [Rule { ..consent, within: "0:02" }, Rule { ..accepted_fee, within: "0:01" }]
  expect run_on(rubric(rules), [call]) == printed(expected)
}
