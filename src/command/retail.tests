// A retail bank's rules, for the command's tests. They're written as a user would write them,
// without the program's own JSON types. A test varies one as in `Rule { ..consent, points: 500 }`.
import json { Json }

// A field that's none is left out of the file.
pub data Rule is Json {
  id: Text,
  title: Text,
  points: Int,
  kind: Text,
  when: List<Text>,
  steps: List<Text>? = none,
  within: Text? = none,
  on_transfer: Text? = none,
  undone_by: List<Text>? = none,
  waived_by: List<Text>? = none,
  automatic_failure: Bool? = none,
}

pub const greeting = Rule {
  id: "greeting",
  title: "Greet the customer",
  points: 5,
  kind: "after",
  when: ["picked_up"],
  steps: ["greeting"],
  within: "0:15",
  on_transfer: "falls_due",
}

pub const recording = Rule {
  id: "recording",
  title: "Say that the call is recorded",
  points: 10,
  kind: "after",
  when: ["call_started"],
  steps: ["recording_notice"],
  within: "0:30",
}

pub const complaint = Rule {
  id: "complaint",
  title: "Log a complaint",
  points: 10,
  kind: "after",
  when: ["complaint_made"],
  steps: ["complaint_logged"],
  on_transfer: "passes",
}

pub const fraud = Rule {
  id: "fraud",
  title: "Block the card, then open a case",
  points: 20,
  kind: "after",
  when: ["fraud_reported"],
  steps: ["card_blocked", "case_opened"],
  within: "1:00",
}

pub const fee_terms = Rule {
  id: "fee-terms",
  title: "Read the terms of a fee",
  points: 15,
  kind: "after",
  when: ["fee_quoted"],
  steps: ["fee_terms_read"],
  within: "1:00",
  waived_by: ["line_dropped"],
}

pub const accepted_fee = Rule {
  ..fee_terms,
  title: "Read the terms, then have the fee accepted",
  steps: ["fee_terms_read", "fee_accepted"],
}

pub const identity = Rule {
  id: "identity",
  title: "Verify identity before a disclosure",
  points: 30,
  kind: "before",
  when: ["balance_disclosed"],
  steps: ["identity_verified"],
}

pub const address = Rule {
  id: "address",
  title: "Verify before changing an address",
  points: 30,
  kind: "before",
  when: ["address_changed"],
  steps: ["identity_verified"],
  within: "5:00",
  on_transfer: "resets",
  automatic_failure: true,
}

pub const consent = Rule {
  id: "consent",
  title: "Read the terms, then get consent, then enroll",
  points: 25,
  kind: "before",
  when: ["overdraft_enrolled"],
  steps: ["overdraft_terms_read", "consent_given"],
  undone_by: ["consent_withdrawn"],
}

pub const transfer = Rule {
  id: "transfer",
  title: "Ask before transferring",
  points: 5,
  kind: "before",
  when: ["handed_off"],
  steps: ["transfer_agreed"],
  on_transfer: "resets",
}

pub const explained_transfer = Rule {
  ..transfer,
  title: "Explain a transfer, then ask",
  steps: ["transfer_explained", "transfer_agreed"],
  undone_by: ["transfer_refused"],
}

pub const pin = Rule {
  id: "pin",
  title: "Never ask for a PIN",
  points: 0,
  kind: "never",
  when: ["pin_requested"],
  automatic_failure: true,
}

data Band { name: Text, from: Int }

data Rubric is Json {
  name: Text,
  tags: List<Text>,
  bands: List<Band>,
  rules: List<Rule>,
  grace: Text?,
}

const tags: List<Text> = [
  "greeting", "recording_notice", "complaint_made", "complaint_logged",
  "fraud_reported", "card_blocked", "case_opened", "case_confirmed",
  "fee_quoted", "fee_terms_read", "fee_accepted", "line_dropped",
  "balance_disclosed", "identity_verified", "address_changed",
  "overdraft_enrolled", "overdraft_terms_read", "consent_given", "consent_withdrawn",
  "transfer_explained", "transfer_agreed", "transfer_refused", "pin_requested", "slang_used",
]

// Returns the JSON of a rubric that has just these rules.
pub fn rubric(rules: [Rule], grace: Str? = none) -> Text {
  bands = [Band { name: "Meets", from: 75 }, Band { name: "Needs coaching", from: 0 }]
  json.encode(Rubric { name: "Retail", tags, bands, rules, grace })
}
