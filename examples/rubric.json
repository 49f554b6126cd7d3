{
  "name": "Retail banking",
  "tags": [
    "greeting", "recording_notice", "identity_verified", "balance_disclosed", "address_changed",
    "fee_quoted", "fee_terms_read", "overdraft_terms_read", "consent_given", "consent_withdrawn",
    "overdraft_enrolled", "transfer_agreed", "complaint_made", "complaint_logged", "pin_requested",
    "line_dropped"
  ],
  "bands": [
    {"name": "Exceeds", "from": 90},
    {"name": "Meets", "from": 75},
    {"name": "Needs coaching", "from": 0}
  ],
  "rules": [
    {
      "id": "greeting", "title": "Greet the customer within 15 seconds", "points": 5,
      "kind": "after", "when": ["picked_up"], "steps": ["greeting"],
      "within": "0:15", "on_transfer": "falls_due"
    },
    {
      "id": "recording", "title": "Say that the call is recorded", "points": 10,
      "kind": "after", "when": ["call_started"], "steps": ["recording_notice"], "within": "0:30"
    },
    {
      "id": "identity", "title": "Verify identity before a disclosure", "points": 30,
      "kind": "before", "when": ["balance_disclosed"], "steps": ["identity_verified"]
    },
    {
      "id": "address", "title": "Verify identity yourself before changing an address", "points": 30,
      "kind": "before", "when": ["address_changed"], "steps": ["identity_verified"],
      "within": "5:00", "on_transfer": "resets", "automatic_failure": true
    },
    {
      "id": "fee-terms", "title": "Read the terms within a minute of quoting a fee", "points": 15,
      "kind": "after", "when": ["fee_quoted"], "steps": ["fee_terms_read"],
      "within": "1:00", "waived_by": ["line_dropped"]
    },
    {
      "id": "consent", "title": "Read the terms, then get consent, then enroll", "points": 25,
      "kind": "before", "when": ["overdraft_enrolled"],
      "steps": ["overdraft_terms_read", "consent_given"], "undone_by": ["consent_withdrawn"]
    },
    {
      "id": "transfer", "title": "Ask before transferring", "points": 5,
      "kind": "before", "when": ["handed_off"], "steps": ["transfer_agreed"], "on_transfer": "resets"
    },
    {
      "id": "complaint", "title": "Log a complaint before the call ends", "points": 10,
      "kind": "after", "when": ["complaint_made"], "steps": ["complaint_logged"],
      "on_transfer": "passes"
    },
    {
      "id": "pin", "title": "Never ask for a PIN", "points": 0,
      "kind": "never", "when": ["pin_requested"], "automatic_failure": true
    }
  ]
}
