{
  "id": "C-1042",
  "length": "7:30",
  "agents": [
    {"from": "0:00", "name": "Ann"},
    {"from": "2:30", "name": "Bo"},
    {"from": "5:40", "name": "Cy"}
  ],
  "tags": [
    {"at": "0:03", "tag": "greeting"},
    {"at": "0:08", "tag": "recording_notice"},
    {"at": "0:35", "tag": "balance_disclosed"},
    {"at": "0:50", "tag": "identity_verified"},
    {"at": "1:10", "tag": "fee_quoted"},
    {"at": "2:20", "tag": "transfer_agreed"},
    {"at": "2:34", "tag": "greeting"},
    {"at": "2:45", "tag": "fee_terms_read"},
    {"at": "3:05", "tag": "balance_disclosed"},
    {"at": "3:40", "tag": "overdraft_terms_read"},
    {"at": "4:30", "tag": "consent_given"},
    {"at": "4:45", "tag": "overdraft_enrolled"},
    {"at": "5:44", "tag": "greeting"},
    {"at": "5:48", "tag": "address_changed"}
  ]
}
