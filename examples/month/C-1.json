{
  "id": "C-1",
  "length": "2:00",
  "agents": [{"from": "0:00", "name": "Ann"}],
  "tags": [
    {"at": "0:03", "tag": "greeting"},
    {"at": "0:08", "tag": "recording_notice"},
    {"at": "0:35", "tag": "balance_disclosed"},
    {"at": "0:50", "tag": "identity_verified"}
  ]
}
