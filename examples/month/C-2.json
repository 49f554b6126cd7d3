{
  "id": "C-2",
  "length": "3:00",
  "agents": [{"from": "0:00", "name": "Ann"}, {"from": "1:30", "name": "Bo"}],
  "tags": [
    {"at": "0:04", "tag": "greeting"},
    {"at": "0:10", "tag": "recording_notice"},
    {"at": "0:25", "tag": "identity_verified"},
    {"at": "0:40", "tag": "balance_disclosed"},
    {"at": "1:20", "tag": "transfer_agreed"},
    {"at": "1:35", "tag": "greeting"},
    {"at": "2:10", "tag": "pin_requested"}
  ]
}
