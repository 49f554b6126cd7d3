#!/bin/sh
# Runs the built program, $PROGRAM, on a center's month: 10,000 calls among 100 people. In each, a
# menu passes the call to two people in turn. The first discloses without a check, and the second
# after one.
set -eu

cat > rubric.json <<'END'
{"name": "Large", "tags": ["verify", "tell", "pin"],
 "bands": [{"name": "Pass", "from": 50}, {"name": "Fail", "from": 0}],
 "rules": [
  {"id": "before", "title": "Verify first", "points": 30,
   "kind": "before", "when": ["tell"], "steps": ["verify"]},
  {"id": "pin", "title": "No PINs", "points": 0,
   "kind": "never", "when": ["pin"], "automatic_failure": true}]}
END

mkdir calls
awk 'BEGIN {
  for (i = 0; i < 10000; i++) {
    file = "calls/" i
    printf "{\"id\": \"C-%d\", \"length\": \"5:00\", \"agents\": [", i > file
    printf "{\"from\": \"0:00\", \"name\": \"Menu\", \"queue\": true}," > file
    printf "{\"from\": \"0:30\", \"name\": \"agent%d\"},", i % 100 > file
    printf "{\"from\": \"2:00\", \"name\": \"agent%d\"}], \"tags\": [", (i + 1) % 100 > file
    if (i == 5000) printf "{\"at\": \"4:00\", \"tag\": \"pin\"}," > file
    printf "{\"at\": \"1:00\", \"tag\": \"tell\"}, {\"at\": \"2:30\", \"tag\": \"verify\"}," > file
    print "{\"at\": \"3:00\", \"tag\": \"tell\"}]}" > file
    close(file)
  }
}'

"$PROGRAM" --summary rubric.json calls/* > out
[ "$(head -n 1 out)" = '10000 calls, scored against Large' ]
[ "$(grep -c '^agent[0-9]*: 50%, Pass (3000 of 6000 points, 200 scored calls)$' out)" = 99 ]
grep -qx 'agent1: 49%, Automatic failure (2970 of 6000 points, 200 scored calls)' out
grep -qx '  Forfeited 30 in call C-5000, for an automatic failure' out
[ "$(grep -c 'tell needed verify first$' out)" = 10000 ]
[ "$(tail -n 1 out)" = '  Lost 300000 on before, in 10000 of 20000 scorecards: Verify first' ]

"$PROGRAM" --summary rubric.json $(ls -r calls/*) | cmp - out

"$PROGRAM" --summary --json rubric.json calls/* > out
[ "$(grep -c '"score": 50,$' out)" = 99 ]

# If every call is refused, every one is named.
sed 's/"tell"/"told"/g' rubric.json > other.json
code=0
"$PROGRAM" --summary other.json calls/* > out 2> err || code=$?
[ "$code" = 1 ]
[ ! -s out ]
[ "$(grep -c "^call-review: calls/[0-9]*: tell at 1:00 isn't one of the rubric's tags$" err)" = 10000 ]
