#!/bin/sh
# Runs the built program, $PROGRAM, on a call far longer than any real one: 200,000 tags and 2,000
# agents. Each agent discloses once before verifying, and 98 times after. Its report is also sent to
# a full disk.
set -eu

cat > rubric.json <<'END'
{"name": "Large", "tags": ["verify", "tell"],
 "bands": [{"name": "Pass", "from": 50}, {"name": "Fail", "from": 0}],
 "rules": [
  {"id": "before", "title": "Verify first", "points": 3,
   "kind": "before", "when": ["tell"], "steps": ["verify"], "on_transfer": "resets"},
  {"id": "after", "title": "Verify promptly", "points": 1,
   "kind": "after", "when": ["picked_up"], "steps": ["verify"], "within": "0:01"}]}
END

awk 'function time(s) { return sprintf("\"%d:%02d\"", s / 60, s % 60) }
BEGIN {
  printf "{\"id\": \"long\", \"length\": %s, \"agents\": [", time(200000)
  for (i = 0; i < 2000; i++)
    printf "%s{\"from\": %s, \"name\": \"agent%d\"}", (i ? "," : ""), time(i * 100), i
  printf "], \"tags\": ["
  for (s = 199999; s >= 0; s--)
    printf "{\"at\": %s, \"tag\": \"%s\"}%s", time(s), (s % 100 == 1 ? "verify" : "tell"), (s ? "," : "")
  print "]}"
}' > call.json

"$PROGRAM" rubric.json call.json > out
[ "$(grep -c '^agent[0-9]*: 25%, Fail (1 of 4 points)$' out)" = 2000 ]
[ "$(grep -c 'tell needed verify first$' out)" = 2000 ]

"$PROGRAM" --json rubric.json call.json > out
[ "$(grep -c '"score": 25,$' out)" = 2000 ]

# A report that can't be written mustn't look like a success.
if [ -w /dev/full ]; then
  code=0
  "$PROGRAM" rubric.json call.json > /dev/full 2> err || code=$?
  [ "$code" = 3 ]
  grep -q 'the output is incomplete' err
fi
