#!/bin/sh
# Runs the built program, $PROGRAM, with the longest grace on a call of 20,000 agents. A greeting and
# a handoff's step are tagged in the last second of their grace for half of them, and a second later
# for the rest.
set -eu

cat > rubric.json <<'END'
{"name": "Large", "tags": ["greet", "ask"], "grace": "0:10", "bands": [{"name": "Any", "from": 0}],
 "rules": [
  {"id": "greet", "title": "Greet", "points": 1,
   "kind": "after", "when": ["picked_up"], "steps": ["greet"], "within": "0:05"},
  {"id": "ask", "title": "Ask first", "points": 2,
   "kind": "before", "when": ["handed_off"], "steps": ["ask"], "within": "0:05"}]}
END

awk 'function time(s) { return sprintf("\"%d:%02d\"", s / 60, s % 60) }
BEGIN {
  printf "{\"id\": \"long\", \"length\": %s, \"agents\": [", time(600030)
  for (i = 0; i < 20000; i++) printf "{\"from\": %s, \"name\": \"agent%d\"},", time(i * 30), i
  printf "{\"from\": %s, \"name\": \"Survey\", \"queue\": true}], \"tags\": [", time(600000)
  for (i = 0; i < 20000; i++) {
    printf "%s{\"at\": %s, \"tag\": \"greet\"},", (i ? "," : ""), time(i * 30 + 15 + i % 2)
    printf "{\"at\": %s, \"tag\": \"ask\"}", time(i * 30 + 40 + i % 2)
  }
  print "]}"
}' > call.json

"$PROGRAM" rubric.json call.json > out
[ "$(grep -c '^agent[0-9]*[02468]: 100%, Any (3 of 3 points)$' out)" = 10000 ]
[ "$(grep -c '^agent[0-9]*[13579]: 0%, Any (0 of 3 points)$' out)" = 10000 ]

"$PROGRAM" --summary rubric.json call.json > out
grep -qx '  Lost 20000 on ask, in 10000 of 20000 scorecards: Ask first' out
grep -qx '  Lost 10000 on greet, in 10000 of 20000 scorecards: Greet' out
