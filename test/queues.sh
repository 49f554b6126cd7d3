#!/bin/sh
# Runs the built program, $PROGRAM, on a call that Ann sends through 20,000 queues, with a complaint
# on her turn and on each of theirs. She loses for hers, and the rest count for nobody.
set -eu

cat > rubric.json <<'END'
{"name": "Large", "tags": ["complaint", "logged"], "bands": [{"name": "Any", "from": 0}],
 "rules": [{"id": "log", "title": "Log it", "points": 1,
   "kind": "after", "when": ["complaint"], "steps": ["logged"], "on_transfer": "passes"}]}
END

awk 'function time(s) { return sprintf("\"%d:%02d\"", s / 60, s % 60) }
BEGIN {
  printf "{\"id\": \"long\", \"length\": \"6:00:00\", "
  printf "\"agents\": [{\"from\": \"0:00\", \"name\": \"Ann\"}"
  for (s = 1; s <= 20000; s++)
    printf ",{\"from\": %s, \"name\": \"queue%d\", \"queue\": true}", time(s), s
  printf "], \"tags\": ["
  for (s = 0; s <= 20000; s++)
    printf "%s{\"at\": %s, \"tag\": \"complaint\"}", (s ? "," : ""), time(s)
  print "]}"
}' > call.json

"$PROGRAM" rubric.json call.json > out
diff - out <<'END'
Call long, scored against Large

Ann: 0%, Any (0 of 1 point)
  Lost 1 on log: Log it
     0:00  complaint needed logged by 6:00:00
END
