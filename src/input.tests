import random
import ./as_text
import ./generators
import ./scoring

const rubric_file: [u8] = embed "../examples/rubric.json"
const call_file: [u8] = embed "../examples/call.json"

fn rubric_error(from: Str, to: Str) -> Text {
  _ = read_rubric(rubric_file.replace(from, to)) catch e { return "{e}" }
  "accepted"
}

fn call_error(from: Str, to: Str) -> Text {
  _ = read_call(call_file.replace(from, to)) catch e { return "{e}" }
  "accepted"
}

test "a call is read" {
  call = read_call(call_file)
  expect call.id == "C-1042" and call.length == 450
  expect call.legs[1] == Leg { start: 150, agent: "Bo" }
  expect call.times.get("balance_disclosed") == [35, 185]
}

test "an agent is a queue only if it's marked as one" {
  marked = call_file.replace(`"Bo"`, `"Bo", "queue": true`).replace(`"Cy"`, `"Cy", "queue": false`)
  expect read_call(marked).legs.map(leg => leg.is_queue) == [false, true, false]
}

test "a queue's mark is true or false" {
  expect call_error(`"Bo"`, `"Bo", "queue": null`) == `"agents[1].queue": is null`
  value = each("1", "0", `"true"`, `""`, "[]", "[true]")
  expect call_error(`"Bo"`, `"Bo", "queue": ` + value) == `"agents[1].queue": must be true or false`
}

test "every part of a rule is read" {
  rules = read_rubric(rubric_file).rules
  expect rules[3] == Rule {
    id: "address",
    title: "Verify identity yourself before changing an address",
    points: 30,
    is_automatic_failure: true,
    triggers: [:tag("address_changed")],
    demand: :before(Prerequisite {
      steps: ["identity_verified"],
      within: 300,
      on_transfer: :resets,
    }),
  }

  expect rules[0].triggers == [:picked_up] and not rules[0].is_automatic_failure
  expect rules[4].demand
    == :after(FollowUp { steps: ["fee_terms_read"], within: 60, waived_by: ["line_dropped"] })
  expect rules[5].demand
    is :before(Prerequisite { on_transfer: :carries, undone_by: ["consent_withdrawn"], .. })
  expect rules[7].demand is :after(FollowUp { within: none, on_transfer: :passes, .. })
  expect rules[8].demand is :forbidden
}

// Reviews a call of a minute that Ann holds throughout. `tags` is the inside of a JSON list.
fn grade(rubric: [u8], tags: Str) -> scoring.Grade {
  call =
    `{"id": "C-1", "length": "1:00", "agents": [{"from": "0:00", "name": "Ann"}], "tags": [TAGS]}`
  scoring.review(read_rubric(rubric), read_call(call.replace("TAGS", tags)))[0].grade
}

const opening = `{"at": "0:03", "tag": "greeting"}, {"at": "0:08", "tag": "recording_notice"}`

test "a rule that's worth no points is still an automatic failure" {
  expect grade(rubric_file, opening) == :scored(100, "Exceeds")
  expect grade(rubric_file, opening + `, {"at": "0:20", "tag": "pin_requested"}`)
    == :automatic_failure
}

test "each entry of `when` triggers the rule" {
  rubric = rubric_file
    .replace(`"line_dropped"` + "\n", `"line_dropped", "payee_disclosed"`)
    .replace(`["balance_disclosed"]`, `["balance_disclosed", "payee_disclosed"]`)
  disclosure = each("balance_disclosed", "payee_disclosed")
  expect grade(rubric, opening + `, {"at": "0:20", "tag": "TAG"}`.replace("TAG", disclosure))
    == :scored(33, "Needs coaching")
}

test "a field that doesn't belong is refused" {
  expect rubric_error("automatic_failure", "auto_fail")
    == `"rules[3]": line 31: the name at column 50 isn't allowed here`
  expect rubric_error("undone_by", "waived_by")
    == `"rules[5]": line 41: the name at column 59 isn't allowed here`
  expect rubric_error(`"never"`, `"never", "steps": ["greeting"]`)
    == `"rules[8]": line 54: the name at column 24 isn't allowed here`
  expect call_error(`"tag": "fee_quoted"`, `"tag": "fee_quoted", "agent": "Bo"`)
    == `"tags[4]": line 14: the name at column 41 isn't allowed here`
  expect rubric_error(`"points": 5`, `"points": 5, "points": 6`)
    == `"rules[0].points": appears twice`
}

test "a field that has no default can't be left out" {
  (name, written) = each(
    ("id", `"id": "pin",`),
    ("title", `"title": "Never ask for a PIN",`),
    ("points", `"points": 0,`),
    ("when", `"when": ["pin_requested"],`),
  )
  expect rubric_error(written, "") == "\"rules[8].{name}\": is needed"
}

test "a call without its tags isn't taken for one in which nothing happened" {
  call = `{"id": "C-1", "length": "1:00", "agents": [{"from": "0:00", "name": "Ann"}]}`
  expect read_call(call) fails json.Error { path: "tags", .. }
}

test "a bad value is refused with its place" {
  expect rubric_error("resets", "passes") == `"rules[3].on_transfer": must be carries or resets`
  expect rubric_error(`"points": 5`, `"points": -5`) == `"rules[0].points": can't be negative`
  expect rubric_error(`"from": 90`, `"from": 101`) == `"bands[0].from": must be 0 to 100`
  expect call_error("0:35", "0:65") == `"tags[2].at": must be a time such as 1:05 or 1:02:30`
  expect call_error("7:30", "5:45") == "address_changed at 5:48 is after the end of the call"
}

test "a call that can't have happened is refused, with the reason" {
  expect call_error(`"0:00"`, `"0:01"`) == "no agent holds the call at 0:00"
  expect call_error("C-1042", "") == "the call's id is blank"
  expect call_error("C-1042", `\ufeffC-1042`) == "the call's id begins with a blank character"
  expect call_error(`"Bo"`, `"\tBo"`)
    == "the name of the agent who takes the call at 2:30 begins with a blank character"
  expect call_error(`"Bo"`, `" "`) == "the agent who takes the call at 2:30 has no name"
  expect call_error(`"Cy"`, `"Bo"`) == "the agent who takes the call at 5:40 already has it"
  expect call_error("5:40", "7:30") == "the transfer at 7:30 isn't before the end of the call"
}

test "a rubric that can't be used is refused, with the reason" {
  expect rubric_error("line_dropped", "handed_off")
    == "handed_off comes from the call itself, and can't be a tag"
  expect rubric_error(`"id": "pin"`, `"id": "consent"`) == "two rules have the id consent"
  expect rubric_error(`"points": 25`, `"points": 9223372036854775807`)
    == "the rules' points are too many to add up"
  expect rubric_error(`"from": 90`, `"from": 75`) == "two bands start at 75"
  expect rubric_error(`"from": 0`, `"from": 1`) == "no band starts at 0"
  expect rubric_error(`["pin_requested"]`, "[]") == "rule pin: nothing triggers it"
  expect rubric_error(`["greeting"]`, "[]") == "rule greeting: it has no steps"
  expect rubric_error(`["greeting"]`, json.encode(List.filled(17, "greeting")))
    == "rule greeting: within has to be at least 0:16, or nobody could do its steps in time"
  expect rubric_error(`["line_dropped"]`, `["fee_quoted"]`)
    == "rule fee-terms: fee_quoted plays two different parts in it"
  expect rubric_error(`["pin_requested"]`, `["picked_up"]`)
    == "rule pin: picked_up can't trigger this kind of rule"
}

test "a grace is read, and is 0:00 if it's left out" {
  expect read_rubric(rubric_file).grace == 0
  grace = each(0..=10)
  written = rubric_file.replace(`"bands"`, "\"grace\": \"0:{grace.zero_pad(2)}\", \"bands\"")
  expect read_rubric(written).grace == grace
}

fn grace_error(value: Str) -> Text { rubric_error(`"bands"`, `"grace": ` + value + `, "bands"`) }

test "any other grace is refused by name" {
  for value in [`"0:11"`, `"1:00"`, `"1:00:05"`] {
    expect grace_error(value) == "grace can't be more than 0:10"
  }

  for value in [`"-0:01"`, `"0:3"`, `"3"`, `""`] {
    expect grace_error(value) == `"grace": must be a time such as 1:05 or 1:02:30`
  }

  for value in ["3", "true", `["0:03"]`, `{"seconds": 3}`] {
    expect grace_error(value) == `"grace": must be a string`
  }

  expect grace_error("null") == `"grace": is null`
  expect grace_error(`"0:03", "grace": "0:03"`) == `"grace": appears twice`
}

// Returns a copy of the tree for each value in it, at any depth, with just that value made null.
fn with_each_null(tree: json.Tree) -> List<json.Tree> {
  var all: List<json.Tree> = [:null]
  if tree is :list(items) {
    for i, item in items {
      all.append(with_each_null(item).map(nulled => :list(items[..i] + [nulled] + items[i + 1..])))
    }
  } else if tree is :object(fields) {
    for i, name in fields.names {
      for nulled in with_each_null(fields.values[i]) {
        var changed = copy tree
        _ = changed.put(name, nulled)
        all.push(changed)
      }
    }
  }

  all
}

fn files_with_a_null(file: Str) -> List<Text> {
  with_each_null(json.decode<json.Tree>(file)).map(tree => tree.json())
}

test "a null is refused anywhere in either file, and never taken for a default" (seed: u64) {
  var rng = random.new(seed)
  rubric = as_text.rubric_json("Random", [generators.random_rule(edit rng, "r")], 3, edit rng)
  call = as_text.call_json("C-1", generators.random_seconds(edit rng), edit rng)
  expect read_rubric(rubric) succeeds
  expect read_call(call) succeeds
  for file in files_with_a_null(rubric) { expect read_rubric(file) fails json.Error { .. } }
  for file in files_with_a_null(call) { expect read_call(file) fails json.Error { .. } }
}

test "a null time limit is refused by name, in either kind of rule" {
  expect rubric_error(`"0:15"`, "null") == `"rules[0].within": is null`
  expect rubric_error(`"5:00"`, "null") == `"rules[3].within": is null`
}

test "damaged input is scored or refused" (position: u16, new_byte: u8?, is_rubric: Bool) {
  var rubric = copy rubric_file, call = copy call_file
  edit damaged = if is_rubric { rubric } else { call }
  index = Int(position) % damaged.size
  if new_byte is some(byte) { damaged[index] = byte } else { damaged.truncate(index) }
  cards = scoring.review(read_rubric(rubric), read_call(call)) catch _ { return }
  expect cards.size == 3
}
