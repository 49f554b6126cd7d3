// How a name or an id is typed must never split a person, or count a call twice.
import random
import ./calls { Call, Leg, Tag }
import ./generators
import ./reports { Report }
import ./rubrics { Rubric }
import ./summaries { Summary }

// Each row has the encodings of one name, starting with the composed one. The plain names sort
// between the encodings of the others.
const encodings: List<List<Text>> = [
  ["Jos\u{e9}", "Jose\u{301}", "Jose\u{341}"],
  ["jos\u{e9}", "jose\u{301}"],
  ["Josh"],
  ["\u{c5}sa", "A\u{30a}sa", "\u{212b}sa"],
  ["Bo"],
  ["Vi\u{1ec7}t", "Vie\u{323}\u{302}t", "Vie\u{302}\u{323}t", "Vi\u{ea}\u{323}t"],
  ["\u{d55c}", "\u{1112}\u{1161}\u{11ab}", "\u{d558}\u{11ab}"],
]

// What a call is made from. It may well be refused.
data Draft { id: Text, legs: List<Leg>, tags: List<Tag> }

fn random_name(edit rng: random.Rng) -> Text { generators.pick(edit rng, encodings)[0] }

fn random_draft(edit rng: random.Rng) -> Draft {
  var draft = Draft { id: random_name(edit rng), legs: [], tags: [] }
  for turn in 0..=rng.below(3) {
    agent = random_name(edit rng)
    draft.legs.push(Leg { start: turn * 3, agent, is_queue: rng.below(8) == 0 })
  }

  for name in generators.names { draft.tags.push(Tag { at: rng.below(10), name }) }
  draft
}

fn respelled(name: Str, edit rng: random.Rng) -> Text {
  row = encodings.first_where(listed => listed[0] == name) else panic("each name has a row")
  generators.pick(edit rng, row)
}

// Returns each call's report and then their summary, or the reason for any that's refused.
fn all_output(rubric: Rubric, drafts: [Draft]) -> List<Text> {
  var month = List<Call>(), output = List<Text>()
  for draft in drafts {
    call = Call(draft.id, 10, draft.legs, draft.tags) catch e {
      output.push("{e}")
      continue
    }

    output.push(Report(rubric, call).to_json())
    month.push(call)
  }

  output.push(Summary(rubric, month).to_json() catch e { "{e}" })
  output
}

test "the encoding of names and ids changes no report, summary or refusal" (seed: u64) {
  var rng = random.new(seed), composed = List<Draft>()
  rubric = Rubric("", generators.names, generators.random_rules(edit rng), generators.bands)
  for _ in 0..=rng.below(3) { composed.push(random_draft(edit rng)) }
  var mixed = copy composed
  for edit draft in mixed {
    draft.id = respelled(draft.id, edit rng)
    for edit leg in draft.legs { leg.agent = respelled(leg.agent, edit rng) }
  }

  expect all_output(rubric, mixed) == all_output(rubric, composed)
}

fn is_accepted(id: Str, agent: Str, is_queue: Bool = false) -> Bool {
  legs = [Leg { start: 0, agent: "Ann" }, Leg { start: 1, agent, is_queue }]
  _ = Call(id, 10, legs, []) catch _ { return false }
  true
}

test "a character can begin or end a name or an id exactly if it isn't blank alone" {
  for code in 0..0x10100 {
    char = Char.of(u32(code)) else continue
    is_allowed = not "{char}".is_blank()
    for name in ["{char}", "{char}x", "x{char}"] {
      expect is_accepted(name, "Bo") == is_allowed
      expect is_accepted("C-1", name) == is_allowed
      expect is_accepted("C-1", name, is_queue: true) == is_allowed
    }

    expect is_accepted("x{char}x", "x{char}x")
  }
}
