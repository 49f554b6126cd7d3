// Short ways to write calls and rules in tests.
import ./calls { Call, Leg, Tag }
import ./rubrics { Demand, Points, Rule, Trigger }

// Makes a call of 300 seconds that Ann answers. In "10 verified, 60 >Bo", she verifies the customer
// after 10 seconds, and Bo takes the call after 60. With "60 ~Hold", a queue would take it.
pub fn call(timeline: Str, id: Str = "sample") -> Call {
  var legs: List<Leg> = [Leg { start: 0, agent: "Ann" }], tags = List<Tag>()
  for entry in timeline.split_text(", ") {
    if entry.is_empty() { continue }
    (digits, some(name)) = entry.cut(' ') else panic("an entry has a time and a name")
    at = digits.to_int() else panic("a time is a number")
    if name.strip_prefix(">") is some(agent) {
      legs.push(Leg { start: at, agent })
    } else if name.strip_prefix("~") is some(agent) {
      legs.push(Leg { start: at, agent, is_queue: true })
    } else {
      tags.push(Tag { at, name })
    }
  }

  Call(id, 300, legs, tags)
}

// Each entry has an id and a timeline, as in "C-1: 10 verified".
pub fn month(entries: [Str]) -> List<Call> {
  entries.map(entry => {
    (id, some(timeline)) = entry.cut(':') else panic("an entry has an id and a timeline")
    call(timeline.trim(), id)
  })
}

// `triggers` has names with spaces between them, and is the rule's id too.
pub fn rule(triggers: Str, demand: Demand, points: Points = 10) -> Rule {
  Rule {
    id: triggers,
    title: "",
    points,
    triggers: triggers.words().map(name => Trigger.named(name)),
    demand,
  }
}
