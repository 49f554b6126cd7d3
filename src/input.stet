// Reads rubrics and calls from JSON. A field that isn't known is refused, since a misspelled
// "automatic_failure" or "within" would otherwise loosen a rule without anyone noticing.
import format
import json { Json }
import unicode
import ./calls { Call, Leg, Tag }
import ./clock { Seconds }
import ./rubrics { Band, Demand, FollowUp, Percent, Points, Prerequisite, Rubric, Rule, Trigger }

data Time { seconds: Seconds }

Time is Shown {
  fn text(self) -> Text { clock.show(@seconds) }
}

Time is FromText {
  misfit = "must be a time such as 1:05 or 1:02:30"
  fn read(text: Str) -> Time? {
    claim every seconds: Seconds {
      (result == Time { seconds }) == clock.stands_for(text, seconds)
    }

    Time { seconds: try clock.read(text) }
  }
}

data CallJson is Json { id: Text, length: Time, agents: List<LegJson>, tags: List<TagJson> }
data LegJson is Json { from: Time, name: Text, queue: Bool = false }
data TagJson is Json { at: Time, tag: Text }

pub fn read_call(source: [u8]) -> Call {
  claim never panics
  claim if succeeds {
    json.decode_strict<CallJson>(source) returns written and is_call_as_written(result, written)
  }

  call = json.decode_strict<CallJson>(source)
  legs =
    call.agents.map(leg => Leg { start: leg.from.seconds, agent: leg.name, is_queue: leg.queue })
  tags = call.tags.map(tag => Tag { at: tag.at.seconds, name: tag.tag })
  Call(call.id, call.length.seconds, legs, tags)
}

// The call has the file's agents and tags, at the file's times, and no others. Its id and its
// agents' names are composed.
spec fn is_call_as_written(call: Call, written: CallJson) -> Bool {
  call.id == unicode.nfc_spec(written.id)
    and call.length == written.length.seconds
    and (every leg: Leg {
      call.legs.has(leg) == any listed in written.agents {
        listed.from.seconds == leg.start
          and leg.agent == unicode.nfc_spec(listed.name)
          and listed.queue == leg.is_queue
      }
    })
    and every name: Text, at: Int {
      call.is_tagged(name, at)
        == any listed in written.tags { listed.tag == name and listed.at.seconds == at }
    }
}

data RubricJson is Json {
  name: Text,
  tags: List<Text>,
  bands: List<Band>,
  rules: List<RuleJson>,
  grace: Time = Time { seconds: 0 },
}

data RuleJson is Json {
  id: Text,
  title: Text,
  points: Points,
  automatic_failure: Bool = false,
  when: List<Text>,
  demand: format.Flat<DemandJson>,
}

type DemandJson = before(BeforeJson) | after(AfterJson) | forbidden

DemandJson is Json {
  tag = :member("kind")
  forbidden as "never"
}

data BeforeJson {
  steps: List<Text>,
  within: Time?,
  on_transfer: rubrics.Carryover = :carries,
  undone_by: List<Text> = [],
}

data AfterJson {
  steps: List<Text>,
  within: Time?,
  on_transfer: rubrics.Handover = :stays,
  waived_by: List<Text> = [],
}

// A limit that was exported blank mustn't be taken for no limit.
BeforeJson is Json { null_is_none = false }
AfterJson is Json { null_is_none = false }

pub fn read_rubric(source: [u8]) -> Rubric {
  claim never panics
  claim if succeeds {
    json.decode_strict<RubricJson>(source) returns written and is_rubric_as_written(result, written)
  }

  rubric = json.decode_strict<RubricJson>(source)
  rules = rubric.rules.map(rule => Rule {
    id: rule.id,
    title: rule.title,
    points: rule.points,
    is_automatic_failure: rule.automatic_failure,
    triggers: rule.when.map(name => Trigger.named(name)),
    demand: rule.demand.value.convert(),
  })

  Rubric(rubric.name, rubric.tags, rules, rubric.bands, rubric.grace.seconds)
}

fn DemandJson.convert(self) -> Demand {
  match self {
    :before(BeforeJson { steps, within, on_transfer, undone_by }) => {
      :before(Prerequisite { steps, within: within?.seconds, on_transfer, undone_by })
    }
    :after(AfterJson { steps, within, on_transfer, waived_by }) => {
      :after(FollowUp { steps, within: within?.seconds, on_transfer, waived_by })
    }
    :forbidden => :forbidden
  }
}

// The rubric has all that the file says, and nothing else.
spec fn is_rubric_as_written(rubric: Rubric, written: RubricJson) -> Bool {
  rubric.name == written.name
    and rubric.bands == written.bands
    and rubric.grace == written.grace.seconds
    and (every name: Text { rubric.tags.has(name) == written.tags.has(name) })
    and rubric.rules.size == written.rules.size
    and every i, rule in rubric.rules { is_rule_as_written(rule, written.rules[i]) }
}

spec fn is_rule_as_written(rule: Rule, written: RuleJson) -> Bool {
  rule.id == written.id
    and rule.title == written.title
    and rule.points == written.points
    and rule.is_automatic_failure == written.automatic_failure
    and rule.triggers.size == written.when.size
    and (every i, trigger in rule.triggers { trigger.is_named(written.when[i]) })
    and is_demand_as_written(rule.demand, written.demand.value)
}

spec fn is_demand_as_written(demand: Demand, written: DemandJson) -> Bool {
  match written {
    :before(before) => demand is :before(needed)
      and needed.steps == before.steps
      and needed.within == before.within?.seconds
      and needed.on_transfer == before.on_transfer
      and needed.undone_by == before.undone_by
    :after(after) => demand is :after(owed)
      and owed.steps == after.steps
      and owed.within == after.within?.seconds
      and owed.on_transfer == after.on_transfer
      and owed.waived_by == after.waived_by
    :forbidden => demand is :forbidden
  }
}
