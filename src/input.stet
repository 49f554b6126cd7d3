// Reads rubrics and calls from JSON. A field that isn't known is refused, since a misspelled
// "automatic_failure" or "within" would otherwise loosen a rule without anyone noticing.
import format
import json { Json }
import ./calls { Call, Leg, Tag }
import ./clock { Seconds }
import ./rubrics { Band, Demand, FollowUp, Percent, Points, Prerequisite, Rubric, Rule, Trigger }

data Time { seconds: Seconds }

Time is Shown {
  fn text(self) -> Text { clock.show(@seconds) }
}

Time is FromText {
  misfit = "must be a time such as 1:05 or 1:02:30"
  fn read(text: Str) -> Time? { Time { seconds: try clock.read(text) } }
}

data CallJson is Json { id: Text, length: Time, agents: List<LegJson>, tags: List<TagJson> }
data LegJson is Json { from: Time, name: Text }
data TagJson is Json { at: Time, tag: Text }

pub fn read_call(source: [u8]) -> Call {
  call = json.decode_strict<CallJson>(source)
  legs = call.agents.map(leg => Leg { start: leg.from.seconds, agent: leg.name })
  tags = call.tags.map(tag => Tag { at: tag.at.seconds, name: tag.tag })
  Call(call.id, call.length.seconds, legs, tags)
}

data RubricJson is Json { name: Text, tags: List<Text>, bands: List<Band>, rules: List<RuleJson> }

data RuleJson is Json {
  id: Text,
  title: Text,
  points: Points,
  automatic_failure: Bool = false,
  when: List<Text>,
  demand: format.Flat<DemandJson>,
}

type DemandJson = before(BeforeJson) | after(AfterJson) | forbidden

DemandJson is Json {
  tag = :member("kind")
  forbidden as "never"
}

data BeforeJson {
  steps: List<Text>,
  within: Time?,
  on_transfer: rubrics.Carryover = :carries,
  undone_by: List<Text> = [],
}

data AfterJson {
  steps: List<Text>,
  within: Time?,
  on_transfer: rubrics.Handover = :stays,
  waived_by: List<Text> = [],
}

pub fn read_rubric(source: [u8]) -> Rubric {
  rubric = json.decode_strict<RubricJson>(source)
  rules = rubric.rules.map(rule => Rule {
    id: rule.id,
    title: rule.title,
    points: rule.points,
    is_automatic_failure: rule.automatic_failure,
    triggers: rule.when.map(name => Trigger.named(name)),
    demand: rule.demand.value.convert(),
  })

  Rubric(rubric.name, rubric.tags, rules, rubric.bands)
}

fn DemandJson.convert(self) -> Demand {
  match self {
    :before(BeforeJson { steps, within, on_transfer, undone_by }) => {
      :before(Prerequisite { steps, within: within?.seconds, on_transfer, undone_by })
    }
    :after(AfterJson { steps, within, on_transfer, waived_by }) => {
      :after(FollowUp { steps, within: within?.seconds, on_transfer, waived_by })
    }
    :forbidden => :forbidden
  }
}
