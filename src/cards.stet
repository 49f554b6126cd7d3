// Takes each call's report apart into scorecards, in the form that a summary adds up.
import ./calls { Call }
import ./reports { AgentReport, Entry, Report }
import ./rubrics { Points, Rubric, Rule }

// One person in one call.
pub data Card {
  call: Text,
  earned: Points,
  forfeited: Points,  // what would have been earned, but for an automatic failure
  possible: Points,
  has_failed: Bool,
  met: Set<Text>,                // by the rule's id
  lost: Map<Text, List<Entry>>,  // the moments, by the rule's id
}

pub fn Card.is_scored(self) -> Bool { @possible > 0 or @has_failed }
pub fn Card.broke(self, rule: Rule) -> Bool { @lost.has(rule.id) }
pub fn Card.answered_for(self, rule: Rule) -> Bool { @met.has(rule.id) or @broke(rule) }

fn card(call: Str, shown: AgentReport) -> Card {
  Card {
    call,
    earned: if shown.automatic_failure { 0 } else { shown.earned },
    forfeited: if shown.automatic_failure { shown.earned } else { 0 },
    possible: shown.possible,
    has_failed: shown.automatic_failure,
    met: Set.of(shown.met),
    lost: Map.of(shown.lost, lost => (lost.rule, lost.moments)),
  }
}

// Returns each person's cards, in the order of the calls. Their tags have been checked.
pub fn by_person(rubric: Rubric, calls: [Call]) -> Map<Text, List<Card>> {
  var cards = Map<Text, List<Card>>()
  for call in calls {
    report = Report(rubric, call) catch _ { panic("the rubric lists the call's tags") }
    for shown in report.agents {
      cards.get_or_insert(shown.agent, []).push(card(call.id, shown))
    }
  }

  cards
}
