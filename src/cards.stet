// Takes each call's report apart into scorecards, in the form that a summary adds up.
import ./calls { Call }
import ./reports { AgentReport, Report }
import ./rubrics { Points, Rubric }

// One person in one call.
pub data Card {
  call: Text,
  earned: Points,
  forfeited: Points,  // what would have been earned, but for an automatic failure
  possible: Points,
  has_failed: Bool,
}

pub fn Card.is_scored(self) -> Bool { @possible > 0 or @has_failed }

fn card(call: Str, shown: AgentReport) -> Card {
  Card {
    call,
    earned: if shown.automatic_failure { 0 } else { shown.earned },
    forfeited: if shown.automatic_failure { shown.earned } else { 0 },
    possible: shown.possible,
    has_failed: shown.automatic_failure,
  }
}

// Returns each person's cards, in the order of the calls. Their tags have been checked.
pub fn by_person(rubric: Rubric, calls: [Call]) -> Map<Text, List<Card>> {
  var cards = Map<Text, List<Card>>()
  for call in calls {
    report = Report(rubric, call) catch _ { panic("the rubric lists the call's tags") }
    for shown in report.agents {
      cards.get_or_insert(shown.agent, []).push(card(call.id, shown))
    }
  }

  cards
}
