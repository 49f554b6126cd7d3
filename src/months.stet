// The calls that a summary covers, and what has to be true of them together.
import ./calls { Call }
import ./rubrics { Rubric }
import ./scoring { UnknownTag }

pub type Problem =
  | repeated_call(id: Text)
  | unknown_tag(call: Text, UnknownTag)
  | queue_and_person(name: Text, queue_in: Text, person_in: Text)
  | too_many_points

pub Problem is Shown {
  fn text(self) -> Text {
    match self {
      :repeated_call(id) => "two calls have the id {id}"
      :unknown_tag(call, unknown) => "call {call}: {unknown}"
      :queue_and_person(name, queue_in, person_in) =>
        "{name} is the name of a queue in call {queue_in} and of a person in call {person_in}"
      :too_many_points => "the calls' points are too many to add up"
    }
  }
}

// Returns the calls in the order of their ids. They're sorted before they're checked, so that even
// a refusal doesn't depend on the order in which they were given.
pub fn in_order(rubric: Rubric, calls: [Call]) -> List<Call> fails Problem {
  ordered = calls.sorted_by(call => call.id[..])
  check_ids(ordered)
  for call in ordered {
    scoring.check_tags(rubric, call) catch e { fail Problem.unknown_tag(call.id, e) }
  }

  check_names(ordered)
  ordered
}

fn check_ids(ordered: [Call]) {
  for i in 1..ordered.size {
    if ordered[i - 1].id == ordered[i].id { fail Problem.repeated_call(ordered[i].id) }
  }
}

fn check_names(calls: [Call]) {
  var first_as_queue = Map<Text, Text>()
  for call in calls {
    for leg in call.legs {
      if leg.is_queue and not first_as_queue.has(leg.agent) { first_as_queue[leg.agent] = call.id }
    }
  }

  for call in calls {
    for leg in call.legs {
      if not leg.is_queue and first_as_queue.get(leg.agent) is some(id) {
        fail Problem.queue_and_person(leg.agent, id, call.id)
      }
    }
  }
}
