// The calls that a summary covers, and what has to be true of them together.
import ./calls { Call }
import ./rubrics { Rubric }
import ./scoring { UnknownTag }

pub type Problem =
  | repeated_call(id: Text)
  | unknown_tag(call: Text, UnknownTag)
  | queue_and_person(name: Text, queue_in: Text, person_in: Text)
  | too_many_points

pub Problem is Shown {
  fn text(self) -> Text {
    match self {
      :repeated_call(id) => "two calls have the id {id}"
      :unknown_tag(call, unknown) => "call {call}: {unknown}"
      :queue_and_person(name, queue_in, person_in) =>
        "{name} is the name of a queue in call {queue_in} and of a person in call {person_in}"
      :too_many_points => "the calls' points are too many to add up"
    }
  }
}

// The calls can be in any order.
pub spec fn fit_together(rubric: Rubric, calls: [Call]) -> Bool {
  calls.all_distinct(call => call.id)
    and (every call in calls { scoring.are_tags_listed(rubric, call) })
    and are_named_apart(calls)
}

// No name is a queue's in one call and a person's in another.
pub spec fn are_named_apart(calls: [Call]) -> Bool {
  every call in calls {
    every leg in call.legs {
      every other in calls { not (leg.is_queue and other.is_person(leg.agent)) }
    }
  }
}

pub spec fn are_by_id(calls: [Call]) -> Bool {
  every j in 0..calls.size {
    every i in 0..j { calls[i].id < calls[j].id }
  }
}

// Returns the calls in the order of their ids. They're sorted before they're checked, so that even
// a refusal doesn't depend on the order in which they were given.
pub fn in_order(rubric: Rubric, calls: [Call]) -> List<Call> fails Problem {
  claim never panics
  claim succeeds == fit_together(rubric, calls)
  claim if succeeds { is_permutation(result, calls) and are_by_id(result) }

  ordered = calls.sorted_by(call => call.id[..])
  check_ids(ordered)
  for call in ordered {
    scoring.check_tags(rubric, call) catch e { fail Problem.unknown_tag(call.id, e) }
  }

  check_names(ordered)
  ordered
}

fn check_ids(ordered: [Call]) {
  proved require every j in 0..ordered.size {
    every i in 0..j { ordered[i].id <= ordered[j].id }
  }

  claim succeeds == ordered.all_distinct(call => call.id)
  claim if succeeds { are_by_id(ordered) }

  for i in 1..ordered.size {
    if ordered[i - 1].id == ordered[i].id { fail Problem.repeated_call(ordered[i].id) }
  }
}

fn check_names(calls: [Call]) {
  claim succeeds == are_named_apart(calls)

  queues = first_as_queue(calls)
  for i, call in calls {
    invariant every done in calls[..i] {
      every leg in done.legs { leg.is_queue or not queues.has(leg.agent) }
    }

    if call.legs.first_where(leg => not leg.is_queue and queues.has(leg.agent)) is some(leg) {
      fail Problem.queue_and_person(leg.agent, queues[leg.agent], call.id)
    }
  }
}

// Returns each queue's name, with the id of the first call that it held.
fn first_as_queue(calls: [Call]) -> Map<Text, Text> {
  claim every call in calls {
    every leg in call.legs { not leg.is_queue or result.has(leg.agent) }
  }

  claim every name, _ in result {
    any call in calls {
      any leg in call.legs { leg.is_queue and leg.agent == name }
    }
  }

  var queues = Map<Text, Text>()
  for call in calls {
    for leg in call.legs {
      if leg.is_queue and not queues.has(leg.agent) { queues[leg.agent] = call.id }
    }
  }

  queues
}

// However the calls are given, they come out in the same order.
pub proof fn have_one_order(a: [Call], b: [Call], given: [Call], shuffled: [Call]) {
  require is_permutation(given, shuffled)
  require is_permutation(a, given), are_by_id(a), is_permutation(b, shuffled), are_by_id(b)
  claim identical(a, b)

  permutation_sorted(a, b, (one, other) => one.id < other.id)
}
