// A tagged call: what happened when, and who held the call at the time.
import ./clock { Seconds }

// A moment that a reviewer marked, such as identity_verified at 0:40.
pub data Tag { at: Seconds, name: Text }

// One agent's turn with the call. It lasts until the next leg starts or the call ends.
pub data Leg { start: Seconds, agent: Text }

pub type Call {
  pub readonly id: Text,
  pub readonly length: Seconds,
  pub readonly legs: List<Leg>,                  // in order, from 0:00
  pub readonly times: Map<Text, List<Seconds>>,  // when each tag was marked, in order
}

pub type Problem =
  | blank_agent(Seconds)
  | no_first_agent
  | two_agents_at_once(Seconds)
  | transfer_to_self(Seconds)
  | transfer_after_end(Seconds)
  | tag_after_end(Tag)

pub Problem is Shown {
  fn text(self) -> Text {
    match self {
      :blank_agent(at) => "the agent who takes the call at {clock.show(at)} has no name"
      :no_first_agent => "no agent holds the call at 0:00"
      :two_agents_at_once(at) => "two agents take the call at {clock.show(at)}"
      :transfer_to_self(at) => "the agent who takes the call at {clock.show(at)} already has it"
      :transfer_after_end(at) => "the transfer at {clock.show(at)} isn't before the end of the call"
      :tag_after_end(tag) => "{tag.name} at {clock.show(tag.at)} is after the end of the call"
    }
  }
}

// The legs and the tags can be in any order.
pub fn Call.new(id: Str, length: Seconds, legs: [Leg], tags: [Tag]) -> Call {
  var ordered = copy legs
  ordered.sort_by_int(leg => leg.start)
  check_legs(ordered, length)
  if tags.first_where(tag => tag.at > length) is some(tag) { fail Problem.tag_after_end(tag) }
  Call { id, length, legs: ordered, times: index_by_name(tags) }
}

fn check_legs(legs: [Leg], length: Seconds) {
  if legs.is_empty() or legs[0].start != 0 { fail Problem.no_first_agent }
  for i, leg in legs {
    if leg.agent.is_blank() { fail Problem.blank_agent(leg.start) }
    if i == 0 { continue }
    if leg.start <= legs[i - 1].start { fail Problem.two_agents_at_once(leg.start) }
    if leg.agent == legs[i - 1].agent { fail Problem.transfer_to_self(leg.start) }
    if leg.start >= length { fail Problem.transfer_after_end(leg.start) }
  }
}

// A tag that's marked twice in one second is kept once.
fn index_by_name(tags: [Tag]) -> Map<Text, List<Seconds>> {
  var ordered = copy tags
  ordered.sort_by_int(tag => tag.at)
  var index = Map<Text, List<Seconds>>()
  for tag in ordered {
    edit times = index.get_or_insert(tag.name, [])
    if times.last() != tag.at { times.push(tag.at) }
  }

  index
}

// Returns each agent once, in the order in which they first held the call.
pub fn Call.agents(self) -> List<Text> { Set.of(@legs.map(leg => leg.agent)).keys() }

// Returns the leg that holds the call. The second of a transfer belongs to the agent who receives
// it.
pub fn Call.leg_at(self, at: Seconds) -> Leg {
  @legs[@legs.partition_point(leg => leg.start <= at) - 1]
}

// Returns the time of the first transfer that's strictly after `at`.
pub fn Call.transfer_after(self, at: Seconds) -> Seconds? {
  @legs.get(@legs.partition_point(leg => leg.start <= at))?.start
}

// Returns the first time, at or after `from`, that this tag was marked.
pub fn Call.first_from(self, name: Str, from: Int) -> Seconds? {
  times = try @times.get(name)
  try times.get(times.partition_point(at => at < from))
}

// Returns the last time, strictly before `limit`, that this tag was marked.
pub fn Call.last_before(self, name: Str, limit: Int) -> Seconds? {
  times = try @times.get(name)
  try times.get(times.partition_point(at => at < limit) - 1)
}
