// A tagged call: what happened when, and who held the call at the time.
import unicode
import ./clock { Seconds }
import ./spellings { Edge }

// A moment that a reviewer marked, such as identity_verified at 0:40.
pub data Tag { at: Seconds, name: Text }

// One agent's turn with the call. It lasts until the next leg starts or the call ends.
pub data Leg {
  start: Seconds,
  agent: Text,
  is_queue: Bool = false,  // a queue or a phone menu, and not a person
}

// Returns the leg with its agent's name in Unicode's composed form, as a Call keeps it.
pub fn Leg.composed(self) -> Leg { Leg { ..self, agent: spellings.composed(@agent) } }

pub type Call {
  pub readonly id: Text,
  pub readonly length: Seconds,
  pub readonly legs: List<Leg>,                  // in order, from 0:00
  pub readonly times: Map<Text, List<Seconds>>,  // when each tag was marked, in order
}
  claim are_in_turn(@legs, @length) and are_named_apart(@legs)
  claim every _, marks in @times {
    marks.size > 0 and is_rising(marks) and every at in marks { at <= @length }
  }

pub spec fn are_in_turn(legs: [Leg], length: Int) -> Bool {
  legs.size > 0
    and legs[0].start == 0
    and (every leg in legs { leg.start <= length })
    and every j in 0..legs.size {
      every i in 0..j { legs[i].start < legs[j].start }
    }
}

// No name is both a queue's and a person's.
pub spec fn are_named_apart(legs: [Leg]) -> Bool {
  every leg in legs {
    every other in legs { leg.agent != other.agent or leg.is_queue == other.is_queue }
  }
}

pub spec fn is_rising(marks: [Seconds]) -> Bool {
  every j in 0..marks.size {
    every i in 0..j { marks[i] < marks[j] }
  }
}

pub spec fn is_marked(times: Map<Text, List<Seconds>>, name: Str, at: Int) -> Bool {
  times.get(name) is some(marks) and any mark in marks { mark == at }
}

pub spec fn Call.is_tagged(self, name: Str, at: Int) -> Bool { is_marked(@times, name, at) }

// Whether this is the call's latest leg to have started by `at`.
pub spec fn Call.is_held_by(self, leg: Leg, at: Int) -> Bool {
  @legs.has(leg)
    and leg.start <= at
    and every other in @legs { other.start <= leg.start or other.start > at }
}

pub spec fn Call.is_person(self, name: Str) -> Bool {
  any leg in @legs { leg.agent == name and not leg.is_queue }
}

// Whether this is the last person's leg to hold the call at any time from `from` to `to`. If only
// queues held it then, it's the one that did at `from`.
pub spec fn Call.is_left_with(self, leg: Leg, from: Int, to: Int) -> Bool {
  (@is_held_by(leg, from) or @legs.has(leg) and not leg.is_queue and from < leg.start <= to)
    and every other in @legs { other.is_queue or not (leg.start < other.start <= to) }
}

// The names are those of the people who held the call, once each, in the order of their first
// turns.
pub spec fn Call.is_roster(self, names: [Text]) -> Bool {
  (every leg in @legs { leg.is_queue or names.has(leg.agent) })
    and (every name in names { @is_person(name) })
    and names.all_distinct(name => name)
    and @are_by_first_turn(names)
}

spec fn Call.are_by_first_turn(self, names: [Text]) -> Bool {
  every j in 0..names.size {
    every i in 0..j { @came_first(names[i], names[j]) }
  }
}

// Each turn of `second` comes after some turn of `first`.
spec fn Call.came_first(self, first: Str, second: Str) -> Bool {
  every later in 0..@legs.size {
    if @legs[later].agent == second {
      any earlier in 0..later { @legs[earlier].agent == first }
    }
  }
}

pub type Problem =
  | blank_id
  | padded_id(Edge)
  | blank_agent(Seconds)
  | padded_agent(Seconds, Edge)
  | queue_and_person(Text)
  | no_first_agent
  | two_agents_at_once(Seconds)
  | transfer_to_self(Seconds)
  | transfer_after_end(Seconds)
  | tag_after_end(Tag)

pub Problem is Shown {
  fn text(self) -> Text {
    match self {
      :blank_id => "the call's id is blank"
      :padded_id(edge) => "the call's id {edge.verb} with a blank character"
      :blank_agent(at) => "the agent who takes the call at {clock.show(at)} has no name"
      :padded_agent(at, edge) => {
        agent = "the agent who takes the call at {clock.show(at)}"
        "the name of {agent} {edge.verb} with a blank character"
      }
      :queue_and_person(name) => "{name} is the name of both a queue and a person"
      :no_first_agent => "no agent holds the call at 0:00"
      :two_agents_at_once(at) => "two agents take the call at {clock.show(at)}"
      :transfer_to_self(at) => "the agent who takes the call at {clock.show(at)} already has it"
      :transfer_after_end(at) => "the transfer at {clock.show(at)} isn't before the end of the call"
      :tag_after_end(tag) => "{tag.name} at {clock.show(tag.at)} is after the end of the call"
    }
  }
}

// One named agent holds the call at a time from 0:00, and each transfer is to someone else and
// before the end. The legs can be in any order.
pub spec fn are_possible(legs: [Leg], length: Int) -> Bool {
  (any leg in legs { leg.start == 0 })
    and legs.all_distinct(leg => leg.start)
    and (every leg in legs {
      spellings.is_trimmed(leg.agent) and (leg.start == 0 or leg.start < length)
    })
    and every first in legs {
      every again in legs {
        if first.agent == again.agent and first.start < again.start {
          any between in legs { first.start < between.start < again.start }
        }
      }
    }
}

// The legs and the tags can be in any order. The id and the agents' names are taken in Unicode's
// composed form, NFC.
pub fn Call.new(id: Str, length: Seconds, legs: [Leg], tags: [Tag]) -> Call fails Problem {
  spec named = legs.map(leg => leg.composed())
  claim succeeds
    == (spellings.is_trimmed(unicode.nfc(id))
      and are_possible(named, length)
      and are_named_apart(named)
      and every tag in tags { tag.at <= length })

  // No tag or leg is lost, and none is made up.
  claim if succeeds {
    every tag in tags { result.is_tagged(tag.name, tag.at) }
  }

  claim if succeeds {
    every name, marks in result.times {
      every at in marks { tags.has(Tag { at, name }) }
    }
  }

  claim if succeeds {
    is_permutation(result.legs, named) and result.length == length and result.id == unicode.nfc(id)
  }

  composed_id = spellings.composed(id)
  check_id(composed_id)
  var ordered = legs.map(leg => leg.composed())
  check_named_apart(ordered)
  ordered.sort_by_int(leg => leg.start)
  proof permutation_distinct(ordered, named, leg => leg.start)
  prove are_possible(ordered, length) == are_possible(named, length)
  check_legs(ordered, length)
  if tags.first_where(tag => tag.at > length) is some(tag) { fail Problem.tag_after_end(tag) }
  Call { id: composed_id, length, legs: ordered, times: index_by_name(tags) }
}

fn check_id(id: Str) {
  flaw = spellings.flaw(id) else return
  match flaw {
    :blank => fail Problem.blank_id
    :padded(edge) => fail Problem.padded_id(edge)
  }
}

fn check_agent_name(leg: Leg) {
  flaw = spellings.flaw(leg.agent) else return
  match flaw {
    :blank => fail Problem.blank_agent(leg.start)
    :padded(edge) => fail Problem.padded_agent(leg.start, edge)
  }
}

fn check_named_apart(legs: [Leg]) {
  claim succeeds == are_named_apart(legs)

  queues = Set.of(legs.filter(leg => leg.is_queue).map(leg => leg.agent))
  if legs.first_where(leg => not leg.is_queue and queues.has(leg.agent)) is some(leg) {
    fail Problem.queue_and_person(leg.agent)
  }
}

fn check_legs(legs: [Leg], length: Seconds) {
  proved require every j in 0..legs.size {
    every i in 0..j { legs[i].start <= legs[j].start }
  }

  claim succeeds == are_possible(legs, length)
  claim if succeeds { are_in_turn(legs, length) }

  if legs.is_empty() or legs[0].start != 0 { fail Problem.no_first_agent }
  for i, leg in legs {
    check_agent_name(leg)
    if i == 0 { continue }
    if leg.start <= legs[i - 1].start { fail Problem.two_agents_at_once(leg.start) }
    if leg.agent == legs[i - 1].agent { fail Problem.transfer_to_self(leg.start) }
    if leg.start >= length { fail Problem.transfer_after_end(leg.start) }
  }
}

// A tag that's marked twice in one second is kept once.
fn index_by_name(tags: [Tag]) -> Map<Text, List<Seconds>> {
  claim every tag in tags { is_marked(result, tag.name, tag.at) }
  claim every name, marks in result {
    marks.size > 0 and is_rising(marks) and every at in marks { tags.has(Tag { at, name }) }
  }

  var ordered = copy tags
  ordered.sort_by_int(tag => tag.at)
  var index = Map<Text, List<Seconds>>()
  for i, tag in ordered {
    invariant every done in ordered[..i] { is_marked(index, done.name, done.at) }
    invariant every name, marks in index {
      marks.size > 0
        and is_rising(marks)
        and every at in marks { ordered[..i].has(Tag { at, name }) }
    }

    edit times = index.get_or_insert(tag.name, [])
    if times.last() != tag.at { times.push(tag.at) }
  }

  index
}

// Returns each person once, in the order in which they first held the call.
pub fn Call.people(self) -> List<Text> {
  claim @is_roster(result)

  var names = Set<Text>()
  for i, leg in @legs {
    invariant every done in 0..i { @legs[done].is_queue or names.has(@legs[done].agent) }
    invariant every name in names {
      any done in 0..i { @legs[done].agent == name and not @legs[done].is_queue }
    }

    invariant @are_by_first_turn(names.keys())

    if not leg.is_queue { names.add(leg.agent) }
  }

  names.keys()
}

// Returns the leg that holds the call. The second of a transfer belongs to the agent who receives
// it.
pub fn Call.leg_at(self, at: Seconds) -> Leg {
  claim @is_held_by(result, at)

  @legs[@legs_started_by(at) - 1]
}

// Returns the last person's leg to hold the call at any time from `from` to `to`, inclusive.
pub fn Call.last_person(self, from: Seconds, to: Seconds) -> Leg? {
  require from <= to
  claim if result is some(leg) { not leg.is_queue and @is_left_with(leg, from, to) }
  claim if result is none {
    every leg in @legs {
      leg.is_queue or not (@is_held_by(leg, from) or from < leg.start <= to)
    }
  }

  @legs[@legs_started_by(from) - 1..@legs_started_by(to)].last_where(leg => not leg.is_queue)
}

fn Call.legs_started_by(self, at: Seconds) -> Size { @legs.partition_point(leg => leg.start <= at) }

// Returns the time of the first transfer that's strictly after `at`.
pub fn Call.transfer_after(self, at: Seconds) -> Seconds? {
  claim if result is some(next) {
    next > at and any leg in @legs { leg.start == next }
  }

  claim every leg in @legs {
    leg.start <= at or result is some(next) and next <= leg.start
  }

  @legs.get(@legs_started_by(at))?.start
}

// Returns the first time, at or after `from`, that this tag was marked.
pub fn Call.first_from(self, name: Str, from: Int) -> Seconds? {
  claim if result is some(first) { first >= from and @is_tagged(name, first) }
  claim every at: Int {
    if at >= from and @is_tagged(name, at) { result is some(first) and first <= at }
  }

  times = try @times.get(name)
  try times.get(times.partition_point(at => at < from))
}

// Returns the last time, strictly before `limit`, that this tag was marked.
pub fn Call.last_before(self, name: Str, limit: Int) -> Seconds? {
  claim if result is some(last) { last < limit and @is_tagged(name, last) }
  claim every at: Int {
    if at < limit and @is_tagged(name, at) { result is some(last) and last >= at }
  }

  times = try @times.get(name)
  try times.get(times.partition_point(at => at < limit) - 1)
}
