// Finds a run of steps in a call, or the step that's missing and what came close.
import ./calls { Call, Tag }
import ./clock { Seconds }

// The first second in which a step counts, and why it isn't earlier.
pub data Opening { from: Int, cause: Cause }

pub type Cause =
  | call_start
  | trigger
  | expiry(lifetime: Seconds)
  | transfer(at: Seconds)
  // The last withdrawal, which the steps have to follow. A report names the one that undid a try,
  // which may be earlier.
  | undone(Tag)

// The start, transfer or tag that's given as the cause is really there, just ahead of the opening.
pub spec fn Opening.is_true(self, call: Call) -> Bool {
  match @cause {
    :call_start => @from == 0
    :transfer(at) => @from == at and any leg in call.legs { leg.start == at }
    :undone(tag) => @from == tag.at + 1 and call.is_tagged(tag.name, tag.at)
    :trigger | :expiry(_) => true
  }
}

// Moves the opening to `from`, if that's later.
pub fn Opening.delay(edit self, from: Int, cause: Cause) {
  if from > @from { self = Opening { from, cause } }
}

// A step that wasn't done when it counted, and the nearest times at which it was.
pub data Gap {
  step: Text,
  opening: Opening,    // that of the whole sequence
  counted: List<Tag>,  // the steps ahead of this one, as they were done
  too_early: Seconds?,
  too_late: Seconds?,
}

// All of those were really tagged, and the tries are outside the step's window.
pub spec fn Gap.is_true(self, call: Call, last_second: Int) -> Bool {
  from = if @counted.last() is some(previous) { previous.at + 1 } else { @opening.from }
  (every tag in @counted { call.is_tagged(tag.name, tag.at) })
    and (if @too_early is some(at) { call.is_tagged(@step, at) and at < from } else { true })
    and if @too_late is some(at) { call.is_tagged(@step, at) and at > last_second } else { true }
}

// `done` has the time of the last step.
pub type Search = done(Int) | missing(Gap)

// Whether the steps were tagged in order, in seconds of their own, from `from` to `to` inclusive.
pub spec fn occurs(call: Call, steps: [Text], from: Int, to: Int) -> Bool {
  steps.size == 0 or any at: Int {
    call.is_tagged(steps[0], at) and from <= at <= to and occurs(call, steps[1..], at + 1, to)
  }
}

// Looks for the steps in order, each in a later second than the one before it, from the opening up
// to and including `last_second`. Taking each step at its earliest leaves the most room for the
// rest.
pub fn find(call: Call, steps: [Text], opening: Opening, last_second: Int) -> Search {
  claim (result is :done(_)) == occurs(call, steps, opening.from, last_second)
  claim if result is :done(last) {
    every step in steps {
      any at: Int { call.is_tagged(step, at) and opening.from <= at <= last }
    }
  }

  claim if result is :done(last) { last < opening.from or last <= last_second }
  claim if result is :done(last) and steps.size > 0 {
    every to: Int { occurs(call, steps, opening.from, to) == (to >= last) }
  }

  claim if result is :missing(gap) { steps.has(gap.step) and gap.is_true(call, last_second) }
  claim if result is :missing(gap) { gap.opening == opening }

  var from = opening.from, counted = List<Tag>()
  for i, step in steps {
    invariant from >= opening.from and (from == opening.from or from <= last_second + 1)
    invariant from == if counted.last() is some(previous) { previous.at + 1 } else { opening.from }

    // A gap lists these as the steps that were done, so they have to be real.
    invariant every tag in counted { call.is_tagged(tag.name, tag.at) }
    invariant every to: Int {
      occurs(call, steps, opening.from, to)
        == ((i == 0 or to >= from - 1) and occurs(call, steps[i..], from, to))
    }

    found = call.first_from(step, from)
    if found is some(at) and at <= last_second {
      counted.push(Tag { at, name: step })
      from = at + 1
    } else {
      too_early = last_try(call, step, from, counted)
      return :missing(Gap { step, opening, counted, too_early, too_late: found })
    }
  }

  :done(from - 1)
}

// Returns the last time before `limit` that the step was tagged and didn't count. One that's asked
// for twice may have counted the first time.
fn last_try(call: Call, step: Str, limit: Int, counted: [Tag]) -> Seconds? {
  claim if result is some(at) {
    at < limit and call.is_tagged(step, at) and not counted.has(Tag { at, name: step })
  }

  var at = try call.last_before(step, limit)
  while counted.has(Tag { at, name: step }) {
    decreases at

    at = try call.last_before(step, at)
  }

  at
}
