// Picks out the moments behind a broken obligation, for a reviewer to listen to.
import ./calls { Call }
import ./clock { Seconds }
import ./obligations { Obligation }
import ./rubrics { Demand }
import ./sequences { Cause, Gap }

// Something that happened in the call, who held it then, and why it matters.
pub data Exhibit { at: Seconds, agent: Text, tag: Text, note: Text }

// Returns the trigger, and then whatever else bears on it. An obligation that isn't broken has
// none.
pub fn exhibits(obligation: Obligation, demand: Demand, call: Call) -> List<Exhibit> {
  claim result.is_empty() == not obligation.is_broken()
  claim if obligation.is_broken() { result[0].at == obligation.arose.at }

  note = match obligation.outcome {
    :met | :waived => return []
    :violated => "is never allowed"
    :missed(gap) => what_was_needed(gap, obligation.due, demand)
  }

  arose = obligation.arose
  agent = obligations.holder(arose, call).agent
  var all: List<Exhibit> = [Exhibit { at: arose.at, agent, tag: "{arose.trigger}", note }]
  if obligation.owner.start > arose.at {
    all.push(exhibit(call, obligation.owner.start, "picked_up", "took over what was still owed"))
  }

  if obligation.outcome is :missed(gap) {
    if gap.too_early is some(at) {
      all.push(exhibit(call, at, gap.step, why_too_early(gap.opening.cause)))
    }

    if gap.too_late is some(at) { all.push(exhibit(call, at, gap.step, "came too late")) }
  }

  all
}

fn exhibit(call: Call, at: Seconds, tag: Str, note: Str) -> Exhibit {
  Exhibit { at, agent: call.leg_at(at).agent, tag, note }
}

fn what_was_needed(gap: Gap, due: Seconds, demand: Demand) -> Text {
  var note = "needed {gap.step} "
  note += if demand is :before(_) { "first" } else { "by {clock.show(due)}" }
  if gap.opening.cause is :previous_step(tag) {
    note += ", to follow {tag.name} at {clock.show(tag.at)}"
  }

  note
}

fn why_too_early(cause: Cause) -> Text {
  match cause {
    :call_start => panic("nothing is tagged before the call starts")
    :trigger => "came too early"
    :expiry(lifetime) => "was more than {clock.show(lifetime)} old"
    :transfer(at) => "came before the transfer at {clock.show(at)}"
    :undone(tag) => "was undone by {tag.name} at {clock.show(tag.at)}"
    :previous_step(_) => "was out of order"
  }
}
