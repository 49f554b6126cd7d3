// Picks out the moments behind a broken obligation, for a reviewer to listen to.
import ./calls { Call, Tag }
import ./clock { Seconds }
import ./meaning
import ./obligations { Obligation, Occasion }
import ./rubrics { Demand }
import ./sequences { Gap }

// Something that happened in the call, who held it then, and why it matters.
pub data Exhibit { at: Seconds, agent: Text, tag: Text, note: Text }

// This really happened at that time, and that agent had the call.
pub spec fn Exhibit.happened(self, call: Call) -> Bool {
  any leg in call.legs {
    leg.agent == @agent
      and (call.is_tagged(@tag, @at) and call.is_held_by(leg, @at)
        or @tag == "call_started" and @at == 0 and leg.start == 0
        or @tag == "picked_up" and leg.start == @at
        or @tag == "handed_off"
          and call.is_held_by(leg, @at - 1)
          and any next in call.legs { next.start == @at })
  }
}

pub spec fn Exhibit.is_trigger_of(self, obligation: Obligation) -> Bool {
  @at == obligation.arose.at and match obligation.arose.trigger {
    :tag(name) => @tag == name
    :call_started => @tag == "call_started"
    :picked_up => @tag == "picked_up"
    :handed_off => @tag == "handed_off"
  }
}

// It's the obligation's trigger, the transfer that passed it on, or a try at one of its steps.
pub spec fn Exhibit.bears_on(self, obligation: Obligation, demand: Demand) -> Bool {
  @is_trigger_of(obligation)
    or @tag == "picked_up" and obligation.arose.at < @at == obligation.owner.start
    or meaning.asks_for(demand, @tag)
}

// It doesn't call a step late that was inside the grace that it had.
pub spec fn Exhibit.is_fair_to(
  self,
  miss: Obligation,
  demand: Demand,
  call: Call,
  grace: Int,
) -> Bool {
  @note != "came too late" or not meaning.is_soon_enough(@at, miss, demand, call, grace)
}

// Returns the trigger, and then whatever else bears on it. An obligation that isn't broken has
// none.
pub fn exhibits(obligation: Obligation, demand: Demand, call: Call) -> List<Exhibit> {
  claim result.is_empty() == not obligation.is_broken()
  claim if obligation.is_broken() { result[0].is_trigger_of(obligation) }
  claim every grace: Int {
    if meaning.happens(obligation.arose.trigger, obligation.arose.at, call)
        and call.legs.has(obligation.owner)
        and meaning.has_true_evidence(obligation, demand, call, grace) {
      every shown in result {
        shown.happened(call)
          and shown.bears_on(obligation, demand)
          and shown.is_fair_to(obligation, demand, call, grace)
      }
    }
  }

  note = match obligation.outcome {
    :met | :waived => return []
    :violated => "is never allowed"
    :missed(gap) => what_was_needed(gap, obligation.due, demand)
  }

  arose = obligation.arose
  agent = obligations.holder(arose, call).agent
  var all: List<Exhibit> = [Exhibit { at: arose.at, agent, tag: "{arose.trigger}", note }]
  if obligation.owner.start > arose.at {
    all.push(exhibit(call, obligation.owner.start, "picked_up", "took over what was still owed"))
  }

  if obligation.outcome is :missed(gap) {
    if gap.too_early is some(at) {
      all.push(exhibit(call, at, gap.step, why_too_early(at, gap, demand, call)))
    }

    if gap.too_late is some(at) {
      all.push(exhibit(call, at, gap.step, why_too_late(at, arose)))
    }
  }

  all
}

fn exhibit(call: Call, at: Seconds, tag: Str, note: Str) -> Exhibit {
  Exhibit { at, agent: call.leg_at(at).agent, tag, note }
}

fn what_was_needed(gap: Gap, due: Seconds, demand: Demand) -> Text {
  var note = "needed {gap.step} "
  note += if demand is :before(_) { "first" } else { "by {clock.show(due)}" }
  if gap.counted.last() is some(tag) {
    note += ", to follow {tag.name} at {clock.show(tag.at)}"
    last_on_time = if demand is :before(_) { due - 1 } else { due }
    if tag.at > last_on_time { note += " (in the grace)" }
  }

  note
}

fn why_too_early(tried: Seconds, gap: Gap, demand: Demand, call: Call) -> Text {
  if gap.counted.last() is some(previous) and tried == previous.at {
    return "came in the same second as {previous.name}"
  }

  if tried >= gap.opening.from { return "was out of order" }
  match gap.opening.cause {
    :call_start => panic("nothing is tagged before the call starts")
    :trigger => "came too early"
    :expiry(lifetime) => "was more than {clock.show(lifetime)} old"
    :transfer(at) => "came before the transfer at {clock.show(at)}"
    :undone(_) => {
      // The opening has the last withdrawal, but an earlier one may already have undone this try.
      tag = first_of(demand.cancels(), tried, call) else panic("a withdrawal follows the try")
      "was undone by {tag.name} at {clock.show(tag.at)}"
    }
  }
}

// Returns the earliest of these tags at or after `from`. A tie goes to the one that's listed first.
fn first_of(names: [Text], from: Seconds, call: Call) -> Tag? {
  names.filter_map(name => Tag { at: try call.first_from(name, from), name }).min_by(tag => tag.at)
}

// Only a `before` step can be late in its trigger's own second.
fn why_too_late(tried: Seconds, arose: Occasion) -> Text {
  if tried == arose.at { "came in the same second as {arose.trigger}" } else { "came too late" }
}
