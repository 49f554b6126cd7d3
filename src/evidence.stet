// Picks out the moments behind a broken obligation, for a reviewer to listen to.
import ./calls { Call, Tag }
import ./clock { Seconds }
import ./meaning
import ./obligations { Obligation, Occasion }
import ./report_meaning { is_evidence_of, is_trigger_of }
import ./reports { Entry }
import ./rubrics { Demand }
import ./sequences { Gap }

// Returns the trigger, and then whatever else bears on it. An obligation that isn't broken has
// none.
pub fn moments(obligation: Obligation, demand: Demand, call: Call) -> List<Entry> {
  claim result.is_empty() == not obligation.is_broken()
  claim if obligation.is_broken() { is_trigger_of(result[0], obligation) }
  claim every grace: Int {
    if meaning.happens(obligation.arose.trigger, obligation.arose.at, call)
        and call.legs.has(obligation.owner)
        and meaning.has_true_evidence(obligation, demand, call, grace) {
      every moment in result { is_evidence_of(moment, obligation, demand, call, grace) }
    }
  }

  note = match obligation.outcome {
    :met | :waived => return []
    :violated => "is never allowed"
    :missed(gap) => what_was_needed(gap, obligation.due, demand)
  }

  arose = obligation.arose
  agent = obligations.holder(arose, call).agent
  var all: List<Entry> = [Entry { at: clock.show(arose.at), agent, tag: "{arose.trigger}", note }]
  if obligation.owner.start > arose.at {
    all.push(moment_at(call, obligation.owner.start, "picked_up", "took over what was still owed"))
  }

  if obligation.outcome is :missed(gap) {
    if gap.too_early is some(at) {
      all.push(moment_at(call, at, gap.step, why_too_early(at, gap, demand, call)))
    }

    if gap.too_late is some(at) {
      all.push(moment_at(call, at, gap.step, why_too_late(at, arose)))
    }
  }

  all
}

fn moment_at(call: Call, at: Seconds, tag: Str, note: Str) -> Entry {
  Entry { at: clock.show(at), agent: call.leg_at(at).agent, tag, note }
}

fn what_was_needed(gap: Gap, due: Seconds, demand: Demand) -> Text {
  var note = "needed {gap.step} "
  note += if demand is :before(_) { "first" } else { "by {clock.show(due)}" }
  if gap.counted.last() is some(tag) {
    note += ", to follow {tag.name} at {clock.show(tag.at)}"
    if tag.at > obligations.last_on_time(demand, due) { note += " (in the grace)" }
  }

  note
}

fn why_too_early(tried: Seconds, gap: Gap, demand: Demand, call: Call) -> Text {
  if gap.counted.last() is some(previous) and tried == previous.at {
    return "came in the same second as {previous.name}"
  }

  if tried >= gap.opening.from { return "was out of order" }
  match gap.opening.cause {
    :call_start => panic("nothing is tagged before the call starts")
    :trigger => "came too early"
    :expiry(lifetime) => "was more than {clock.show(lifetime)} old"
    :transfer(at) => "came before the transfer at {clock.show(at)}"
    :undone(last) => {
      withdrawal = first_withdrawal(tried, last, demand.cancels(), call)
      "was undone by {withdrawal.name} at {clock.show(withdrawal.at)}"
    }
  }
}

// Returns the withdrawal that undid a try. That's `last`, which set the opening, unless an earlier
// one came in or after the try's own second. A tie goes to the first in `undone_by`, as it did for
// `last`.
fn first_withdrawal(tried: Seconds, last: Tag, undone_by: [Text], call: Call) -> Tag {
  var first = last
  for name in undone_by {
    if call.first_from(name, tried) is some(at) and at < first.at { first = Tag { at, name } }
  }

  first
}

// Only a `before` step can be late in its trigger's own second.
fn why_too_late(tried: Seconds, arose: Occasion) -> Text {
  if tried == arose.at { "came in the same second as {arose.trigger}" } else { "came too late" }
}
