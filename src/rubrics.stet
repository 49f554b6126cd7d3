// A rubric: the rules that a call is held to, and the bands that a score falls in.
import ./clock { Seconds }

pub type Points = Int where 0 <= it, "can't be negative"
pub type Percent = Int where 0 <= it <= 100

// What makes a rule apply. All but `tag` come from the call itself, and nobody has to mark them.
pub type Trigger =
  | tag(Text)
  | call_started
  | picked_up   // an agent takes the call, whether first or by a transfer
  | handed_off  // an agent passes the call on

pub spec fn is_built_in(name: Str) -> Bool {
  name == "call_started" or name == "picked_up" or name == "handed_off"
}

// Whether rubrics and reports call the trigger by this name.
pub spec fn Trigger.is_named(self, name: Str) -> Bool {
  match self {
    :tag(tag) => name == tag and not is_built_in(name)
    :call_started => name == "call_started"
    :picked_up => name == "picked_up"
    :handed_off => name == "handed_off"
  }
}

pub fn Trigger.named(name: Str) -> Trigger {
  claim result.is_named(name)

  match name {
    "call_started" => :call_started
    "picked_up" => :picked_up
    "handed_off" => :handed_off
    else => :tag(name)
  }
}

pub Trigger is Shown {
  fn text(self) -> Text {
    match self {
      :tag(name) => name
      :call_started => "call_started"
      :picked_up => "picked_up"
      :handed_off => "handed_off"
    }
  }
}

// Steps that have to be done, in order, before the trigger.
pub data Prerequisite {
  steps: List<Text>,
  within: Seconds? = none,  // how long a step stays good
  on_transfer: Carryover = :carries,
  undone_by: List<Text> = [],  // tags that wipe out the steps done so far
}

// Whether the steps that were done before a transfer still count after it.
pub type Carryover = carries | resets

// Steps that have to be done, in order, after the trigger and by the end of the call.
pub data FollowUp {
  steps: List<Text>,
  within: Seconds? = none,  // the time limit
  on_transfer: Handover = :stays,
  waived_by: List<Text> = [],  // tags that excuse the steps
}

// What a transfer does to steps that are still owed.
pub type Handover =
  // A later agent can do them, but the one who held the call at the trigger answers for them.
  | stays
  | falls_due  // They have to be done before the transfer.
  // The last person to have the call from the trigger until they're done or due answers for them,
  // leaving out anyone it reached too late to finish.
  | passes

pub type Demand = before(Prerequisite) | after(FollowUp) | forbidden

fn Demand.steps(self) -> [Text] {
  match self {
    :before(needed) => needed.steps
    :after(owed) => owed.steps
    :forbidden => []
  }
}

pub fn Demand.cancels(self) -> [Text] {
  match self {
    :before(needed) => needed.undone_by
    :after(owed) => owed.waived_by
    :forbidden => []
  }
}

pub data Rule {
  id: Text,
  title: Text,
  points: Points,
  is_automatic_failure: Bool = false,
  triggers: List<Trigger>,  // any one of these makes the rule apply
  demand: Demand,
}

// A band takes the scores from `from` up to where the next band starts.
pub data Band { name: Text, from: Percent }

const max_grace = 10

pub type Rubric {
  pub readonly name: Text,
  pub readonly tags: Set<Text>,  // all that a reviewer can mark
  pub readonly rules: List<Rule>,
  pub readonly bands: List<Band>,
  pub readonly grace: Seconds,  // how late a step can be tagged, and still be forgiven
}
  claim @rules.all_distinct(rule => rule.id)
  claim @rules.sum(rule => rule.points) <= Int.max_value()
  claim are_complete(@bands)

// Each score is in exactly one band.
pub spec fn are_complete(bands: [Band]) -> Bool {
  bands.all_distinct(band => band.from) and any band in bands { band.from == 0 }
}

// The rule can be triggered and judged, by tags that reviewers can mark.
pub spec fn Rule.is_usable(self, tags: Set<Text>) -> Bool {
  @triggers.size > 0
    and (every trigger in @triggers {
      match trigger {
        :tag(name) => tags.has(name)
        :call_started | :picked_up => @demand is :after(_)
        :handed_off => @demand is :before(_)
      }
    })
    and match @demand {
      :before(needed) => @can_ask_for(needed.steps, needed.undone_by, tags)
        and not (needed.within is some(limit) and limit < needed.steps.size)
      :after(owed) => @can_ask_for(owed.steps, owed.waived_by, tags)
        and not (owed.within is some(limit) and limit < owed.steps.size - 1)
      :forbidden => true
    }
}

spec fn Rule.can_ask_for(self, steps: [Text], cancels: [Text], tags: Set<Text>) -> Bool {
  steps.size > 0
    and (every step in steps {
      tags.has(step) and not @triggers.has(:tag(step)) and not cancels.has(step)
    })
    and every cancel in cancels { tags.has(cancel) and not @triggers.has(:tag(cancel)) }
}

pub type Problem =
  | reserved_tag(Text)
  | repeated_rule(Text)
  | bad_rule(id: Text, RuleProblem)
  | too_many_points
  | repeated_band(Percent)
  | no_lowest_band
  | too_much_grace

pub type RuleProblem =
  | no_trigger
  | no_steps
  | unknown_tag(Text)
  | tag_in_two_roles(Text)
  | unfair_trigger(Trigger)
  | too_little_time(least: Seconds)

pub Problem is Shown {
  fn text(self) -> Text {
    match self {
      :reserved_tag(name) => "{name} comes from the call itself, and can't be a tag"
      :repeated_rule(id) => "two rules have the id {id}"
      :bad_rule(id, problem) => "rule {id}: {problem}"
      :too_many_points => "the rules' points are too many to add up"
      :repeated_band(from) => "two bands start at {from}"
      :no_lowest_band => "no band starts at 0"
      :too_much_grace => "grace can't be more than {clock.show(max_grace)}"
    }
  }
}

pub RuleProblem is Shown {
  fn text(self) -> Text {
    match self {
      :no_trigger => "nothing triggers it"
      :no_steps => "it has no steps"
      :unknown_tag(name) => "{name} isn't one of the rubric's tags"
      :tag_in_two_roles(name) => "{name} plays two different parts in it"
      :unfair_trigger(trigger) => "{trigger} can't trigger this kind of rule"
      :too_little_time(least) =>
        "within has to be at least {clock.show(least)}, or nobody could do its steps in time"
    }
  }
}

pub fn Rubric.new(
  name: Str,
  tags: [Text],
  rules: [Rule],
  bands: [Band],
  grace: Seconds = 0,
) -> Rubric fails Problem {
  claim succeeds
    == ((every tag in tags { not is_built_in(tag) })
      and (every rule in rules { rule.is_usable(Set.of(tags)) })
      and rules.all_distinct(rule => rule.id)
      and rules.sum(rule => rule.points) <= Int.max_value()
      and are_complete(bands)
      and grace <= 10)
  claim if succeeds {
    result.name == name
      and result.rules == rules
      and result.bands == bands
      and result.grace == grace
  }

  claim if succeeds {
    every tag: Text { result.tags.has(tag) == tags.has(tag) }
  }

  if tags.first_where(tag => Trigger.named(tag) is not :tag(_)) is some(tag) {
    fail Problem.reserved_tag(tag)
  }

  known = Set.of(tags)
  var ids = Set<Text>(), total = 0
  for i, rule in rules {
    invariant every id: Text {
      ids.has(id) == any done in rules[..i] { done.id == id }
    }

    if not ids.add(rule.id) { fail Problem.repeated_rule(rule.id) }
    if rule.problem(known) is some(problem) { fail Problem.bad_rule(rule.id, problem) }
    total = total.checked_add(rule.points) else fail Problem.too_many_points
  }

  check_bands(bands)
  if grace > max_grace { fail Problem.too_much_grace }
  Rubric { name, tags: known, rules, bands, grace }
}

// A rule with several faults is refused for the first that's found, in this order.
fn Rule.problem(self, known: Set<Text>) -> RuleProblem? {
  claim (result is none) == @is_usable(known)

  @trigger_problem()
    else @demand.step_problem()
    else @tag_problem(known)
    else @demand.time_limit_problem()
}

fn Rule.trigger_problem(self) -> RuleProblem? {
  if @triggers.is_empty() { return :no_trigger }
  :unfair_trigger(try @triggers.first_where(trigger => not is_fair(@demand, trigger)))
}

fn Demand.step_problem(self) -> RuleProblem? {
  if @steps().is_empty() and self is not :forbidden { :no_steps } else { none }
}

// Goes through the triggers, the steps and then the tags that cancel them, and stops at the first
// tag that's unlisted or in two roles.
fn Rule.tag_problem(self, known: Set<Text>) -> RuleProblem? {
  triggers = @trigger_tags()
  steps = @demand.steps()
  cancels = @demand.cancels()
  named = triggers + steps + cancels
  for i, name in named {
    invariant every done in named[..i] {
      known.has(done)
        and not (triggers.has(done) and steps.has(done))
        and not (cancels.has(done) and (triggers.has(done) or steps.has(done)))
    }

    if not known.has(name) { return :unknown_tag(name) }

    // Such a rule would meet, undo or waive itself.
    roles = [triggers.has(name), steps.has(name), cancels.has(name)]
    if roles.count(is_played => is_played) > 1 { return :tag_in_two_roles(name) }
  }

  none
}

fn Rule.trigger_tags(self) -> List<Text> {
  claim every name: Text { result.has(name) == @triggers.has(:tag(name)) }

  @triggers.filter_map(trigger => if trigger is :tag(name) { name } else { none })
}

// Each step needs a second of its own, and only an `after` step can use the trigger's.
fn Demand.time_limit_problem(self) -> RuleProblem? {
  (within, least) = match self {
    :before(needed) => (needed.within, needed.steps.size)
    :after(owed) => (owed.within, owed.steps.size - 1)
    :forbidden => return none
  }

  if within is some(limit) and limit < least { :too_little_time(least) } else { none }
}

// An agent can't do anything before they pick up, or after they hand off, and can't help picking
// up.
table is_fair(demand: Demand, trigger: Trigger) -> Bool {
  _          | :tag(_)                     => true
  :after(_)  | :call_started or :picked_up => true
  :before(_) | :handed_off                 => true
  _          | _                           => false
}

fn check_bands(bands: [Band]) {
  claim succeeds == are_complete(bands)

  for i, band in bands {
    if bands[..i].any(other => other.from == band.from) { fail Problem.repeated_band(band.from) }
  }

  if not bands.any(band => band.from == 0) { fail Problem.no_lowest_band }
}

pub spec fn Rubric.is_band_for(self, band: Band, score: Int) -> Bool {
  band.from <= score and every other in @bands { other.from <= band.from or other.from > score }
}

pub fn Rubric.band_for(self, score: Percent) -> Band {
  claim @bands.has(result) and @is_band_for(result, score)

  reached = @bands.filter(band => band.from <= score)
  reached.max_by(band => band.from) else panic("a band starts at 0")
}
