// Compares scorecards and reports with a slow model, which replays a call one second at a time.
import random
import ./generators {
  Second, bands, is_transfer, names, queues, random_grace, random_rule, random_rules,
  random_seconds, shuffled_call,
}
import ./reports { AgentReport, Entry, Loss, Report }
import ./rubrics { FollowUp, Prerequisite, Rubric, Rule, Trigger }
import ./scoring

// Walks back in time from the trigger, and ticks off the steps from the last to the first.
fn was_prepared(needed: Prerequisite, seconds: [Second], now: Int, is_handoff: Bool) -> Bool {
  var left = needed.steps.size
  for at in reverse 0..=now {
    if needed.undone_by.any(name => seconds[at].tags.has(name)) { return false }
    if needed.within is some(limit) and now - at > limit { return false }
    if at < now and seconds[at].tags.has(needed.steps[left - 1]) { left -= 1 }
    if left == 0 { return true }
    is_own_handoff = is_handoff and at == now
    if needed.on_transfer is :resets and is_transfer(seconds, at) and not is_own_handoff { break }
  }

  false
}

// No call here lasts a minute.
pub fn time(at: Int) -> Text { "0:{at.zero_pad(2)}" }

fn moment(seconds: [Second], at: Int, tag: Str, note: Str) -> Entry {
  Entry { at: time(at), agent: seconds[at].agent, tag, note }
}

// The seconds in which steps count, and why one that's before them doesn't. They also count for
// `grace` seconds after `last`.
data Window { first: Int, last: Int, early: Early, grace: Int = 0 }

type Early = note(Text) | undone_by(List<Text>)

// Walks on from a try until it's withdrawn.
fn undone_note(withdrawals: [Text], seconds: [Second], tried: Int) -> Text {
  for at in tried..seconds.size {
    for name in withdrawals {
      if seconds[at].tags.has(name) { return "was undone by {name} at {time(at)}" }
    }
  }

  panic("a withdrawal follows the try")
}

// Walks back from the trigger until a step would no longer be good.
fn window_before(needed: Prerequisite, seconds: [Second], now: Int, is_handoff: Bool) -> Window {
  for at in reverse 0..=now {
    is_own_handoff = is_handoff and at + 1 == now
    is_reset = needed.on_transfer is :resets and at < now and is_transfer(seconds, at + 1)
    early: Early = if needed.within is some(limit) and now - at > limit {
      :note("was more than {time(limit)} old")
    } else if is_reset and not is_own_handoff {
      :note("came before the transfer at {time(at + 1)}")
    } else if needed.undone_by.any(name => seconds[at].tags.has(name)) {
      :undone_by(needed.undone_by)
    } else {
      continue
    }

    return Window { first: at + 1, last: now - 1, early }
  }

  Window { first: 0, last: now - 1, early: :note("") }
}

// Adds a handoff's grace to its window, and starts the window again at each withdrawal in it.
fn Window.add_grace(edit self, needed: Prerequisite, seconds: [Second], now: Int, grace: Int) {
  for at in now..min(seconds.size, now + grace + 1) {
    @grace += 1
    if needed.undone_by.any(name => seconds[at].tags.has(name)) {
      @first = at + 1
      @early = :undone_by(needed.undone_by)
    }
  }
}

// Ticks off the steps in the window. Returns what's said of the first one that's left, and the
// nearest tries at it on either side.
fn shortfall(
  steps: [Text],
  window: Window,
  deadline: Str,
  cue: Entry,
  seconds: [Second],
) -> (Text, List<Entry>) {
  var done = 0, first = window.first, unticked = copy seconds
  for at in window.first..=window.last + window.grace {
    if seconds[at].tags.has(steps[done]) {
      unticked[at].tags.retain(name => name != steps[done])
      done += 1
      first = at + 1
    }
  }

  step = steps[done]
  var note = "needed {step} {deadline}", tries = List<Entry>()
  if done > 0 { note += ", to follow {steps[done - 1]} at {time(first - 1)}" }
  if done > 0 and first - 1 > window.last { note += " (in the grace)" }
  if unticked[..first].find_last_where(second => second.tags.has(step)) is some(at) {
    why = if at < window.first {
      match window.early {
        :note(text) => text
        :undone_by(withdrawals) => undone_note(withdrawals, seconds, at)
      }
    } else if at == first - 1 {
      "came in the same second as {steps[done - 1]}"
    } else {
      "was out of order"
    }

    tries.push(moment(seconds, at, step, why))
  }

  if seconds[first..].find_where(second => second.tags.has(step)) is some(offset) {
    is_tie = time(first + offset) == cue.at
    why = if is_tie { "came in the same second as {cue.tag}" } else { "came too late" }
    tries.push(moment(seconds, first + offset, step, why))
  }

  (note, tries)
}

data Mark { agent: Text, is_met: Bool, moments: List<Entry> = [] }

// Ticks off the steps from when they'd be good at the handoff until its grace is over, and starts
// again at each withdrawal.
fn is_handoff_forgiven(needed: Prerequisite, seconds: [Second], now: Int, grace: Int) -> Bool {
  var done = 0
  for at in window_before(needed, seconds, now, true).first..min(seconds.size, now + grace + 1) {
    if seconds[at].tags.has(needed.steps[done]) { done += 1 }
    if needed.undone_by.any(name => seconds[at].tags.has(name)) { done = 0 }
    if done == needed.steps.size { return true }
  }

  false
}

fn look_back(needed: Prerequisite, seconds: [Second], now: Int, cue: Entry, grace: Int) -> Mark {
  is_handoff = cue.tag == "handed_off"
  has_grace = is_handoff and grace > 0
  is_forgiven = has_grace and is_handoff_forgiven(needed, seconds, now, grace)
  if was_prepared(needed, seconds, now, is_handoff) or is_forgiven {
    return Mark { agent: cue.agent, is_met: true }
  }

  var window = window_before(needed, seconds, now, is_handoff)
  if has_grace { window.add_grace(needed, seconds, now, grace) }
  (note, tries) = shortfall(needed.steps, window, "first", cue, seconds)
  Mark { agent: cue.agent, is_met: false, moments: [Entry { ..cue, note }] + tries }
}

// Walks on from the trigger until the steps are done or time is up. Returns none for a waiver.
fn follow(owed: FollowUp, seconds: [Second], start: Int, cue: Entry, grace: Int) -> Mark? {
  var done = 0, is_waived = false, agent = seconds[start].agent
  var last = start, takeover = List<Entry>()
  end = min(seconds.size, start + (owed.within else seconds.size) + 1)
  for at in start..seconds.size {
    last = at
    passes = owed.on_transfer is :passes and not queues.has(seconds[at].agent)
    can_finish = owed.steps.size - done <= end - at
    if seconds[at].tags.has(owed.steps[done]) { done += 1 }
    if done == owed.steps.size {
      return Mark { agent: if passes { seconds[at].agent } else { agent }, is_met: true }
    }

    if owed.waived_by.any(name => seconds[at].tags.has(name)) { is_waived = true }
    if owed.within == at - start or at == seconds.size - 1 { break }
    if owed.on_transfer is :falls_due and is_transfer(seconds, at + 1) { break }
    if passes and can_finish and at > start and is_transfer(seconds, at) {
      agent = seconds[at].agent
      takeover = [moment(seconds, at, "picked_up", "took over what was still owed")]
    }
  }

  if is_waived { return none }

  // In the grace, steps are still ticked off, but nothing passes on or is waived.
  var window = Window { first: start, last, early: :note("came too early") }
  for at in last + 1..min(seconds.size, last + grace + 1) {
    if owed.on_transfer is :falls_due and is_transfer(seconds, at) { break }
    window.grace += 1
    if seconds[at].tags.has(owed.steps[done]) { done += 1 }
    if done == owed.steps.size { return Mark { agent, is_met: true } }
  }

  (note, tries) = shortfall(owed.steps, window, "by {time(last)}", cue, seconds)
  Mark { agent, is_met: false, moments: [Entry { ..cue, note }] + takeover + tries }
}

pub fn name_of(trigger: Trigger) -> Text {
  match trigger {
    :tag(name) => name
    :call_started => "call_started"
    :picked_up => "picked_up"
    :handed_off => "handed_off"
  }
}

fn marks(rule: Rule, seconds: [Second], grace: Int) -> List<Mark> {
  var all = List<Mark>()
  for at, second in seconds {
    for trigger in Set.of(rule.triggers) {
      has_happened = match trigger {
        :tag(name) => second.tags.has(name)
        :call_started => at == 0
        :picked_up => at == 0 or is_transfer(seconds, at)
        :handed_off => is_transfer(seconds, at)
      }

      if not has_happened { continue }
      agent = seconds[if trigger is :handed_off { at - 1 } else { at }].agent
      cue = Entry { at: time(at), agent, tag: name_of(trigger), note: "is never allowed" }
      match rule.demand {
        :before(needed) => all.push(look_back(needed, seconds, at, cue, grace))
        :after(owed) => if follow(owed, seconds, at, cue, grace) is some(mark) { all.push(mark) }
        :forbidden => all.push(Mark { agent, is_met: false, moments: [cue] })
      }
    }
  }

  all
}

// One agent's score in one call.
data Score { agent: Text, earned: Int, possible: Int, score: Int?, band: Text, misses: Int }

fn model_score(agent: Str, rules: [Rule], seconds: [Second], grace: Int) -> Score {
  var earned = 0, possible = 0, misses = 0, has_failed = false
  for rule in rules {
    own = marks(rule, seconds, grace).filter(mark => mark.agent == agent)
    if own.is_empty() { continue }
    missed = own.count(mark => not mark.is_met)
    misses += missed
    possible += rule.points
    if missed == 0 { earned += rule.points } else if rule.is_automatic_failure { has_failed = true }
  }

  unscored = Score { agent, earned, possible, score: none, band: "Not scored", misses }
  if has_failed {
    return Score { ..unscored, score: 0, band: "Automatic failure" }
  }

  if possible == 0 { return unscored }
  band = if earned * 2 >= possible { "High" } else { "Low" }
  Score { ..unscored, score: earned * 100 / possible, band }
}

fn people_in_order(seconds: [Second]) -> List<Text> {
  Set.of(seconds.map(second => second.agent)).keys().filter(agent => not queues.has(agent))
}

test "scorecards match the model's" (seed: u64) {
  var rng = random.new(seed)
  for _ in 0..100 {
    seconds = random_seconds(edit rng)
    rules: List<Rule> = [
      random_rule(edit rng, "1"),
      random_rule(edit rng, "2"),
      random_rule(edit rng, "3"),
    ]

    grace = random_grace(edit rng)
    rubric = Rubric("", names, rules, bands, grace)
    scores = scoring.review(rubric, shuffled_call(seconds, edit rng)).map(card => Score {
      agent: card.agent,
      earned: card.earned,
      possible: card.possible,
      score: card.grade.score(),
      band: card.grade.band(),
      misses: card.lines.sum(line => line.obligations.count(each_one => each_one.is_broken())),
    })

    expect scores
      == people_in_order(seconds).map(agent => model_score(agent, rules, seconds, grace))
  }
}

fn model_report(agent: Str, rules: [Rule], seconds: [Second], grace: Int) -> AgentReport {
  var met = List<Text>(), lost = List<Loss>()
  for rule in rules {
    own = marks(rule, seconds, grace).filter(mark => mark.agent == agent)
    if own.is_empty() { continue }
    if own.all(mark => mark.is_met) {
      met.push(rule.id)
    } else {
      lost.push(Loss {
        rule: rule.id,
        title: rule.title,
        points: rule.points,
        automatic_failure: rule.is_automatic_failure,
        moments: own.flat_map(mark => mark.moments),
      })
    }
  }

  Score { earned, possible, score, band, .. } = model_score(agent, rules, seconds, grace)
  automatic_failure = lost.any(loss => loss.automatic_failure)
  AgentReport { agent, score, band, automatic_failure, earned, possible, met, lost }
}

pub fn model_reports(rules: [Rule], seconds: [Second], grace: Int) -> List<AgentReport> {
  people_in_order(seconds).map(agent => model_report(agent, rules, seconds, grace))
}

test "reports match the model's, down to each moment" (seed: u64) {
  var rng = random.new(seed)
  for _ in 0..20 {
    seconds = random_seconds(edit rng)
    rules = random_rules(edit rng)
    grace = random_grace(edit rng)
    report = Report(Rubric("", names, rules, bands, grace), shuffled_call(seconds, edit rng))
    expect report.agents == model_reports(rules, seconds, grace)
  }
}
