// Turns one compartment's readings into events.
import ./events {
  Event, Evidence, Happening, Span, Stretch, activity, hidden_parcels, openings, times_logged,
}
import ./inference
import ./snapshot { Reading, counter_values }

// What lies between two readings.
pub type Gap = no_version | missed_versions | reset

// Says that so many openings take the counter from one reading to the other. A reset zeroes it.
pub spec fn counts_up(before: Reading, count: Int, after: Reading, is_reset: Bool) -> Bool {
  0 <= count < counter_values
    and (if is_reset { count } else { (before.counter + count) % counter_values }) == after.counter
}

// Says that the events assert the steps that the explanation does, and own up to all of its doubt.
pub spec fn tells(events: [Event], explanation: inference.Explanation) -> Bool {
  hidden_parcels(events) == explanation.hidden_parcels()
    and events.any(event => event.what is :ambiguous(_)) == (explanation is :several(_, _, _))
    and events.any(event => event.what is :impossible(_)) == (explanation is :impossible)
    and every step: inference.Step { times_logged(events, step) == explanation.asserts(step) }
}

// Says that the only step is one without which the contents couldn't have changed, and that there's
// none without a stretch that owns up to the reset.
pub spec fn tells_of_reset(events: [Event], before: Reading, after: Reading) -> Bool {
  is_filled = before.contents is :empty and after.contents is :occupied
  is_emptied = before.contents is :occupied and after.contents is :empty
  shows_use = after.counter > 0 or after.door != before.door or is_filled or is_emptied
  events.any(event => event.what is :across_reset(_)) == shows_use
    and times_logged(events, :deposit) == (if is_filled { 1 } else { 0 })
    and times_logged(events, :pickup) == (if is_emptied { 1 } else { 0 })
    and times_logged(events, :opened) + times_logged(events, :closed) == 0
}

pub spec fn explains(events: [Event], before: Reading, after: Reading, is_reset: Bool) -> Bool {
  if is_reset {
    tells_of_reset(events, before, after)
  } else {
    tells(events, inference.explain(before, after))
  }
}

pub fn events_between(before: Reading, after: Reading, gap: Gap, span: Span) -> List<Event> {
  claim counts_up(before, openings(result), after, is_reset: gap is :reset)
  claim explains(result, before, after, is_reset: gap is :reset)
  claim activity(result) == result
  claim every event in result { event.span == span }
  claim if before == after and gap is not :reset { result.is_empty() }
  claim every event in result {
    (event.evidence is :seen)
      == (gap is :no_version and result.size == 1 and event.what is :step(_))
  }

  // A step that's seen is by itself all the difference between the two readings.
  claim every event in result {
    if event.evidence is :seen {
      event.what is :step(step) and inference.after_step(before, step) == after
    }
  }

  if gap is :reset {
    return across_reset(before, after).map(what => Event { what, evidence: :inferred, span })
  }

  explanation = inference.explain(before, after)

  // Of several steps, only the outcome was seen, even if no version was missed.
  is_seen = gap is :no_version and explanation is :only([_])
  evidence: Evidence = if is_seen { :seen } else { :inferred }
  found: List<Happening> = match explanation {
    :only(steps) => steps.map(step => Happening.step(step))
    :several(count, hidden_parcels, net_change) =>
      with_net_change(:ambiguous(Stretch { openings: count, hidden_parcels }), net_change)
    :impossible => [:impossible(after)]
  }

  found.map(what => Event { what, evidence, span })
}

// With no reset between the readings, a door that had closed and opened again would have counted.
pub fn is_same_opening(before: Reading, after: Reading) -> Bool {
  before.door is :open and after.door is :open and before.counter == after.counter
}

// The cabinet's own reset event speaks for the compartments that show no sign of use.
fn across_reset(before: Reading, after: Reading) -> List<Happening> {
  if after == Reading { ..before, counter: 0 } { return [] }
  with_net_change(:across_reset(after), inference.net_change(before.contents, after.contents))
}

fn with_net_change(stretch: Happening, net_change: inference.Step?) -> List<Happening> {
  if net_change is some(step) { [stretch, :step(step)] } else { [stretch] }
}
