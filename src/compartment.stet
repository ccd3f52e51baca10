// Turns one compartment's readings into events.
import ./events { Event, Evidence, Happening, Span, Stretch, openings }
import ./inference
import ./snapshot { Reading, counter_values }

// What lies between two readings.
pub type Gap = no_version | missed_versions

pub fn events_between(before: Reading, after: Reading, gap: Gap, span: Span) -> List<Event> {
  claim 0 <= openings(result) < counter_values
  claim (before.counter + openings(result)) % counter_values == after.counter
  claim every event in result { event.span == span }
  claim every event in result {
    if event.evidence is :seen { gap is :no_version and result.size == 1 }
  }

  var found = List<Happening>(), evidence = Evidence.inferred
  match inference.explain(before, after) {
    :only(steps) => {
      // Of several steps, only the outcome was seen, even if no version was missed.
      if gap is :no_version and steps.size == 1 { evidence = :seen }
      for step in steps { found.push(:step(step)) }
    }
    :several(count, hidden_parcels, net_change) => {
      found.push(:ambiguous(Stretch { openings: count, hidden_parcels }))
      if net_change is some(step) { found.push(:step(step)) }
    }
    :impossible => found.push(:impossible(after))
  }

  found.map(what => Event { what, evidence, span })
}
