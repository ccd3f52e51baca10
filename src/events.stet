// What the history says about a compartment.
import json { Json }
import ./inference { Step }
import ./snapshot { Counter, Reading }

pub type Evidence = seen | inferred

// The time range in which something happened.
pub type Span { pub readonly from: Moment, pub readonly to: Moment } where from <= to

pub Span is Json

// The two times are out of order if the clock was set back between them.
pub fn Span.between(one: Moment, other: Moment) -> Span {
  Span { from: min(one, other), to: max(one, other) }
}

// A stretch with several explanations. Besides the deposit or pickup that may be logged after it,
// up to `hidden_parcels` parcels went in, and as many came out.
pub data Stretch { openings: Counter, hidden_parcels: Counter }

pub type Happening =
  | listed(Reading)  // It's in the file for the first time, or is back in it.
  | unlisted         // The file has stopped listing it.
  | step(Step)
  | left_open        // The door was open for all of the span.
  | maybe_left_open  // It was open as the span began, and may have been for too long.
  | ambiguous(Stretch)
  | across_reset(Reading)  // Its counter gives the openings since. Those just before are lost.
  | impossible(Reading)    // No legal order of steps leads to this reading.

pub data Event { what: Happening, evidence: Evidence, span: Span }

// Says that the range runs from one of these times to the other.
pub spec fn Span.joins(self, one: Moment, other: Moment) -> Bool {
  (@from == one and @to == other) or (@from == other and @to == one)
}

// Says that it tells of the steps between two readings.
pub spec fn Event.is_activity(self) -> Bool {
  @what is :step(_) | :ambiguous(_) | :across_reset(_) | :impossible(_)
}

pub spec fn activity(events: [Event]) -> [Event] { events.filter(event => event.is_activity()) }

pub spec fn left_open_reports(events: [Event]) -> [Event] {
  events.filter(event => event.what is :left_open)
}

pub spec fn maybe_reports(events: [Event]) -> [Event] {
  events.filter(event => event.what is :maybe_left_open)
}

pub spec fn Event.openings(self) -> Int {
  match @what {
    :step(:opened) => 1
    :ambiguous(stretch) => stretch.openings
    :across_reset(reading) => reading.counter
    else => 0
  }
}

pub spec fn openings(events: [Event]) -> Int { events.sum(event => event.openings()) }

pub spec fn times_logged(events: [Event], step: Step) -> Int {
  events.count(event => event.what == :step(step))
}

pub spec fn hidden_parcels(events: [Event]) -> Int {
  events.sum(event => if event.what is :ambiguous(stretch) { stretch.hidden_parcels } else { 0 })
}
