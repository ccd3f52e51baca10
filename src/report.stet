// Words the history for support staff.
import zone { Zone }
import ./events { Event, Evidence, Happening, Span }
import ./history { Entry, Notice }
import ./inference { Step }
import ./snapshot { Reading }
import ./stays { Stay }

// One line of a report. `compartment` is none if it's about the whole cabinet.
pub data Row { span: Span, compartment: Text?, evidence: Evidence, text: Text }

pub data Filter { compartment: Text? = none, since: Moment? = none, until: Moment? = none }

// A row is kept if it may have happened in the period. One about the whole cabinet also concerns
// each compartment.
pub fn Filter.keeps(self, row: Row) -> Bool {
  if row.compartment is some(name) and not @covers(name) { return false }
  @touches(row.span.from, row.span.to)
}

pub fn Filter.keeps_stay(self, name: Str, stay: Stay) -> Bool {
  if not @covers(name) { return false }
  (from, to) = (stay.start.span()?.from, stay.end?.span().to)

  // The clock may have been set back during the stay.
  if from is some(start) and to is some(end) and end < start { return @touches(end, start) }
  @touches(from, to)
}

fn Filter.covers(self, name: Str) -> Bool { @compartment is none or @compartment == name }

// A side that's none has no limit.
fn Filter.touches(self, from: Moment?, to: Moment?) -> Bool {
  if @since is some(since) and to is some(end) and end < since { return false }
  not (@until is some(until) and from is some(start) and start > until)
}

pub fn rows(entry: Entry) -> List<Row> {
  var found = List<Row>()
  match entry {
    :notice(at, notice) => found.push(notice_row(at, notice))
    :update(update) => {
      if update.reset is some(span) { found.push(reset_row(span)) }
      if update.comeback is some(span) { found.push(comeback_row(update.mark.stamp.boot, span)) }
      for name, change in update.changes {
        for event in change.events { found.push(event_row(name, event)) }
      }
    }
  }

  found
}

pub fn has_row_about(entry: Entry, name: Str) -> Bool {
  entry is :update(update) and not update.events_of(name).is_empty()
}

pub fn notice_row(at: Moment, notice: Notice) -> Row {
  text = describe_notice(notice)
  Row { span: Span.between(at, at), compartment: none, evidence: :seen, text }
}

pub fn reset_row(span: Span) -> Row {
  text = "controller reset: openings just before it may be missing"
  Row { span, compartment: none, evidence: :inferred, text }
}

pub fn comeback_row(boot: Str, span: Span) -> Row {
  text = "back to boot {boot}: the lines logged since it was left are in doubt"
  Row { span, compartment: none, evidence: :inferred, text }
}

pub fn event_row(name: Str, event: Event) -> Row {
  Row { span: event.span, compartment: name, evidence: event.evidence, text: describe(event.what) }
}

fn describe_notice(notice: Notice) -> Text {
  match notice {
    :started => "watcher started"
    :stopped => "watcher stopped"
    :unusable(reason) => "status file unusable: {reason}"
    :usable => "status file usable again"
  }
}

table describe_step(step: Step) -> Str {
  :opened  => "door opened"
  :closed  => "door closed"
  :deposit => "deposit"
  :pickup  => "pickup"
}

fn describe_state(reading: Reading) -> Text { "{reading.door.name} and {reading.contents.name}" }

fn count_openings(count: Int) -> Text { count.with_noun("opening", "openings") }

fn describe(what: Happening) -> Text {
  match what {
    :listed(reading) => "listed as {describe_state(reading)}, with its counter at {reading.counter}"
    :unlisted => "no longer listed"
    :step(step) => describe_step(step)
    :left_open => "door left open"
    :maybe_left_open => "door may have been left open"
    :ambiguous(stretch) => {
      parcels = stretch.hidden_parcels.with_noun("parcel", "parcels")
      doubt = if stretch.hidden_parcels == 0 {
        "the contents changed once, but it's unknown when"
      } else {
        "up to {parcels} may have gone in and out unseen"
      }

      "several explanations: {count_openings(stretch.openings)}; {doubt}"
    }
    :across_reset(reading) =>
      "several explanations: {count_openings(reading.counter)} since a reset, and any number "
        + "before it; now {describe_state(reading)}"
    :impossible(reading) =>
      "no legal explanation: now {describe_state(reading)}, but no opening was counted"
  }
}

const full_time = "%F %T %Z"

// The end is rounded up to a whole second, so that the range that's shown covers the true one.
fn describe_span(span: Span, local: Zone) -> Text {
  end = span.to.round_up(1s)
  is_same_day = local.format("%F %z", span.from) == local.format("%F %z", end)
  end_pattern = if is_same_day { "%T" } else { full_time }
  "{local.format(full_time, span.from)} .. {local.format(end_pattern, end)}"
}

const name_width = 4
const whole_cabinet = "*"

// No name has a space in it, so the longer form can't be another compartment's.
pub fn describe_compartment(name: Str) -> Str {
  if name == whole_cabinet { "compartment *" } else { name }
}

pub fn Row.line(self, local: Zone) -> Text {
  subject = if @compartment is some(own) { describe_compartment(own) } else { whole_cabinet }
  name = subject.pad_end(name_width)
  "{describe_span(@span, local)}  {name}  {@evidence.name.pad_end(8)}  {@text}"
}

fn describe_length(length: Duration) -> Text {
  minutes = length / 1m
  "{minutes / 60}h {(minutes % 60).zero_pad(2)}m"
}

fn describe_move(word: Str, span: Span, evidence: Evidence, local: Zone) -> Text {
  "{word} {describe_span(span, local)} ({evidence.name})"
}

pub fn stay_line(name: Str, stay: Stay, length: Duration, local: Zone) -> Text {
  var parts = List<Text>()
  parts.push(match stay.start {
    :deposit(span, evidence) => describe_move("deposit", span, evidence, local)
    :appeared(span) => describe_move("appeared", span, :inferred, local)
    :there_before(time) => "there before {local.format(full_time, time.round_up(1s))}"
  })

  parts.push(match stay.end {
    some(:pickup(span, evidence)) => describe_move("pickup", span, evidence, local)
    some(:vanished(span)) => describe_move("vanished", span, :inferred, local)
    none => "no pickup logged for {describe_length(length)}"
  })

  if stay.may_be_swapped {
    parts.push("may have been swapped")
  } else if stay.end is not none {
    parts.push("stayed at least {describe_length(length)}")
  }

  if stay.door_use is :reopened { parts.push("reopened") }
  match stay.door_report {
    some(:left_open) => parts.push(describe(:left_open))
    some(:maybe_left_open) => parts.push(describe(:maybe_left_open))
    none => {}
  }

  if stay.absence is not none { parts.push(describe(:unlisted)) }
  "{describe_compartment(name).pad_end(name_width)}  {parts.join("; ")}"
}
