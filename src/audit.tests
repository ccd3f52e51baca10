// Sets what's logged about a compartment beside what truly happened in the model cabinet.
import ./events { Event, Span }
import ./inference { Step }
import ./model { Model, Name, Version }

pub type Audit {
  name: Name,
  last_read: Int? = none,  // the position of the latest version that was read and listed it
  was_listed: Bool = false,
  max_open: Duration,
  // If they do, a version that's written just as one begins gets the date of the version before.
  reads_take_time: Bool,
  opening: Opening? = none,
  // A watcher that's killed forgets the versions that changed nothing. It may then give a wider
  // range, or infer what it could have seen.
  may_have_forgotten: Bool = false,
  clock_error: Duration = 0s,  // from the steps of the clock since `last_read`
  lag: Duration?,
  // When this run's last good read began, if that listed it.
  last_found: Span? = none,
}

// The simulated monotonic clock has whole milliseconds, so a step of the other clock is measured to
// one, and then rounded down by up to one more.
const step_error = 2ms

// One spell of an open door. A reset begins a new one.
data Opening {
  first_read: Span,
  boot: Int,
  has_missed_version: Bool = false,
  spans_kill: Bool = false,
  is_reported: Bool = false,
}

pub fn Audit.new(
  name: Name,
  max_open: Duration,
  lag: Duration?,
  reads_take_time: Bool = false,
) -> Audit {
  Audit { name, max_open, lag, reads_take_time }
}

// The last read of the version that was just checked began within this range.
pub fn Audit.note_last_read(edit self, start: Span) {
  @last_found = if @was_listed { start } else { none }
}

pub fn Audit.note_stop(edit self) { @last_found = none }

pub fn Audit.note_kill(edit self) {
  @may_have_forgotten = true
  if edit @opening is some(opening) { opening.spans_kill = true }
}

pub fn Audit.set_clock(edit self, step: Duration) {
  @clock_error += step_error
  @last_found = @last_found.map(read => Span.between(read.from + min(step, 0s), read.to + step))
  if edit @opening is some(opening) {
    read = opening.first_read
    opening.first_read = Span.between(read.from + step - step_error, read.to + step)
  }
}

// Checks the events that came of reading the model's latest version, at some time within `read`.
pub fn Audit.check(edit self, model: Model, events: [Event], read: Span) {
  is_listed = model.latest().locker(@name).is_listed
  expect events.count(event => event.what is :listed(_)) == one_if(is_listed and not @was_listed)
  expect events.count(event => event.what is :unlisted) == one_if(@was_listed and not is_listed)
  @was_listed = is_listed

  @check_end_of_opening(model, events, read)
  activity = events.filter(event => {
    event.what is not (:listed(_) | :unlisted | :left_open | :maybe_left_open)
  })

  if is_listed and @last_read is some(position) {
    truth = Truth {
      name: @name,
      known: model.versions[position],
      since: model.versions[position + 1..],
    }

    truth.check_steps(activity)
    for event in activity {
      truth.check_label(event, @may_have_forgotten)
      slack = if @may_have_forgotten or @reads_take_time { forever } else { @clock_error }
      truth.check_range(event.span, @range_start(truth), read, slack)
    }

    if truth.since.size > 1 and edit @opening is some(opening) { opening.has_missed_version = true }
  } else {
    expect activity.is_empty()
  }

  if is_listed {
    (@last_read, @may_have_forgotten, @clock_error) = (model.versions.size - 1, false, 0s)
  }

  reports = events.filter(event => event.what is :left_open)
  if is_listed and model.latest().locker(@name).is_open {
    @check_open_door(model.latest().boot, reports, read)
  } else {
    expect reports.is_empty()
  }
}

// Where a range that follows the known version should begin, at the earliest and at the latest.
fn Audit.range_start(self, truth: Truth) -> Span {
  date = truth.known.file_date
  if truth.spans_reset() { return Span.between(date, date) }
  (some(lag), some(read)) = (@lag, @last_found) else return Span.between(date, date)
  Span.between(max(date, read.from - lag), max(date, read.to - lag))
}

// Says that the latest version shows a reset, or lists a door that has closed since it was read.
fn Audit.sees_end_of(self, opening: Opening, model: Model) -> Bool {
  position = @last_read else panic("an opening has been read")
  has_closed = model.versions[position + 1..].any(version => version.step_of(@name) == :closed)
  model.latest().boot != opening.boot or (has_closed and model.latest().locker(@name).is_listed)
}

// However an opening ends, it has had one report if it may have lasted too long, and else none.
fn Audit.check_end_of_opening(edit self, model: Model, events: [Event], read: Span) {
  reports = events.filter(event => event.what is :maybe_left_open)
  if @opening is some(opening) and @sees_end_of(opening, model) {
    date = model.latest().file_date
    for report in reports {
      expect not opening.is_reported and reports.size == 1
      expect events[0] == report and report.evidence is :inferred
      expect opening.first_read.from <= report.span.from <= opening.first_read.to
      expect read.from <= report.span.to <= read.to
      expect date - report.span.from >= @max_open
    }

    expect opening.is_reported or reports.size == 1 or date - opening.first_read.to < @max_open
    @opening = none
  } else {
    expect reports.is_empty()
  }
}

fn Audit.check_open_door(edit self, boot: Int, reports: [Event], read: Span) {
  var opening = @opening else Opening { first_read: read, boot }
  for report in reports {
    expect not opening.is_reported
    opening.is_reported = true
    expect opening.first_read.from <= report.span.from <= opening.first_read.to
    expect read.from <= report.span.to <= read.to
    expect report.span.to - report.span.from >= @max_open
    if opening.has_missed_version {
      expect report.evidence is :inferred
    } else if not opening.spans_kill {
      expect report.evidence is :seen
    }
  }

  expect opening.is_reported or read.to - opening.first_read.to < @max_open
  @opening = opening
}

fn one_if(condition: Bool) -> Int {
  if condition { 1 } else { 0 }
}

// The last version that was read of a compartment, and all that the cabinet has written since.
type Truth { name: Name, known: Version, since: [Version] }

fn Truth.latest(self) -> Version { @since.last() else @known }

fn Truth.spans_reset(self) -> Bool { @latest().boot != @known.boot }

fn Truth.steps(self) -> List<Step> { @since.filter_map(version => version.step_of(@name)) }

fn Truth.times(self, step: Step) -> Int { @steps().count(each => each == step) }

fn times_logged(events: [Event], step: Step) -> Int {
  events.count(event => event.what == :step(step))
}

fn Truth.check_steps(self, events: [Event]) {
  var openings = 0, hidden_parcels = 0
  for event in events {
    match event.what {
      :step(step) => if step is :opened { openings += 1 }
      :ambiguous(stretch) => {
        openings += stretch.openings
        hidden_parcels += stretch.hidden_parcels
      }
      :across_reset(reading) => {
        expect @spans_reset()
        openings += reading.counter
      }
      else => expect false
    }
  }

  // A reset wipes out the count of the openings before it.
  expect openings
    == @since.count(version => version.step_of(@name) == :opened and version.boot == @latest().boot)

  for step in Step.all { expect times_logged(events, step) <= @times(step) }
  expect times_logged(events, :deposit) - times_logged(events, :pickup)
    == @times(:deposit) - @times(:pickup)
  if not @spans_reset() and @has_one_parcel_a_spell() {
    expect @times(:deposit) <= times_logged(events, :deposit) + hidden_parcels
  }
}

fn Truth.has_one_parcel_a_spell(self) -> Bool {
  runs = @steps().split_where(step => step is :opened | :closed)
  runs.all(run => run.size <= 1)
}

fn Truth.check_label(self, event: Event, may_have_forgotten: Bool) {
  if @since.size != 1 or @steps().size != 1 {
    expect event.evidence is :inferred
  } else if not may_have_forgotten {
    expect event.evidence is :seen
  }
}

fn Truth.check_range(self, span: Span, start: Span, read: Span, slack: Duration) {
  for version in @since {
    if version.step_of(@name) is not none { expect span.from <= version.written_at <= span.to }
  }

  expect read.from <= span.to <= read.to
  expect start.from - slack <= span.from <= start.to
}
