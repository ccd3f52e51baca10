// What's remembered of one compartment between two versions, and how its door is timed. These types
// are saved in the history.
import ./compartment { Gap }
import ./events { Event, Evidence, Span, openings }
import ./snapshot { Reading }

// What's remembered about one compartment.
pub data Track {
  reading: Reading,
  // It's none if the door is closed or has been reported, and void if `absence` spans a reset.
  timer: DoorTimer? = none,
  absence: Absence? = none,
}

// How long a door has been open. Once a version is missed, only the counter shows that it stayed
// so.
pub data DoorTimer { since: Moment, evidence: Evidence }

// The file has stopped listing a compartment. Its last reading is kept, so that its openings can be
// counted when it's back.
pub data Absence { since: Moment, spans_reset: Bool }

// Moves on to a compartment's next reading, and returns the steps that led to it.
pub fn follow(
  known: Track?,
  reading: Reading,
  gap: Gap,
  span: Span,
  read_at: Moment,
) -> (Track, List<Event>) {
  claim is_counted(known, reading, gap is :reset, openings(result.1), result.0)
  claim every event in result.1 { event.is_activity() }

  // A door that's newly open is timed from the end of the read, the latest that it can have opened.
  started = DoorTimer { since: read_at, evidence: :seen }
  fresh = Track { reading, timer: if reading.door is :open { started } else { none } }
  track = known else return (fresh, [])

  (own_gap, own_span) = match track.absence {
    none => (gap, span)
    some(absence) => (absence.gap(gap), Span.between(absence.since, read_at))
  }

  events = compartment.events_between(track.reading, reading, own_gap, own_span)
  if track.may_have_closed(reading, gap) { return (fresh, events) }

  var timer = track.timer
  if own_gap is :missed_versions and edit timer is some(running) { running.evidence = :inferred }
  (Track { reading, timer }, events)
}

// Moves on by a version that doesn't list the compartment.
pub fn follow_absent(track: Track, gap: Gap, last_listed_at: Moment) -> Track {
  claim is_counted(track, none, gap is :reset, 0, result)

  var absence = track.absence else Absence { since: last_listed_at, spans_reset: false }
  if gap is :reset { absence.spans_reset = true }
  Track { ..track, absence }
}

fn Absence.gap(self, latest: Gap) -> Gap {
  if @spans_reset or latest is :reset { :reset } else { :missed_versions }
}

// Says that a version shows that the opening in which the door was last read may be over.
fn Track.may_have_closed(self, reading: Reading?, gap: Gap) -> Bool {
  gap is :reset
    or @absence?.spans_reset == true
    or (reading is some(listed) and not compartment.is_same_opening(@reading, listed))
}

// Reports an opening that may be over, if it may have lasted too long without a report.
pub fn Track.own_up(
  self,
  reading: Reading?,
  gap: Gap,
  written_at: Moment,
  read_at: Moment,
  max_open: Duration,
) -> List<Event> {
  // A reset has already ended its timing.
  if @absence?.spans_reset == true { return [] }
  DoorTimer { since, .. } = @timer else return []
  if not @may_have_closed(reading, gap) or written_at - since < max_open { return [] }
  [Event { what: :maybe_left_open, evidence: :inferred, span: Span.between(since, read_at) }]
}

// Reports a door that's been open for too long, and then stops timing it.
pub fn Track.time_door(edit self, read: Span, max_open: Duration) -> List<Event> {
  DoorTimer { since, evidence } = @timer else return []
  if read.from - since >= max_open {
    @timer = none
    return [Event { what: :left_open, evidence, span: Span.between(since, read.from) }]
  }

  // The clock was set back between two runs, which mustn't put off the report.
  if since > read.to { @timer = DoorTimer { since: read.to, evidence } }
  []
}

// How long it is until a read could report this door as left open.
pub fn Track.time_left(self, now: Moment, max_open: Duration) -> Duration? {
  if @absence is not none { return none }
  timer = try @timer
  max(max_open - (now - timer.since), 0s)
}

pub fn Track.after_step(self, step: Duration, step_back: Duration) -> Track {
  var moved = self
  if edit moved.timer is some(timer) { timer.since += step }
  if edit moved.absence is some(absence) { absence.since += step_back }
  moved
}

// The rest are terms for the claims, here and in cabinet_rules.stet.

// Says that the logged openings are the counter's increase since it was last read, and that the
// next snapshot will be counted from the right place.
pub spec fn is_counted(
  was: Track?,
  reading: Reading?,
  is_reset: Bool,
  logged: Int,
  now: Track?,
) -> Bool {
  match (was, reading) {
    (none, none) => logged == 0 and now is none
    (none, some(first)) => logged == 0 and counts_from(now, first, is_reset: false)
    (some(track), none) =>
      logged == 0 and counts_from(now, track.reading, is_reset or track.missed_reset())
    (some(track), some(next)) => compartment.counts_up(
      track.reading,
      logged,
      next,
      is_reset or track.missed_reset(),
    ) and counts_from(now, next, is_reset: false)
  }
}

spec fn counts_from(known: Track?, reading: Reading, is_reset: Bool) -> Bool {
  known is some(track) and track.reading == reading and track.missed_reset() == is_reset
}

pub spec fn Track.missed_reset(self) -> Bool { @absence is some(absence) and absence.spans_reset }
