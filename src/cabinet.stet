// What's known of a cabinet, and how each snapshot moves that on. The state changes only by an
// Update, so replaying the saved updates restores it.
part cabinet_rules

import ./compartment { Gap }
import ./events { Event, Evidence, Span, activity, left_open_reports, maybe_reports, openings }
import ./snapshot { Reading, Snapshot, Stamp }

// The latest snapshot that was used, and the boot id from before the latest reset.
pub data Mark { stamp: Stamp, written_at: Moment, previous_boot: Text? = none }

// What's remembered about one compartment.
pub data Track {
  reading: Reading,
  // It's none if the door is closed, or has been reported as left open.
  timer: DoorTimer? = none,
  absence: Absence? = none,
}

// How long a door has been open. Once a version is missed, only the counter shows that it stayed
// so.
pub data DoorTimer { since: Moment, evidence: Evidence }

// The file has stopped listing a compartment. Its last reading is kept, so that its openings can be
// counted when it's back.
pub data Absence { since: Moment, spans_reset: Bool }

pub data Change { track: Track, events: List<Event> }

// All that one snapshot adds to the history. It leaves out the compartments that didn't change.
pub data Update { mark: Mark, reset: Span? = none, changes: Map<Text, Change> = Map() }

// What's known of the cabinet as of the latest version that was used of one boot.
pub type Boot { pub readonly mark: Mark? = none, pub readonly tracks: Map<Text, Track> = Map() }
  claim @mark is not none or @tracks.is_empty()

pub type Cabinet {
  pub readonly current: Boot = Boot {},
  // Each boot id that a reset has ended. They're gathered from the marks, which hold one each.
  past_boots: Set<Text> = Set(),
}
  claim if @current.mark?.previous_boot is some(boot) { @past_boots.has(boot) }

// One good read of the status file. `read` runs from just before it to just after.
pub data Look { snapshot: Snapshot, written_at: Moment, read: Span }

// Why a whole snapshot can't follow the latest one.
pub type Refusal = stale(latest: Stamp) | conflicting(Stamp)

Refusal is Shown {
  fn text(self) -> Text {
    match self {
      :stale(latest) => "it's older than {latest}, which was already read"
      :conflicting(stamp) => "it says something else than {stamp} said before"
    }
  }
}

pub fn Update.events_of(self, name: Str) -> [Event] {
  if @changes.get(name) is some(change) { change.events } else { [] }
}

// Is false for a version that only shows that time has passed.
pub fn Update.is_news(self) -> Bool { @reset is not none or not @changes.is_empty() }

pub fn Cabinet.new() -> Cabinet { Cabinet {} }

pub fn Cabinet.apply(edit self, update: Update) {
  claim @current.mark == update.mark
  claim every name: Text {
    @current.tracks.get(name) == update.track_after(name, (old @current.tracks).get(name))
  }

  claim every boot: Text {
    @past_boots.has(boot) == ((old @past_boots).has(boot) or update.mark.previous_boot == boot)
  }

  @current.apply(update)
  if update.mark.previous_boot is some(boot) { @past_boots.add(boot) }
}

fn Boot.apply(edit self, update: Update) {
  @mark = update.mark
  for name, change in update.changes { @tracks[name] = change.track }
}

// Moves on to a snapshot, and returns what the history has to record.
pub fn Cabinet.advance(edit self, look: Look, max_open: Duration) -> Update {
  require max_open > 0s

  // Only a version that's no newer than the latest is refused, and it changes nothing.
  claim if fails {
    identical(self, old self)
      and (@has_passed(look.snapshot.stamp) or @current.mark?.stamp == look.snapshot.stamp)
  }

  // The latest version is refused just if it has changed, so a door that stands open is seen.
  claim if (old @current.mark)?.stamp == look.snapshot.stamp {
    succeeds == every name: Text {
      (old @current).listed_reading(name) == look.snapshot.readings.get(name)
    }
  }

  // An old copy is refused. A version is old from when another one follows it, and stays so.
  claim if (old self).has_passed(look.snapshot.stamp) { fails }
  claim if old @current.mark is some(latest) {
    @has_passed(latest.stamp) or @current.mark?.stamp == latest.stamp
  }

  claim every stamp: Stamp {
    if (old self).has_passed(stamp) { @has_passed(stamp) }
  }

  // A boot is past only once another has followed it.
  claim every boot: Text {
    @past_boots.has(boot)
      == ((old @past_boots).has(boot)
        or (succeeds
          and (old @current.mark)?.stamp.boot == boot
          and boot != look.snapshot.stamp.boot))
  }

  claim if succeeds {
    @current.mark == result.mark and result.mark.stamp == look.snapshot.stamp
  }

  // A version keeps the date that it had when it was first read.
  claim if succeeds {
    result.mark.written_at == match old @current.mark {
      some(latest) if latest.stamp == look.snapshot.stamp => latest.written_at
      else => look.written_at
    }
  }

  // Each reset is logged, with a range from the last version before it.
  claim if succeeds {
    match old @current.mark {
      some(latest) if latest.stamp.boot != look.snapshot.stamp.boot =>
        result.reset is some(span) and span.joins(latest.written_at, look.read.to)
      else => result.reset is none
    }
  }

  claim if succeeds {
    every name: Text {
      (old @current).accounts_for(name, look, max_open, result)
        and @current.tracks.get(name) == result.track_after(name, (old @current.tracks).get(name))
    }
  }

  // An update that isn't saved had no events, and changed only the mark.
  claim if succeeds and not result.is_news() {
    result.reset is none
      and @current.tracks == old @current.tracks
      and @past_boots == old @past_boots
      and every name: Text { result.events_of(name).is_empty() }
  }

  // Nobody is sent to a door that's closed, that was only just opened, or that's been reported.
  claim if succeeds {
    every name: Text {
      every report in left_open_reports(result.events_of(name)) {
        (old @current).finds_still_open(name, look.snapshot)
          and (old @current.tracks).get(name)?.timer is not none
          and report.span.to - report.span.from >= max_open
      }
    }
  }

  if @refusal(look.snapshot) is some(refusal) { fail refusal }
  update = @current.update_for(look, max_open)
  @apply(update)
  update
}

// Carries the remembered times over to a clock that's been set forward or back by `step`, and
// returns what the history has to record.
pub fn Cabinet.follow_clock(edit self, step: Duration) -> Update? {
  // It logs nothing, and changes neither what's counted from nor what's an old copy.
  claim @current.mark?.stamp == (old @current.mark)?.stamp
  claim every boot: Text { @past_boots.has(boot) == (old @past_boots).has(boot) }
  claim every name: Text {
    is_counted((old @current.tracks).get(name), none, false, 0, @current.tracks.get(name))
  }

  claim if result is some(update) {
    @current.mark == update.mark and update.reset is none and every name: Text {
      update.events_of(name).is_empty()
        and @current.tracks.get(name) == update.track_after(name, (old @current.tracks).get(name))
    }
  } else {
    identical(self, old self)
  }

  // Each door has been open for as long as it had, and no range will start later, by either clock.
  claim every name: Text {
    match (old @current.tracks).get(name)?.timer {
      some(timer) => @current.tracks.get(name)?.timer
        == DoorTimer { ..timer, since: timer.since + step }
      none => @current.tracks.get(name)?.timer is none
    }
  }

  claim @current.mark?.written_at == earlier_reading((old @current.mark)?.written_at, step)
  claim every name: Text {
    @current.tracks.get(name)?.absence?.since
      == earlier_reading((old @current.tracks).get(name)?.absence?.since, step)
  }

  // Waking from a suspend looks like a step forward, so that mustn't narrow a range.
  step_back = min(step, 0s)
  mark = try @current.mark
  var update = Update { mark: Mark { ..mark, written_at: mark.written_at + step_back } }
  for name, track in @current.tracks {
    var moved = track
    if edit moved.timer is some(timer) { timer.since += step }
    if edit moved.absence is some(absence) { absence.since += step_back }
    if moved != track { update.changes[name] = Change { track: moved, events: [] } }
  }

  @apply(update)
  update
}

// How long the next read can be put off. The file doesn't change while a door stands open, so
// nothing else would wake the watcher before it closed again.
pub fn Cabinet.time_to_next_read(
  self,
  now: Moment,
  max_open: Duration,
  poll: Duration,
) -> Duration {
  require poll > 0s

  // It's never late for a door, and never earlier than one needs.
  claim 0s <= result <= poll
  claim every _, track in @current.tracks {
    if track.time_left(now, max_open) is some(left) { result <= left }
  }

  claim result == poll
    or any _, track in @current.tracks { track.time_left(now, max_open) == result }

  var wait = poll
  for _, track in @current.tracks {
    if track.time_left(now, max_open) is some(left) { wait = min(wait, left) }
  }

  wait
}

// How long it is until a read could report this door as left open.
fn Track.time_left(self, now: Moment, max_open: Duration) -> Duration? {
  if @absence is not none { return none }
  timer = try @timer
  max(max_open - (now - timer.since), 0s)
}

// An old copy of the file would make the counters seem to go almost all the way round. One from
// before any reset would look like another reset, followed by all of its counters' openings.
fn Cabinet.refusal(self, snapshot: Snapshot) -> Refusal? {
  latest = try @current.mark?.stamp
  if snapshot.stamp.boot != latest.boot {
    return if @past_boots.has(snapshot.stamp.boot) { :stale(latest) } else { none }
  }

  if snapshot.stamp.version < latest.version { return :stale(latest) }
  if snapshot.stamp == latest and not @current.agrees_with(snapshot) { return :conflicting(latest) }
  none
}

fn Boot.agrees_with(self, snapshot: Snapshot) -> Bool {
  claim result == every name: Text { @listed_reading(name) == snapshot.readings.get(name) }

  for name, track in @tracks {
    listed = if track.absence is none { some(track.reading) } else { none }
    if snapshot.readings.get(name) != listed { return false }
  }

  snapshot.readings.all((name, _) => @tracks.has(name))
}

fn Boot.update_for(self, look: Look, max_open: Duration) -> Update {
  proved require max_open > 0s

  claim result.mark == @latest_or_first(look).next(look)
  claim if @latest_or_first(look).stamp.boot == look.snapshot.stamp.boot {
    result.reset is none
  } else {
    result.reset is some(span) and span.joins(@latest_or_first(look).written_at, look.read.to)
  }

  claim every name: Text { @accounts_for(name, look, max_open, result) }

  previous = @latest_or_first(look)
  var update = Update { mark: previous.next(look) }
  gap = gap_between(previous.stamp, look.snapshot.stamp)
  span = Span.between(previous.written_at, look.read.to)
  if gap is :reset { update.reset = span }
  for name, reading in look.snapshot.readings {
    invariant every other: Text {
      if look.snapshot.readings.has(other) and not _rest.has(other) {
        @accounts_for(other, look, max_open, update)
      } else {
        not update.changes.has(other)
      }
    }

    known = @tracks.get(name)
    var change = follow(known, reading, gap, span, read_at: look.read.to)
    if known is some(track) and not track.stays_open(reading, gap) {
      change.own_up(track, look, max_open)
    }

    prove @keeps_rules(name, look, change.events, change.track)
    prove left_open_reports(change.events).is_empty()
    change.time_door(look.read, max_open)
    prove @times_door(name, look, max_open, left_open_reports(change.events), change.track.timer)
    prove @keeps_rules(name, look, change.events, change.track)
    if known != change.track or not change.events.is_empty() { update.changes[name] = change }
  }

  for name, track in @tracks {
    invariant every other: Text {
      if look.snapshot.readings.has(other) or not _rest.has(other) {
        @accounts_for(other, look, max_open, update)
      } else {
        not update.changes.has(other)
      }
    }

    if look.snapshot.readings.has(name) { continue }
    var change = follow_absent(track, gap, span, previous.written_at)
    if gap is :reset { change.own_up(track, look, max_open) }
    if change.track != track { update.changes[name] = change }
  }

  update
}

fn Boot.latest_or_first(self, look: Look) -> Mark {
  @mark else Mark { stamp: look.snapshot.stamp, written_at: look.written_at }
}

fn Mark.next(self, look: Look) -> Mark {
  // A version is as old as when it was first read, however long the file then keeps it. So if the
  // controller hangs, the next range covers all of that time.
  stamp = look.snapshot.stamp
  if stamp == @stamp { return self }

  previous_boot = if stamp.boot == @stamp.boot { @previous_boot } else { some(@stamp.boot) }
  Mark { stamp, written_at: look.written_at, previous_boot }
}

fn gap_between(earlier: Stamp, later: Stamp) -> Gap {
  if later.boot != earlier.boot { return :reset }
  if later.version - earlier.version <= 1 { :no_version } else { :missed_versions }
}

fn follow(known: Track?, reading: Reading, gap: Gap, span: Span, read_at: Moment) -> Change {
  claim is_counted(known, reading, gap is :reset, openings(result.events), result.track)

  // A door that's newly open is timed from the end of the read, the latest that it can have opened.
  started = DoorTimer { since: read_at, evidence: :seen }
  fresh = Track { reading, timer: if reading.door is :open { started } else { none } }
  listed = Event { what: :listed(reading), evidence: :seen, span }
  track = known else return Change { track: fresh, events: [listed] }

  (own_gap, own_span) = match track.absence {
    none => (gap, span)
    some(absence) => (absence.gap(gap), Span.between(absence.since, read_at))
  }

  var events = compartment.events_between(track.reading, reading, own_gap, own_span)
  if track.absence is not none { events.push(listed) }

  if not track.stays_open(reading, gap) { return Change { track: fresh, events } }

  var timer = track.timer
  if own_gap is :missed_versions and edit timer is some(running) { running.evidence = :inferred }
  Change { track: Track { reading, timer }, events }
}

fn Absence.gap(self, latest: Gap) -> Gap {
  if @spans_reset or latest is :reset { :reset } else { :missed_versions }
}

// Says that the door is certainly still in the opening that it was last read in.
fn Track.stays_open(self, reading: Reading, gap: Gap) -> Bool {
  gap is not :reset
    and @absence?.spans_reset != true
    and compartment.is_same_opening(@reading, reading)
}

// The opening in `was` may be over. This reports it, if it may have lasted too long unreported.
fn Change.own_up(edit self, was: Track, look: Look, max_open: Duration) {
  claim openings(@events) == openings(old @events) and activity(@events) == activity(old @events)
  claim left_open_reports(@events) == left_open_reports(old @events) and @track == old @track

  // A reset has already ended its timing.
  if was.absence?.spans_reset == true { return }
  DoorTimer { since, .. } = was.timer else return
  if look.written_at - since >= max_open {
    span = Span.between(since, look.read.to)
    @events.insert(0, Event { what: :maybe_left_open, evidence: :inferred, span })
  }
}

// Reports a door that's been open for too long, and then stops timing it.
fn Change.time_door(edit self, read: Span, max_open: Duration) {
  claim openings(@events) == openings(old @events) and activity(@events) == activity(old @events)
  claim @track == Track { ..old @track, timer: @track.timer }

  DoorTimer { since, evidence } = @track.timer else return
  if read.from - since >= max_open {
    @events.push(Event { what: :left_open, evidence, span: Span.between(since, read.from) })
    @track.timer = none
  } else if since > read.to {
    // The clock was set back between two runs, which mustn't put off the report.
    @track.timer = DoorTimer { since: read.to, evidence }
  }
}

fn follow_absent(track: Track, gap: Gap, span: Span, last_listed_at: Moment) -> Change {
  claim is_counted(track, none, gap is :reset, openings(result.events), result.track)

  var absence = track.absence else Absence { since: last_listed_at, spans_reset: false }
  if gap is :reset { absence.spans_reset = true }

  unlisted = Event { what: :unlisted, evidence: :seen, span }
  Change {
    track: Track { ..track, absence },
    events: if track.absence is none { [unlisted] } else { [] },
  }
}
