// The terms in which the cabinet's claims state the rules of NOTES.md.
part of cabinet

spec fn Cabinet.known_of(self, id: Str) -> Boot? {
  if @current.mark?.stamp.boot == id { @current } else { @earlier_boots.get(id) }
}

// What a version is compared with: its own boot, or the current one if it's from a new boot.
spec fn Cabinet.basis_for(self, stamp: Stamp) -> Boot { @resumed(stamp.boot) else @current }

// Says that it's neither an old copy, nor the latest version with another reading.
spec fn Boot.may_go_on_to(self, name: Str, snapshot: Snapshot) -> Bool {
  latest = @mark else return true
  latest.stamp.boot != snapshot.stamp.boot
    or latest.stamp.version < snapshot.stamp.version
    or (latest.stamp == snapshot.stamp and @listed_reading(name) == snapshot.readings.get(name))
}

// Says that this version, or a later one of its boot, has been used.
spec fn Cabinet.has_reached(self, stamp: Stamp) -> Bool {
  @known_of(stamp.boot)?.mark is some(latest) and stamp.version <= latest.stamp.version
}

// Says that it can't be told from a version that was used and never saved.
spec fn Cabinet.looks_unsaved(self, snapshot: Snapshot) -> Bool {
  boot = @known_of(snapshot.stamp.boot) else return false
  boot.mark?.may_be_behind == true
    and every name: Text { boot.listed_reading(name) == snapshot.readings.get(name) }
}

// Says that it's from an earlier boot, and can't be a version that was used.
spec fn Cabinet.is_unused(self, snapshot: Snapshot) -> Bool {
  @earlier_boots.has(snapshot.stamp.boot)
    and not @has_reached(snapshot.stamp)
    and not @looks_unsaved(snapshot)
}

// Where a range that follows the latest version begins: at its date, unless a read since then, and
// before this one, shows that nothing had changed yet. No read shows that across a reset.
spec fn Boot.range_start(self, look: Look) -> Moment {
  date = @mark?.written_at else look.written_at
  if @is_reset_by(look.snapshot.stamp) { return date }
  if @quiet_until is some(quiet) and date < quiet <= look.read.from { quiet } else { date }
}

// Says that a new boot is logged as a reset, from the last version before it, and an earlier one as
// back, from the last version that was used of it.
spec fn Cabinet.logs_change_of_boot(self, look: Look, update: Update) -> Bool {
  if @resumed(look.snapshot.stamp.boot) is some(boot) {
    update.reset is none
      and update.comeback is some(span)
      and span.joins(boot.range_start(look), look.read.to)
  } else if @current.mark is some(latest) and latest.stamp.boot != look.snapshot.stamp.boot {
    update.comeback is none
      and update.reset is some(span)
      and span.joins(@current.range_start(look), look.read.to)
  } else {
    update.reset is none and update.comeback is none
  }
}

// Says that it has all of the tracks that `was` had when `update` left it.
spec fn Boot.remembers(self, was: Boot, update: Update) -> Bool {
  every name: Text {
    @tracks.get(name) == update.track_left(name, was.tracks.get(name))
  }
}

// Says that the next version is this one, so that none was missed.
spec fn Boot.is_followed_by(self, stamp: Stamp) -> Bool {
  @mark is some(latest)
    and stamp.boot == latest.stamp.boot
    and stamp.version == latest.stamp.version + 1
}

// What the latest version said of this compartment, if it listed it.
spec fn Boot.listed_reading(self, name: Str) -> Reading? {
  track = try @tracks.get(name)
  if track.absence is none { track.reading } else { none }
}

// When the latest version that was read with this compartment in it was written.
spec fn Boot.last_listed_at(self, name: Str) -> Moment? {
  track = try @tracks.get(name)
  if track.absence is some(absence) { absence.since } else { @mark?.written_at }
}

// Says that a step is seen just if it's the compartment's only one between two consecutive
// versions, and that all else that it did is inferred.
spec fn Boot.labels(self, name: Str, stamp: Stamp, events: [Event]) -> Bool {
  was_listed = @tracks.get(name) is some(track) and track.absence is none
  is_lone_change = was_listed and @is_followed_by(stamp) and events.size == 1
  every event in events {
    (event.evidence is :seen) == (is_lone_change and event.what is :step(_))
  }
}

// Says that what a compartment did is dated from when it was last listed to the end of this read,
// and that the former is remembered while it's unlisted. No read narrows that of an unlisted one.
spec fn Boot.dates(self, name: Str, look: Look, events: [Event], now: Track?) -> Bool {
  is_remembered = if look.snapshot.readings.has(name) {
    now?.absence is none
  } else {
    now?.absence?.since == @last_listed_at(name)
  }

  is_remembered and every event in events {
    @tracks.get(name) is some(track)
      and event.span.joins(track.absence?.since else @range_start(look), look.read.to)
  }
}

// Says that a compartment's steps are those that explain its last two readings, if it has two.
spec fn Boot.explains(self, name: Str, snapshot: Snapshot, events: [Event]) -> Bool {
  if @tracks.get(name) is some(track) and snapshot.readings.get(name) is some(reading) {
    is_reset = @is_reset_by(snapshot.stamp) or track.missed_reset()
    compartment.explains(events, track.reading, reading, is_reset)
  } else {
    events.is_empty()
  }
}

spec fn Boot.is_reset_by(self, stamp: Stamp) -> Bool {
  @mark is some(latest) and latest.stamp.boot != stamp.boot
}

// Says that the door is still in the opening that it was last read in.
spec fn Boot.finds_still_open(self, name: Str, snapshot: Snapshot) -> Bool {
  track = @tracks.get(name) else return false
  reading = snapshot.readings.get(name) else return false
  track.reading.door is :open
    and reading.door is :open
    and track.reading.counter == reading.counter
    and not @is_reset_by(snapshot.stamp)
    and not track.missed_reset()
}

// Says that each opening gets one timer, at its first read. The first read that finds it `max_open`
// old reports it and ends the timer, and nothing else makes a report.
spec fn Boot.times_door(
  self,
  name: Str,
  look: Look,
  max_open: Duration,
  reports: [Event],
  timer: DoorTimer?,
) -> Bool {
  was = @tracks.get(name)
  reading = look.snapshot.readings.get(name) else return reports.is_empty() and timer == was?.timer
  if reading.door is :closed { return reports.is_empty() and timer is none }
  if not @finds_still_open(name, look.snapshot) {
    return reports.is_empty() and timer == DoorTimer { since: look.read.to, evidence: :seen }
  }

  running = was?.timer else return reports.is_empty() and timer is none
  is_unbroken = was?.absence is none
    and (@mark?.stamp == look.snapshot.stamp or @is_followed_by(look.snapshot.stamp))
  evidence: Evidence = if is_unbroken { running.evidence } else { :inferred }
  if look.read.from - running.since < max_open {
    return reports.is_empty()
      and timer == DoorTimer { since: min(running.since, look.read.to), evidence }
  }

  timer is none
    and reports is [report]
    and report.evidence == evidence
    and report.span.from == running.since
    and report.span.to == look.read.from
}

// When the timing began of an opening that's yet to be reported. A reset ends every timing.
spec fn Boot.timed_since(self, name: Str) -> Moment? {
  track = try @tracks.get(name)
  if track.missed_reset() { none } else { track.timer?.since }
}

// Says that an opening can't stop being timed in silence, unless a version that's dated less than
// `max_open` into it shows that it may be over. No other opening "may have been" left open.
spec fn Boot.owns_up(self, name: Str, look: Look, max_open: Duration, events: [Event]) -> Bool {
  snapshot = look.snapshot
  may_be_over = @is_reset_by(snapshot.stamp)
    or (snapshot.readings.has(name) and not @finds_still_open(name, snapshot))
  if @timed_since(name) is some(since) and may_be_over and look.written_at - since >= max_open {
    maybe_reports(events) is [report]
      and events[0] == report
      and report.evidence is :inferred
      and report.span.joins(since, look.read.to)
  } else {
    maybe_reports(events).is_empty()
  }
}

// Says that these are the right events for a compartment, and that `now` is what to remember of it.
spec fn Boot.keeps_rules(self, name: Str, look: Look, events: [Event], now: Track?) -> Bool {
  snapshot = look.snapshot
  is_reset = @is_reset_by(snapshot.stamp)
  is_counted(@tracks.get(name), snapshot.readings.get(name), is_reset, openings(events), now)
    and @explains(name, snapshot, activity(events))
    and @labels(name, snapshot.stamp, activity(events))
    and @dates(name, look, activity(events), now)
}

spec fn Boot.accounts_for(
  self,
  name: Str,
  look: Look,
  max_open: Duration,
  events: [Event],
  now: Track?,
) -> Bool {
  @keeps_rules(name, look, events, now)
    and @times_door(name, look, max_open, left_open_reports(events), now?.timer)
    and @owns_up(name, look, max_open, events)
}

spec fn Boot.records(self, name: Str, look: Look, max_open: Duration, update: Update) -> Bool {
  now = update.track_after(name, @tracks.get(name))
  @accounts_for(name, look, max_open, update.events_of(name), now)
}

// Says that neither what's counted from nor what's an old copy has changed since `was`, that each
// door has been open for as long as it had, and that ranges have only followed the steps back.
spec fn Boot.follows_clock(self, was: Boot, step: Duration, step_back: Duration) -> Bool {
  @mark?.stamp == was.mark?.stamp
    and @mark?.may_be_behind == was.mark?.may_be_behind
    and @mark?.written_at == moved_by(was.mark?.written_at, step_back)
    and @quiet_until == moved_by(was.quiet_until, step_back)
    and every name: Text {
      is_carried_over(was.tracks.get(name), step, step_back, @tracks.get(name))
    }
}

// Says that it has followed all of the steps that `was` had missed by that point.
spec fn Boot.has_caught_up(self, was: Boot, clock: ClockPoint) -> Bool {
  @follows_clock(was, clock.net_since(was.clock).duration(), clock.back_since(was.clock).duration())
}

spec fn is_carried_over(was: Track?, step: Duration, step_back: Duration, now: Track?) -> Bool {
  is_counted(was, none, false, 0, now)
    and now?.absence?.since == moved_by(was?.absence?.since, step_back)
    and match was?.timer {
      some(timer) => now?.timer == DoorTimer { ..timer, since: timer.since + step }
      none => now?.timer is none
    }
}

spec fn moved_by(time: Moment?, step: Duration) -> Moment? { (try time) + step }

// A compartment's events are joined from four kinds, and each rule looks at one of them.
proof fn kinds_stay_apart(doubts: [Event], steps: [Event], listing: [Event], reports: [Event]) {
  require every event in doubts { event.what is :maybe_left_open }
  require every event in steps { event.is_activity() }
  require every event in listing { event.what is :listed(_) | :unlisted }
  require every event in reports { event.what is :left_open }

  spec events = doubts + steps + listing + reports
  claim maybe_reports(events) == doubts and maybe_reports(doubts) == doubts
  claim activity(events) == steps and activity(steps) == steps
  claim openings(events) == openings(steps)
  claim left_open_reports(events) == reports
}
