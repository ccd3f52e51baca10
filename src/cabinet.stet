// What's known of a cabinet, and how each snapshot moves that on. What the next run needs changes
// only by an Update, so replaying the saved updates restores it.
part cabinet_rules

import ./clock_point { ClockPoint }
import ./compartment { Gap }
import ./events {
  Event, Evidence, Happening, Span, activity, left_open_reports, maybe_reports, openings,
}
import ./snapshot { Reading, Snapshot, Stamp }
import ./tracks { DoorTimer, Track, follow, follow_absent, is_counted }
import ./updates { Change, Mark, Update }

// What's known of the cabinet as of the latest version that was used of one boot.
pub type Boot {
  pub readonly mark: Mark? = none,
  pub readonly tracks: Map<Text, Track> = Map(),
  // Any change before this would have been in the file by that version's last read. It's only known
  // if the controller's lag is, and it's never saved.
  quiet_until: Moment? = none,
  // The steps that its times have followed. Only the current boot has followed them all.
  clock: ClockPoint = ClockPoint.beginning(),
}
  claim @mark is not none or (@tracks.is_empty() and @quiet_until is none)

pub type Cabinet {
  pub readonly current: Boot = Boot {},
  // One stray file looks like a reset, so a boot that was left may still be the live one.
  earlier_boots: Map<Text, Boot> = Map(),
  // The last version read, if it was an unused one of an earlier boot. It's never saved.
  contender: Stamp? = none,
}
  claim if @current.mark is some(latest) { not @earlier_boots.has(latest.stamp.boot) }
  claim @current.mark is not none or @earlier_boots.is_empty()
  claim every id, boot in @earlier_boots { boot.mark is none or boot.mark?.stamp.boot == id }

// One good read of the status file. `read` runs from just before it to just after.
pub data Look { snapshot: Snapshot, written_at: Moment, read: Span }

// Why a whole snapshot can't follow the latest one.
pub type Refusal = stale(latest: Stamp) | conflicting(Stamp)

Refusal is Shown {
  fn text(self) -> Text {
    match self {
      :stale(latest) => "it's older than {latest}, which was already read"
      :conflicting(stamp) => "it says something else than {stamp} said before"
    }
  }
}

pub fn Cabinet.new() -> Cabinet { Cabinet {} }

pub fn Cabinet.apply(edit self, update: Update) {
  claim @current.clock == (old @current.clock).after(update.clock_step else 0s)

  id = update.mark.stamp.boot

  // A history may lack the marks of a first boot that listed nothing.
  previous_id = @current.mark?.stamp.boot else update.mark.previous_boot
  if previous_id is some(left) and left != id {
    @earlier_boots[left] = @current.left_by(update)
    resumed = @earlier_boots.swap_remove(id)
    if update.reset is none and take resumed is some(boot) {
      @current = boot.caught_up(@current.clock)
    }
  }

  @current.apply(update)
}

fn Boot.apply(edit self, update: Update) {
  claim @mark == update.mark
  claim @quiet_until == moved_by(old @quiet_until, min(update.clock_step else 0s, 0s))
  claim @clock == (old @clock).after(update.clock_step else 0s)
  claim every name: Text {
    @tracks.get(name) == update.track_after(name, (old @tracks).get(name))
  }

  @mark = update.mark
  if update.clock_step is some(step) {
    @clock = @clock.after(step)
    if edit @quiet_until is some(quiet) { quiet += min(step, 0s) }
  }

  for name, change in update.changes {
    if change.track is some(track) { @tracks[name] = track }
  }
}

// What to go on from if this boot comes back. An opening that its reset reported stays reported.
fn Boot.left_by(self, update: Update) -> Boot {
  claim result.mark?.stamp == @mark?.stamp and result.remembers(self, update)
  claim result.quiet_until == @quiet_until and result.clock == @clock
  claim result.mark == @mark
    or (update.reset is some(span)
      and @mark is some(latest)
      and (update.reset_narrowed_from else span.from) > latest.written_at)

  var kept = self
  reset = update.reset else return kept

  // Older watchers didn't save a boot's last mark, but its date is in the reset's range.
  last_date = update.reset_narrowed_from else reset.from
  if edit kept.mark is some(mark) and last_date > mark.written_at {
    (mark.written_at, mark.may_be_behind) = (last_date, true)
  }

  spec start = kept
  for name, change in update.changes {
    invariant kept.mark == start.mark and kept.quiet_until == start.quiet_until
    invariant kept.clock == start.clock
    invariant every other: Text {
      kept.tracks.get(other)
        == if _rest.has(other) {
          @tracks.get(other)
        } else {
          update.track_left(other, @tracks.get(other))
        }
    }

    is_reported = change.events.any(event => event.what is :maybe_left_open)
    if is_reported and edit kept.tracks.get(name) is some(track) { track.timer = none }
  }

  kept
}

// Moves on to a snapshot, and returns what the history has to record. `lag` is the longest that the
// controller takes to write a change.
pub fn Cabinet.advance(edit self, look: Look, max_open: Duration, lag: Duration? = none) -> Update {
  require max_open > 0s

  spec stamp = look.snapshot.stamp
  spec basis = (old self).basis_for(stamp)

  // A refusal changes nothing that's known. A newer version is only refused if its boot was left.
  claim if fails {
    identical(self, Cabinet { ..old self, contender: @contender })
      and (@has_reached(stamp) or @earlier_boots.has(stamp.boot))
  }

  // The latest version is refused just if it has changed, so a door that stands open is seen.
  claim if (old @current.mark)?.stamp == stamp {
    succeeds == every name: Text {
      basis.listed_reading(name) == look.snapshot.readings.get(name)
    }
  }

  // Any other copy of a version that was used is refused, however often its boot is left.
  claim if (old self).has_reached(stamp) and (old @current.mark)?.stamp != stamp { fails }
  claim if succeeds { @has_reached(stamp) }
  claim every other: Stamp {
    if (old self).has_reached(other) { @has_reached(other) }
  }

  // An earlier boot comes back just at the second of two unused versions in a row, in rising order.
  claim @contender == if fails and (old self).is_unused(look.snapshot) { stamp } else { none }
  claim if (old @earlier_boots).has(stamp.boot) {
    succeeds
      == ((old self).is_unused(look.snapshot)
        and old @contender is some(first)
        and first.boot == stamp.boot
        and first.version < stamp.version)
  }

  claim if succeeds { @current.mark == result.mark and result.mark.stamp == stamp }

  // The next range may begin a lag before this read began. With no lag, no read narrows it.
  claim if succeeds {
    @current.quiet_until == if lag is some(longest) { some(look.read.from - longest) } else { none }
  }

  // What a killed watcher may have forgotten is kept in mind until the readings change.
  claim if succeeds {
    result.mark.may_be_behind == (old self).looks_unsaved(look.snapshot)
  }

  // A version keeps the date that it had when it was first read.
  claim if succeeds {
    result.mark.written_at == match old @current.mark {
      some(latest) if latest.stamp == stamp => latest.written_at
      else => look.written_at
    }
  }

  claim if succeeds { (old self).logs_change_of_boot(look, result) }

  // A controller may have gone down at any time since it last wrote, whatever the lag.
  claim if succeeds and result.reset is some(span) {
    every time: Moment {
      if (old @current.mark) is some(latest) and latest.written_at <= time <= look.read.to {
        span.from <= time <= span.to
      }
    }
  }

  // A boot is counted from its own last readings, or from a reset if it has none.
  claim if succeeds {
    every name: Text {
      basis.accounts_for(name, look, max_open, result.events_of(name), @current.tracks.get(name))
        and @current.tracks.get(name) == result.track_after(name, basis.tracks.get(name))
    }
  }

  // So those have to be kept while it's away, with the steps of the clock that they've followed.
  claim @current.clock == old @current.clock
  claim if succeeds and old @current.mark is some(latest) and latest.stamp.boot != stamp.boot {
    @earlier_boots.get(latest.stamp.boot) is some(kept)
      and kept.mark == latest
      and kept.quiet_until == old @current.quiet_until
      and kept.clock == old @current.clock
      and kept.remembers(old @current, result)
  }

  claim if succeeds {
    every id: Text {
      if id != stamp.boot and (old @current.mark)?.stamp.boot != id {
        identical(@earlier_boots.get(id), (old @earlier_boots).get(id))
      }
    }
  }

  // An update that isn't news had no events, and changed only the mark.
  claim if succeeds and not result.is_news() {
    result.reset is none
      and result.comeback is none
      and @current.tracks == old @current.tracks
      and identical(@earlier_boots, old @earlier_boots)
      and every name: Text { result.events_of(name).is_empty() }
  }

  // Nobody is sent to a door that's closed, that was only just opened, or that's been reported.
  claim if succeeds {
    every name: Text {
      every report in left_open_reports(result.events_of(name)) {
        basis.finds_still_open(name, look.snapshot)
          and basis.tracks.get(name)?.timer is not none
          and report.span.to - report.span.from >= max_open
      }
    }
  }

  if @refusal(look.snapshot) is some(refusal) {
    @contender = if @may_bring_back(look.snapshot) { look.snapshot.stamp } else { none }
    fail refusal
  }

  update = @update_for(look, max_open)
  @apply(update)
  @current.quiet_until = lag.map(longest => look.read.from - longest)
  @contender = none
  update
}

// Carries the remembered times over to a clock that's been set forward or back by `step`, and
// returns what the history has to record.
pub fn Cabinet.follow_clock(edit self, step: Duration) -> Update? {
  // It logs nothing. The earlier boots stay as they are, but each has one more step to catch up on.
  claim @contender == old @contender and @current.follows_clock(old @current, step, min(step, 0s))
  claim identical(@earlier_boots, old @earlier_boots)
  claim if not @earlier_boots.is_empty() { @current.clock == (old @current.clock).after(step) }

  claim if result is some(update) {
    @current.mark == update.mark
      and update.reset is none
      and update.comeback is none
      and every name: Text {
        update.events_of(name).is_empty()
          and @current.tracks.get(name) == update.track_after(name, (old @current.tracks).get(name))
      }
  } else {
    identical(self, old self)
  }

  update = try @current.update_for_clock(step)
  @apply(update)
  update
}

// An earlier boot, once it has followed the steps of the clock that it was away for.
fn Boot.caught_up(self, clock: ClockPoint) -> Boot {
  claim result.clock == clock and result.has_caught_up(self, clock)

  (step, step_back) = (clock.net_since(@clock).duration(), clock.back_since(@clock).duration())
  var tracks = Map<Text, Track>()
  for name, track in @tracks {
    invariant every other: Text {
      if _rest.has(other) {
        not tracks.has(other)
      } else {
        is_carried_over(@tracks.get(other), step, step_back, tracks.get(other))
      }
    }

    tracks[name] = track.after_step(step, step_back)
  }

  Boot {
    mark: @mark.map(mark => Mark { ..mark, written_at: mark.written_at + step_back }),
    tracks,
    quiet_until: @quiet_until.map(quiet => quiet + step_back),
    clock,
  }
}

fn Boot.update_for_clock(self, step: Duration) -> Update? {
  // Waking from a suspend looks like a step forward, so that mustn't narrow a range.
  step_back = min(step, 0s)
  mark = try @mark
  var update = Update {
    mark: Mark { ..mark, written_at: mark.written_at + step_back },
    clock_step: step,
  }

  for name, track in @tracks {
    moved = track.after_step(step, step_back)
    if moved != track { update.changes[name] = Change { track: moved, events: [] } }
  }

  update
}

// How long the next read can be put off. The file doesn't change while a door stands open, so
// nothing else would wake the watcher before it closed again.
pub fn Cabinet.time_to_next_read(
  self,
  now: Moment,
  max_open: Duration,
  poll: Duration,
) -> Duration {
  require poll > 0s

  // It's never late for a door, and never earlier than one needs.
  claim 0s <= result <= poll
  claim every _, track in @current.tracks {
    if track.time_left(now, max_open) is some(left) { result <= left }
  }

  claim result == poll
    or any _, track in @current.tracks { track.time_left(now, max_open) == result }

  var wait = poll
  for _, track in @current.tracks {
    if track.time_left(now, max_open) is some(left) { wait = min(wait, left) }
  }

  wait
}

// An old copy of the file would make the counters seem to go almost all the way round. One that was
// never read looks new, so it takes two versions in a row to show that an earlier boot is live.
fn Cabinet.refusal(self, snapshot: Snapshot) -> Refusal? {
  latest = try @current.mark?.stamp
  stamp = snapshot.stamp
  if stamp.boot != latest.boot {
    if not @earlier_boots.has(stamp.boot) { return none }
    is_second =
      @contender is some(first) and first.boot == stamp.boot and first.version < stamp.version
    return if is_second and @may_bring_back(snapshot) { none } else { :stale(latest) }
  }

  if stamp.version < latest.version { return :stale(latest) }
  if stamp == latest and not @current.agrees_with(snapshot) { return :conflicting(latest) }
  none
}

fn Cabinet.may_bring_back(self, snapshot: Snapshot) -> Bool {
  boot = @earlier_boots.get(snapshot.stamp.boot) else return false
  last_used = boot.mark else return true
  snapshot.stamp.version > last_used.stamp.version and not boot.may_have_forgotten(snapshot)
}

fn Boot.may_have_forgotten(self, snapshot: Snapshot) -> Bool {
  @mark is some(mark)
    and mark.may_be_behind
    and mark.stamp.boot == snapshot.stamp.boot
    and @agrees_with(snapshot)
}

fn Boot.agrees_with(self, snapshot: Snapshot) -> Bool {
  claim result == every name: Text { @listed_reading(name) == snapshot.readings.get(name) }

  for name, track in @tracks {
    listed = if track.absence is none { some(track.reading) } else { none }
    if snapshot.readings.get(name) != listed { return false }
  }

  snapshot.readings.all((name, _) => @tracks.has(name))
}

fn Cabinet.update_for(self, look: Look, max_open: Duration) -> Update {
  proved require @refusal(look.snapshot) is none and max_open > 0s

  claim result.mark == @current.next_mark(look) and result.clock_step is none
  claim @logs_change_of_boot(look, result)

  // A reset can't pass for a sign of versions that weren't saved.
  claim if result.reset is some(span) {
    (result.reset_narrowed_from else span.from) <= @current.last_written_at(look)
  }

  claim every name: Text {
    @basis_for(look.snapshot.stamp).records(name, look, max_open, result)
  }

  snapshot = look.snapshot

  // A compartment's story goes on from here, but its listing follows the file, whichever the boot.
  resumed = @resumed(snapshot.stamp.boot)
  basis = resumed else @current
  var update = Update { mark: @current.next_mark(look) }
  var listing_span = basis.span_to(look)
  if resumed is not none {
    update.comeback = basis.span_to(look)
    listing_span = @current.narrowed_span_to(look)
  } else if basis.gap_to(snapshot.stamp) is :reset {
    update.reset = basis.span_to(look)
  }

  spec start = update
  for name, reading in snapshot.readings {
    invariant identical(update, Update { ..start, changes: update.changes })
    invariant every other: Text {
      if snapshot.readings.has(other) and not _rest.has(other) {
        basis.records(other, look, max_open, update)
      } else {
        not update.changes.has(other)
      }
    }

    listing = @current.listing(name, reading, listing_span)
    change = basis.change_for(name, reading, listing, look, max_open)
    if take change is some(news) { update.changes[name] = news }
  }

  var missing = Set<Text>()
  @current.add_missing(snapshot, edit missing)
  if update.comeback is not none { basis.add_missing(snapshot, edit missing) }
  for name in missing {
    invariant identical(update, Update { ..start, changes: update.changes })
    invariant every other: Text {
      if snapshot.readings.has(other) or (missing.has(other) and not _rest.has(other)) {
        basis.records(other, look, max_open, update)
      } else {
        not update.changes.has(other)
      }
    }

    listing = @current.listing(name, none, listing_span)
    change = basis.change_for(name, none, listing, look, max_open)
    if take change is some(news) { update.changes[name] = news }
  }

  update
}

// What to go on from if this earlier boot comes back now.
fn Cabinet.resumed(self, id: Str) -> Boot? {
  claim match @earlier_boots.get(id) {
    some(was) => result is some(boot) and boot.has_caught_up(was, @current.clock)
    none => result is none
  }

  (try @earlier_boots.get(id)).caught_up(@current.clock)
}

// Adds the compartments that are known, but that the snapshot doesn't list.
fn Boot.add_missing(self, snapshot: Snapshot, edit names: Set<Text>) {
  claim every name: Text {
    names.has(name)
      == ((old names).has(name) or (@tracks.has(name) and not snapshot.readings.has(name)))
  }

  for name, _ in @tracks {
    if not snapshot.readings.has(name) { names.add(name) }
  }
}

// Moves a compartment on, with `listing` among its events. Returns none if nothing is new.
fn Boot.change_for(
  self,
  name: Str,
  reading: Reading?,
  listing: [Event],
  look: Look,
  max_open: Duration,
) -> Change? {
  proved require reading == look.snapshot.readings.get(name) and max_open > 0s
  proved require every event in listing { event.what is :listed(_) | :unlisted }
  proved require @may_go_on_to(name, look.snapshot)

  claim match result {
    some(change) =>
      @accounts_for(name, look, max_open, change.events, change.track else @tracks.get(name))
    none => @accounts_for(name, look, max_open, [], @tracks.get(name))
  }

  known = @tracks.get(name)
  gap = @gap_to(look.snapshot.stamp)
  doubts = if known is some(track) {
    track.own_up(reading, gap, look.written_at, look.read.to, max_open)
  } else {
    List<Event>()
  }

  var now = known, steps = List<Event>(), reports = List<Event>()
  if reading is some(listed) {
    (now, steps) = follow(known, listed, gap, @span_to(look), read_at: look.read.to)
    prove @keeps_rules(name, look, steps, now)
    if edit now is some(track) { reports = track.time_door(look.read, max_open) }
  } else if known is some(track) {
    // An absence is saved, so it goes by the version's date whatever the lag.
    now = follow_absent(track, gap, @last_written_at(look))
  }

  prove @keeps_rules(name, look, steps, now)
  prove @times_door(name, look, max_open, reports, now?.timer)
  prove @owns_up(name, look, max_open, doubts)
  proof kinds_stay_apart(doubts, steps, listing, reports)
  events = doubts + steps + listing + reports
  prove @keeps_rules(name, look, events, now)
  prove @times_door(name, look, max_open, left_open_reports(events), now?.timer)
  prove @owns_up(name, look, max_open, events)
  if now == known and events.is_empty() { none } else { Change { track: now, events } }
}

// The line that says so, if a compartment has entered the file or left it.
fn Boot.listing(self, name: Str, reading: Reading?, span: Span) -> List<Event> {
  was_listed = @tracks.get(name) is some(track) and track.absence is none
  if was_listed == (reading is not none) { return [] }
  what: Happening = if reading is some(listed) { :listed(listed) } else { :unlisted }
  [Event { what, evidence: :seen, span }]
}

fn Boot.last_written_at(self, look: Look) -> Moment { @mark?.written_at else look.written_at }

// A controller that's down looks like a quiet one, so no read narrows the ranges of a reset.
fn Boot.span_to(self, look: Look) -> Span {
  if @gap_to(look.snapshot.stamp) is not :reset { return @narrowed_span_to(look) }
  Span.between(@last_written_at(look), look.read.to)
}

fn Boot.narrowed_span_to(self, look: Look) -> Span {
  spec date = @mark?.written_at else look.written_at

  // A lag never makes a range wider, or moves its end.
  claim result.from >= min(date, look.read.to) and result.to == max(date, look.read.to)

  // Nor does it leave out any time at which a change could have gone unwritten at the last read.
  claim every time: Moment {
    if date <= time <= look.read.to and time >= (@quiet_until else date) {
      result.from <= time <= result.to
    }
  }

  var from = @last_written_at(look)

  // It's only after this read if the clock has just been set back.
  if @quiet_until is some(quiet) and quiet <= look.read.from { from = max(from, quiet) }
  Span.between(from, look.read.to)
}

fn Boot.next_mark(self, look: Look) -> Mark {
  stamp = look.snapshot.stamp
  latest = @mark else return Mark { stamp, written_at: look.written_at }

  // A version is as old as when it was first read, however long the file then keeps it. So if the
  // controller hangs, the next range covers all of that time.
  if stamp == latest.stamp { return latest }

  left = latest.stamp.boot
  Mark {
    stamp,
    written_at: look.written_at,
    previous_boot: if stamp.boot == left { latest.previous_boot } else { some(left) },
    may_be_behind: @may_have_forgotten(look.snapshot),
  }
}

fn Boot.gap_to(self, later: Stamp) -> Gap {
  earlier = @mark else return :no_version
  if later.boot != earlier.stamp.boot { return :reset }
  if later.version - earlier.stamp.version <= 1 { :no_version } else { :missed_versions }
}
