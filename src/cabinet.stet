// What's known of a cabinet, and how each snapshot moves that on. What the next run needs changes
// only by an Update, so replaying the saved updates restores it.
part cabinet_boots, cabinet_changes, cabinet_clock, cabinet_ranges, cabinet_rules

import ./boots { BootState }
import ./clock_point { ClockPoint }
import ./compartment { Gap }
import ./events {
  Event, Evidence, Happening, Span, activity, left_open_reports, maybe_reports, openings,
}
import ./old_histories
import ./snapshot { Reading, Snapshot, Stamp }
import ./tracks { DoorTimer, Track, follow, follow_absent, is_counted }
import ./updates { Change, Mark, Update }

// What's known of the cabinet as of the latest version that was used of one boot.
pub type Boot {
  pub readonly mark: Mark? = none,
  pub readonly tracks: Map<Text, Track> = Map(),
  // Any change before this would have been in the file by that version's last read. It's only known
  // if the controller's lag is, and it's never saved.
  quiet_until: Moment? = none,
  // The steps that its times have followed. Only the current boot has followed them all.
  clock: ClockPoint = ClockPoint.beginning(),
}
  claim @mark is not none or (@tracks.is_empty() and @quiet_until is none)

pub type Cabinet {
  pub readonly current: Boot = Boot {},
  earlier_boots: Map<Text, Boot> = Map(),
  // The last version read, if it was an unused one of an earlier boot. It's never saved.
  contender: Stamp? = none,
}
  claim if @current.mark is some(latest) { not @earlier_boots.has(latest.stamp.boot) }
  claim @current.mark is not none or @earlier_boots.is_empty()
  claim every id, boot in @earlier_boots { boot.mark is none or boot.mark?.stamp.boot == id }

// One good read of the status file. `read` runs from just before it to just after.
pub data Look { snapshot: Snapshot, written_at: Moment, read: Span }

pub fn Cabinet.new() -> Cabinet { Cabinet {} }

pub fn Cabinet.apply(edit self, update: Update) {
  claim @current.clock == (old @current.clock).after(update.clock_step else 0s)

  if edit @current.mark is some(mark) {
    old_histories.allow_for_unsaved_versions(edit mark, update)
  }

  clock = @current.clock
  if boots.enter(edit @current, edit @earlier_boots, update) { @current.catch_up(clock) }
  @current.apply(update)
}

fn Boot.apply(edit self, update: Update) {
  claim @mark == update.mark
  claim @quiet_until == moved_by(old @quiet_until, min(update.clock_step else 0s, 0s))
  claim @clock == (old @clock).after(update.clock_step else 0s)
  claim every name: Text {
    @tracks.get(name) == update.track_after(name, (old @tracks).get(name))
  }

  @mark = update.mark
  if update.clock_step is some(step) { @note_steps(@clock.after(step), step_back: min(step, 0s)) }
  for name, change in update.changes {
    if change.track is some(track) { @tracks[name] = track }
  }
}

// Moves on to a snapshot, and returns what the history has to record. `lag` is the longest that the
// controller takes to write a change.
pub fn Cabinet.advance(edit self, look: Look, max_open: Duration, lag: Duration? = none) -> Update {
  require max_open > 0s

  spec stamp = look.snapshot.stamp
  spec basis = (old self).basis_for(stamp)

  // A refusal changes nothing that's known. A newer version is only refused if its boot was left.
  claim if fails {
    identical(self, Cabinet { ..old self, contender: @contender })
      and (@has_reached(stamp) or @earlier_boots.has(stamp.boot))
  }

  // The latest version is refused just if it has changed, so a door that stands open is seen.
  claim if (old @current.mark)?.stamp == stamp {
    succeeds == every name: Text {
      basis.listed_reading(name) == look.snapshot.readings.get(name)
    }
  }

  // Any other copy of a version that was used is refused, however often its boot is left.
  claim if (old self).has_reached(stamp) and (old @current.mark)?.stamp != stamp { fails }
  claim if succeeds { @has_reached(stamp) }
  claim every other: Stamp {
    if (old self).has_reached(other) { @has_reached(other) }
  }

  // An earlier boot comes back just at the second of two unused versions in a row, in rising order.
  claim @contender == if fails and (old self).is_unused(look.snapshot) { stamp } else { none }
  claim if (old @earlier_boots).has(stamp.boot) {
    succeeds
      == ((old self).is_unused(look.snapshot)
        and old @contender is some(first)
        and first.boot == stamp.boot
        and first.version < stamp.version)
  }

  claim if succeeds { @current.mark == result.mark and result.mark.stamp == stamp }

  // The next range may begin a lag before this read began. With no lag, no read narrows it.
  claim if succeeds {
    @current.quiet_until == if lag is some(longest) { some(look.read.from - longest) } else { none }
  }

  // What a killed watcher may have forgotten is kept in mind until the readings change.
  claim if succeeds {
    result.mark.may_be_behind == (old self).looks_unsaved(look.snapshot)
  }

  // A version keeps the date that it had when it was first read.
  claim if succeeds {
    result.mark.written_at == match old @current.mark {
      some(latest) if latest.stamp == stamp => latest.written_at
      else => look.written_at
    }
  }

  claim if succeeds { (old self).logs_change_of_boot(look, result) }

  // A controller may have gone down at any time since it last wrote, whatever the lag.
  claim if succeeds and result.reset is some(span) {
    every time: Moment {
      if (old @current.mark) is some(latest) and latest.written_at <= time <= look.read.to {
        span.from <= time <= span.to
      }
    }
  }

  // A boot is counted from its own last readings, or from a reset if it has none.
  claim if succeeds {
    every name: Text {
      basis.accounts_for(name, look, max_open, result.events_of(name), @current.tracks.get(name))
        and @current.tracks.get(name) == result.track_after(name, basis.tracks.get(name))
    }
  }

  // So those have to be kept while it's away, with the steps of the clock that they've followed.
  claim @current.clock == old @current.clock
  claim if succeeds and old @current.mark is some(latest) and latest.stamp.boot != stamp.boot {
    @earlier_boots.get(latest.stamp.boot) is some(kept)
      and kept.mark == latest
      and kept.quiet_until == old @current.quiet_until
      and kept.clock == old @current.clock
      and kept.remembers(old @current, result)
  }

  claim if succeeds {
    every id: Text {
      if id != stamp.boot and (old @current.mark)?.stamp.boot != id {
        identical(@earlier_boots.get(id), (old @earlier_boots).get(id))
      }
    }
  }

  // An update that isn't news had no events, and changed only the mark.
  claim if succeeds and not result.is_news() {
    result.reset is none
      and result.comeback is none
      and @current.tracks == old @current.tracks
      and identical(@earlier_boots, old @earlier_boots)
      and every name: Text { result.events_of(name).is_empty() }
  }

  // Nobody is sent to a door that's closed, that was only just opened, or that's been reported.
  claim if succeeds {
    every name: Text {
      every report in left_open_reports(result.events_of(name)) {
        basis.finds_still_open(name, look.snapshot)
          and basis.tracks.get(name)?.timer is not none
          and report.span.to - report.span.from >= max_open
      }
    }
  }

  if @refusal(look.snapshot) is some(refusal) {
    @contender = if @may_bring_back(look.snapshot) { look.snapshot.stamp } else { none }
    fail refusal
  }

  update = @update_for(look, max_open)
  @apply(update)
  @current.quiet_until = lag.map(longest => look.read.from - longest)
  @contender = none
  update
}

// How long the next read can be put off. The file doesn't change while a door stands open, so
// nothing else would wake the watcher before it closed again.
pub fn Cabinet.time_to_next_read(
  self,
  now: Moment,
  max_open: Duration,
  poll: Duration,
) -> Duration {
  require poll > 0s

  // It's never late for a door, and never earlier than one needs.
  claim 0s <= result <= poll
  claim every _, track in @current.tracks {
    if track.time_left(now, max_open) is some(left) { result <= left }
  }

  claim result == poll
    or any _, track in @current.tracks { track.time_left(now, max_open) == result }

  var wait = poll
  for _, track in @current.tracks {
    if track.time_left(now, max_open) is some(left) { wait = min(wait, left) }
  }

  wait
}
