// Works out the Update that a snapshot brings.
part of cabinet

fn Cabinet.update_for(self, look: Look, max_open: Duration) -> Update {
  proved require @refusal(look.snapshot) is none and max_open > 0s

  // It has nothing else in it, such as a step of the clock.
  claim identical(result, Update {
    mark: @current.next_mark(look),
    reset: result.reset,
    comeback: result.comeback,
    changes: result.changes,
  })

  claim @logs_change_of_boot(look, result)

  // A reset can't pass for a sign of versions that weren't saved.
  claim if result.reset is some(span) { span.from <= @current.last_written_at(look) }

  claim every name: Text {
    @basis_for(look.snapshot.stamp).records(name, look, max_open, result)
  }

  snapshot = look.snapshot

  // A compartment's story goes on from here, but its listing follows the file, whichever the boot.
  resumed = @resumed(snapshot.stamp.boot)
  basis = resumed else @current
  var update = Update { mark: @current.next_mark(look) }
  is_reset = basis.gap_to(snapshot.stamp) is :reset
  if resumed is not none {
    update.comeback = basis.span_to(look, is_reset)
  } else if is_reset {
    update.reset = basis.span_to(look, is_reset)
  }

  listing_span = @current.span_to(look, is_reset: update.reset is not none)
  spec start = update
  readings = @readings_to_follow(snapshot, resumed)
  for index, (name, reading) in readings {
    invariant identical(update, Update { ..start, changes: update.changes })
    invariant every other: Text {
      if update.changes.has(other) or has_name(readings[..index], other) {
        basis.records(other, look, max_open, update)
      }
    }

    listing = @current.listing(name, reading, listing_span)
    change = basis.change_for(name, reading, listing, look, max_open)
    if take change is some(news) { update.changes[name] = news }
  }

  update
}

// The compartments that the snapshot lists, in its order, and then the known ones that it doesn't.
fn Cabinet.readings_to_follow(self, snapshot: Snapshot, resumed: Boot?) -> List<(Str, Reading?)> {
  claim every (name, reading) in result { reading == snapshot.readings.get(name) }
  claim every name: Text {
    is_known = @current.tracks.has(name) or (resumed is some(boot) and boot.tracks.has(name))
    has_name(result, name) == (snapshot.readings.has(name) or is_known)
  }

  var readings = List<(Str, Reading?)>()
  readings.reserve(snapshot.readings.size)
  for name, reading in snapshot.readings { readings.push((name, reading)) }
  for name, _ in @current.tracks {
    invariant every other: Text {
      has_name(readings, other)
        == (snapshot.readings.has(other) or (@current.tracks.has(other) and not _rest.has(other)))
    }

    if not snapshot.readings.has(name) { readings.push((name, none)) }
  }

  boot = resumed else return readings
  for name, _ in boot.tracks {
    invariant every other: Text {
      is_known = @current.tracks.has(other) or (boot.tracks.has(other) and not _rest.has(other))
      has_name(readings, other) == (snapshot.readings.has(other) or is_known)
    }

    if not snapshot.readings.has(name) and not @current.tracks.has(name) {
      readings.push((name, none))
    }
  }

  readings
}

spec fn has_name(readings: [(Str, Reading?)], name: Str) -> Bool {
  readings.any(each => each.0 == name)
}

// Moves a compartment on, with `listing` among its events. Returns none if nothing is new.
fn Boot.change_for(
  self,
  name: Str,
  reading: Reading?,
  listing: [Event],
  look: Look,
  max_open: Duration,
) -> Change? {
  proved require reading == look.snapshot.readings.get(name) and max_open > 0s
  proved require every event in listing { event.what is :listed(_) | :unlisted }
  proved require @may_go_on_to(name, look.snapshot)

  claim match result {
    some(change) =>
      @accounts_for(name, look, max_open, change.events, change.track else @tracks.get(name))
    none => @accounts_for(name, look, max_open, [], @tracks.get(name))
  }

  known = @tracks.get(name)
  gap = @gap_to(look.snapshot.stamp)
  doubts = if known is some(track) {
    track.own_up(reading, gap, look.written_at, look.read.to, max_open)
  } else {
    List<Event>()
  }

  var now = known, steps = List<Event>(), reports = List<Event>()
  if reading is some(listed) {
    span = @span_to(look, is_reset: gap is :reset)
    (now, steps) = follow(known, listed, gap, span, read_at: look.read.to)
    prove @keeps_rules(name, look, steps, now)
    if edit now is some(track) { reports = track.time_door(look.read, max_open) }
  } else if known is some(track) {
    // An absence is saved, so it goes by the version's date whatever the lag.
    now = follow_absent(track, gap, @last_written_at(look))
  }

  prove @keeps_rules(name, look, steps, now)
  prove @times_door(name, look, max_open, reports, now?.timer)
  prove @owns_up(name, look, max_open, doubts)
  proof kinds_stay_apart(doubts, steps, listing, reports)
  events = doubts + steps + listing + reports
  prove @keeps_rules(name, look, events, now)
  prove @times_door(name, look, max_open, left_open_reports(events), now?.timer)
  prove @owns_up(name, look, max_open, events)
  if now == known and events.is_empty() { none } else { Change { track: now, events } }
}

// The line that says so, if a compartment has entered the file or left it.
fn Boot.listing(self, name: Str, reading: Reading?, span: Span) -> List<Event> {
  was_listed = @tracks.get(name) is some(track) and track.absence is none
  if was_listed == (reading is not none) { return [] }
  what: Happening = if reading is some(listed) { :listed(listed) } else { :unlisted }
  [Event { what, evidence: :seen, span }]
}

fn Boot.next_mark(self, look: Look) -> Mark {
  stamp = look.snapshot.stamp
  latest = @mark else return Mark { stamp, written_at: look.written_at }

  // A version is as old as when it was first read, however long the file then keeps it. So if the
  // controller hangs, the next range covers all of that time.
  if stamp == latest.stamp { return latest }

  left = latest.stamp.boot
  Mark {
    stamp,
    written_at: look.written_at,
    previous_boot: if stamp.boot == left { latest.previous_boot } else { some(left) },
    may_be_behind: @may_have_forgotten(look.snapshot),
  }
}

fn Boot.gap_to(self, later: Stamp) -> Gap {
  earlier = @mark else return :no_version
  if later.boot != earlier.stamp.boot { return :reset }
  if later.version - earlier.stamp.version <= 1 { :no_version } else { :missed_versions }
}
