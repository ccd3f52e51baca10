// Which boot a version goes on from, and which versions are refused as old copies.
part of cabinet

// Why a whole snapshot can't follow the latest one.
pub type Refusal = stale(latest: Stamp) | conflicting(Stamp)

Refusal is Shown {
  fn text(self) -> Text {
    match self {
      :stale(latest) => "it's older than {latest}, which was already read"
      :conflicting(stamp) => "it says something else than {stamp} said before"
    }
  }
}

// An old copy of the file would make the counters seem to go almost all the way round. One that was
// never read looks new, so it takes two versions in a row to show that an earlier boot is live.
fn Cabinet.refusal(self, snapshot: Snapshot) -> Refusal? {
  latest = try @current.mark?.stamp
  stamp = snapshot.stamp
  if stamp.boot != latest.boot {
    if not @earlier_boots.has(stamp.boot) { return none }
    is_second =
      @contender is some(first) and first.boot == stamp.boot and first.version < stamp.version
    return if is_second and @may_bring_back(snapshot) { none } else { :stale(latest) }
  }

  if stamp.version < latest.version { return :stale(latest) }
  if stamp == latest and not @current.agrees_with(snapshot) { return :conflicting(latest) }
  none
}

fn Cabinet.may_bring_back(self, snapshot: Snapshot) -> Bool {
  boot = @earlier_boots.get(snapshot.stamp.boot) else return false
  last_used = boot.mark else return true
  snapshot.stamp.version > last_used.stamp.version and not boot.may_have_forgotten(snapshot)
}

fn Boot.may_have_forgotten(self, snapshot: Snapshot) -> Bool {
  @mark is some(mark)
    and mark.may_be_behind
    and mark.stamp.boot == snapshot.stamp.boot
    and @agrees_with(snapshot)
}

fn Boot.agrees_with(self, snapshot: Snapshot) -> Bool {
  claim result == every name: Text { @listed_reading(name) == snapshot.readings.get(name) }

  for name, track in @tracks {
    listed = if track.absence is none { some(track.reading) } else { none }
    if snapshot.readings.get(name) != listed { return false }
  }

  snapshot.readings.all((name, _) => @tracks.has(name))
}

// What to go on from if this earlier boot comes back now.
fn Cabinet.resumed(self, id: Str) -> Boot? {
  claim match @earlier_boots.get(id) {
    some(was) => result is some(boot) and boot.has_caught_up(was, @current.clock)
    none => result is none
  }

  var boot = try @earlier_boots.get(id)
  boot.catch_up(@current.clock)
  boot
}

Boot is BootState {
  fn boot_id(self) -> Str? { @mark?.stamp.boot }

  // An opening that was reported is no longer timed.
  fn left_with(self, reported: Set<Text>) -> Boot {
    claim result.mark == @mark and result.quiet_until == @quiet_until and result.clock == @clock
    claim every name: Text {
      result.tracks.get(name)
        == if reported.has(name) { untimed(@tracks.get(name)) } else { @tracks.get(name) }
    }

    var kept = self
    for name in reported {
      if edit kept.tracks.get(name) is some(track) { track.timer = none }
    }

    kept
  }
}

spec fn untimed(track: Track?) -> Track? { Track { ..try track, timer: none } }
