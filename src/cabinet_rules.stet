// The terms in which the cabinet's claims state the rules of NOTES.md.
part of cabinet

// Says that a snapshot with this stamp would be an old copy.
spec fn Cabinet.has_passed(self, stamp: Stamp) -> Bool {
  latest = @mark else return false
  if stamp.boot == latest.stamp.boot {
    stamp.version < latest.stamp.version
  } else {
    @past_boots.has(stamp.boot)
  }
}

spec fn Cabinet.accounts_for(self, name: Str, snapshot: Snapshot, update: Update) -> Bool {
  is_counted(
    @tracks.get(name),
    snapshot.readings.get(name),
    is_reset: @mark is some(latest) and latest.stamp.boot != snapshot.stamp.boot,
    logged: openings(update.events_of(name)),
    now: update.track_after(name, @tracks.get(name)),
  )
}

// Says that the logged openings are the counter's increase since it was last read, and that the
// next snapshot will be counted from the right place.
spec fn is_counted(
  was: Track?,
  reading: Reading?,
  is_reset: Bool,
  logged: Int,
  now: Track?,
) -> Bool {
  match (was, reading) {
    (none, none) => logged == 0 and now is none
    (none, some(first)) => logged == 0 and counts_from(now, first, is_reset: false)
    (some(track), none) =>
      logged == 0 and counts_from(now, track.reading, is_reset or track.missed_reset())
    (some(track), some(next)) => compartment.counts_up(
      track.reading,
      logged,
      next,
      is_reset or track.missed_reset(),
    ) and counts_from(now, next, is_reset: false)
  }
}

spec fn counts_from(known: Track?, reading: Reading, is_reset: Bool) -> Bool {
  known is some(track) and track.reading == reading and track.missed_reset() == is_reset
}

spec fn Track.missed_reset(self) -> Bool { @absence is some(absence) and absence.spans_reset }

spec fn Update.track_after(self, name: Str, was: Track?) -> Track? {
  if @changes.get(name) is some(change) { change.track } else { was }
}
