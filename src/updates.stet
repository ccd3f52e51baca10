// What a watcher saves in the history each time that it learns something.
import time
import ./events { Event, Span, maybe_reports }
import ./snapshot { Stamp }
import ./tracks { Track }

// The latest snapshot that was used.
pub data Mark {
  stamp: Stamp,
  written_at: Moment,
  // The boot that was left last. It's still written, but only old_histories.stet goes by it.
  previous_boot: Text? = none,
  // Later versions with the same readings may have been used too, and never saved.
  may_be_behind: Bool = false,
}

// There's no track for a compartment that was only listed while a boot was away.
pub data Change { track: Track?, events: List<Event> }

// All that one snapshot adds to the history. It leaves out the compartments that didn't change.
pub data Update {
  mark: Mark,
  reset: Span? = none,
  // It's no longer written, and only old_histories.stet reads it. It's where the reset's range
  // would have begun, if a lag hadn't narrowed it.
  reset_narrowed_from: Moment? = none,
  // An earlier boot is back, and the changes are to what was known when it was left.
  comeback: Span? = none,
  // The clock was set. The changes cover the current boot. An earlier one follows if it comes back.
  clock_step: time.Milliseconds? = none,
  changes: Map<Text, Change> = Map(),
}

pub fn Update.events_of(self, name: Str) -> [Event] {
  if @changes.get(name) is some(change) { change.events } else { [] }
}

// Is false for a version that only shows that time has passed.
pub fn Update.is_news(self) -> Bool {
  @reset is not none or @comeback is not none or not @changes.is_empty()
}

pub spec fn Update.track_after(self, name: Str, was: Track?) -> Track? {
  @changes.get(name)?.track else was
}

// A track of the boot that this leaves. It's no longer timed if the reset reported its opening.
pub spec fn Update.track_left(self, name: Str, was: Track?) -> Track? {
  track = try was
  is_reported = @reset is not none and not maybe_reports(@events_of(name)).is_empty()
  if is_reported { Track { ..track, timer: none } } else { track }
}
