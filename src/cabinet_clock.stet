// How the remembered times follow a clock that's set.
part of cabinet

// Carries the remembered times over to a clock that's been set forward or back by `step`, and
// returns what the history has to record.
pub fn Cabinet.follow_clock(edit self, step: Duration) -> Update? {
  // It logs nothing. The earlier boots stay as they are, but each has one more step to catch up on.
  claim @contender == old @contender and @current.follows_clock(old @current, step, min(step, 0s))
  claim identical(@earlier_boots, old @earlier_boots)
  claim if not @earlier_boots.is_empty() { @current.clock == (old @current.clock).after(step) }

  claim if result is some(update) {
    @current.mark == update.mark
      and update.reset is none
      and update.comeback is none
      and every name: Text {
        update.events_of(name).is_empty()
          and @current.tracks.get(name) == update.track_after(name, (old @current.tracks).get(name))
      }
  } else {
    identical(self, old self)
  }

  // Waking from a suspend looks like a step forward, so that mustn't narrow a range.
  var update = try @current.moved_times(step, step_back: min(step, 0s))
  update.clock_step = step
  @apply(update)
  update
}

// Has an earlier boot follow the steps of the clock that it was away for.
fn Boot.catch_up(edit self, clock: ClockPoint) {
  claim @clock == clock and @has_caught_up(old self, clock)

  (step, step_back) = (clock.net_since(@clock).duration(), clock.back_since(@clock).duration())
  if @moved_times(step, step_back) is some(update) { @apply(update) }
  @note_steps(clock, step_back)
}

// Moves the times that are saved by steps that come to `step`. A door's timer follows all of that,
// and a time at which a range may begin follows only the steps back.
fn Boot.moved_times(self, step: Duration, step_back: Duration) -> Update? {
  claim result?.mark == @mark.map(mark => Mark { ..mark, written_at: mark.written_at + step_back })
  claim if result is some(update) {
    identical(update, Update { mark: update.mark, changes: update.changes }) and every name: Text {
      was = @tracks.get(name)
      update.events_of(name).is_empty()
        and is_carried_over(was, step, step_back, update.track_after(name, was))
    }
  }

  mark = try @mark
  var update = Update { mark: Mark { ..mark, written_at: mark.written_at + step_back } }
  for name, track in @tracks {
    moved = track.after_step(step, step_back)
    if moved != track { update.changes[name] = Change { track: moved, events: [] } }
  }

  update
}

// Brings what isn't saved up to `clock`.
fn Boot.note_steps(edit self, clock: ClockPoint, step_back: Duration) {
  @clock = clock
  if edit @quiet_until is some(quiet) { quiet += step_back }
}
