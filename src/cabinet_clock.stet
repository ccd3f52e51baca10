// How the remembered times follow a clock that's set.
part of cabinet

// Carries the remembered times over to a clock that's been set forward or back by `step`, and
// returns what the history has to record.
pub fn Cabinet.follow_clock(edit self, step: Duration) -> Update? {
  // It logs nothing. The earlier boots stay as they are, but each has one more step to catch up on.
  claim @contender == old @contender and @current.follows_clock(old @current, step, min(step, 0s))
  claim identical(@earlier_boots, old @earlier_boots)
  claim if not @earlier_boots.is_empty() { @current.clock == (old @current.clock).after(step) }

  claim if result is some(update) {
    @current.mark == update.mark
      and update.reset is none
      and update.comeback is none
      and every name: Text {
        update.events_of(name).is_empty()
          and @current.tracks.get(name) == update.track_after(name, (old @current.tracks).get(name))
      }
  } else {
    identical(self, old self)
  }

  update = try @current.update_for_clock(step)
  @apply(update)
  update
}

// An earlier boot, once it has followed the steps of the clock that it was away for.
fn Boot.caught_up(self, clock: ClockPoint) -> Boot {
  claim result.clock == clock and result.has_caught_up(self, clock)

  (step, step_back) = (clock.net_since(@clock).duration(), clock.back_since(@clock).duration())
  var tracks = Map<Text, Track>()
  for name, track in @tracks {
    invariant every other: Text {
      if _rest.has(other) {
        not tracks.has(other)
      } else {
        is_carried_over(@tracks.get(other), step, step_back, tracks.get(other))
      }
    }

    tracks[name] = track.after_step(step, step_back)
  }

  Boot {
    mark: @mark.map(mark => Mark { ..mark, written_at: mark.written_at + step_back }),
    tracks,
    quiet_until: @quiet_until.map(quiet => quiet + step_back),
    clock,
  }
}

fn Boot.update_for_clock(self, step: Duration) -> Update? {
  // Waking from a suspend looks like a step forward, so that mustn't narrow a range.
  step_back = min(step, 0s)
  mark = try @mark
  var update = Update {
    mark: Mark { ..mark, written_at: mark.written_at + step_back },
    clock_step: step,
  }

  for name, track in @tracks {
    moved = track.after_step(step, step_back)
    if moved != track { update.changes[name] = Change { track: moved, events: [] } }
  }

  update
}
