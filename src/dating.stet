// Works out which steps of the clock are in the time at which a range begins. That time follows
// each step back, but a step forward leaves it behind.
import ./cabinet { Update }
import ./clock_steps { ClockSteps }
import ./snapshot { Stamp }

// How a boot's latest version is dated, as of the boot's latest entry.
pub type Dating {
  stamp: Stamp? = none,
  date: Moment = Moment.epoch(),
  steps: ClockSteps = ClockSteps {},
  forward_in_date: Int = 0,  // how much of `steps.forward` came before the version
}

pub fn Dating.new() -> Dating { Dating {} }

// How far the clock had been set forward by the beginning of a range that follows this version.
//
// One that begins after its date goes by a version that wasn't saved, or by the last good read.
// Either may have come after all of the boot's steps, but not before this version.
pub fn Dating.forward_in(self, from: Moment, steps: ClockSteps) -> Int {
  date = @date + steps.back_since(@steps)
  min(@forward_in_date + max(from - date, 0s).round_up(1ms).ms(), @steps.forward)
}

// Moves on by one of the boot's updates. `steps` are those that were noticed before it.
pub fn Dating.follow(edit self, update: Update, steps: ClockSteps) {
  if update.mark.stamp != @stamp { @forward_in_date = @forward_in_next(update, steps) }
  (@stamp, @date) = (update.mark.stamp, update.mark.written_at)
  @steps = steps.after(update.clock_step else 0s)
}

// A version may have been written just before a step that was noticed as it was read. It's taken to
// be later, unless it would then be older than the version before.
fn Dating.forward_in_next(self, update: Update, steps: ClockSteps) -> Int {
  date = update.mark.written_at - min(update.clock_step else 0s, 0s)
  missed = steps.forward - @forward_in_date
  previous_date = @date + steps.back_since(@steps) + Duration.from_ms(missed)
  if date >= previous_date { return steps.forward }

  // It's never moved to after a time at which it may have been replaced.
  still_there_at = read_end(update) else previous_date
  steps.forward - min(missed, max(still_there_at - date, 0s).ms())
}

fn read_end(update: Update) -> Moment? {
  for _, change in update.changes {
    if change.events.first() is some(event) { return event.span.to }
  }

  (update.reset else update.comeback)?.to
}
