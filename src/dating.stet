// Works out which steps of the clock are in the time at which a range begins. That time follows
// each step back, but a step forward leaves it behind.
import ./clock_log { ClockLog }
import ./clock_point { ClockPoint, Millis, millis }
import ./events { Span }
import ./old_histories
import ./snapshot { Stamp }
import ./updates { Change, Update }

// How a boot's latest version is dated, as of the boot's latest entry.
pub type Dating {
  pub readonly stamp: Stamp? = none,
  date: Moment = Moment.epoch(),
  // It has the steps forward from before the version.
  written: ClockPoint = ClockPoint.beginning(),
  first_saved: ClockPoint = ClockPoint.beginning(),
  // `date` has followed the steps back until here.
  last_saved: ClockPoint = ClockPoint.beginning(),
}

pub fn Dating.new() -> Dating { Dating {} }

fn Dating.date_now(self, clock: ClockLog) -> Moment {
  @date + clock.now.back_since(@last_saved).duration()
}

// How much of the steps forward is taken off a length that runs from `start` to the beginning of a
// range that follows this version.
//
// One that begins after its date goes by a version that wasn't saved, or by the last good read.
// Either may have come after all of the boot's steps, but not before this version.
pub fn Dating.taken_off(self, start: ClockPoint, from: Moment, clock: ClockLog) -> Millis {
  after_date = millis(max(from - @date_now(clock), 0s).round_up(1ms))
  min(clock.taken_off(start, @written) + after_date, clock.taken_off(start, @last_saved))
}

// When the boot's next update was logged, if it has a line. That's when its read ended, by the
// clock as it was then set.
pub fn Dating.logged_at(self, update: Update, clock: ClockLog) -> Moment? {
  date = @date_now(clock)
  if update.comeback is some(span) { return old_histories.read_end_of_return(span, date) }

  var end = update.reset.map(span => read_end_in(span, date, update))
  for _, change in update.changes {
    own = read_end_in(boot_span(change) else continue, date, update)

    // The range of a door that was left open ends as the read begins.
    end = max(end else own, own)
  }

  end
}

// A range joins the date of the version before and the end of the read. The read comes first if the
// clock was set back past that date between two runs.
fn read_end_in(span: Span, previous_date: Moment, update: Update) -> Moment {
  if span.to == previous_date and update.mark.written_at <= span.from { span.from } else { span.to }
}

// The steps of a compartment that's listed again are dated from an older version than that line.
fn boot_span(change: Change) -> Span? {
  (change.events.first_where(event => event.what is :listed(_)) else change.events.first())?.span
}

// Moves on by one of the boot's updates. `clock` has yet to follow it.
pub fn Dating.follow(edit self, update: Update, clock: ClockLog) {
  if update.mark.stamp != @stamp {
    (@written, @first_saved) = (@place_next(update, clock), clock.now)
  }

  (@stamp, @date) = (update.mark.stamp, update.mark.written_at)
  @last_saved = clock.now.after(update.clock_step else 0s)
}

// Finds where among the steps forward the next version was written. That may have been just before
// one that was noticed as it was read. It's taken to be later, unless it would then be older than
// the version before.
fn Dating.place_next(self, update: Update, clock: ClockLog) -> ClockPoint {
  date = update.mark.written_at - min(update.clock_step else 0s, 0s)
  missed = clock.now.forward_since(@written)
  previous_date = @date_now(clock) + (missed - clock.behind_since(@first_saved)).duration()
  if date >= previous_date { return clock.now }

  // It's never moved to after a time at which it may have been replaced.
  still_there_at = @logged_at(update, clock) else previous_date
  clock.now.less_forward(min(missed, millis(max(still_there_at - date, 0s))))
}
