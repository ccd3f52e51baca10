// Works out a stay's length, which is the time that certainly passed with its parcel inside:
//
//     length = until - first_read_at - clock_step
//
// - `until` is when its end's range begins, or now if it hasn't ended.
// - `first_read_at` is when the read that first found it ended. Its start's range usually ends then
//   too, but begins then if the clock was behind.
// - `clock_step` has every step back since that read, because the time at which a range begins
//   follows those. It has a step forward only if that may have come before `until` (dating.stet),
//   and only so far as it didn't make up for a watcher that started behind (clock_log.stet).
import ./clock_log { ClockLog }
import ./clock_point { ClockPoint, Millis }
import ./dating { Dating }
import ./stays { Stay }
import ./updates { Change }

// What a length is worked out from, besides the stay.
pub data Timing { first_read_at: Moment, clock_step: Duration = 0s }

// How long the stay certainly lasted, or else how long it has had no pickup logged.
pub fn Timing.length(self, stay: Stay, now: Moment) -> Duration {
  claim result >= 0s

  // Nobody is told that a parcel stayed for longer than it did.
  claim every went_in: Moment, came_out: Moment {
    lasted = came_out - went_in - @clock_step
    if went_in <= @first_read_at and stay.may_end_at(came_out, now) and lasted >= 0s {
      result <= lasted
    }
  }

  until = stay.end?.span().from else now
  max(until - @first_read_at - @clock_step, 0s)
}

// The read that brought an update.
pub data Read {
  point: ClockPoint,
  ended_at: Moment?,  // It's only unknown of a read that logged nothing.
}

// Finds the Timing of one compartment's stay.
pub type Stopwatch {
  pub first_read: Read,
  // While it's unlisted, how much of the steps forward its stay had in it when it was last listed.
  taken_off_when_listed: Millis? = none,
}

pub fn Stopwatch.new(first_read: Read) -> Stopwatch { Stopwatch { first_read } }

// For a stay that hasn't ended.
pub fn Stopwatch.until_now(self, clock: ClockLog) -> Timing {
  @timing(clock.taken_off(@first_read.point, clock.now), clock)
}

// For a stay that the boot's next update ends. `follow` has yet to be given that change.
pub fn Stopwatch.until_end(self, stay: Stay, dating: Dating, clock: ClockLog) -> Timing {
  end = stay.end else panic("a stay that's over has an end")
  @timing(@taken_off_until(end.span().from, dating, clock), clock)
}

// Moves on by one version's change to the compartment.
pub fn Stopwatch.follow(edit self, change: Change, dating: Dating, clock: ClockLog) {
  unlisted_since = change.track?.absence?.since
  @taken_off_when_listed = unlisted_since.map(since => @taken_off_until(since, dating, clock))
}

// The range of a compartment that was unlisted begins at the last version that listed it.
fn Stopwatch.taken_off_until(self, range_start: Moment, dating: Dating, clock: ClockLog) -> Millis {
  @taken_off_when_listed else dating.taken_off(@first_read.point, range_start, clock)
}

fn Stopwatch.timing(self, taken_off: Millis, clock: ClockLog) -> Timing {
  Timing {
    first_read_at: @first_read.ended_at else panic("a stay begins with a line"),
    clock_step: (taken_off + clock.now.back_since(@first_read.point)).duration(),
  }
}
