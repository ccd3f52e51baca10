// Notices when the machine's clock is set, by comparing it with the monotonic one, which can't be.
import ./events { Span }

// A smaller step isn't worth a line in the history.
const tolerance = 100ms

pub type WallClock { origin: Span }

// When the monotonic clock was at zero, by the wall clock. Only setting that clock moves this. It's
// a range, since the two can't be read at the same instant.
fn read_origin() -> Span {
  before = Clock.monotonic_micros() * 1us
  now = Clock.now()
  after = Clock.monotonic_micros() * 1us
  Span.between(now - after, now - before)
}

pub fn WallClock.new() -> WallClock { WallClock { origin: read_origin() } }

// Returns how far the clock has been set since the last call. A step back is negative. It's rounded
// down, since one clock may be coarser than the other, and a range mustn't start late.
pub fn WallClock.take_step(edit self) -> Duration? {
  origin = read_origin()
  if origin.from - @origin.to <= tolerance and @origin.from - origin.to <= tolerance { return none }
  (origin.from - replace(edit @origin, origin).to).round_down(1ms)
}
