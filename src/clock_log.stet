// Follows the clock through a history: the steps that were noticed, and the starts that were
// behind. A step forward first makes up what earlier starts were behind by, but only for the stays
// that began before them, so each stay has its own account.
//
// Amounts are in milliseconds, as in ClockSteps, since a few hundred starts in 1970 fill a
// Duration.
import ./clock_steps { ClockSteps }

// A start that's later than the line before it by more than this may show that the clock was put
// right meanwhile. Anything less is taken for time in which no watcher ran.
const longest_pause = 365 * 24h

// A point in a history, by what had happened to the clock until then.
pub data Point { steps: ClockSteps = ClockSteps {}, starts: Size = 0 }

// What a part of a history comes to by itself.
data Tally {
  made_up: Int = 0,  // of its starts' differences, by its own later steps
  owed: Int = 0,     // the rest of those differences
  spare: Int = 0,    // the rest of its steps forward, which may make up an earlier start's
  // The clock was put right between two runs in it, so nothing carries across.
  is_settled: Bool = false,
}

fn Tally.then(self, later: Tally) -> Tally {
  paid = min(@owed, later.spare)
  Tally {
    made_up: @made_up + later.made_up + paid,
    owed: later.owed + if later.is_settled { 0 } else { @owed - paid },
    spare: @spare + if @is_settled { 0 } else { later.spare - paid },
    is_settled: @is_settled or later.is_settled,
  }
}

// Parts may be added up in any grouping.
claim every first: Tally, second: Tally, third: Tally {
  if [first, second, third].all(tally => tally.is_sound()) {
    first.then(second).then(third) == first.then(second.then(third))
  }
}

spec fn Tally.is_sound(self) -> Bool { @owed >= 0 and @spare >= 0 }

// One that was behind, or that settled the differences before it.
data Start {
  forward: Int,  // how far the clock had been set forward by then
  own: Tally,    // since the start before
  block: Tally,  // of the `block_size` starts that end with this one
}

// The blocks form a Fenwick tree, so that a stay needn't go through every start in it.
fn block_size(count: Size) -> Int { count & -count }

pub type ClockLog {
  pub readonly steps: ClockSteps = ClockSteps {},
  last_line_at: Moment? = none,  // by the clock as it's now set
  starts: List<Start> = [],
}

pub fn ClockLog.new() -> ClockLog { ClockLog {} }

pub fn ClockLog.now(self) -> Point { Point { steps: @steps, starts: @starts.size } }

pub fn ClockLog.note_line(edit self, at: Moment) { @last_line_at = at }

pub fn ClockLog.note_step(edit self, step: Duration) {
  @steps = @steps.after(step)
  if edit @last_line_at is some(at) { at += step }
}

// Comes before the start's own line.
pub fn ClockLog.note_start(edit self, at: Moment) {
  pause = at - (@last_line_at else return)
  owed = max(-pause, 0s).ms()
  is_settled = pause > longest_pause and pause.ms() >= @tally_since(Point {}, @steps.forward).owed
  if owed == 0 and not is_settled { return }
  own = Tally { owed, spare: @steps.forward - (@starts.last()?.forward else 0), is_settled }
  count = @starts.size + 1
  block = @tally_of(count - block_size(count), count - 1).then(own)
  @starts.push(Start { forward: @steps.forward, own, block })
}

// Of the starts with the indexes `first..end`.
fn ClockLog.tally_of(self, first: Int, end: Size) -> Tally {
  var tally = Tally {}, rest = end
  while rest > first {
    start = @starts[rest - 1]
    is_whole = rest - block_size(rest) >= first
    tally = (if is_whole { start.block } else { start.own }).then(tally)
    rest -= if is_whole { block_size(rest) } else { 1 }
  }

  tally
}

// From `point` until the clock had been set forward by `forward` in all. Its `spare` is of no use.
fn ClockLog.tally_since(self, point: Point, forward: Int) -> Tally {
  end = @starts.partition_point(start => start.forward <= forward)
  if end <= point.starts { return Tally {} }
  @tally_of(point.starts, end).then(Tally { spare: forward - @starts[end - 1].forward })
}

// What the starts since `point` were behind by, apart from what was settled between two runs.
pub fn ClockLog.behind_since(self, point: Point) -> Int {
  tally = @tally_since(point, @steps.forward)
  tally.made_up + tally.owed
}

// How much of the steps forward is taken off a length, which runs from `point` until they had come
// to `forward` in all.
pub fn ClockLog.taken_off(self, point: Point, forward: Int) -> Int {
  forward - point.steps.forward - @tally_since(point, forward).made_up
}
