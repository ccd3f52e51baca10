// Follows the clock through a history: the steps that were noticed, and the starts that were
// behind. A step forward first makes up what earlier starts were behind by, but only for the stays
// that began before them, so each stay has its own account.
import ./clock_point { ClockPoint, Millis, millis }

// A start that's later than the line before it by more than this may show that the clock was put
// right meanwhile. Anything less is taken for time in which no watcher ran.
const longest_pause = 365 * 24h

// What a part of a history comes to by itself.
data Tally {
  made_up: Millis = 0,  // of its starts' differences, by its own later steps
  owed: Millis = 0,     // the rest of those differences
  spare: Millis = 0,    // the rest of its steps forward, which may make up an earlier start's
  // The clock was put right between two runs in it, so nothing carries across.
  is_settled: Bool = false,
}

fn Tally.then(self, later: Tally) -> Tally {
  paid = min(@owed, later.spare)
  Tally {
    made_up: @made_up + later.made_up + paid,
    owed: later.owed + if later.is_settled { 0 } else { @owed - paid },
    spare: @spare + if @is_settled { 0 } else { later.spare - paid },
    is_settled: @is_settled or later.is_settled,
  }
}

// Parts may be added up in any grouping.
claim every first: Tally, second: Tally, third: Tally {
  if [first, second, third].all(tally => tally.is_sound()) {
    first.then(second).then(third) == first.then(second.then(third))
  }
}

spec fn Tally.is_sound(self) -> Bool { @owed >= 0 and @spare >= 0 }

// One that was behind, or that settled the differences before it.
data Start {
  point: ClockPoint,
  own: Tally,    // since the start before
  block: Tally,  // of the `block_size` starts that end with this one
}

// The blocks form a Fenwick tree, so that a stay needn't go through every start in it.
fn block_size(count: Size) -> Int { count & -count }

pub type ClockLog {
  pub readonly now: ClockPoint = ClockPoint.beginning(),
  last_line_at: Moment? = none,  // by the clock as it's now set
  starts: List<Start> = [],
}

pub fn ClockLog.new() -> ClockLog { ClockLog {} }

pub fn ClockLog.note_line(edit self, at: Moment) { @last_line_at = at }

pub fn ClockLog.note_step(edit self, step: Duration) {
  @now = @now.after(step)
  if edit @last_line_at is some(at) { at += step }
}

// Comes before the start's own line.
pub fn ClockLog.note_start(edit self, at: Moment) {
  pause = at - (@last_line_at else return)
  owed = millis(max(-pause, 0s))
  is_settled =
    pause > longest_pause and millis(pause) >= @tally_between(ClockPoint.beginning(), @now).owed
  if owed == 0 and not is_settled { return }
  spare = @now.forward_since(@starts.last()?.point else ClockPoint.beginning())
  own = Tally { owed, spare, is_settled }
  count = @starts.size + 1
  block = @tally_of(count - block_size(count), count - 1).then(own)
  @starts.push(Start { point: @now, own, block })
  @now.starts = count
}

// Of the starts with the indexes `first..end`.
fn ClockLog.tally_of(self, first: Int, end: Size) -> Tally {
  var tally = Tally {}, rest = end
  while rest > first {
    start = @starts[rest - 1]
    is_whole = rest - block_size(rest) >= first
    tally = (if is_whole { start.block } else { start.own }).then(tally)
    rest -= if is_whole { block_size(rest) } else { 1 }
  }

  tally
}

// Its `spare` is of no use. Only the steps forward say where `to` is, since it may be within one.
fn ClockLog.tally_between(self, from: ClockPoint, to: ClockPoint) -> Tally {
  end = @starts.partition_point(start => to.forward_since(start.point) >= 0)
  if end <= from.starts { return Tally {} }
  @tally_of(from.starts, end).then(Tally { spare: to.forward_since(@starts[end - 1].point) })
}

// What the starts since `point` were behind by, apart from what was settled between two runs.
pub fn ClockLog.behind_since(self, point: ClockPoint) -> Millis {
  tally = @tally_between(point, @now)
  tally.made_up + tally.owed
}

// How much of the steps forward is taken off a length that runs between these points.
pub fn ClockLog.taken_off(self, from: ClockPoint, to: ClockPoint) -> Millis {
  to.forward_since(from) - @tally_between(from, to).made_up
}
