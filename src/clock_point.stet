// Adds up the steps of the clock, so that those between two entries of a history can be allowed for
// without going through them. One step is a Duration. A ClockPoint has the running totals, and the
// only thing to ask of it is the amount since an earlier one, in Millis.

// An amount by which the clock was set. A Duration could fill up, since one step may be all the way
// from 1970.
pub type Millis = distinct Int

pub fn millis(duration: Duration) -> Millis { Millis(duration.ms()) }

pub fn Millis.duration(self) -> Duration { Duration.from_ms(Int(self)) }

// A point in a history, by what had happened to the clock until then.
pub type ClockPoint {
  forward: Millis = 0,
  back: Millis = 0,
  pub starts: Size = 0,  // of the watchers that a ClockLog has had to allow for
}

pub fn ClockPoint.beginning() -> ClockPoint { ClockPoint {} }

pub fn ClockPoint.after(self, step: Duration) -> ClockPoint {
  claim if step % 1ms == 0s {
    result.net_since(self).duration() == step
      and result.back_since(self).duration() == min(step, 0s)
  }

  amount = millis(step)
  ClockPoint { ..self, forward: @forward + max(amount, 0), back: @back + min(amount, 0) }
}

// Leaves out the last `amount` of the steps forward, which may end partway through one.
pub fn ClockPoint.less_forward(self, amount: Millis) -> ClockPoint {
  ClockPoint { ..self, forward: @forward - amount }
}

pub fn ClockPoint.forward_since(self, earlier: ClockPoint) -> Millis { @forward - earlier.forward }

// It's negative, as a step back is.
pub fn ClockPoint.back_since(self, earlier: ClockPoint) -> Millis { @back - earlier.back }

pub fn ClockPoint.net_since(self, earlier: ClockPoint) -> Millis {
  @forward_since(earlier) + @back_since(earlier)
}

test "the steps between two points add up, whatever came before" (steps: List<i32>) {
  var earlier = ClockPoint.beginning()
  for _ in 0..2000 { earlier = earlier.after(500_000h).after(-499_999h) }

  var later = earlier
  for step in steps { later = later.after(Int(step) * 1ms) }
  expect later.net_since(earlier).duration() == steps.sum(step => Int(step)) * 1ms
  expect later.back_since(earlier).duration() == steps.sum(step => min(Int(step), 0)) * 1ms
}
