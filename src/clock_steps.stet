// Adds up the steps of the clock, so that those between two entries of a history can be allowed for
// without going through them.

// How far the clock has been set each way, in milliseconds. A Duration could fill up, since one
// step may be all the way from 1970.
pub data ClockSteps { forward: Int = 0, back: Int = 0 }

pub fn ClockSteps.after(self, step: Duration) -> ClockSteps {
  claim if step % 1ms == 0s {
    result.net_since(self) == step and result.back_since(self) == min(step, 0s)
  }

  ClockSteps { forward: @forward + max(step.ms(), 0), back: @back + max(-step.ms(), 0) }
}

// What the steps back since `earlier` come to, as one step.
pub fn ClockSteps.back_since(self, earlier: ClockSteps) -> Duration {
  Duration.from_ms(earlier.back - @back)
}

// What all of the steps since `earlier` come to, as one step.
pub fn ClockSteps.net_since(self, earlier: ClockSteps) -> Duration {
  Duration.from_ms((@forward - earlier.forward) - (@back - earlier.back))
}

test "the steps between two points add up, whatever came before" (steps: List<i32>) {
  var earlier = ClockSteps {}
  for _ in 0..2000 { earlier = earlier.after(500_000h).after(-499_999h) }

  var later = earlier
  for step in steps { later = later.after(Int(step) * 1ms) }
  expect later.net_since(earlier) == steps.sum(step => Int(step)) * 1ms
  expect later.back_since(earlier) == steps.sum(step => min(Int(step), 0)) * 1ms
}
