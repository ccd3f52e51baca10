import clock { FakeClock }
import tasks

with Clock = FakeClock.new()

test "a step is told once, and time that just passes isn't one" {
  step = each(-1h, -101ms, 101ms, 1h)
  var wall = WallClock.new()
  Clock.jump_after(90m, step)
  _ = tasks.sleep(1h)
  expect wall.take_step() is none

  _ = tasks.sleep(1h)
  expect wall.take_step() == step
  expect wall.take_step() is none
}

test "small steps add up" {
  var wall = WallClock.new()
  steps = List.filled_by(2, _ => {
    Clock.jump_after(1s, -60ms)
    _ = tasks.sleep(2s)
    wall.take_step()
  })

  expect steps == [none, -120ms]
}
