import ./events { Span }
import ./stays { Start }

fn at(second: Int) -> Moment { Moment.from_seconds(second) }

fn span(from: Int, to: Int) -> Span { Span.between(at(from), at(to)) }

test "a length runs from the first read to the earliest end, and is never negative" {
  waiting = Stay { start: each<Start>(:appeared(span(10, 20)), :there_before(at(20))) }
  timing = Timing { first_read_at: at(20) }
  expect timing.length(waiting, now: at(50)) == 30s
  expect timing.length(waiting, now: at(15)) == 0s
  expect timing.length(Stay { ..waiting, end: :vanished(span(27, 40)) }, now: at(50)) == 7s
  expect timing.length(Stay { ..waiting, end: :vanished(span(19, 40)) }, now: at(50)) == 0s
  expect Timing { ..timing, clock_step: -60s }.length(waiting, now: at(15)) == 55s
  expect Timing { ..timing, clock_step: 60s }.length(waiting, now: at(50)) == 0s
}

test "a length counts from the first read, even if the start's range ends at a later time" {
  waiting = Stay { start: :appeared(span(10, 9000)) }
  expect Timing { first_read_at: at(10) }.length(waiting, now: at(50)) == 40s
}
