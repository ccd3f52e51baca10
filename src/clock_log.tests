type Happening = start_behind(u8) | step(i8) | start_after_years

// The rule, for a length that has all of these in it.
fn slowly_taken_off(happenings: [Happening]) -> Duration {
  var owed = 0s, taken_off = 0s
  for happening in happenings {
    match happening {
      :start_behind(difference) => owed += Int(difference) * 1s
      :start_after_years => owed = 0s
      :step(step) => if step > 0 {
        taken_off += max(Int(step) * 1s - owed, 0s)
        owed = max(owed - Int(step) * 1s, 0s)
      }
    }
  }

  taken_off
}

const year = 365 * 24h

fn ClockLog.start(edit self, edit now: Moment, pause: Duration) {
  now += pause
  @note_start(now)
  @note_line(now)
}

test "between any two points, steps forward first make up the differences of the starts" (
  happenings: List<Happening>,
) {
  var clock = ClockLog.new(), now = Moment.epoch()
  var points: List<ClockPoint> = [clock.now]
  clock.note_line(now)
  for happening in happenings {
    match happening {
      :start_behind(difference) => clock.start(edit now, -Int(difference) * 1s)
      :start_after_years => clock.start(edit now, 2 * year)
      :step(step) => {
        now += Int(step) * 1s
        clock.note_step(Int(step) * 1s)
      }
    }

    points.push(clock.now)
  }

  for first, point in points {
    for last in first..points.size {
      expect clock.taken_off(point, points[last])
        == Millis(slowly_taken_off(happenings[first..last]).ms())
    }
  }
}

test "only a start that's over a year late, and by all that's owed, settles a difference" {
  (difference, pause, is_settled) = each(
    (57 * year, 57 * year, true),
    (57 * year, 57 * year - 1s, false),
    (1h, year + 1s, true),
    (1h, year, false),
  )
  var clock = ClockLog.new(), now = Moment.epoch() + 57 * year
  clock.note_line(now)
  clock.start(edit now, -difference)
  clock.start(edit now, pause)
  clock.note_step(1m)
  expect clock.taken_off(ClockPoint.beginning(), clock.now) == if is_settled { 60_000 } else { 0 }
}
