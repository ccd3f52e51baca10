type Happening = start_behind(u8) | step(i8)

// The rule, for a length that has all of these in it.
fn slowly_taken_off(happenings: [Happening]) -> Duration {
  var owed = 0s, taken_off = 0s
  for happening in happenings {
    match happening {
      :start_behind(difference) => owed += Int(difference) * 1s
      :step(step) => if step > 0 {
        taken_off += max(Int(step) * 1s - owed, 0s)
        owed = max(owed - Int(step) * 1s, 0s)
      }
    }
  }

  taken_off
}

test "between any two points, steps forward first make up the differences of the starts" (
  happenings: List<Happening>,
) {
  var clock = ClockLog.new(), now = Moment.epoch()
  var points: List<Point> = [clock.now()]
  clock.note_line(now)
  for happening in happenings {
    match happening {
      :start_behind(difference) => {
        now -= Int(difference) * 1s
        clock.note_start(now)
        clock.note_line(now)
      }
      :step(step) => {
        now += Int(step) * 1s
        clock.note_step(Int(step) * 1s)
      }
    }

    points.push(clock.now())
  }

  for first, point in points {
    for last in first..points.size {
      expect clock.taken_off(point, points[last].steps.forward)
        == slowly_taken_off(happenings[first..last]).ms()
    }
  }
}
