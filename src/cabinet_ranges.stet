// Where the time range of what a version brings begins and ends.
part of cabinet

// The range of what happened between the latest version and this read. A lag narrows it unless
// there was a reset, since a controller that's down looks like a quiet one.
fn Boot.span_to(self, look: Look, is_reset: Bool) -> Span {
  spec date = @mark?.written_at else look.written_at

  // A lag never makes a range wider, or moves its end.
  claim result.from >= min(date, look.read.to) and result.to == max(date, look.read.to)

  // Nor does it leave out any time at which a change could have gone unwritten at the last read.
  claim every time: Moment {
    if date <= time <= look.read.to and (is_reset or time >= (@quiet_until else date)) {
      result.from <= time <= result.to
    }
  }

  var from = @last_written_at(look)

  // It's only after this read if the clock has just been set back.
  if not is_reset and @quiet_until is some(quiet) and quiet <= look.read.from {
    from = max(from, quiet)
  }

  Span.between(from, look.read.to)
}

fn Boot.last_written_at(self, look: Look) -> Moment { @mark?.written_at else look.written_at }
