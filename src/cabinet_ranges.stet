// Where the time range of what a version brings begins and ends.
part of cabinet

// A controller that's down looks like a quiet one, so no read narrows the ranges of a reset.
fn Boot.span_to(self, look: Look) -> Span {
  if @gap_to(look.snapshot.stamp) is not :reset { return @narrowed_span_to(look) }
  Span.between(@last_written_at(look), look.read.to)
}

fn Boot.narrowed_span_to(self, look: Look) -> Span {
  spec date = @mark?.written_at else look.written_at

  // A lag never makes a range wider, or moves its end.
  claim result.from >= min(date, look.read.to) and result.to == max(date, look.read.to)

  // Nor does it leave out any time at which a change could have gone unwritten at the last read.
  claim every time: Moment {
    if date <= time <= look.read.to and time >= (@quiet_until else date) {
      result.from <= time <= result.to
    }
  }

  var from = @last_written_at(look)

  // It's only after this read if the clock has just been set back.
  if @quiet_until is some(quiet) and quiet <= look.read.from { from = max(from, quiet) }
  Span.between(from, look.read.to)
}

fn Boot.last_written_at(self, look: Look) -> Moment { @mark?.written_at else look.written_at }
