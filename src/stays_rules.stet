// The terms in which the claims about stays state the rules of NOTES.md.
part of stays

// Says that its parcel may have come out at this time, going by the stay's line. That's by the
// clock that its end's range goes by.
pub spec fn Stay.may_end_at(self, came_out: Moment, now: Moment) -> Bool {
  match @end {
    some(:pickup(span, _) | :vanished(span)) => span.from <= came_out <= span.to
    none => now <= came_out
  }
}

spec fn Occupancy.contents(self) -> Contents {
  if @stay is none { :empty } else { :occupied }
}

spec fn may_move_parcel(event: Event) -> Bool {
  event.what is :step(:deposit | :pickup) | :impossible(_)
}

// Says that the events take the contents from `before` to `after`, by one line at most.
spec fn lead(events: [Event], before: Contents, after: Contents) -> Bool {
  (before == after or events.any(event => may_move_parcel(event)))
    and (every one in 0..events.size, other in 0..one {
      not (may_move_parcel(events[one]) and may_move_parcel(events[other]))
    })
    and every event in events {
      match event.what {
        :step(:deposit) => before is :empty and after is :occupied
        :step(:pickup) => before is :occupied and after is :empty
        :impossible(reading) => reading.contents == after
        else => true
      }
    }
}

// The claims of `Occupancy.follow` apply to whatever is inferred between two readings.
pub proof fn inferred_events_lead(before: Reading, after: Reading, gap: Gap, span: Span) {
  claim lead(compartment.events_between(before, after, gap, span), before.contents, after.contents)
}

// Says that a deposit is the start of the unfinished stay, and a pickup the end of the other.
spec fn is_told_by(event: Event, unfinished: Stay?, ended: Stay?) -> Bool {
  match event.what {
    :step(:deposit) => unfinished?.start == :deposit(event.span, event.evidence)
    :step(:pickup) => ended?.end == :pickup(event.span, event.evidence)
    else => true
  }
}

// Says that it's read as occupied again, after a reset, a stretch or an impossible change.
spec fn Stay.is_put_in_doubt(self, change: Change, is_reset: Bool) -> Bool {
  is_read_as_occupied = match change.track {
    some(track) => track.absence is none and track.reading.contents is :occupied
    none => @absence is none
  }

  is_read_as_occupied
    and (is_reset
      or (@absence is some(absence) and absence.spans_reset)
      or any event in change.events { event.what is :ambiguous(_) | :impossible(_) })
}
