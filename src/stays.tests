import ./events { Happening, Stretch }
import ./snapshot { Contents, Reading }
import ./tracks { Track }

fn at(second: Int) -> Moment { Moment.from_seconds(second) }

fn span(from: Int, to: Int) -> Span { Span.between(at(from), at(to)) }

fn reading(contents: Contents) -> Reading { Reading { door: :closed, contents, counter: 0 } }

// A change whose events all happened between seconds 10 and 20.
fn change_to(contents: Contents, happenings: [Happening] = []) -> Change {
  Change {
    track: Track { reading: reading(contents) },
    events: happenings.map(what => Event { what, evidence: :inferred, span: span(10, 20) }),
  }
}

fn starting(contents: Contents) -> Occupancy { Occupancy.new(change_to(contents), read_at: at(5)) }

fn stay_after(before: Contents, happenings: [Happening]) -> Stay? {
  var occupancy = starting(before)
  expect occupancy.follow(change_to(:occupied, happenings), is_reset: false) is none
  occupancy.stay
}

const stretch: Happening = :ambiguous(Stretch { openings: 3, hidden_parcels: 1 })

test "a stay starts with a deposit, an impossible change or the first reading" {
  expect starting(:empty).stay is none
  expect starting(:occupied).stay == Stay { start: :there_before(at(5)) }
  expect stay_after(:empty, [stretch, :step(:deposit)])
    == Stay { start: :deposit(span(10, 20), :inferred) }
  expect stay_after(:empty, [:impossible(reading(:occupied))])
    == Stay { start: :appeared(span(10, 20)) }
}

test "a stay ends with a pickup or an impossible change, and the doubt in that isn't a swap" {
  (happenings, end, is_reset) = each<(List<Happening>, End, Bool)>(
    ([stretch, :step(:pickup)], :pickup(span(10, 20), :inferred), false),
    ([:across_reset(reading(:empty)), :step(:pickup)], :pickup(span(10, 20), :inferred), true),
    ([:impossible(reading(:empty))], :vanished(span(10, 20)), false),
  )
  var occupancy = starting(:occupied)
  expect occupancy.follow(change_to(:empty, happenings), is_reset)
    == Stay { start: :there_before(at(5)), end }
  expect occupancy.stay is none
}

test "a parcel may have been swapped in a stretch, an impossible change or a silent reset" {
  (change, is_reset) = each(
    (change_to(:occupied, [stretch]), false),
    (change_to(:occupied, [:impossible(reading(:occupied))]), false),
    (change_to(:occupied), true),
    (Change { track: none, events: [] }, true),
  )
  var occupancy = starting(:occupied)
  expect occupancy.follow(change, is_reset) is none
  expect occupancy.stay == Stay { start: :there_before(at(5)), may_be_swapped: true }
}

test "a reset that brings a compartment no change puts only a listed parcel in doubt" {
  absence = each<Absence?>(none, Absence { since: at(10), spans_reset: true })
  var occupancy = Occupancy { stay: Stay { start: :there_before(at(5)), absence } }
  occupancy.note_reset()
  expect occupancy.stay?.may_be_swapped == (absence is none)
}

test "a parcel that's unlisted at a reset may have been swapped once it's back" {
  absence = Absence { since: at(10), spans_reset: each(false, true) }
  var occupancy = starting(:occupied)
  unlisted = Change { track: Track { reading: reading(:occupied), absence }, events: [] }
  expect occupancy.follow(unlisted, absence.spans_reset) is none
  expect occupancy.stay == Stay { start: :there_before(at(5)), absence }

  expect occupancy.follow(change_to(:occupied), is_reset: false) is none
  expect occupancy.stay == Stay { start: :there_before(at(5)), may_be_swapped: absence.spans_reset }
}

test "a door is reopened only if it opens and then closes during the stay" {
  opened: Happening = :step(:opened)
  closed: Happening = :step(:closed)
  expect stay_after(:empty, [opened, :step(:deposit), closed])?.door_use == :unopened
  expect stay_after(:occupied, [closed, opened])?.door_use == :opened
  expect stay_after(:occupied, [opened, closed, opened])?.door_use == :reopened
}

test "a door report counts during a stay, or as the last line before its deposit" {
  deposit: Happening = :step(:deposit)
  expect stay_after(:empty, [:left_open, deposit])?.door_report == :left_open
  expect stay_after(:empty, [:maybe_left_open, deposit])?.door_report == :maybe_left_open
  expect stay_after(:empty, [:maybe_left_open, stretch, deposit])?.door_report is none
  expect stay_after(:empty, [:left_open, deposit, :maybe_left_open])?.door_report == :left_open
  expect stay_after(:occupied, [:maybe_left_open, :left_open])?.door_report == :left_open
}
