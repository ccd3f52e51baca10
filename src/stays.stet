// Pairs one compartment's deposits and pickups. A stay is a run of readings that are all occupied.
part stays_rules

import ./compartment { Gap }
import ./events { Event, Evidence, Span }
import ./snapshot { Contents, Reading }
import ./tracks { Absence }
import ./updates { Change }

pub type Start = deposit(Span, Evidence) | appeared(Span) | there_before(Moment)
pub type End = pickup(Span, Evidence) | vanished(Span)

// What was logged of the door during a stay. Its first closing only ends the deposit's opening.
pub type DoorUse = unopened | opened | reopened

pub type DoorReport = maybe_left_open | left_open

pub data Stay {
  start: Start,
  end: End? = none,
  may_be_swapped: Bool = false,
  door_use: DoorUse = :unopened,
  door_report: DoorReport? = none,
  absence: Absence? = none,  // while the file doesn't list its compartment
}

// What's remembered about one compartment.
pub type Occupancy {
  pub readonly stay: Stay? = none,  // the one that hasn't ended
  last_line: DoorReport? = none,    // It's none if that line was anything else.
}

pub fn Start.span(self) -> Span? {
  match self {
    :deposit(span, _) | :appeared(span) => span
    :there_before(_) => none
  }
}

pub fn End.span(self) -> Span {
  match self {
    :pickup(span, _) | :vanished(span) => span
  }
}

// Starts from a compartment's first change, which came of a read that ended at `read_at`.
pub fn Occupancy.new(first: Change, read_at: Moment) -> Occupancy {
  claim (result.stay is not none) == (first.track?.reading.contents == :occupied)
  claim if result.stay is some(stay) { stay == Stay { start: :there_before(read_at) } }

  if first.track?.reading.contents != :occupied { return Occupancy {} }
  Occupancy { stay: Stay { start: :there_before(read_at) } }
}

// Moves on by one version's change, and returns the stay that it ends.
pub fn Occupancy.follow(edit self, change: Change, is_reset: Bool) -> Stay? {
  spec before = (old self).contents()
  spec after = change.track?.reading.contents else before
  spec is_sound = lead(change.events, before, after)

  // There's an unfinished stay just while the compartment is occupied.
  claim if is_sound {
    @contents() == after and (result is not none) == (before is :occupied and after is :empty)
  }

  // A deposit starts the new stay, and a pickup ends the one that was there.
  claim if is_sound {
    every event in change.events { is_told_by(event, @stay, result) }
  }

  // That one keeps its start and any doubt about it, and remembers a reset while it's unlisted.
  claim if is_sound and old @stay is some(was) {
    (result else @stay) is some(stay)
      and stay.start == was.start
      and stay.may_be_swapped == (was.may_be_swapped or was.is_put_in_doubt(change, is_reset))
      and stay.absence == if change.track is some(track) { track.absence } else { was.absence }
  }

  // A new one begins with no doubt.
  claim if is_sound and before is :empty and @stay is some(stay) {
    not stay.may_be_swapped and stay.absence is none
  }

  if edit @stay is some(stay) { stay.follow_reading(change, is_reset) }
  var ended: Stay? = none
  for index, event in change.events {
    invariant if is_sound {
      has_moved = change.events[..index].any(each => may_move_parcel(each))
      @contents() == (if has_moved { after } else { before })
        and (ended is not none) == (has_moved and before is :occupied and after is :empty)
    }

    if @note(event) is some(stay) { ended = stay }
  }

  ended
}

// Takes in a reset that brought no change for this compartment. A parcel that's unlisted is put in
// doubt only once it's back.
pub fn Occupancy.note_reset(edit self) {
  claim @stay == (old @stay).map(was => {
    Stay { ..was, may_be_swapped: was.may_be_swapped or was.absence is none }
  })

  if edit @stay is some(stay) and stay.absence is none { stay.may_be_swapped = true }
}

// A reset logs nothing for a compartment that looks unused, so the events alone wouldn't show all
// of the doubt.
fn Stay.follow_reading(edit self, change: Change, is_reset: Bool) {
  spans_reset = is_reset or @absence?.spans_reset == true
  if change.track is some(track) {
    @absence = track.absence
    if track.reading.contents is :empty { return }
  }

  has_doubt = change.events.any(event => event.what is :ambiguous(_) | :impossible(_))
  if @absence is none and (spans_reset or has_doubt) { @may_be_swapped = true }
}

// Takes in the compartment's next line, and returns the stay that it ends.
fn Occupancy.note(edit self, event: Event) -> Stay? {
  line_before = @last_line.take()
  match event.what {
    :step(:deposit) => @stay = Stay {
      start: :deposit(event.span, event.evidence),
      door_report: line_before,
    }
    :step(:pickup) => return @finish(:pickup(event.span, event.evidence))
    :impossible(reading) => {
      if reading.contents is :empty { return @finish(:vanished(event.span)) }
      if @stay is none { @stay = Stay { start: :appeared(event.span) } }
    }
    :step(:opened) => @move_door(from: :unopened, to: :opened)
    :step(:closed) => @move_door(from: :opened, to: :reopened)
    :left_open => @note_door_report(:left_open)
    :maybe_left_open => @note_door_report(:maybe_left_open)
    :listed(_) | :unlisted | :ambiguous(_) | :across_reset(_) => {}
  }

  none
}

fn Occupancy.finish(edit self, end: End) -> Stay? {
  stay = try @stay.take()
  Stay { ..stay, end }
}

fn Occupancy.move_door(edit self, from: DoorUse, to: DoorUse) {
  if edit @stay is some(stay) and stay.door_use == from { stay.door_use = to }
}

pub fn Occupancy.note_door_report(edit self, report: DoorReport) {
  @last_line = report
  if edit @stay is some(stay) and stay.door_report != :left_open { stay.door_report = report }
}
