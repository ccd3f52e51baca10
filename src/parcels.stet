// Gathers a history's stays, and the lines that cast doubt on them, in the order of their report.
import zone { Zone }
import ./cabinet { Change, Update }
import ./history { Entry }
import ./report { Row }
import ./stays { Occupancy, Stay }

pub type Line = row(Row) | stay(compartment: Text, Stay)

// A position is the number of a history's entry. A stay has that of its start.
data Placed { position: Int, line: Line }

data Compartment { occupancy: Occupancy, stay_position: Int }

pub type Parcels {
  position: Int = 0,
  ranks: Map<Text, Int> = Map(),  // the order in which the history first names the compartments
  compartments: Map<Text, Compartment> = Map(),
  finished: List<Placed> = [],
  warning: Row? = none,  // the latest notice, if it says that the cabinet isn't being seen
}

pub fn Parcels.new() -> Parcels { Parcels {} }

pub fn Parcels.add(edit self, entry: Entry) {
  @position += 1
  match entry {
    :notice(at, notice) => @warning = match notice {
      :stopped | :unusable(_) => report.notice_row(at, notice)
      :started | :usable => none
    }
    :update(update) => @apply(update)
  }
}

fn Parcels.apply(edit self, update: Update) {
  for name, change in update.changes {
    if not @ranks.has(name) { @ranks[name] = @ranks.size }
    if change.track is not none { @follow(name, change, update) }
  }

  span = update.reset else return
  @keep(@position, :row(report.reset_row(span)))
  for name, edit compartment in @compartments {
    if not update.changes.has(name) {
      _ = compartment.occupancy.follow(Change { track: none, events: [] }, is_reset: true)
    }
  }
}

fn Parcels.follow(edit self, name: Str, change: Change, update: Update) {
  for event in change.events {
    is_printed = match event.what {
      :ambiguous(stretch) => stretch.hidden_parcels > 0
      :across_reset(_) => true
      else => false
    }

    if is_printed { @keep(@position, :row(report.event_row(name, event))) }
  }

  edit compartment = @compartments.get(name) else {
    occupancy = Occupancy.new(change, end_of_first_read(change))
    @compartments[name] = Compartment { occupancy, stay_position: @position }
    return
  }

  if compartment.occupancy.stay is none { compartment.stay_position = @position }
  ended = compartment.occupancy.follow(change, is_reset: update.reset is not none) else return
  @keep(compartment.stay_position, :stay(name, ended))
}

fn end_of_first_read(change: Change) -> Moment {
  listing = change.events.first()?.span
  (listing else panic("a first reading is listed")).to
}

fn Parcels.keep(edit self, position: Int, line: Line) { @finished.push(Placed { position, line }) }

pub fn Parcels.lines(self) -> List<Line> {
  var placed = copy @finished
  for name, compartment in @compartments {
    stay = compartment.occupancy.stay else continue
    placed.push(Placed { position: compartment.stay_position, line: :stay(name, stay) })
  }

  // The cabinet's lines have no rank, and come first. A stretch comes before the deposit in it.
  placed.sort_by(each => {
    rank = each.line.compartment().map(name => @ranks[name])
    (rank else -1, each.position, each.line is :stay(_, _))
  })

  var lines = placed.map(each => each.line)
  if @warning is some(row) { lines.push(:row(row)) }
  lines
}

fn Line.compartment(self) -> Str? {
  match self {
    :row(row) => row.compartment
    :stay(name, _) => name
  }
}

pub fn Line.text(self, now: Moment, local: Zone) -> Text {
  match self {
    :row(row) => row.line(local)
    :stay(name, stay) => report.stay_line(name, stay, now, local)
  }
}
