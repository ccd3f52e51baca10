// Gathers a history's stays, and the lines that cast doubt on them, in the order of their report.
import zone { Zone }
import ./boots { BootState }
import ./clock_log { ClockLog }
import ./dating { Dating }
import ./history { Entry }
import ./lengths { Read, Stopwatch, Timing }
import ./report { Filter, Row }
import ./stays { Occupancy, Stay }
import ./updates { Change, Update }

pub type Line = row(Row) | stay(compartment: Text, Stay, Timing)

// A position is the number of a history's entry. A stay has that of its start.
data Placed { position: Int, line: Line }

data Compartment {
  occupancy: Occupancy,
  position: Int,  // of its stay
  stopwatch: Stopwatch,
}

// A finished line, and the index of the one before it in its boot's report. A boot shares the lines
// from before its reset, so they needn't be copied.
data Link { placed: Placed, previous: Size? }

// How the report stands in one boot.
data Branch {
  compartments: Map<Text, Compartment> = Map(),
  last_link: Size? = none,
  dating: Dating = Dating.new(),
}

Branch is BootState {
  fn boot_id(self) -> Str? { @dating.stamp?.boot }

  fn left_with(self, reported: Set<Text>) -> Branch {
    var kept = self
    for name in reported {
      edit compartment = kept.compartments.get(name) else continue
      compartment.occupancy.note_door_report(:maybe_left_open)
    }

    kept
  }
}

pub type Parcels {
  position: Int = 0,
  ranks: Map<Text, Int> = Map(),  // the order in which the history first names the compartments
  clock: ClockLog = ClockLog.new(),
  current: Branch = Branch {},
  earlier_boots: Map<Text, Branch> = Map(),
  links: List<Link> = [],
  comebacks: List<Placed> = [],  // These are printed whichever boot is current.
  warning: Row? = none,          // the latest notice, if it says that the cabinet isn't being seen
}

pub fn Parcels.new() -> Parcels { Parcels {} }

pub fn Parcels.add(edit self, entry: Entry) {
  @position += 1
  match entry {
    :notice(at, notice) => {
      if notice is :started { @clock.note_start(at) }
      @clock.note_line(at)
      @warning = match notice {
        :stopped | :unusable(_) => report.notice_row(at, notice)
        :started | :usable => none
      }
    }
    :update(update) => @apply(update)
  }
}

fn Parcels.apply(edit self, update: Update) {
  _ = boots.enter(edit @current, edit @earlier_boots, update)
  if update.comeback is some(span) {
    row = report.comeback_row(update.mark.stamp.boot, span)
    @comebacks.push(Placed { position: @position, line: :row(row) })
  }

  read = Read { point: @clock.now, ended_at: @current.dating.logged_at(update, @clock) }
  for name, change in update.changes {
    if not @ranks.has(name) { @ranks[name] = @ranks.size }
    if change.track is not none { @follow(name, change, update, read) }
  }

  @current.dating.follow(update, @clock)
  if read.ended_at is some(at) { @clock.note_line(at) }
  if update.clock_step is some(step) { @clock.note_step(step) }

  span = update.reset else return
  @keep(@position, :row(report.reset_row(span)))
  for name, edit compartment in @current.compartments {
    if not update.changes.has(name) { compartment.occupancy.note_reset() }
  }
}

fn Parcels.follow(edit self, name: Str, change: Change, update: Update, read: Read) {
  for event in change.events {
    is_printed = match event.what {
      :ambiguous(stretch) => stretch.hidden_parcels > 0
      :across_reset(_) => true
      else => false
    }

    if is_printed { @keep(@position, :row(report.event_row(name, event))) }
  }

  edit compartment = @current.compartments.get(name) else {
    occupancy = Occupancy.new(change, there_before_time(change, update))
    stopwatch = Stopwatch.new(read)
    @current.compartments[name] = Compartment { occupancy, position: @position, stopwatch }
    return
  }

  // This read is the first of any stay that it starts.
  if compartment.occupancy.stay is none {
    (compartment.position, compartment.stopwatch.first_read) = (@position, read)
  }

  ended = compartment.occupancy.follow(change, is_reset: update.reset is not none).map(stay => {
    Line.stay(name, stay, compartment.stopwatch.until_end(stay, @current.dating, @clock))
  })

  compartment.stopwatch.follow(change, @current.dating, @clock)
  if take ended is some(line) { @keep(compartment.position, line) }
}

// The time that's shown for a parcel in a compartment's first reading, which is where that line's
// range ends. A boot that comes back doesn't list a compartment again if the boot before it did.
fn there_before_time(change: Change, update: Update) -> Moment {
  span = change.events.first()?.span else update.comeback
  (span else panic("a first reading is listed, or comes with its boot")).to
}

fn Parcels.keep(edit self, position: Int, line: Line) {
  previous = replace(edit @current.last_link, @links.size)
  @links.push(Link { placed: Placed { position, line }, previous })
}

pub fn Parcels.lines(self, filter: Filter, waiting: Duration?, now: Moment) -> List<Line> {
  var placed = copy @comebacks, next = @current.last_link
  while next is some(index) {
    placed.push(@links[index].placed)
    next = @links[index].previous
  }

  for name, compartment in @current.compartments {
    stay = compartment.occupancy.stay else continue
    line: Line = :stay(name, stay, compartment.stopwatch.until_now(@clock))
    placed.push(Placed { position: compartment.position, line })
  }

  placed.retain(each => each.line.passes(filter, waiting, now))

  // The cabinet's lines have no rank, and come first. A stretch comes before the deposit in it.
  placed.sort_by(each => {
    rank = each.line.compartment().map(name => @ranks[name])
    (rank else -1, each.position, each.line is :stay(_, _, _))
  })

  var lines = placed.map(each => each.line)
  if @warning is some(row) { lines.push(:row(row)) }
  lines
}

fn Line.passes(self, filter: Filter, waiting: Duration?, now: Moment) -> Bool {
  match self {
    :row(row) => waiting is none and filter.keeps(row)
    :stay(name, stay, timing) => {
      if waiting is some(least) and (stay.end is not none or timing.length(stay, now) < least) {
        return false
      }

      filter.keeps_stay(name, stay)
    }
  }
}

fn Line.compartment(self) -> Str? {
  match self {
    :row(row) => row.compartment
    :stay(name, _, _) => name
  }
}

pub fn Line.text(self, now: Moment, local: Zone) -> Text {
  match self {
    :row(row) => row.line(local)
    :stay(name, stay, timing) => report.stay_line(name, stay, timing.length(stay, now), local)
  }
}
