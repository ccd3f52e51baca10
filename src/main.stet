// door-history watch STATUS HISTORY
// door-history show HISTORY
// door-history parcels HISTORY
import cli
import io
import sockets
import system
import tasks
import unix
import zone { Zone }
import ./history { Entry }
import ./parcels { Parcels }
import ./report { Filter }
import ./watcher

const stop_signals: List<unix.SignalKind> = [:int, :term, :hup]

// A watcher that's held up for this long after a signal is killed, which loses no opening.
const time_to_stop = 5s

// Keeps a history of a parcel locker cabinet, from the status file that it keeps overwriting.
type Command =
  | watch(status: cli.File, history: cli.File, WatchOptions)   // add to a history until stopped
  | show(history: cli.File, FilterOptions)                     // print a history
  | parcels(history: cli.File, FilterOptions, ParcelsOptions)  // print each parcel's stay

data WatchOptions {
  left_open: Interval = 2m,  // report a door that's been open for this long
  poll: Interval = 1s,       // read the file at least this often
  lag: Duration?,            // the longest that the controller takes to write a change
}

type Interval = Duration where it > 0s, "must be longer than 0s"

data FilterOptions {
  compartment: Text?,  // leave out the other compartments
  since: Moment?,      // leave out what was over before this, such as 2027-01-07T09:00:00+01:00
  until: Moment?,      // leave out what began after this
}

data ParcelsOptions {
  waiting: Duration?,  // print only the stays that have had no pickup logged for this long
}

fn FilterOptions.is_backward(self) -> Bool {
  @since is some(from) and @until is some(to) and from > to
}

fn FilterOptions.filter(self) -> Filter {
  Filter { compartment: @compartment, since: @since, until: @until }
}

Command is cli.Cli

WatchOptions is cli.Cli {
  left_open as "--left-open DURATION"
  poll as "--poll DURATION"
  lag as "--lag DURATION"
}

FilterOptions is cli.Cli {
  compartment as "-c --compartment NAME"
  since as "--since TIME"
  until as "--until TIME"
}

ParcelsOptions is cli.Cli { waiting as "--waiting DURATION" }

// The period is checked last, so that an option that can't be read is reported first.
fn read_command() -> Command {
  command = cli.read<Command>("door-history")
  if command is :show(_, chosen) | :parcels(_, chosen, _) and chosen.is_backward() {
    fail cli.invalid("door-history", "--since is after --until")
  }

  command
}

fn complain(exit_code: u8, message: Str) -> u8 {
  io.report(exit_code, "door-history: {system.unquoted_line(message)}")
}

// Cancels `work` at a signal to stop, or when its output is closed, and returns its exit code.
fn until_stopped(work: fn() -> u8) -> u8 {
  (exit_code, signal) = sockets.until_signal(stop_signals, time_to_stop, () => {
    // Only a queue gets a signal that was ignored at startup, as SIGINT is after a script's `&`.
    sockets.receive_signals(stop_signals, signals => {
      tasks.cancel_when(work, () => { _ = signals.next() })
    })
  })

  if signal is some(:pipe) { Signals.exit_with_signal(:pipe) }
  exit_code
}

// The file needn't exist yet. A path that can't be reached is left for the watcher to report.
fn is_one_file(one: Path, other: Path) -> Bool {
  (io.is_same_file(one, other) or (io.is_within(one, other) and io.is_within(other, one))) catch _ {
    false
  }
}

fn watch(status: Path, history_path: Path, options: watcher.Options) -> u8 {
  if is_one_file(status, history_path) {
    return complain(2, "the status file can't also be the history")
  }

  until_stopped(() => {
    watcher.run(status, history_path, options) catch e {
      return match e {
        io.Error { reason: :busy, .. } =>
          complain(1, "{history_path.display()}: another watcher is writing to it")
        io.Error(problem) => complain(1, "{problem.unquoted()}")
        history.Unreadable(problem) => complain(1, "{history_path.display()}: {problem}")
      }
    }

    0
  })
}

// Why a history doesn't answer what was asked of it.
type Problem = unusable(message: Text) | no_such_compartment(name: Text)

// Passes on each entry.
fn read_history(path: Path, compartment: Text?, visit: fn(Entry)) -> Problem? {
  var unknown = compartment
  history.read(path, entry => {
    if unknown is some(name) and report.has_row_about(entry, name) { unknown = none }
    visit(entry)
  }) catch e {
    return Problem.unusable(match e {
      io.Error(problem) => "{problem.unquoted()}"
      history.Unreadable(problem) => "{path.display()}: {problem}"
    })
  }

  Problem.no_such_compartment(try unknown)
}

// Returns the exit code.
fn end_report(problem: Problem?) -> u8 {
  match problem {
    none => 0
    some(:unusable(message)) => complain(1, message)
    some(:no_such_compartment(name)) =>
      complain(2, "the history has no such compartment: {report.describe_compartment(name)}")
  }
}

fn show(path: Path, filter: Filter, local: Zone) -> u8 {
  problem = read_history(
    path,
    filter.compartment,
    entry => for row in report.rows(entry) {
      if filter.keeps(row) { Console.print(row.line(local)) }
    },
  )

  end_report(problem)
}

fn show_parcels(path: Path, filter: Filter, waiting: Duration?, local: Zone) -> u8 {
  var found = Parcels.new()
  problem = read_history(path, filter.compartment, entry => found.add(entry))

  // What couldn't be read might have ended any stay.
  if problem is not some(:unusable(_)) {
    now = Clock.now()
    for line in found.lines(filter, waiting, now) { Console.print(line.text(now, local)) }
  }

  end_report(problem)
}

fn main() -> u8 {
  command = read_command() catch e { return cli.report(e) }
  local = zone.local(system.time_zone()) catch e { return complain(2, "{e}") }
  match command {
    :watch(status, file, WatchOptions { left_open, poll, lag }) =>
      watch(status.path(), file.path(), watcher.Options { max_open: left_open, poll, lag, local })
    :show(file, chosen) => show(file.path(), chosen.filter(), local)
    :parcels(file, chosen, ParcelsOptions { waiting }) =>
      show_parcels(file.path(), chosen.filter(), waiting, local)
  }
}
