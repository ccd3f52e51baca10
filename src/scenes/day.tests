// A drawn day in the life of a cabinet and its watchers. Time passes in ticks, and after each one
// the history's new entries are audited against the model.
import io
import sim
import server/scenarios {
  HostProcess, main_host, move_clock, power_loss, remove_file, start_command, wait, write_file,
}
import ../audit { Audit }
import ../events { Span }
import ../main { on_machine }
import ../model { Action, Model, Name }
import ../report
import ../updates { Update }
import ./drawn { ClockStep, Lag, lag_option, move_time, saved_updates, tick }
import ./machine { machine_time, stop }

type Ticks = Int where 1 <= it <= 8
type Ending = terminate | kill | cut_power
type Spoiler = torn | missing | old_copy(u8)

type Move =
  | act(Action)
  | use_door(Name, Ticks)  // Opens or closes it, and leaves it so.
  | pause(Ticks)
  | stop_or_start(Ending)
  | spoil_or_mend(Spoiler)        // No version reaches a spoiled file.
  | set_clock(ClockStep, Action)  // The action wakes a watcher that seldom polls.

type Moves = List<Move> where it.size <= 24

type Day {
  options: Text,
  poll: Duration,
  model: Model,
  audits: List<Audit>,
  watcher: HostProcess? = none,
  is_spoiled: Bool = false,
  updates: List<Update> = [],  // those that have been audited
}

fn Day.begin(poll: Duration, left_open: Duration, lag: Duration?, reads_take_time: Bool) -> Day {
  var day = Day {
    options: "--poll {poll.ms()}ms --left-open {left_open.ms()}ms {lag_option(lag)}",
    poll,
    model: Model.new(machine_time()),
    audits: Name.all.map(name => Audit.new(name, left_open, lag, reads_take_time)),
  }

  day.publish()
  day.make(:stop_or_start(:terminate))
  day
}

fn Day.make(edit self, move: Move) {
  match move {
    :act(action) => @act(action)
    :use_door(name, _) => @act(:move_door(name))
    :pause(_) => {}
    :stop_or_start(ending) => match @watcher.take() {
      some(watcher) => @end(watcher, ending)
      none => @watcher = start_command("watch status history {@options}")
    }
    :spoil_or_mend(spoiler) => {
      @is_spoiled = not @is_spoiled
      if @is_spoiled { @spoil(spoiler) } else { @act(:idle) }
    }
    :set_clock(seconds, action) => {
      // A watcher can't tell that the clock was set before it started (README.md).
      if @watcher is not none { @set_clock(Duration.from_seconds(seconds)) }
      @act(action)
    }
  }

  ticks = if move is :use_door(_, count) | :pause(count) { count } else { 1 }
  for _ in 0..ticks { @pass_tick(after: move) }
}

fn Day.act(edit self, action: Action) {
  @model.act(action, machine_time())
  if not @is_spoiled { @publish() }
}

// From then on, the truth is told by the clock as it's now set.
fn Day.set_clock(edit self, step: Duration) {
  move_clock(step)
  @model.set_clock(step)
  for edit audit in @audits { audit.set_clock(step) }
}

fn Day.publish(edit self) {
  write_file("status", @model.latest().file())
  stat = main_host().run_function(() => io.stat("status")) else panic("it was just written")
  @model.set_file_date(stat.modified.moment())
}

fn Day.end(edit self, watcher: HostProcess, ending: Ending) {
  for edit audit in @audits { audit.note_stop() }
  match ending {
    :terminate => return stop(watcher)
    :kill => watcher.signal(:kill)
    :cut_power => {
      // The status file is the controller's to keep.
      main_host().run_function(() => if io.exists("status") { io.sync_all(["status", "."]) })
      power_loss()
    }
  }

  expect watcher.wait_for_exit(1s) is not none
  for edit audit in @audits { audit.note_kill() }
}

fn Day.spoil(self, spoiler: Spoiler) {
  match spoiler {
    :torn => write_file("status", "begin 8 boot 0\nleft open occupied 9\nend 7 boot 0\n")
    :missing => remove_file("status")
    :old_copy(pick) => {
      copies = @old_copies()
      write_file("status", if copies.is_empty() { "" } else { copies[pick % copies.size] })
    }
  }
}

// The files that the history shows to be old: it has a later version, or their boot and a later
// one.
fn Day.old_copies(self) -> List<Text> {
  stamps = @updates.map(update => update.mark.stamp)
  latest = stamps[stamps.size - 1]
  @model.versions.filter_map(version => {
    boot = "{version.boot}"
    is_old = if boot == latest.boot {
      version.number < latest.version
    } else {
      stamps.any(stamp => stamp.boot == boot)
    }

    if is_old { version.file() } else { none }
  })
}

fn Day.pass_tick(edit self, after: Move) {
  began_at = machine_time()
  wait(tick)
  updates = saved_updates()
  expect updates.starts_with(@updates)
  news = updates[@updates.size..]
  if @watcher is none or @is_spoiled {
    // Setting the clock moves the times that are saved, but logs nothing.
    for update in news.filter(update => update.is_news()) {
      expect after is :set_clock(_, _) and report.rows(:update(update)).is_empty()
    }
  } else {
    for name in Name.all {
      events = news.flat_map(update => copy update.events_of(name.name))
      @audits[Int(name)].check(@model, events, Span.between(began_at, machine_time()))
      now = machine_time()
      @audits[Int(name)].note_last_read(Span.between(now - @poll - move_time, now + move_time))
    }
  }

  @updates = updates
}

table Poll    | interval: Duration {
  often       | 700ms
  seldom      | 7s
  hardly_ever | 1h
}

type Seconds = Int where 0 <= it <= 12

test "the history is true to the cabinet, through restarts, unusable spells and clock changes" (
  poll: Poll,
  left_open: Seconds,
  lag: Lag,
  reads_take_time: Bool,
  moves: Moves,
) with scenarios {
  if not reads_take_time { sim.set_max_delay(0ms) }
  on_machine(() => {
    // The half second keeps a door from falling due just as a tick ends, when either answer is
    // right.
    max_open = Duration.from_seconds(left_open) + 500ms
    var day = Day.begin(poll.interval, max_open, lag.longest, reads_take_time)
    for move in moves { day.make(move) }
  })
}
