// A drawn mix-up, in which any version of three cabinets may turn up in one watcher's file.
import server/scenarios { HostProcess, move_clock, start_command, wait, write_file }
import ../ledger { Ledger }
import ../main { on_machine }
import ../model { Action, Model, Version }
import ./drawn { ClockStep, Lag, lag_option, saved_updates, tick }
import ./machine { events_in, machine_time, stop }

type Source = first | second | third

type Mistake =
  | run(Source, Action, Action)  // It writes two versions, and each reaches the file.
  | run_idle(Source)
  | stray(Source, Action)
  | unread(Source, Action)  // It writes a version that doesn't reach the file.
  | copies(Source, u8)      // Two of its old versions turn up, in rising order.
  | tear
  | linger
  | set_clock(ClockStep)
  | stop_or_start(is_killed: Bool)
  | restart(is_killed: Bool)

type Mistakes = List<Mistake> where it.size <= 24

type MixUp {
  models: List<Model>,
  // This is an odd number of seconds, so that no door falls due just as a tick ends.
  ledger: Ledger = Ledger.new(max_open: 5s),
  file: Version? = none,
  watcher: HostProcess? = none,
  lines_checked: Int = 0,
  lag: Duration?,
}

fn MixUp.make(edit self, mistake: Mistake) {
  match mistake {
    :run(source, one, other) => for action in [one, other] { @make(:stray(source, action)) }
    :run_idle(source) => for _ in 0..3 { @make(:stray(source, :idle)) }
    :stray(source, action) => {
      @make(:unread(source, action))
      @put(@models[Int(source)].latest())
    }
    :unread(source, action) => @models[Int(source)].act(action, machine_time())
    :copies(source, pick) => {
      versions = copy @models[Int(source)].versions
      for version in versions.last_items(pick % versions.size + 1).first_items(2) { @put(version) }
    }
    :tear => {
      write_file("status", "begin 8 boot 0\nleft open occupied 9\nend 7 boot 0\n")
      @file = none
      @pass_tick()
    }
    :linger => for _ in 0..2 { @pass_tick() }
    :set_clock(seconds) => if @watcher is not none {
      move_clock(Duration.from_seconds(seconds))
      @ledger.set_clock(Duration.from_seconds(seconds))
      @pass_tick()
    }
    :restart(is_killed) => for _ in 0..2 { @make(:stop_or_start(is_killed)) }
    :stop_or_start(is_killed) => {
      if @watcher.take() is some(watcher) {
        @end(watcher, is_killed)
      } else {
        @watcher = start_command("watch status history --left-open 5s {lag_option(@lag)}")
        @lines_checked = 0
      }

      @pass_tick()
    }
  }
}

fn MixUp.end(edit self, watcher: HostProcess, is_killed: Bool) {
  @ledger.note_stop()
  if not is_killed { return stop(watcher) }
  watcher.signal(:kill)
  expect watcher.wait_for_exit(1s) is not none
  if saved_updates().last() is some(update) { @ledger.note_kill(update.mark.stamp.version) }
}

fn MixUp.put(edit self, version: Version) {
  write_file("status", version.file())
  @file = Version { ..version, file_date: machine_time() }
  @pass_tick()
}

fn MixUp.pass_tick(edit self) {
  began_at = machine_time()
  wait(tick)
  watcher = @watcher else return
  lines = events_in(watcher.stdout())
  news = lines[replace(edit @lines_checked, lines.size)..]
  if @file is some(version) {
    @ledger.check(version, began_at, machine_time(), news)
  } else {
    expect news.is_empty()
  }
}

test "each boot's openings and doors are logged once, in whatever order its files turn up" (
  mistakes: Mistakes,
  lag: Lag,
) with scenarios {
  on_machine(() => {
    models = [0, 100, 200].map(boot => Model.new(machine_time(), boot))
    var mix_up = MixUp { models, lag: lag.longest }
    mix_up.make(:stop_or_start(false))
    for source in Source.all { mix_up.make(:stray(source, :move_door(:left))) }
    for mistake in mistakes { mix_up.make(mistake) }
  })
}
