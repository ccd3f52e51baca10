// The event loop: it reads the status file, saves what's new, and waits.
import io
import tasks
import zone { Zone }
import ./cabinet { Cabinet, Look }
import ./history { Entry, Notice }
import ./outage { Outage }
import ./report
import ./snapshot
import ./status_file
import ./updates { Mark, Update }
import ./wakeups { Wakeups }
import ./wall_clock { WallClock }

// How soon a file is read again if it's unusable, or if nothing would say that it had been written.
const retry = 1s

pub data Options { max_open: Duration, poll: Duration, lag: Duration?, local: Zone }

type Watcher {
  options: Options,
  cabinet: Cabinet,
  writer: history.Writer,
  saved_mark: Mark?,  // the history's latest
  clock: WallClock,
  outage: Outage = :no_outage,
}

// Runs until its task is canceled, which only cuts short the wait between two reads. It fails if
// the history can't be written, since the cabinet's state is then ahead of what's saved. The next
// run starts from what is saved, and so misses no opening.
pub fn run(status: Path, history_path: Path, options: Options) {
  var watcher = tasks.uncanceled(forever, () => Watcher.start(history_path, options))
  var wakeups = Wakeups.new()
  while not tasks.is_canceled() {
    wakeups.follow(status)
    tasks.uncanceled(forever, () => watcher.check(status))
    wait = watcher.time_to_next_read(wakeups.is_watching())
    _ = tasks.race(() => wakeups.wait(), () => tasks.sleep(wait))
  }

  tasks.uncanceled(forever, () => watcher.stop(status))
}

fn Watcher.start(history_path: Path, options: Options) -> Watcher {
  var cabinet = Cabinet.new()
  writer = history.Writer.open(history_path, entry => match entry {
    :update(update) => cabinet.apply(update)
    :notice(_, _) => {}
  })

  saved_mark = cabinet.current.mark
  var watcher = Watcher { options, cabinet, writer, saved_mark, clock: WallClock.new() }
  watcher.announce(:started)
  watcher
}

fn Watcher.stop(edit self, status: Path) {
  @check(status)
  @save_last_mark(@cabinet.current.mark)
  @announce(:stopped)
}

// Most versions that change nothing aren't saved. The last of them, of a run or of a boot, narrows
// the next range, and says which copies are old.
fn Watcher.save_last_mark(edit self, last: Mark?) {
  if last is some(mark) and last != @saved_mark { @record(:update(Update { mark })) }
}

// The first of them says that more may follow, in case the watcher is killed.
fn Watcher.save_first_mark(edit self, mark: Mark) {
  if @saved_mark is some(saved) and (saved.may_be_behind or saved.stamp == mark.stamp) { return }
  @record(:update(Update { mark: Mark { ..mark, may_be_behind: true } }))
}

fn Watcher.time_to_next_read(self, is_woken_by_writes: Bool) -> Duration {
  // It doesn't spin on a file that it can't use, or leave one unread for long.
  claim if @outage is not :no_outage and @options.poll > 0s { 0s < result <= 1s }

  soon = min(@options.poll, retry)

  // A door that's due has to wait for a good read, so going by it would spin.
  if @outage is not :no_outage { return soon }
  poll = if is_woken_by_writes { @options.poll } else { soon }
  @cabinet.time_to_next_read(Clock.now(), @options.max_open, poll)
}

fn Watcher.check(edit self, status: Path) {
  // The cabinet's state never gets ahead of the history, unless the watcher is about to stop.
  claim if succeeds {
    after Cabinet.advance returned update {
      not update.is_news() or any history.Writer.add(_, entry) returned _ {
        entry is :update(saved) and identical(saved, update)
      }
    }
  }

  look = @look(status) else return
  previous = @cabinet.current.mark
  update = @cabinet.advance(look, @options.max_open, @options.lag) catch refusal {
    return @note_bad_read("{refusal}")
  }

  if @outage.note_good_read() { @announce(:usable) }
  if previous?.stamp.boot != update.mark.stamp.boot { @save_last_mark(previous) }
  if update.is_news() { @record(:update(update)) } else { @save_first_mark(update.mark) }
}

// Returns none if the file is unusable. It's read again if the clock was set meanwhile, since
// nobody could tell whether the read's times came before that step or after it.
fn Watcher.look(edit self, status: Path) -> Look? {
  _ = @follow_clock()
  loop {
    look = status_file.look(status) catch e {
      if @follow_clock() { continue }
      @note_bad_read(match e {
        io.Error(problem) => "{problem.reason}"
        status_file.Unsteady(problem) => "{problem}"
        snapshot.Defect(problem) => "{problem}"
      })

      return none
    }

    if not @follow_clock() { return look }
  }
}

fn Watcher.note_bad_read(edit self, reason: Text) {
  if @outage.note_bad_read(Clock.monotonic()) { @announce(:unusable(reason)) }
}

// Returns whether the clock has been set since the last call.
fn Watcher.follow_clock(edit self) -> Bool {
  claim if succeeds {
    after Cabinet.follow_clock returned some(update) {
      any history.Writer.add(_, entry) returned _ {
        entry is :update(saved) and identical(saved, update)
      }
    }
  }

  step = @clock.take_step() else return false
  if @cabinet.follow_clock(step) is some(update) { @record(:update(update)) }
  true
}

fn Watcher.announce(edit self, notice: Notice) { @record(:notice(Clock.now(), notice)) }

fn Watcher.record(edit self, entry: Entry) {
  // Nothing is shown that a power cut could take back.
  claim before Console.print(_) { history.Writer.add returned _ }

  @writer.add(entry)
  if entry is :update(update) { @saved_mark = update.mark }
  for row in report.rows(entry) { Console.print(row.line(@options.local)) }
}
