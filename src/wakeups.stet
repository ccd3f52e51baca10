// Asks the kernel (inotify) to say when a file is written, so that few versions go unread. It's
// only a hint: the watcher also polls, for a file that's missing or is written from another
// machine.
import tasks
import unix

pub type Wakeups { inotify: unix.Watcher?, watch_id: Int? = none }

pub fn Wakeups.new() -> Wakeups {
  match Watch.open() {
    :ok(inotify) => Wakeups { inotify }
    :failed(reason) => {
      Log.line("can't use inotify, so the status file is only polled: {reason}")
      Wakeups { inotify: none }
    }
  }
}

// Watches whichever file has the name now, since a controller may replace it by renaming another.
// Call this before each read, so that no write can fall between the read and the watch.
pub fn Wakeups.follow(edit self, path: Path) {
  inotify = @inotify else return
  watch_id = if Watch.add(inotify, path) is :ok(id) { some(id) } else { none }

  // The kernel has already dropped the watch on a file that's gone, so this may fail.
  if @watch_id is some(previous) and watch_id != previous { _ = Watch.remove(inotify, previous) }
  @watch_id = watch_id
}

pub fn Wakeups.is_watching(self) -> Bool { @watch_id is not none }

// Returns when the file may have changed, or when the task is canceled.
pub fn Wakeups.wait(self) {
  if @inotify is some(inotify) and Watch.read(inotify) is :ok(_) { return }
  _ = tasks.sleep(forever)
}
