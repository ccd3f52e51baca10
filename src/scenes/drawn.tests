// What day.tests and mix_up.tests share.
import server/scenarios { main_host }
import ../history
import ../updates { Update }

// Time passes in these, and the watcher is checked after each.
pub const tick = 2s

// A move reaches the file this soon after a tick, and a watcher may still poll meanwhile.
pub const move_time = 20ms

pub type ClockStep = Int where -30 <= it <= 30  // in seconds

pub table Lag | longest: Duration? {
  unknown     | none
  short       | move_time
  long        | 3s
}

pub fn lag_option(lag: Duration?) -> Text { lag.map(longest => "--lag {longest.ms()}ms") else "" }

pub fn saved_updates() -> List<Update> {
  main_host().run_function(() => {
    var updates = List<Update>()
    history.read("history", entry => if entry is :update(update) { updates.push(update) })
    updates
  })
}
