// A parcel that goes in on Monday, for clock_steps.tests and clock_behind.tests.
import sim
import server/scenarios { HostProcess, move_clock }
import ./machine { machine_time, moment, parcel_lines, publish, range, start_watcher, wait_until }

pub const monday = 11
pub const tuesday = 12
pub const wednesday = 13
pub const thursday = 14

// Returns a watcher that saw a deposit in A1 whose range ends at 09:00:04 on Monday. Five minutes
// before, the clock was set by `step`. Each version has the lines in `others` too.
pub fn watch_deposit_on_monday(step: Duration = 0s, others: Str = "") -> HostProcess {
  sim.set_max_delay(0ms)
  move_clock(moment("08:55:00", monday) - step - machine_time())
  publish("b1", "A1 closed empty 5{others}", pause: 0s)
  watcher = start_watcher("--poll 1m")
  move_clock(step)
  wait_until("09:00:01", monday)
  publish("b2", "A1 open empty 6{others}", pause: 100ms)
  wait_until("09:00:03.5", monday)
  publish("b3", "A1 open occupied 6{others}", pause: 100ms)
  wait_until("09:00:06", monday)
  publish("b4", "A1 closed occupied 6{others}", pause: 100ms)
  watcher
}

pub fn monday_deposit() -> Text {
  "A1    deposit {range("09:00:01", "09:00:04", monday)} (seen)"
}

// The length in the line of A1's last stay.
pub fn last_length() -> Text {
  line = parcel_lines().last_where(line => line.starts_with("A1")) else panic("there's a stay")
  rest = line.cut_text("logged for ").1 else line.cut_text("at least ").1 else panic("it has one")
  rest.cut(';').0
}
