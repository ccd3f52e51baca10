// Helpers for the tests in this folder, which run the real main on a simulated machine.
import time
import unix
import server/scenarios { HostProcess, main_host, run_command, start_command, wait, write_file }
import ../status_samples { status_text }

// Writes a version, such as "b10", and gives a watcher the time to read it.
pub fn publish(stamp: Str, lines: Str, pause: Duration = 2s) {
  write_file("status", status_text(stamp, lines))
  wait(pause)
}

pub fn start_watcher(options: Str = "") -> HostProcess {
  watcher = start_command("watch status history {options}")
  wait(100ms)
  watcher
}

pub fn stop(watcher: HostProcess) {
  watcher.signal(:term)
  expect watcher.wait_for_exit(1s) == 0
}

pub fn restart(watcher: HostProcess, signal: unix.SignalKind = :kill) -> HostProcess {
  watcher.signal(signal)
  expect watcher.wait_for_exit(1s) is not none
  start_watcher()
}

pub fn start_on_b10() -> HostProcess {
  publish("b10", "A1 closed empty 5")
  start_watcher()
}

pub fn machine_time() -> Moment { main_host().run_function(() => Clock.now()) }

// A time in January 2027. It's taken a tenth of a second late, since a kernel's file dates are
// coarse, and would else be shown in the second before.
pub fn moment(time_of_day: Str, day: Int = 7) -> Moment {
  exact = time.parse("2027-01-{day.zero_pad(2)}T{time_of_day}Z") else panic("a bad time in a test")
  exact + 100ms
}

pub fn wait_until(time_of_day: Str, day: Int = 7) {
  wait(moment(time_of_day, day) - machine_time(), jumps: 4000)
}

// The lines that a command prints, which has to succeed.
pub fn printed_by(command: Str) -> List<Text> {
  result = run_command(command)
  expect result.exit_code == 0 and result.stderr == ""
  result.stdout.lines().map(line => copy line)
}

pub fn parcel_lines(options: Str = "") -> List<Text> { printed_by("parcels history {options}") }

// Also leaves out the padding, as in "A1 seen door opened".
fn without_times(line: Str) -> Text {
  (line.cut_text("  ").1 else panic("a line begins with its range")).words().list().join(" ")
}

// What the history says of one compartment, or of "*" for the cabinet, as in "seen door opened".
pub fn shown(name: Str) -> List<Text> {
  printed_by("show history")
    .filter_map(line => copy try without_times(line).strip_prefix("{name} "))
}

// The one line of the history that has these words in it, in full.
pub fn shown_line(words: Str) -> Text {
  [line] = printed_by("show history").filter(each => each.contains(words))
    else panic("one line should say {words}")
  line
}

// The lines without their times, apart from those about the watcher or its file.
pub fn events_in(printed: Str) -> List<Text> {
  printed.lines().map(without_times).filter(line => not line.starts_with("* seen"))
}

// Publishes a version, and returns the events that it adds to the history.
pub fn news_of(stamp: Str, lines: Str, pause: Duration = 2s) -> List<Text> {
  before = run_command("show history").stdout
  publish(stamp, lines, pause)
  events_in(run_command("show history").stdout[before.size..])
}

pub fn range_in(line: Str) -> Text { line.cut_text("  ").0 }

pub fn range_of(words: Str) -> Text { range_in(shown_line(words)) }

// The end of a range that's within one day, in full.
pub fn end_of(range: Str) -> Text {
  [date, _, zone, "..", end] = range.words().list() else panic("a range within a day")
  "{date} {end} {zone}"
}

pub fn range(from: Str, to: Str, day: Int = 7) -> Text {
  "2027-01-{day.zero_pad(2)} {from} UTC .. {to}"
}

pub const listed = "seen listed as closed and empty, with its counter at 65534"
pub const listed_at_5 = "seen listed as closed and empty, with its counter at 5"
pub const reset = "* inferred controller reset: openings just before it may be missing"

pub fn back_to(boot: Str) -> Text {
  "* inferred back to boot {boot}: the lines logged since it was left are in doubt"
}
