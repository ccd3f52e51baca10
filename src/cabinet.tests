import ./audit { Audit }
import ./events { Evidence, Happening, Stretch }
import ./model { Action, Model, Name, Version }
import ./report { Row }
import ./status_samples { look_at, status_text }

fn at(second: Int) -> Moment { Moment.from_seconds(second) }

// Shows the cabinet a file that was written at the given second, and is read a second later.
fn Cabinet.see(edit self, second: Int, stamp: Str, lines: Str, lag: Duration? = none) -> Update {
  look = look_at(status_text(stamp, lines), written_at: at(second), read_at: at(second + 1))
  @advance(look, max_open: 120s, lag)
}

fn started_with(lines: Str) -> Cabinet {
  var cabinet = Cabinet.new()
  _ = cabinet.see(0, "a10", lines)
  cabinet
}

fn events(evidence: Evidence, from: Int, to: Int, happenings: [Happening]) -> List<Event> {
  happenings.map(what => Event { what, evidence, span: Span.between(at(from), at(to)) })
}

test "the first snapshot only sets the starting point" {
  var cabinet = Cabinet.new()
  expect cabinet.see(5, "a10", "A closed occupied 40").events_of("A")
    == events(:seen, 5, 6, [:listed(Reading { door: :closed, contents: :occupied, counter: 40 })])
}

test "a step between consecutive versions is seen" {
  var cabinet = started_with("A closed empty 4\nB closed empty 9")
  update = cabinet.see(5, "a11", "A open empty 5\nB closed empty 9")
  expect update.changes.keys() == ["A"]
  expect update.events_of("A") == events(:seen, 0, 6, [:step(:opened)])
}

test "the same step is inferred if a version was missed" {
  var cabinet = started_with("A closed empty 4")
  expect cabinet.see(5, "a12", "A open empty 5").events_of("A")
    == events(:inferred, 0, 6, [:step(:opened)])
}

test "several steps are inferred, even in consecutive versions" {
  var cabinet = started_with("A closed empty 65535")
  expect cabinet.see(5, each("a11", "a13"), "A closed occupied 0").events_of("A")
    == events(:inferred, 0, 6, [:step(:opened), :step(:deposit), :step(:closed)])
}

test "an ambiguous stretch is followed by what all of its explanations share" {
  var cabinet = started_with("A closed occupied 4")
  stretch = Stretch { openings: 3, hidden_parcels: 1 }
  expect cabinet.see(5, "a19", "A closed empty 7").events_of("A")
    == events(:inferred, 0, 6, [:ambiguous(stretch), :step(:pickup)])
}

test "an impossible reading is logged as that, and is the new starting point" {
  var cabinet = started_with("A closed occupied 4")
  reading = Reading { door: :closed, contents: :empty, counter: 4 }
  expect cabinet.see(5, "a11", "A closed empty 4").events_of("A")
    == events(:inferred, 0, 6, [:impossible(reading)])
  expect cabinet.see(6, "a12", "A closed empty 4").changes.is_empty()
}

test "a newer version narrows the next range, and reading the same one again doesn't" {
  var cabinet = started_with("A open empty 4")
  _ = cabinet.see(10, "a11", "A open empty 4")
  _ = cabinet.see(20, "a11", "A open empty 4")
  expect cabinet.see(30, "a12", "A closed empty 4").events_of("A")
    == events(:seen, 10, 31, [:step(:closed)])
}

test "a range stays in order when the clock is set back" {
  var cabinet = started_with("A open empty 4")
  expect cabinet.see(-60, "a11", "A closed empty 4").events_of("A")
    == events(:seen, -59, 0, [:step(:closed)])
}

test "an older version is refused, and so is a second form of the same one" {
  var cabinet = started_with("A closed empty 4")
  expect cabinet.see(5, "a9", "A closed empty 3") fails Refusal.stale(_)
  lines = each("A open empty 5", "B closed empty 4", "A closed empty 4\nB closed empty 4")
  expect cabinet.see(5, "a10", lines) fails Refusal.conflicting(_)
}

test "a new boot id is a reset, whatever the version number" {
  var cabinet = started_with("A closed occupied 65000\nB closed empty 9")
  update = cabinet.see(5, each("b1", "b10", "b11"), "A closed empty 2\nB closed empty 0")
  reading = Reading { door: :closed, contents: :empty, counter: 2 }
  expect update.reset == Span.between(at(0), at(6))
  expect update.events_of("A") == events(:inferred, 0, 6, [:across_reset(reading), :step(:pickup)])
  expect update.events_of("B").is_empty()
}

test "counting starts again after a reset" {
  var cabinet = started_with("A closed empty 9")
  _ = cabinet.see(5, "b1", "A closed empty 0")
  update = cabinet.see(7, "b2", "A open empty 1")
  expect update.reset is none and update.events_of("A") == events(:seen, 5, 8, [:step(:opened)])
}

test "a copy from before the reset isn't taken for another reset" {
  var cabinet = started_with("A closed empty 9000")
  for version in 1..=each(1, 2) { _ = cabinet.see(5, "b{version}", "A closed empty 0") }
  expect cabinet.see(7, "a10", "A closed empty 9000") fails Refusal.stale(_)
  expect cabinet.see(9, "c1", "A closed empty 0").reset is not none
}

test "nor is a copy from before several resets" {
  var cabinet = started_with("A closed empty 9000")
  for boot in ["b", "c", "d"] { _ = cabinet.see(5, "{boot}1", "A closed empty 0") }
  expect cabinet.see(7, each("a10", "b10", "c10"), "A closed empty 9000") fails Refusal.stale(_)
}

// Boot a is left at second 5 for a stray file, which doesn't list B.
fn left_for_stray(lines: Str, second: Int = 5) -> Cabinet {
  var cabinet = started_with(lines)
  _ = cabinet.see(second, "s700", "A closed occupied 9000\nZ closed empty 40")
  cabinet
}

fn Cabinet.bring_back(edit self, second: Int, version: Int, lines: Str) -> Update {
  expect @see(second - 1, "a{version - 1}", lines) fails Refusal.stale(_)
  update = @see(second, "a{version}", lines)
  expect update.reset is none and update.comeback is not none
  update
}

test "a boot that comes back is dated from its last version, and its listings from the stray's" {
  var cabinet = left_for_stray("A closed empty 65535\nB closed empty 3")
  update = cabinet.bring_back(9, 12, "A open empty 0\nB closed empty 3")
  back = Reading { door: :closed, contents: :empty, counter: 3 }
  expect update.comeback == Span.between(at(0), at(10))
  expect update.events_of("A") == events(:inferred, 0, 10, [:step(:opened)])
  expect update.events_of("B") == events(:seen, 5, 10, [:listed(back)])
  expect update.events_of("Z") == events(:seen, 5, 10, [:unlisted])
}

test "a version that was used, a repeat, a step back or another boot's doesn't make two in a row" {
  var cabinet = left_for_stray("A closed empty 4")
  _ = cabinet.see(6, "c1", "A closed empty 0")
  stamps = each<List<Text>>(
    ["a10", "a11"],
    ["a11", "a11"],
    ["a12", "a11"],
    ["a11", "a9", "a12"],
    ["a11", "s701", "a12"],
    ["a11", "c0", "a12"],
  )
  for stamp in stamps {
    expect cabinet.see(7, stamp, "A closed empty 4") fails Refusal.stale(_)
  }

  expect cabinet.see(8, "a13", "A closed empty 4").comeback is not none
}

test "a stray file's reading isn't counted from in the boot that comes back" {
  var cabinet = left_for_stray("A closed empty 4")
  _ = cabinet.bring_back(9, 12, "A closed empty 4")
  first = Reading { door: :closed, contents: :occupied, counter: 7 }
  expect cabinet.see(10, "a13", "A closed empty 4\nZ closed occupied 7").events_of("Z")
    == events(:seen, 9, 11, [:listed(first)])
}

test "a door is timed through its boot's absence, unless the reset reported it" {
  (line, what) =
    each<(Text, Happening)>(("A open empty 4", :left_open), ("A closed empty 4", :maybe_left_open))
  var early = left_for_stray("A open empty 4"), late = left_for_stray("A open empty 4", second: 150)
  expect early.bring_back(200, 12, line).events_of("A")[..1] == events(:inferred, 1, 201, [what])
  expect late.bring_back(200, 12, line).events_of("A").all(event => event.what is :step(_))
}

test "a boot that's away follows the clock, in the next run too" {
  step = each(-3600, 3600)
  var cabinet = left_for_stray("A open empty 4"), restored = left_for_stray("A open empty 4")
  restored.apply(cabinet.follow_clock(Duration.from_seconds(step)) else panic("it has a mark"))
  var resumed = each(cabinet, restored)
  update = resumed.bring_back(step + 119, 12, "A open empty 4")
  expect update.comeback == Span.between(at(min(step, 0)), at(step + 120))
  expect update.events_of("A").is_empty()
  expect resumed.see(step + 120, "a12", "A open empty 4").events_of("A")
    == events(:inferred, step + 1, step + 121, [:left_open])
}

test "an old history's reset shows that versions which it lacks were used" {
  var cabinet = started_with("A closed empty 4"), restored = started_with("A closed empty 4")
  for version in [11, 12] { _ = cabinet.see(version, "a{version}", "A closed empty 4") }

  restored.apply(cabinet.see(20, "s700", "A closed empty 0"))
  for version in [11, 12] {
    expect restored.see(30, "a{version}", "A closed empty 4") fails Refusal.stale(_)
  }

  expect restored.bring_back(40, 14, "A open empty 5").comeback == Span.between(at(12), at(41))
}

test "a boot that a history only names as the previous one is still an earlier boot" {
  var cabinet = Cabinet.new()
  cabinet.apply(started_with("B closed empty 0").see(5, "b1", "A closed empty 0"))
  _ = cabinet.bring_back(9, 12, "A closed empty 4")
}

test "openings since a reset are logged even if the counter is back where it was" {
  var cabinet = started_with("A closed empty 2")
  reading = Reading { door: :closed, contents: :empty, counter: 2 }
  expect cabinet.see(5, "b7", "A closed empty 2").events_of("A")
    == events(:inferred, 0, 6, [:across_reset(reading)])
}

test "a compartment that drops out of the file is counted from where it left off" {
  var cabinet = started_with("A closed empty 4\nB closed empty 0")
  expect cabinet.see(5, "a11", "B closed empty 0").events_of("A")
    == events(:seen, 0, 6, [:unlisted])
  expect cabinet.see(7, each("a11", "a12"), "B closed empty 0").changes.is_empty()

  back = Reading { door: :open, contents: :empty, counter: 5 }
  found = cabinet.see(9, "a13", "A open empty 5\nB closed empty 0").events_of("A")
  expect found.map(event => event.what) == [:step(:opened), :listed(back)]
  expect found[..1] == events(:inferred, 0, 10, [:step(:opened)])
}

test "a compartment that's back after the clock was set back is dated by that read" {
  var cabinet = started_with("A closed empty 4\nB closed empty 0")
  _ = cabinet.see(50, "a11", "B closed empty 0")
  found = cabinet.see(20, "a12", "A open empty 5\nB closed empty 0").events_of("A")
  expect found[..1] == events(:inferred, 0, 21, [:step(:opened)])
}

test "a reset while a compartment is unlisted isn't taken for a wraparound" {
  var cabinet = started_with("A closed empty 40\nB closed empty 0")
  _ = cabinet.see(3, each("a11", "b1"), "B closed empty 0")
  _ = cabinet.see(5, "b2", "B closed empty 0")

  back = Reading { door: :closed, contents: :empty, counter: 1 }
  expect cabinet.see(7, "b3", "A closed empty 1\nB closed empty 0").events_of("A")
    == events(:inferred, 0, 8, [:across_reset(back)]) + events(:seen, 5, 8, [:listed(back)])
}

test "a door that's left open is reported once, even if the file stays the same" {
  var cabinet = started_with("A open empty 4")
  expect cabinet.see(119, "a10", "A open empty 4").changes.is_empty()
  expect cabinet.see(120, each("a10", "a11"), "A open empty 4").events_of("A")
    == events(:seen, 1, 121, [:left_open])
  expect cabinet.see(900, "a60", "A open empty 4").changes.is_empty()
}

test "that a door stayed open is inferred if a version was missed meanwhile" {
  var cabinet = started_with("A open empty 4")
  _ = cabinet.see(60, each("a11", "a49"), "A open empty 4")
  expect cabinet.see(120, "a50", "A open empty 4").events_of("A")
    == events(:inferred, 1, 121, [:left_open])
}

test "a parcel that goes in doesn't restart the door's time" {
  var cabinet = started_with("A open empty 4")
  _ = cabinet.see(100, "a11", "A open occupied 4")
  expect cabinet.see(120, "a12", "A open occupied 4").events_of("A")
    == events(:seen, 1, 121, [:left_open])
}

test "a door that may have closed between two reads is timed afresh" {
  (stamp, line) = each(("a20", "A open empty 5"), ("b1", "A open empty 4"))
  var cabinet = started_with("A open empty 4")
  expect cabinet.see(500, stamp, line).events_of("A").all(event => event.what is not :left_open)
  expect cabinet.see(620, stamp, line).events_of("A") == events(:seen, 501, 621, [:left_open])
}

test "an opening that may be over is reported first, if the version's date is late enough" {
  (stamp, line) = each(
    ("a11", "A closed empty 4"),
    ("a20", "A open empty 5"),
    ("b1", "A open empty 4"),
    ("b1", "B closed empty 0"),
  )
  var early = started_with("A open empty 4"), late = started_with("A open empty 4")
  others = copy early.see(120, stamp, line).events_of("A")
  expect others.all(event => event.what is not :maybe_left_open)
  found = late.see(121, stamp, line).events_of("A")
  expect found[..1] == events(:inferred, 1, 122, [:maybe_left_open])
  expect found[1..].map(event => event.what) == others.map(event => event.what)
}

test "a door that closed while it was unlisted may have been left open" {
  var cabinet = started_with("A open empty 4")
  expect cabinet.see(200, "a11", "B closed empty 0").events_of("A")
    == events(:seen, 0, 201, [:unlisted])
  expect cabinet.see(300, "a12", "A closed empty 4").events_of("A")[..1]
    == events(:inferred, 1, 301, [:maybe_left_open])
}

test "a reset ends the timing of an unlisted door" {
  var cabinet = started_with("A open empty 4")
  _ = cabinet.see(each(5, 200), "b1", "B closed empty 0")
  found = cabinet.see(300, each("b2", "c1"), "A closed empty 0").events_of("A")
  expect found.all(event => event.what is not :maybe_left_open)
}

test "the next read is when the first listed door falls due, or at the next poll" {
  var cabinet = started_with("A open empty 4\nB closed empty 0")
  _ = cabinet.see(30, "a11", "A open empty 4\nB open empty 1")
  expect cabinet.time_to_next_read(at(31), max_open: 120s, poll: 1h) == 90s
  expect cabinet.time_to_next_read(at(31), max_open: 120s, poll: 7s) == 7s
  expect cabinet.time_to_next_read(at(140), max_open: 120s, poll: 1h) == 0s

  // No read could report an unlisted door, so waking for it would spin.
  _ = cabinet.see(40, "a12", "B open empty 1")
  expect cabinet.time_to_next_read(at(140), max_open: 120s, poll: 1h) == 11s
  _ = cabinet.see(150, "a12", "B open empty 1")
  expect cabinet.time_to_next_read(at(151), max_open: 120s, poll: 1h) == 1h
}

test "setting the clock back doesn't put off the report" {
  var cabinet = started_with("A open empty 4")
  _ = cabinet.see(-3600, "a10", "A open empty 4")
  expect cabinet.see(-3480, "a10", "A open empty 4").events_of("A")
    == events(:seen, -3599, -3479, [:left_open])
}

// The first version is written at second 0, and its last read is at second 100.
fn quiet_with(lines: Str, lag: Duration = 2s) -> Cabinet {
  var cabinet = started_with(lines)
  expect not cabinet.see(99, "a10", lines, lag).is_news()
  cabinet
}

test "a range begins a lag before the last read of the version before, but not before its date" {
  (lag, from) = each((0s, 100), (2s, 98), (100s, 0), (101s, 0), (forever, 0))
  var cabinet = quiet_with("A closed empty 4", lag)
  expect cabinet.see(104, "a11", "A open empty 5", lag).events_of("A")
    == events(:seen, from, 105, [:step(:opened)])
}

test "the lag counts from the start of a slow read" {
  var cabinet = started_with("A closed empty 4")
  same = status_text("a10", "A closed empty 4")
  slow = look_at(same, written_at: at(0), read_at: at(90), lasting: 10s)
  _ = cabinet.advance(slow, max_open: 120s, lag: 2s)
  expect cabinet.see(104, "a11", "A open empty 5", 2s).events_of("A")
    == events(:seen, 88, 105, [:step(:opened)])
}

test "a refused read doesn't narrow a range" {
  var cabinet = quiet_with("A closed empty 4")
  (stamp, line) = each(("a9", "A closed empty 4"), ("a10", "A open empty 5"))
  expect cabinet.see(200, stamp, line, 2s) fails Refusal
  expect cabinet.see(204, "a11", "A open empty 5", 2s).events_of("A")
    == events(:seen, 98, 205, [:step(:opened)])
}

test "a door report keeps its timing and its range, whatever the lag" {
  var open = quiet_with("A open empty 4"), closed = quiet_with("A open empty 4")
  expect open.see(120, "a11", "A open occupied 4", 2s).events_of("A")
    == events(:seen, 98, 121, [:step(:deposit)]) + events(:seen, 1, 121, [:left_open])
  expect closed.see(121, "a11", "A closed empty 4", 2s).events_of("A")
    == events(:inferred, 1, 122, [:maybe_left_open]) + events(:seen, 98, 122, [:step(:closed)])
}

test "reads that lack a compartment narrow its listing, but not its steps" {
  var cabinet = quiet_with("A closed empty 4\nB closed empty 0")
  expect cabinet.see(104, "a11", "B closed empty 0", 2s).events_of("A")
    == events(:seen, 98, 105, [:unlisted])
  _ = cabinet.see(199, "a11", "B closed empty 0", 2s)

  back = Reading { door: :open, contents: :empty, counter: 5 }
  expect cabinet.see(204, "a12", "A open empty 5\nB closed empty 0", 2s).events_of("A")
    == events(:inferred, 0, 205, [:step(:opened)]) + events(:seen, 198, 205, [:listed(back)])
}

test "a stray file's reads narrow the listings, but not the steps of the boot that comes back" {
  var cabinet = quiet_with("A closed empty 4")
  for second in [104, 199] { _ = cabinet.see(second, "s700", "Z closed empty 40", 2s) }

  update = cabinet.bring_back(204, 12, "A open empty 5")
  back = Reading { door: :open, contents: :empty, counter: 5 }
  expect update.comeback == Span.between(at(98), at(205))
  expect update.events_of("A")
    == events(:inferred, 98, 205, [:step(:opened)]) + events(:seen, 198, 205, [:listed(back)])
  expect update.events_of("Z") == events(:seen, 198, 205, [:unlisted])
}

test "a reset isn't narrowed, though the return of the boot that it left is" {
  var cabinet = quiet_with("A closed empty 4"), restored = started_with("A closed empty 4")
  update = cabinet.see(104, "s700", "A closed empty 1", 2s)
  reading = Reading { door: :closed, contents: :empty, counter: 1 }
  expect update.reset == Span.between(at(0), at(105))
  expect update.events_of("A") == events(:inferred, 0, 105, [:across_reset(reading)])

  // The boot comes back with the same readings, and the next run doesn't go by this one's reads.
  restored.apply(update)
  expect cabinet.bring_back(204, 12, "A closed empty 4").comeback == Span.between(at(98), at(205))
  expect restored.bring_back(204, 12, "A closed empty 4").comeback == Span.between(at(0), at(205))
}

test "the last read follows a clock that's set back, even while its boot is away" {
  (step, is_away) = (each(-3600, -10, 3600), each(false, true))
  var cabinet = quiet_with("A closed empty 4")
  if is_away { _ = cabinet.see(104, "s700", "A closed empty 0", 2s) }
  _ = cabinet.follow_clock(Duration.from_seconds(step))
  if is_away {
    expect cabinet.see(step + 203, "a11", "A open empty 5", 2s) fails Refusal
  }

  expect cabinet.see(step + 204, "a12", "A open empty 5", 2s).events_of("A")
    == events(:inferred, min(step, 0) + 98, step + 205, [:step(:opened)])
}

test "a lag narrows nothing if the clock has gone back unnoticed since the last read" {
  var cabinet = quiet_with("A closed empty 4")
  expect cabinet.see(50, "a11", "A open empty 5", 2s).events_of("A")
    == events(:seen, 0, 51, [:step(:opened)])
}

// The model writes a version each second.
fn Model.act_all(edit self, burst: [Action]) {
  for action in burst { @act(action, @latest().written_at + 1s) }
}

fn Version.read_at(self, now: Moment) -> Look { look_at(@file(), @file_date, read_at: now) }

// What the file gains before each read, and how old its version then is. A controller that goes
// down writes nothing of a burst until its reset, so reads go on finding the version before.
fn reads_of(bursts: [List<Action>], goes_down: Bool) -> List<(List<Action>, Duration)> {
  var reads = List<(List<Action>, Duration)>()
  for burst in bursts {
    if goes_down and burst.find_last_where(action => action is :reset) is some(missed) {
      reads.push(([], (missed + 1) * 1s))
    }

    reads.push((burst, 1s))
  }

  reads
}

// Each burst is what the cabinet does between two reads.
test "all that's logged really happened, within its time range" (
  bursts: List<List<Action>>,
  goes_down: Bool,
) {
  (max_open, lag) = (each(1s, 3s, 10s), each<Duration?>(none, 0s, 300ms, 2s))
  var model = Model.new(at(0)), cabinet = Cabinet.new(), restored = Cabinet.new()
  var audits = Name.all.map(name => Audit.new(name, max_open, lag))
  for (burst, delay) in reads_of([List<Action>()] + bursts, goes_down) {
    model.act_all(burst)
    look = model.latest().read_at(model.latest().written_at + delay)
    update = cabinet.advance(look, max_open, lag)
    expect (update.reset is not none) == burst.has(:reset)

    // Only news is saved, and that's enough for the next run.
    if update.is_news() { restored.apply(update) }
    expect restored.current.tracks == cabinet.current.tracks
    expect restored.current.mark?.stamp.boot == "{model.latest().boot}"

    for name in Name.all {
      audits[Int(name)].check(model, update.events_of(name.name), look.read)
      audits[Int(name)].note_last_read(look.read)
    }
  }
}

// A copy from a boot that was never read looks like a reset, and two unread ones in rising order
// look like a live boot. So the newest come first here, and scenes/mix_up.tests draws those.
test "no earlier version adds a false opening, from whichever boot" (bursts: List<List<Action>>) {
  var model = Model.new(at(0)), cabinet = Cabinet.new(), restored = Cabinet.new()
  var boots_read = Set<Int>(), saved_count = 0
  for burst in [List<Action>()] + bursts.first_items(6) {
    model.act_all(burst.first_items(6))
    now = model.latest().written_at + 1s
    update = cabinet.advance(model.latest().read_at(now), max_open: 120s)
    boots_read.add(model.latest().boot)
    if update.is_news() {
      restored.apply(update)
      saved_count = model.versions.size
    }

    for position, version in reverse model.versions[..model.versions.size - 1] {
      if not boots_read.has(version.boot) { continue }
      replayed = Version { ..version, file_date: now }.read_at(now)
      expect cabinet.advance(replayed, max_open: 120s) fails Refusal.stale(_)

      // A watcher that was killed has forgotten the versions that changed nothing.
      var restarted = copy restored
      if position + 1 < saved_count {
        expect restarted.advance(replayed, max_open: 120s) fails Refusal.stale(_)
      } else {
        // One of those may list a compartment that no read did, and so show its true openings.
        _ = restarted.advance(replayed, max_open: 120s)
        for name, track in restored.current.tracks {
          if track.absence is not none { continue }
          expect restarted.current.tracks[name].reading.counter == track.reading.counter
        }
      }
    }
  }
}

type Seconds = Int where 0 <= it <= 8

// What may happen between two reads of a file that two cabinets write to.
type Turn =
  | write(is_stray: Bool, Action)
  | put_copy(is_stray: Bool, u8)
  | linger(Seconds)
  | set_clock(i8, is_noticed: Bool)
  | restart(lag: Seconds?)

// A cabinet, and the updates from which a new run restores it.
type Run { cabinet: Cabinet = Cabinet.new(), saved: List<Update> = [], lag: Duration? = none }

// Returns none if it's refused.
fn Run.read(edit self, look: Look) -> List<Row>? {
  update = @cabinet.advance(look, max_open: 5s, @lag) catch _ { return none }
  @saved.push(update)
  report.rows(:update(update))
}

fn Run.follow_clock(edit self, step: Duration) {
  if @cabinet.follow_clock(step) is some(update) { @saved.push(update) }
}

fn Run.restart(edit self, lag: Duration?) {
  (@cabinet, @lag) = (Cabinet.new(), lag)
  for update in @saved { @cabinet.apply(update) }
}

fn expect_only_narrower(rows: [Row], plain_rows: [Row]) {
  expect rows.size == plain_rows.size
  for index, row in rows {
    plain = plain_rows[index]
    expect Row { ..row, span: plain.span } == plain
    expect row.span.from >= plain.span.from and row.span.to == plain.span.to
    if row.text.contains("left open") { expect row == plain }
  }
}

test "a lag only has ranges begin later, whatever turns up, and only in its own run" (
  turns: List<Turn>,
) {
  var now = at(1000), models = [Model.new(at(1000)), Model.new(at(1000), boot: 100)]
  var file = models[0].latest(), plain = Run {}, lagging = Run { lag: 1s }
  for turn in [Turn.linger(0)] + turns {
    match turn {
      :write(is_stray, action) => {
        edit model = models[if is_stray { 1 } else { 0 }]
        model.act(action, now)
        file = model.latest()
      }
      :put_copy(is_stray, pick) => {
        versions = models[if is_stray { 1 } else { 0 }].versions
        file = Version { ..versions[pick % versions.size], file_date: now }
      }
      :linger(seconds) => now += seconds * 1s
      :set_clock(seconds, is_noticed) => {
        step = Int(seconds) * 1s
        now += step
        if is_noticed {
          plain.follow_clock(step)
          lagging.follow_clock(step)
        }
      }
      :restart(lag) => {
        plain.restart(none)
        lagging.restart(lag.map(seconds => seconds * 1s))
      }
    }

    now += 2s
    (rows, plain_rows) = (lagging.read(file.read_at(now)), plain.read(file.read_at(now)))
    expect (rows is none) == (plain_rows is none)
    expect_only_narrower(rows else [], plain_rows else [])
    is_reset = (rows else []).any(row => row.text.starts_with("controller reset"))
    if lagging.lag is none or turn is :restart(_) or is_reset { expect rows == plain_rows }

    // These decide what the watcher saves, and when it next reads.
    expect lagging.cabinet.current.mark == plain.cabinet.current.mark
    expect lagging.cabinet.current.tracks == plain.cabinet.current.tracks
  }
}

// The steps of the clock before a boot is left, and while it's away.
type Spell { before: List<i8>, away: List<i8>, is_restarted: Bool }

test "a boot that comes back has followed the clock as if it had never been left" (
  spells: List<Spell>,
) {
  var now = at(0), home = Run { lag: 0s }, roaming = Run { lag: 0s }
  for index, spell in spells {
    // A's door opens and B is unlisted, so that each kind of time is remembered.
    version = index * 10
    open = "A open empty {index + 1}"
    for number, lines in ["A closed empty {index}\nB closed empty 0", open] {
      look = look_at(status_text("a{version + number}", lines), now - 1s, now)
      expect roaming.read(look) == home.read(look)
    }

    for is_away in [false, true] {
      if is_away {
        _ = roaming.read(look_at(status_text("s{index}-1", open), now - 1s, now))
      }

      for seconds in if is_away { spell.away } else { spell.before } {
        now += Int(seconds) * 1s
        home.follow_clock(Int(seconds) * 1s)
        roaming.follow_clock(Int(seconds) * 1s)
      }
    }

    if spell.is_restarted {
      home.restart(lag: 0s)
      roaming.restart(lag: 0s)
    }

    now += 1s
    expect roaming.read(look_at(status_text("a{version + 2}", open), now - 1s, now)) is none
    second = look_at(status_text("a{version + 3}", "A open occupied {index + 1}"), now - 1s, now)
    var rows = roaming.read(second) else []
    expect rows.remove(0).text.starts_with("back to boot a")
    expect rows == home.read(second)
    expect roaming.cabinet.current.tracks == home.cabinet.current.tracks
  }
}
