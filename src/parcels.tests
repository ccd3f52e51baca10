import random { Rng }
import ./cabinet { Cabinet }
import ./events { Span }
import ./history { Notice }
import ./model { Action, Model, Name }
import ./slow_parcels { SlowReport, Used }
import ./snapshot { Reading }
import ./status_samples { look_at, status_text }

fn utc() -> Zone { zone.parse_posix("UTC0") else panic("a bad rule") }

// A controller that may do anything, legal or not.
type Slot { name: Text, reading: Reading, is_listed: Bool }
type Controller { boot: Int, version: Int = 0, slots: List<Slot> }

fn Controller.new(boot: Int, edit rng: Rng) -> Controller {
  var slots = List<Slot>()
  for name in ["A1", "A2", "Z9"] {
    reading = Reading {
      door: if rng.below(2) == 0 { :open } else { :closed },
      contents: if rng.below(2) == 0 { :empty } else { :occupied },
      counter: 0,
    }

    slots.push(Slot { name, reading, is_listed: rng.below(4) > 0 })
  }

  rng.shuffle(edit slots)
  Controller { boot, slots }
}

fn Slot.act(edit self, edit rng: Rng) {
  match rng.below(10) {
    0..=3 => {
      if @reading.door is :closed { @reading.counter += 1 }
      @reading.door = if @reading.door is :open { :closed } else { :open }
    }
    4..=7 => if @reading.door is :open or rng.below(6) == 0 {
      @reading.contents = if @reading.contents is :empty { :occupied } else { :empty }
    }
    8 => @is_listed = not @is_listed or rng.below(2) == 0
    else => if rng.below(2) == 0 { @reading.counter += rng.below(4) } else { @reading.door = :open }
  }
}

fn Controller.next_file(edit self, edit rng: Rng) -> Text {
  @version += if rng.below(4) == 0 { 2 } else { 1 }
  var file = "begin {@version} boot {@boot}\n"
  for edit slot in @slots {
    for _ in 0..rng.below(3) { slot.act(edit rng) }
    Reading { door, contents, counter } = slot.reading
    if slot.is_listed {
      file.add("{slot.name} {door.name} {contents.name} {counter}\n")
    }
  }

  file + "end {@version} boot {@boot}\n"
}

const notices: List<Notice> = [:started, :stopped, :unusable("it's missing"), :usable]

type Count = Int where 0 <= it <= 60

test "the report agrees with a slow model, whatever boots and readings turn up" (
  seed: u64,
  fewer: Count,
  has_restarts: Bool,
) {
  var rng = random.new(seed), now = Moment.from_seconds(1_000_000)
  var controllers: List<Controller> = [Controller.new(0, edit rng)], live = 0
  var cabinet = Cabinet.new(), found = Parcels.new(), slow = SlowReport.new(utc())
  var clock_error = 0s
  for _ in fewer..=60 {
    now += Duration.from_ms(rng.below(3_000_000))
    match rng.below(20) {
      0 | 1 => {
        live = controllers.size
        controllers.push(Controller.new(live, edit rng))
      }
      2..=4 => if cabinet.current.mark is not none { live = rng.below(controllers.size) }
      5 => {
        notice = notices[rng.below(notices.size)]
        found.add(:notice(now, notice))
        slow.add_notice(report.notice_row(now, notice), now - clock_error)
      }
      6 => {
        step = Duration.from_seconds(rng.below(20_000) - 10_000)
        now += step
        clock_error += step
        slow.add_step(step)
        if cabinet.follow_clock(step) is some(update) { found.add(:update(update)) }
      }
      7..=9 => if has_restarts {
        // The clock is set between two runs, and back more often than not.
        change = Duration.from_seconds(rng.below(6000) - 5000)
        for (notice, time) in [(Notice.stopped, now), (Notice.started, now + change)] {
          found.add(:notice(time, notice))
          slow.add_notice(report.notice_row(time, notice), time - clock_error)
        }

        now += change
      }
      else => {}
    }

    file = controllers[live].next_file(edit rng)
    look = look_at(file, written_at: now, read_at: now + 300ms, lasting: 100ms)
    update = cabinet.advance(look, max_open: 30m) catch _ { continue }

    // Where the clock also changes between runs, a version that isn't saved can't be placed.
    if update.is_news() or has_restarts { found.add(:update(update)) }
    slow.add(Used {
      snapshot: look.snapshot,
      read_at: look.read.to,
      truly_written_at: now - clock_error,
      truly_read_at: look.read.to - clock_error,
      rows: report.rows(:update(update)),
    })

    now += 1s
    lines = found.lines(Filter {}, waiting: none, now)
    expect lines.map(line => line.text(now, utc())) == slow.lines(now - clock_error)

    // Just those compartments are waiting that the watcher takes to be occupied.
    waiting = found.lines(Filter {}, waiting: 0s, now).filter_map(line => {
      if line is :stay(name, _, _) { name } else { none }
    })

    occupied = cabinet.current.tracks.filter_map((name, track) => {
      if track.reading.contents is :occupied { name } else { none }
    })

    expect waiting.sorted() == occupied.sorted()
  }
}

// The positions of the first and last versions that were read in each run of occupied readings.
fn true_runs(model: Model, name: Name, reads: [Int]) -> List<(Int, Int)> {
  listed = reads.filter(position => model.versions[position].locker(name).is_listed)
  listed
    .split_where(position => not model.versions[position].locker(name).is_occupied)
    .filter_map(run => (try run.first(), try run.last()))
}

data TimedStay { stay: Stay, length: Duration }

fn Parcels.stays(self, now: Moment, filter: Filter = Filter {}) -> List<TimedStay> {
  @lines(filter, waiting: none, now).filter_map(line => {
    :stay(_, stay, timing) = line else return none
    TimedStay { stay, length: timing.length(stay, now) }
  })
}

// A stay is judged by the parcels that were truly there at its first reading and at its last.
fn check_stay(timed: TimedStay, model: Model, name: Name, first: Int, last: Int) {
  TimedStay { stay, length } = timed
  versions = model.versions
  deposit = versions[..first + 1].last_where(version => version.step_of(name) == :deposit)
  pickup = versions[last + 1..].first_where(version => version.step_of(name) == :pickup)
  went_in = deposit?.written_at else panic("the model starts empty")
  match stay.start {
    :deposit(span, _) => expect span.from <= went_in <= span.to
    :there_before(time) => expect went_in <= time
    :appeared(_) => expect false
  }

  if stay.end is some(end) {
    expect end is :pickup(span, _)
      and pickup is some(out)
      and span.from <= out.written_at <= span.to
  }

  if stay.may_be_swapped { return }
  expect versions[first + 1..last + 1].all(version => version.step_of(name) != :pickup)
  if stay.end is not none and pickup is some(out) { expect length <= out.written_at - went_in }
}

// README.md takes each opening to change the contents at most once between two reads.
fn would_swap(model: Model, name: Name, reads: [Int]) -> Bool {
  known = reads.last_where(position => model.versions[position].locker(name).is_listed) else 0
  steps = model.versions[known + 1..].filter_map(version => version.step_of(name))
  steps.last() is some(:deposit | :pickup)
}

test "a stay that wasn't swapped is one parcel, and its ranges hold the true times" (seed: u64) {
  var rng = random.new(seed), model = Model.new(Moment.epoch()), reads = List<Int>()
  var cabinet = Cabinet.new(), found = Parcels.new()
  for _ in 0..30 {
    for _ in 0..rng.below(12) {
      name = Name.all[rng.below(2)]
      action: Action = match rng.below(30) {
        0 => :reset
        1 | 2 => :list_or_unlist(name)
        3..=18 => :move_door(name)
        else => if would_swap(model, name, reads) { :idle } else { :move_parcel(name) }
      }

      model.act(action, model.latest().written_at + 1s)
    }

    reads.push(model.versions.size - 1)
    date = model.latest().file_date
    look = look_at(model.latest().file(), date, read_at: date + 300ms, lasting: 100ms)
    update = cabinet.advance(look, max_open: 5s)
    if update.is_news() { found.add(:update(update)) }
  }

  for name in Name.all {
    stays = found.stays(model.latest().written_at + 1s, Filter { compartment: name.name })
    runs = true_runs(model, name, reads)
    expect stays.size == runs.size
    for index, (first, last) in runs { check_stay(stays[index], model, name, first, last) }
  }
}

// A watcher, and the report on what it has saved.
type Site {
  lag: Duration?,
  cabinet: Cabinet = Cabinet.new(),
  found: Parcels = Parcels.new(),
  saved: List<Update> = [],
}

fn Site.save(edit self, update: Update) {
  @saved.push(update)
  @found.add(:update(update))
}

fn Site.save_last_mark(edit self) {
  if @cabinet.current.mark is some(mark) { @save(Update { mark }) }
}

fn Site.start_again(edit self, now: Moment) {
  @cabinet = Cabinet.new()
  for update in @saved { @cabinet.apply(update) }
  @found.add(:notice(now, :started))
}

// Returns false if it's refused. Only some of the versions that change nothing are saved.
fn Site.read(edit self, file: Str, date: Moment, now: Moment, is_always_saved: Bool) -> Bool {
  look = look_at(file, written_at: min(date, now), read_at: now)
  update = @cabinet.advance(look, max_open: 30m, @lag) catch _ { return false }
  if update.is_news() or is_always_saved { @save(update) }
  true
}

fn Site.lengths(self, now: Moment) -> List<Duration> { @found.stays(now).map(each => each.length) }

// One cabinet's file, with a watcher whose clock is set, and three whose clock never is.
type Sites {
  now: Moment = Moment.from_seconds(1_000_000),
  clock_error: Duration = 0s,
  file: Text = "",
  true_date: Moment = Moment.epoch(),
  date: Moment = Moment.epoch(),
  stepped: Site,
  twin: Site,
  // It counts until the last version with the parcel was written,
  least: Site = Site { lag: none },
  most: Site = Site { lag: 0s },  // and this one until that was read.
  last_line_at: Moment = Moment.epoch(),
  restarts: List<Restart> = [],
  lost: Duration = 0s,  // by the clock between runs, since it was last put right
}

// Its times are true ones.
data Restart { last_line_at: Moment, started_at: Moment, put_right_at: Moment? = none }

fn Sites.write(edit self, file: Str) {
  (@file, @true_date, @date) = (file, @now, @now + @clock_error)
}

fn Sites.set_clock(edit self, step: Duration) {
  @clock_error += step
  if @stepped.cabinet.follow_clock(step) is some(update) { @stepped.save(update) }
}

fn Sites.read(edit self, is_always_saved: Bool) -> Bool {
  _ = @twin.read(@file, @true_date, @now, is_always_saved)
  _ = @least.read(@file, @true_date, @now, is_always_saved)
  _ = @most.read(@file, @now, @now, is_always_saved)
  count = @stepped.saved.size
  is_good = @stepped.read(@file, @date, @now + @clock_error, is_always_saved)
  if @stepped.saved[count..].any(update => not report.rows(:update(update)).is_empty()) {
    @last_line_at = @now
  }

  is_good
}

// How close to a version the clock may be set.
type StepTiming =
  | between_good_reads  // Both find the same version.
  | after_any_read
  | any_time  // even between a version's writing and its first read

fn draw_duration(edit rng: Rng) -> Duration {
  Duration.from_ms(rng.below(Int(10).pow(rng.below(9) + 1)))
}

test "no step of the clock lengthens a stay, and one that the history can place changes nothing" (
  seed: u64,
  timing: StepTiming,
  has_lag: Bool,
) {
  var rng = random.new(seed)
  lag = if has_lag { some(draw_duration(edit rng)) } else { none }
  var sites = Sites { stepped: Site { lag }, twin: Site { lag } }
  var controllers: List<Controller> = [Controller.new(0, edit rng)], live = 0
  sites.write(controllers[0].next_file(edit rng))
  var was_good = sites.read(is_always_saved: true)
  for _ in 0..80 {
    sites.now += draw_duration(edit rng)
    if rng.below(3) == 0 and (was_good or timing is not :between_good_reads) {
      sites.set_clock(draw_duration(edit rng) * (rng.below(2) * 2 - 1))
      if timing is :between_good_reads { expect sites.read(is_always_saved: false) }
      continue
    }

    match rng.below(20) {
      0 => {
        live = controllers.size
        controllers.push(Controller.new(live, edit rng))
      }
      1 | 2 => live = rng.below(controllers.size)
      else => {}
    }

    if rng.below(4) > 0 { sites.write(controllers[live].next_file(edit rng)) }
    while timing is :any_time and rng.below(3) == 0 {
      sites.now += draw_duration(edit rng)
      sites.set_clock(draw_duration(edit rng) * (rng.below(2) * 2 - 1))
    }

    was_good = sites.read(is_always_saved: rng.below(2) == 0)
    (least, most) = (sites.least.lengths(sites.now), sites.most.lengths(sites.now))
    twin = sites.twin.lengths(sites.now)
    lengths = sites.stepped.lengths(sites.now + sites.clock_error)
    expect lengths.size == twin.size
    for index, length in lengths {
      match timing {
        :between_good_reads => expect length == twin[index]
        :after_any_read => expect least[index] <= length <= twin[index]
        :any_time => expect length <= most[index]
      }
    }
  }
}

fn Sites.stop(edit self) {
  @stepped.save_last_mark()
  @stepped.found.add(:notice(@now + @clock_error, :stopped))
  @last_line_at = @now
}

fn Sites.start_again(edit self, lost: Duration) {
  (@clock_error, @lost) = (@clock_error - lost, @lost + lost)
  @stepped.start_again(@now + @clock_error)
  @restarts.push(Restart { last_line_at: replace(edit @last_line_at, @now), started_at: @now })
}

fn Sites.put_right(edit self, excess: Duration) {
  @set_clock(replace(edit @lost, 0s) + excess)
  for edit restart in @restarts { restart.put_right_at = restart.put_right_at else @now }
}

// What the restarts may cost a stay that has true times. There's no limit unless the clock was put
// right after each, and before the end of its length.
fn Sites.allowed_cost(self, stay: Stay) -> Duration? {
  first_read = match stay.start {
    :deposit(span, _) | :appeared(span) => span.to
    :there_before(time) => time
  }

  end = stay.end?.span() else Span.between(@now, @now)
  var cost = 0s
  for restart in @restarts {
    if not (first_read < restart.started_at <= end.to) { continue }
    if (try restart.put_right_at) > end.from { return none }
    cost += restart.started_at - restart.last_line_at
  }

  cost
}

// How far the clock falls back between two runs: not at all, a little, or by decades.
fn draw_loss(edit rng: Rng) -> Duration {
  match rng.below(4) {
    0 => 0s
    1 => 500_000h + draw_duration(edit rng)
    else => draw_duration(edit rng)
  }
}

test "a clock that's put right costs a stay only the time before its start, and lengthens none" (
  seed: u64,
  has_unread_versions: Bool,  // as the clock is set
  has_lag: Bool,
) {
  var rng = random.new(seed)
  lag = if has_lag { some(draw_duration(edit rng)) } else { none }
  var sites = Sites { stepped: Site { lag }, twin: Site { lag } }
  var controllers: List<Controller> = [Controller.new(0, edit rng)], live = 0
  sites.write(controllers[0].next_file(edit rng))
  var was_good = sites.read(is_always_saved: true)
  for _ in 0..100 {
    sites.now += draw_duration(edit rng) + 1ms
    var must_write = false

    // The other watchers never stop, so they'd remember a version that this one has just refused.
    if was_good and rng.below(6) == 0 {
      match rng.below(3) {
        0 => sites.stop()
        1 => sites.stepped.save_last_mark()
        else => must_write = true  // It's killed, and forgets the versions that it didn't save.
      }

      sites.now += draw_duration(edit rng)
      if must_write { sites.write(controllers[live].next_file(edit rng)) }
      sites.start_again(lost: draw_loss(edit rng))
      was_good = sites.read(is_always_saved: rng.below(2) == 0)
      continue
    }

    if rng.below(7) == 0 {
      sites.stepped.save_last_mark()
      live = rng.below(controllers.size + 1)
      if live == controllers.size { controllers.push(Controller.new(live, edit rng)) }
      must_write = true
    }

    is_written = must_write or rng.below(2) == 0
    if is_written { sites.write(controllers[live].next_file(edit rng)) }
    while (has_unread_versions or not is_written) and rng.below(2) == 0 {
      sites.now += draw_duration(edit rng)
      match rng.below(4) {
        0 => sites.put_right(excess: 0s)
        1 => sites.put_right(excess: draw_duration(edit rng))
        else => sites.set_clock(draw_duration(edit rng) * (rng.below(2) * 2 - 1))
      }
    }

    was_good = sites.read(is_always_saved: rng.below(2) == 0)
    (least, most) = (sites.least.found.stays(sites.now), sites.most.lengths(sites.now))
    lengths = sites.stepped.lengths(sites.now + sites.clock_error)
    expect lengths.size == most.size
    for index, length in lengths {
      expect length <= most[index]

      // A step that may have come before the last version with the parcel is taken off.
      stay = least[index].stay
      if has_unread_versions and stay.end is not none { continue }
      if sites.allowed_cost(stay) is some(cost) { expect length >= least[index].length - cost }
    }
  }
}

test "a stay counts from its boot's return, even if that's dated from a version that wasn't saved" {
  (true_time, wrong_time) = (Moment.epoch() + 500_000h, Moment.epoch())
  var site = Site { lag: none }

  // Only news is saved, as by older watchers.
  for hours, stamp in ["b1", "b2", "s1"] {
    now = true_time + hours * 1h
    expect site.read(status_text(stamp, "A1 closed empty 0"), now, now, is_always_saved: false)
  }

  site.start_again(wrong_time)
  for stamp in ["b5", "b6"] {
    now = wrong_time + 1m
    _ = site.read(status_text(stamp, "A1 closed occupied 1"), now, now, is_always_saved: false)
  }

  expect site.lengths(wrong_time + 11m) == [10m]
}

test "a stay outlasts more starts in 1970, or more steps to it, than a Duration could add up" {
  is_restarted = each(false, true)
  var sites = Sites { stepped: Site { lag: none }, twin: Site { lag: none } }
  sites.write(status_text("b0", "A1 closed occupied 0"))
  expect sites.read(is_always_saved: true)
  for version in 1..=1000 {
    sites.now += 1m
    if is_restarted {
      sites.stop()
      sites.start_again(lost: 500_000h)
    } else {
      // One version's date couldn't follow so many steps back (README.md).
      sites.write(status_text("b{version}", "A1 closed occupied 0"))
      expect sites.read(is_always_saved: true)
      sites.set_clock(-500_000h)
    }

    sites.set_clock(500_000h)
  }

  expect sites.stepped.lengths(sites.now) == [1000m]

  // A step too far is still taken off a length that runs until the next version.
  sites.set_clock(24h)
  for (stamp, contents) in [("b1001", "occupied"), ("b1002", "empty")] {
    sites.write(status_text(stamp, "A1 closed {contents} 0"))
    expect sites.read(is_always_saved: true)
  }

  expect sites.stepped.lengths(sites.now) == [1000m]
}
