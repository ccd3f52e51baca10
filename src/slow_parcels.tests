// A slow model of the report on parcels, written from the rules in README.md and NOTES.md. It finds
// the stays in the readings that were used, and the rest in the text of the lines that `show`
// prints.
import zone { Zone }
import ./report { Row }
import ./snapshot { Snapshot }

// A version that the watcher used, and the lines that it logged. The true times are by a clock
// that's never set while a watcher runs.
pub data Used {
  snapshot: Snapshot,
  read_at: Moment,
  truly_written_at: Moment,
  truly_read_at: Moment,
  rows: List<Row>,
}

pub type SlowReport {
  local: Zone,
  count: Int = 0,
  boot: Text = "",
  stories: Map<Text, List<Chapter>> = Map(),  // for each boot, all that its report is made from
  logged: List<(Int, Row)> = [],
  notices: List<Row> = [],
  last_line_at: Moment? = none,  // a true time
  clock_events: List<ClockEvent> = [],
}

type ClockEvent = started_behind(Duration) | set_forward(Duration)

data Chapter { number: Int, used: Used, clock_events_before: Int }

pub fn SlowReport.new(local: Zone) -> SlowReport { SlowReport { local } }

pub fn SlowReport.add_notice(edit self, row: Row, true_time: Moment) {
  if row.text == "watcher started" and @last_line_at is some(before) and true_time < before {
    @clock_events.push(:started_behind(before - true_time))
  }

  @notices.push(row)
  @last_line_at = true_time
}

pub fn SlowReport.add_step(edit self, step: Duration) {
  if step > 0s { @clock_events.push(:set_forward(step)) }
}

pub fn SlowReport.add(edit self, used: Used) {
  @count += 1
  if not used.rows.is_empty() { @last_line_at = used.truly_read_at }
  for row in used.rows { @logged.push((@count, row)) }
  left = replace(edit @boot, used.snapshot.stamp.boot)
  if used.rows.any(is_reset) {
    @stories[@boot] = @stories[left]
    edit story = @stories[left]
    story[story.size - 1].used.rows += used.rows.filter(row => row.text.ends_with("left open"))
  }

  chapter = Chapter { number: @count, used, clock_events_before: @clock_events.size }
  @stories.get_or_insert(@boot, []).push(chapter)
}

fn is_reset(row: Row) -> Bool { row.text.starts_with("controller reset") }

fn is_doubt(row: Row) -> Bool {
  row.text.starts_with("several explanations") or row.text.starts_with("no legal explanation")
}

fn is_move(row: Row) -> Bool {
  row.text == "deposit" or row.text == "pickup" or row.text.starts_with("no legal explanation")
}

fn Chapter.rows_of(self, name: Str) -> List<Row> {
  @used.rows.filter(row => row.compartment == name)
}

fn Chapter.reads(self, name: Str, contents: Str) -> Bool {
  @used.snapshot.readings.get(name)?.contents.name == contents
}

pub fn SlowReport.lines(self, true_now: Moment) -> List<Text> {
  story = @stories[@boot]
  var lines = List<Text>(), names = List<Text>()
  for (number, row) in @logged {
    is_kept = is_reset(row) and story.any(chapter => chapter.number == number)
    if is_kept or row.text.starts_with("back to boot") { lines.push(row.line(@local)) }
    if row.compartment is some(name) { names.push_unique(name) }
  }

  for name in names {
    var is_occupied = false
    for index, chapter in story {
      for row in chapter.rows_of(name) {
        if row.text.starts_with("several") and not row.text.contains("the contents changed once") {
          lines.push(row.line(@local))
        }
      }

      if chapter.reads(name, "empty") { is_occupied = false }
      if chapter.reads(name, "occupied") and not replace(edit is_occupied, true) {
        lines.push("{name.pad_end(4)}  {@parts(name, story, index, true_now).join("; ")}")
      }
    }
  }

  if @notices.last() is some(row)
      and (row.text.contains("stopped") or row.text.contains("unusable")) {
    lines.push(row.line(@local))
  }

  lines
}

fn SlowReport.move_text(self, row: Row, if_illegal: Str) -> Text {
  word = if is_doubt(row) { if_illegal } else { row.text }
  "{word} {row.line(@local).cut_text("  ").0} ({row.evidence.name})"
}

// `during` has what happened to the clock between the two times.
fn length_text(from: Moment, to: Moment, during: [ClockEvent]) -> Text {
  var behind = 0s, made_up = 0s
  for event in during {
    match event {
      :started_behind(difference) => behind += difference
      :set_forward(step) => made_up = min(made_up + step, behind)
    }
  }

  seconds = max((to - from + made_up).seconds(), 0)
  "{seconds / 3600}h {(seconds % 3600 / 60).zero_pad(2)}m"
}

// The parts of the stay whose first reading is `story[first]`.
fn SlowReport.parts(self, name: Str, story: [Chapter], first: Int, true_now: Moment) -> List<Text> {
  rest = story[first..]
  emptied = rest.find_where(chapter => chapter.reads(name, "empty"))
  run = rest[..emptied else rest.size]
  last = run.find_last_where(chapter => chapter.reads(name, "occupied")) else panic("it has one")

  var before = story[..first].flat_map(chapter => chapter.rows_of(name))
  var during = run.flat_map(chapter => chapter.rows_of(name))
  var parts = List<Text>()
  (since, first_event) = (run[0].used.truly_read_at, run[0].clock_events_before)
  if run[0].rows_of(name).find_where(is_move) is some(at) {
    parts.push(@move_text(during[at], "appeared"))
    before.extend(during[..at])
    if during[at].text != "deposit" { before.clear() }
    during.remove_range(0, at + 1)
  } else {
    // That's the end of its listing's range, or else of its boot's return.
    listing = run[0].rows_of(name).first() else run[0].used.rows[0]
    parts.push("there before {@local.format("%F %T %Z", listing.span.to.round_up(1s))}")
    before.clear()
  }

  var stayed: Text? = none
  if emptied is some(index) {
    rows = rest[index].rows_of(name)
    at = rows.find_where(is_move) else panic("something emptied it")
    during.extend(rows[..at])
    parts.push(@move_text(rows[at], "vanished"))

    // A range begins at its read, if the clock was then before the date of the last version.
    span = rows[at].span
    early = if span.to == rest[index].used.read_at { 0s } else { span.to - span.from }
    events = @clock_events[first_event..run[last].clock_events_before]
    until = run[last].used.truly_written_at - early
    stayed = "stayed at least {length_text(since, until, events)}"
  } else {
    parts.push("no pickup logged for {length_text(since, true_now, @clock_events[first_event..])}")
  }

  if run[1..last + 1].any(
    each => each.used.rows.any(is_reset) or each.rows_of(name).any(is_doubt)
  ) {
    parts.push("may have been swapped")
  } else if stayed is some(text) {
    parts.push(text)
  }

  texts = during.map(row => row.text)
  if texts.find("door opened") is some(at) and texts[at..].has("door closed") {
    parts.push("reopened")
  }

  for words in ["door left open", "door may have been left open"] {
    if texts.has(words) or before.last()?.text == words {
      parts.push(words)
      break
    }
  }

  if emptied is none and last < run.size - 1 { parts.push("no longer listed") }
  parts
}
