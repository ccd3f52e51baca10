// The report on parcels, written slowly from the ticket's words. It finds the stays in the readings
// that were used, and the rest in the text of the lines that `show` prints.
import zone { Zone }
import ./report { Row }
import ./snapshot { Snapshot }

// A version that the watcher used, and the lines that it logged. The true times are by a clock
// that's never set.
pub data Used {
  snapshot: Snapshot,
  read_at: Moment,
  truly_written_at: Moment,
  truly_read_at: Moment,
  rows: List<Row>,
}

pub type SlowReport {
  local: Zone,
  count: Int = 0,
  boot: Text = "",
  stories: Map<Text, List<Chapter>> = Map(),  // for each boot, all that its report is made from
  logged: List<(Int, Row)> = [],
  notices: List<Row> = [],
}

data Chapter { number: Int, used: Used }

pub fn SlowReport.new(local: Zone) -> SlowReport { SlowReport { local } }

pub fn SlowReport.add_notice(edit self, row: Row) { @notices.push(row) }

pub fn SlowReport.add(edit self, used: Used) {
  @count += 1
  for row in used.rows { @logged.push((@count, row)) }
  left = replace(edit @boot, used.snapshot.stamp.boot)
  if used.rows.any(is_reset) {
    @stories[@boot] = @stories[left]
    edit story = @stories[left]
    story[story.size - 1].used.rows += used.rows.filter(row => row.text.ends_with("left open"))
  }

  @stories.get_or_insert(@boot, []).push(Chapter { number: @count, used })
}

fn is_reset(row: Row) -> Bool { row.text.starts_with("controller reset") }

fn is_doubt(row: Row) -> Bool {
  row.text.starts_with("several explanations") or row.text.starts_with("no legal explanation")
}

fn is_move(row: Row) -> Bool {
  row.text == "deposit" or row.text == "pickup" or row.text.starts_with("no legal explanation")
}

fn Chapter.rows_of(self, name: Str) -> List<Row> {
  @used.rows.filter(row => row.compartment == name)
}

fn Chapter.reads(self, name: Str, contents: Str) -> Bool {
  @used.snapshot.readings.get(name)?.contents.name == contents
}

pub fn SlowReport.lines(self, true_now: Moment) -> List<Text> {
  story = @stories[@boot]
  var lines = List<Text>(), names = List<Text>()
  for (number, row) in @logged {
    is_kept = is_reset(row) and story.any(chapter => chapter.number == number)
    if is_kept or row.text.starts_with("back to boot") { lines.push(row.line(@local)) }
    if row.compartment is some(name) { names.push_unique(name) }
  }

  for name in names {
    var is_occupied = false
    for index, chapter in story {
      for row in chapter.rows_of(name) {
        if row.text.starts_with("several") and not row.text.contains("the contents changed once") {
          lines.push(row.line(@local))
        }
      }

      if chapter.reads(name, "empty") { is_occupied = false }
      if chapter.reads(name, "occupied") and not replace(edit is_occupied, true) {
        lines.push("{name.pad_end(4)}  {@parts(name, story, index, true_now).join("; ")}")
      }
    }
  }

  if @notices.last() is some(row)
      and (row.text.contains("stopped") or row.text.contains("unusable")) {
    lines.push(row.line(@local))
  }

  lines
}

fn SlowReport.move_text(self, row: Row, if_illegal: Str) -> Text {
  word = if is_doubt(row) { if_illegal } else { row.text }
  "{word} {row.line(@local).cut_text("  ").0} ({row.evidence.name})"
}

fn length_text(from: Moment, to: Moment) -> Text {
  seconds = max((to - from).seconds(), 0)
  "{seconds / 3600}h {(seconds % 3600 / 60).zero_pad(2)}m"
}

// The parts of the stay whose first reading is `story[first]`.
fn SlowReport.parts(self, name: Str, story: [Chapter], first: Int, true_now: Moment) -> List<Text> {
  rest = story[first..]
  emptied = rest.find_where(chapter => chapter.reads(name, "empty"))
  run = rest[..emptied else rest.size]
  last = run.find_last_where(chapter => chapter.reads(name, "occupied")) else panic("it has one")

  var before = story[..first].flat_map(chapter => chapter.rows_of(name))
  var during = run.flat_map(chapter => chapter.rows_of(name))
  var parts = List<Text>()
  since = run[0].used.truly_read_at
  if run[0].rows_of(name).find_where(is_move) is some(at) {
    parts.push(@move_text(during[at], "appeared"))
    before.extend(during[..at])
    if during[at].text != "deposit" { before.clear() }
    during.remove_range(0, at + 1)
  } else {
    parts.push("there before {@local.format("%F %T %Z", run[0].used.read_at.round_up(1s))}")
    before.clear()
  }

  var stayed: Text? = none
  if emptied is some(index) {
    rows = rest[index].rows_of(name)
    at = rows.find_where(is_move) else panic("something emptied it")
    during.extend(rows[..at])
    parts.push(@move_text(rows[at], "vanished"))
    stayed = "stayed at least {length_text(since, run[last].used.truly_written_at)}"
  } else {
    parts.push("no pickup logged for {length_text(since, true_now)}")
  }

  if run[1..last + 1].any(
    each => each.used.rows.any(is_reset) or each.rows_of(name).any(is_doubt)
  ) {
    parts.push("may have been swapped")
  } else if stayed is some(text) {
    parts.push(text)
  }

  texts = during.map(row => row.text)
  if texts.find("door opened") is some(at) and texts[at..].has("door closed") {
    parts.push("reopened")
  }

  for words in ["door left open", "door may have been left open"] {
    if texts.has(words) or before.last()?.text == words {
      parts.push(words)
      break
    }
  }

  if emptied is none and last < run.size - 1 { parts.push("no longer listed") }
  parts
}
