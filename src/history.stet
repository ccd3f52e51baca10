// The history file. It's the only saved state: each line holds both what happened and the readings
// that the next snapshot is compared with, so a crash can't keep one without the other.
//
// It's in JSON Lines. After the header, each line is {"crc":"…","entry":…}.
import crc
import io
import json { Json }
import ./updates { Update }

const header = `{"format":"door-history","version":1}` + "\n"

// Says when the watcher could and couldn't see the cabinet.
pub type Notice = started | stopped | unusable(reason: Text) | usable

pub type Entry = update(Update) | notice(at: Moment, Notice)

pub Entry is Json { is_saved = true }

pub type Unreadable = not_a_history | damaged(line_number: Int) | unknown_entry(line_number: Int)

Unreadable is Shown {
  fn text(self) -> Text {
    match self {
      :not_a_history => "it isn't a door history"
      :damaged(line_number) => "line {line_number} is damaged"
      :unknown_entry(line_number) => "line {line_number} is from another version of this program"
    }
  }
}

// This occurs nowhere else in a line, since JSON escapes the quotes in a text.
const entry_start = `{"crc":"`

fn line_start(checksum: u32) -> Text { entry_start + Int(checksum).hex(8) + `","entry":` }

fn encode(entry: Entry) -> Text {
  body = json.encode(entry)
  line_start(crc.crc32(0, body)) + body + "}\n"
}

// Returns the entry's JSON, unless the line is damaged.
fn checked_body(line: [u8]) -> [u8]? {
  body = try (try line.strip_suffix("}")).slice(line_start(0).size, line.size - 1)
  if line.starts_with(line_start(crc.crc32(0, body))) { body } else { none }
}

// Newlines can't tell where a spoiled entry ends, since damage may take them away or add some.
fn has_another_entry(spoiled_line: [u8], edit rest: io.Reader) -> Bool {
  if spoiled_line.size > 0 and spoiled_line[1..].contains(entry_start) { return true }
  while rest.read_until('\n') is some(line) {
    if line.contains(entry_start) { return true }
  }

  false
}

// Passes on each entry, and returns where the last one ends. Each entry is synced before the next
// is written, so a crash can spoil only the last. That one is left out, and other damage is
// refused.
fn read_entries<E>(file: io.File, visit: fn(Entry) fails E | io.Error) -> Size {
  size = file.size()
  start = file.read_exact(0, min(size, header.size)) else fail file.error(:changed)
  if start != header.bytes {
    is_torn_header = size <= header.size and header.bytes.starts_with(start.trim_chars("\0"))
    return if is_torn_header { 0 } else { fail Unreadable.not_a_history }
  }

  var reader = file.reader(at: header.size, max_bytes: size - header.size)
  var end: Size = header.size, line_number = 1
  while reader.read_until('\n') is some(line) {
    line_number += 1
    next = end + line.size + 1
    has_newline = next <= size
    body = (if has_newline { checked_body(line) } else { none }) else {
      if has_another_entry(line, edit reader) { fail Unreadable.damaged(line_number) }
      break
    }

    entry = json.decode_saved<Entry>(body) catch _ { fail Unreadable.unknown_entry(line_number) }
    visit(entry)
    end = next
  }

  end
}

// This takes no lock, so it works while a watcher is running.
pub fn read<E>(path: Path, visit: fn(Entry) fails E | io.Error) {
  _ = read_entries(io.open(path), visit)
}

// The one writer of a history. It holds the file's lock until it's dropped.
pub type Writer { log: io.Appender }

// Creates the history if it's missing, and passes on the entries that it has. Fails with `busy` if
// it already has a writer.
pub fn Writer.open(path: Path, visit: fn(Entry)) -> Writer {
  var log = io.open_appender(path, wait: 0s)
  end = read_entries(log.file, visit)
  if end < log.size {
    Log.line("dropping {log.size - end} bytes of an unfinished entry at the end of the history")
    log.cut_to(end)
  }

  if end == 0 { log.add(header) }
  log.sync()
  Writer { log }
}

pub fn Writer.add(edit self, entry: Entry) {
  claim if succeeds { io.Appender.sync returned _ }
  claim before io.Appender.sync(_) { io.Appender.add returned _ }

  @log.add(encode(entry))
  @log.sync()
}
