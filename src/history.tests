import system { FakeDisk, FakeLog }
import ./snapshot { Reading, Stamp }
import ./tracks { Track }
import ./updates { Change, Mark }

with Fs, Disk, FileInfo, FileControl = FakeDisk.new(), Log = FakeLog.new()

fn entry(version: u8) -> Entry {
  :update(Update { mark: Mark { stamp: Stamp { version, boot: "a" }, written_at: Moment.epoch() } })
}

fn append(entries: [Entry]) {
  var writer = Writer.open("history", _ => {})
  for each_entry in entries { writer.add(each_entry) }
}

fn saved() -> List<Entry> {
  var entries = List<Entry>()
  read("history", found => entries.push(found))
  entries
}

test "entries are read back in order, across runs" {
  append([entry(1), entry(2)])
  append([entry(3)])
  expect saved() == [entry(1), entry(2), entry(3)]
}

test "any entry is read back" (any_entry: Entry) {
  append([any_entry])
  expect saved() == [any_entry]
}

test "no name can make a torn entry look like two" {
  name = each("crc", "\{", entry_start)
  track = Track { reading: Reading { door: :open, contents: :empty, counter: 1 } }
  mark = Mark { stamp: Stamp { version: 1, boot: name }, written_at: Moment.epoch() }
  changes = Map.of_pairs([(copy name, Change { track, events: [] })])
  append([:update(Update { mark, changes })])
  _ = Fs.files["history"].pop()
  expect saved().is_empty()
}

test "a history that's cut off anywhere keeps its whole lines, and can go on" {
  append([entry(1), entry(2)])
  size = each(0..Fs.files["history"].size)
  Fs.files["history"].truncate(size)
  kept: List<Entry> = if size >= header.size + encode(entry(1)).size { [entry(1)] } else { [] }
  expect saved() == kept
  append([entry(3)])
  expect saved() == kept + [entry(3)]
}

test "a hole in the last line is taken for a power cut" {
  append([entry(1), entry(2)])
  Fs.files["history"][header.size + encode(entry(1)).size + 40] = 0
  append([entry(3)])
  expect saved() == [entry(1), entry(3)] and Log.lines.size == 1
}

test "a power cut may leave older bytes in the last line, with newlines among them" {
  append([entry(1)])
  Fs.files["history"].extend(encode(entry(2))[..30] + " closed empty 17\nA2 open empty 4\nA3 cl")
  expect saved() == [entry(1)]
  append([entry(3)])
  expect saved() == [entry(1), entry(3)]
}

test "a damaged newline doesn't make two saved entries pass for one torn one" {
  append([entry(1), entry(2)])
  Fs.files["history"][header.size + encode(entry(1)).size - 1] ^= 1
  damaged = copy Fs.files["history"]
  expect saved() fails Unreadable.damaged(2)
  expect append([entry(3)]) fails Unreadable.damaged(2)
  expect Fs.files["history"] == damaged
}

test "damage to an earlier line is refused, and nothing is cut off" {
  append([entry(1), entry(2), entry(3)])
  position = header.size + each(0..encode(entry(1)).size)
  Fs.files["history"][position] ^= 1
  damaged = copy Fs.files["history"]
  expect append([entry(4)]) fails Unreadable.damaged(2)
  expect Fs.files["history"] == damaged
}

// Drawn bytes seldom hold the ones that matter to a reader of lines.
type Junk = byte(u8) | newline | zero | brace

fn bytes_of(junk: [Junk]) -> List<u8> {
  junk.map(each => match each {
    :byte(byte) => byte
    :newline => '\n'
    :zero => 0
    :brace => '}'
  })
}

fn overwrite(position: Size, junk: [u8]) {
  for offset, byte in junk { Fs.files["history"][position + offset] = byte }
}

test "whatever a power cut leaves of the entry being written, the earlier ones go on" (
  position: u8,
  junk: List<Junk>,
) {
  append([entry(1), entry(2)])
  size = encode(entry(2)).size
  offset = Int(position) % size
  overwrite(Fs.files["history"].size - size + offset, bytes_of(junk.first_items(size - offset)))
  kept = if Fs.files["history"].ends_with(encode(entry(2))) { [entry(2)] } else { List<Entry>() }
  expect saved() == [entry(1)] + kept
  append([entry(3)])
  expect saved() == [entry(1)] + kept + [entry(3)]
}

test "whatever damage comes before the last entry is refused, and nothing is cut off" (
  count: u8,
  distance: u8,
  junk: List<Junk>,
) {
  append(List.filled(Int(count) % 3 + 1, entry(1)))
  earlier = copy Fs.files["history"]
  append([entry(2)])
  room = Int(distance) % (earlier.size - header.size) + 1
  overwrite(earlier.size - room, bytes_of(junk.first_items(room)))
  damaged = copy Fs.files["history"]
  if damaged.starts_with(earlier) { return }
  expect saved() fails Unreadable.damaged(_)
  expect append([entry(3)]) fails Unreadable.damaged(_)
  expect Fs.files["history"] == damaged
}

test "some other file is left alone" {
  other = each("notes", "begin 1 boot a\nA1 closed empty 17\nend 1 boot a\n")
  Fs.files["history"] = copy other.bytes
  expect append([entry(1)]) fails Unreadable.not_a_history
  expect Fs.files["history"] == other
}

test "a whole entry of an unknown kind isn't taken for a torn one" {
  body = `{"alarm":1}`
  Fs.files["history"] = concat([header, line_start(crc.crc32(0, body)), body, "}\n"])
  expect append([]) fails Unreadable.unknown_entry(2)
}

test "there's one writer at a time, and readers needn't wait" {
  var writer = Writer.open("history", _ => {})
  expect append([entry(1)]) fails io.Error { reason: :busy, .. }
  writer.add(entry(2))
  expect saved() == [entry(2)]
}
