const sample = "begin 12 boot 7f\nA1 closed empty 17\nŁ2 open occupied 65535\nend 12 boot 7f\n"

fn with_line(line: Str) -> Text { "begin 1 boot a\n{line}\nend 1 boot a\n" }

fn file_of(version: Int, readings: [Reading]) -> Text {
  var file = "begin {version} boot a\n"
  for index, reading in readings {
    file.add("C{index} {reading.door.name} {reading.contents.name} {reading.counter}\n")
  }

  file + "end {version} boot a\n"
}

test "a whole file is read" {
  snapshot = parse(sample)
  expect snapshot.stamp == Stamp { version: 12, boot: "7f" }
  expect snapshot.readings == Map.of_pairs([
    ("A1", Reading { door: :closed, contents: :empty, counter: 17 }),
    ("Ł2", Reading { door: :open, contents: :occupied, counter: 65535 }),
  ])
}

test "any readings are read back" (version: Version, readings: List<Reading>) {
  snapshot = parse(file_of(version, readings))
  expect snapshot.stamp.version == version and snapshot.readings.values() == readings
}

test "padding, CR LF and the tail of a longer version change nothing" {
  file = each(sample.replace(" ", " \t "), sample.replace("\n", "\r\n"), sample + "11 boot 7f\n")
  expect parse(file) == parse(sample)
}

test "a file whose stamps disagree is torn" {
  ending = each("end 11 boot 7f", "end 13 boot 7f", "end 12 boot 80")
  expect parse(sample.replace("end 12 boot 7f", ending)) fails Defect.torn(_, _)
}

test "a file that's cut off anywhere is unfinished" {
  expect parse(sample.bytes[..each(0..sample.size)]) fails Defect.unfinished
}

test "a half-overwritten file is refused, or is exactly one of its two versions" (
  version: u16,
  readings: List<(Reading, Reading)>,
) {
  older = file_of(version, readings.first_items(3).map(pair => pair.0))
  newer = file_of(Int(version) + 1, readings.first_items(3).map(pair => pair.1))
  for written in 0..=newer.size {
    mixed = concat([newer.bytes[..written], older.bytes[min(written, older.size)..]])
    snapshot = parse(mixed) catch _ { continue }
    expect snapshot == parse(older) or snapshot == parse(newer)
  }
}

test "a malformed compartment spoils the whole file" {
  line = each(
    "",
    "A1 closed empty",
    "A1 closed empty 1 2",
    "A1 ajar empty 1",
    "A1 closed full 1",
    "A1 closed empty -1",
    "A1 closed empty 65536",
    "A1 closed empty 99999999999999999999",
    "A\u{1b}[2J closed empty 1",
    "begin closed empty 1",
  )
  expect parse(with_line(line)) fails Defect.bad_line(2)
}

test "a malformed stamp spoils the whole file" {
  expect parse("end 1 boot a\n") fails Defect.bad_line(1)
  expect parse("begin -1 boot a\nend -1 boot a\n") fails Defect.bad_line(1)
  expect parse("begin 1 boot a\nend 1\n") fails Defect.bad_line(2)
}

test "a compartment is listed only once" {
  expect parse(with_line("A1 open empty 1\nA1 open empty 1")) fails Defect.repeated_compartment(3)
}

test "no damaged byte makes the parser panic" (position: u8, byte: u8) {
  var file = copy sample.bytes
  file[Int(position) % file.size] = byte
  _ = parse(file) catch _ { return }
}
