// One version of a cabinet's status file, and its format:
//
//     begin 1042 boot 7f3a
//     A1 closed empty 17
//     A2 open occupied 65535
//     end 1042 boot 7f3a
import json { Json }

// A counter of openings has 16 bits, so 65535 is followed by 0.
pub const counter_values = 65_536

pub type Counter = Int where 0 <= it < counter_values
pub type Version = Int where it >= 0
pub type Door = closed | open
pub type Contents = empty | occupied

// What the file says about one compartment.
pub data Reading { door: Door, contents: Contents, counter: Counter }

// Identifies a version. Its number alone doesn't, since the numbers start again at a reset.
pub data Stamp { version: Version, boot: Text }

// Only `parse` makes one, so no other module can get at the readings of a torn file.
pub type Snapshot {
  pub readonly stamp: Stamp,
  pub readonly readings: Map<Text, Reading>,
  closing_stamp: Stamp,
}
  claim @stamp == @closing_stamp

// Why a file's bytes aren't a snapshot.
pub type Defect =
  | unfinished
  | torn(opening: Stamp, closing: Stamp)
  | bad_line(number: Int)
  | repeated_compartment(line_number: Int)

Defect is Shown {
  fn text(self) -> Text {
    match self {
      :unfinished => "it has no complete end line"
      :torn(opening, closing) => "it begins as {opening} and ends as {closing}"
      :bad_line(number) => "line {number} is malformed"
      :repeated_compartment(line_number) => "line {line_number} repeats a compartment"
    }
  }
}

pub Stamp is Json

pub Stamp is Shown {
  fn text(self) -> Text { "version {@version} of boot {@boot}" }
}

// Whatever follows the end line is ignored, because a controller that overwrites the file in place
// leaves the tail of a longer version there.
pub fn parse(file: [u8]) -> Snapshot {
  // A line counts only once its newline is there, or a cut-off "boot 12" could pass for "boot 1".
  (finished, some(_)) = file.cut_last('\n') else fail Defect.unfinished
  lines = finished.split('\n').list()
  end = lines.find_where(line => line.words().first() == "end".bytes) else fail Defect.unfinished
  stamp = parse_stamp(lines[0], "begin") else fail Defect.bad_line(1)
  closing_stamp = parse_stamp(lines[end], "end") else fail Defect.bad_line(end + 1)
  if stamp != closing_stamp { fail Defect.torn(stamp, closing_stamp) }

  var readings = Map<Text, Reading>()
  for index in 1..end {
    (name, reading) = parse_compartment(lines[index]) else fail Defect.bad_line(index + 1)
    if readings.has(name) { fail Defect.repeated_compartment(index + 1) }
    readings[name] = reading
  }

  Snapshot { stamp, readings, closing_stamp }
}

fn parse_stamp(line: [u8], keyword: Str) -> Stamp? {
  [first, version, "boot", boot] = (try words_of(line)) else return none
  if first != keyword { return none }
  Stamp { version: try Version.of(try version.parse_digits(10)), boot }
}

fn parse_compartment(line: [u8]) -> (Text, Reading)? {
  [name, door, contents, counter] = (try words_of(line)) else return none
  if name == "begin" { return none }
  reading = Reading {
    door: try Door.from_name(door),
    contents: try Contents.from_name(contents),
    counter: try Counter.of(try counter.parse_digits(10)),
  }

  (name, reading)
}

// Names are shown to support staff, so a word can't hold anything that would steer a terminal.
fn words_of(line: [u8]) -> List<Str>? {
  words = (try line.utf8()).words().list()
  if words.any(word => word.char_list().any(c => c.is_unsafe_to_print())) { return none }
  words
}
