// Builds status files for the tests, and reads of them.
import ./cabinet { Look }
import ./events { Span }
import ./snapshot

// A stamp is a boot id and then a version number, so "b10" is version 10 of boot b.
pub fn status_text(stamp: Str, lines: Str) -> Text {
  last_letter = stamp.bytes.find_last_where(byte => not byte.is_digit()) else panic("no boot id")
  words = "{stamp[last_letter + 1..]} boot {stamp[..last_letter + 1]}"
  "begin {words}\n{lines}{if lines.is_empty() { "" } else { "\n" }}end {words}\n"
}

pub fn look_at(file: Str, written_at: Moment, read_at: Moment, lasting: Duration = 0s) -> Look {
  read = Span.between(read_at, read_at + lasting)
  Look { snapshot: snapshot.parse(file), written_at, read }
}
