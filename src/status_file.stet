// Reads a status file that its controller may be overwriting at that very moment.
import io
import ./cabinet { Look }
import ./events { Span }
import ./snapshot

// The file changed while it was being read.
pub data Unsteady {}

Unsteady is Shown {
  fn text(self) -> Text { "it keeps changing while it's read" }
}

// Matching stamps aren't enough. The reader and the writer both go from front to back, so a writer
// that overtakes the reader and then falls behind leaves new lines between two old stamps.
//
// So this reads three times. The first read's end line shows that the version was complete before
// the second read began, and the third read's begin line shows that the next version hadn't been
// started when the second read ended.
fn read_steady<E>(read_once: fn() -> List<u8> fails E) -> List<u8> {
  first = read_once()
  second = read_once()
  third = read_once()
  if first != second or second != third { fail Unsteady {} }
  second
}

pub fn look(path: Path) -> Look {
  // What's used is what three reads in a row all gave.
  claim before snapshot.parse(parsed) {
    io.read.calls.size == 3 and every io.read returned contents { contents == parsed }
  }

  claim if succeeds {
    last snapshot.parse returned used and identical(used, result.snapshot)
  }

  began_at = Clock.now()

  // This comes before the reads, so that it can't be the time of a later version.
  stat = io.stat(path) else fail io.error(path, :missing)
  if stat.kind is not :file { fail io.error(path, :not_file) }  // Reading a pipe could block.

  contents = read_steady(() => io.read(path))

  // The time may come from another machine's clock, but the file wasn't written after it was read.
  written_at = min(max(stat.modified.moment(), Moment.epoch()), began_at)
  Look { snapshot: snapshot.parse(contents), written_at, read: Span.between(began_at, Clock.now()) }
}
