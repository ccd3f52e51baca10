import file_details
import system { FakeDisk }
import tasks

// Every version has the same length, and the same counter as its number.
fn version_text(version: Int) -> Text {
  number = version.zero_pad(4)
  "begin {number} boot a\nA open empty {number}\nB open empty {number}\nend {number} boot a\n"
}

// A file that's overwritten in place, a byte at a time, while it's read a byte at a time.
type Race {
  file: List<u8> = copy version_text(0).bytes,
  written: Int = 0,
  read: Int = 0,
  bursts: List<(u8, u8)>,  // After the reader has had so many bytes, the writer writes so many.
}

fn Race.write(edit self, count: Int) {
  for _ in 0..count {
    position = @written % @file.size
    @file[position] = version_text(@written / @file.size + 1).bytes[position]
    @written += 1
  }
}

fn Race.read_once(edit self) -> List<u8> {
  var got = List<u8>()
  for position in 0..@file.size {
    @write(@bursts.sum(((after, count)) => if after == @read { Int(count) } else { 0 }))
    got.push(@file[position])
    @read += 1
  }

  got
}

test "one read can mix two versions between matching stamps, and that's refused" {
  var race = Race { bursts: [(20, 36)] }
  mixed = snapshot.parse(race.read_once())
  expect mixed.readings.values().map(reading => reading.counter) == [1, 0]

  race = Race { bursts: [(20, 36)] }
  expect read_steady(() => race.read_once()) fails Unsteady {}
}

test "however the writer and the reader interleave, what's used is one version" (
  head_start: u8,
  bursts: List<(u8, u8)>,
) {
  var race = Race { bursts: bursts.first_items(4) }
  race.write(head_start)
  used = snapshot.parse(read_steady(() => race.read_once())) catch _ { return }
  expect used == snapshot.parse(version_text(used.stamp.version))
}

test "a version dates from when it was written, and not when it's read"
    with Fs, Disk, FileInfo, FileControl = FakeDisk.new() {
  io.save("status", version_text(7))
  _ = tasks.sleep(1h)
  began_at = Clock.now()
  found = look("status")
  expect found.snapshot.stamp.version == 7 and found.read == Span.between(began_at, Clock.now())
  expect found.written_at <= Clock.now() - 1h
}

test "a file that's dated in the future dates from the read"
    with Fs, Disk, FileInfo, FileControl = FakeDisk.new() {
  io.save("status", version_text(7))
  future = system.FileTime.of(Clock.now() + 1h)
  file_details.set_times("status", modified: future, accessed: future)
  found = look("status")
  expect found.written_at == found.read.from
}

test "a version that's written during a read isn't dated late, nor the one before it"
    with Fs, Disk, FileInfo, FileControl = FakeDisk.new() {
  io.save("status", version_text(7))
  first_written_by = Clock.now()
  _ = tasks.sleep(1h)
  delay = Duration.from_ms(each(0..40))
  var found: Look? = none
  (_, write) = tasks.all(
    () => {
      _ = tasks.sleep(10ms)
      began_at = Clock.now()
      found = look("status") catch Unsteady {} { return }
      expect found?.read == Span.between(began_at, Clock.now())
    },
    () => {
      _ = tasks.sleep(delay)
      began_at = Clock.now()
      io.save("status", version_text(8), durable: false)
      Span.between(began_at, Clock.now())
    },
  )

  if found is some(seen) {
    if seen.snapshot.stamp.version == 7 {
      expect seen.written_at <= first_written_by and seen.read.from <= write.to
    } else {
      expect seen.written_at <= write.to and seen.read.to >= write.from
    }
  }
}

test "only a regular file is read" with Fs, Disk, FileInfo, FileControl = FakeDisk.new() {
  expect look("status") fails io.Error { reason: :missing, .. }
  io.make_folders("status")
  expect look("status") fails io.Error { reason: :not_file, .. }
}
