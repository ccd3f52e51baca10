# Notes

## Rules that must always hold
1. For each boot, the openings that are logged for a compartment equal its counter's increase
   exactly, including wraparound, however often that boot is left and comes back.
2. A snapshot whose opening and closing version numbers disagree is never used, and nor is any other
   mix of two versions.
3. What the watcher didn't see is labeled as inferred, and carries a time range in which it happened.
4. A guess is never logged as a fact. No deposit or pickup is made up, and a stretch that has several
   explanations says so.
5. Stopping or killing the watcher, or cutting its power, loses no opening and logs none twice.
6. A door that's left open is reported. Within a boot, an opening gets one report at most, in either
   wording, even if that boot is left and comes back.
7. No copy of a version that was already used brings a boot back or adds an opening, apart from the
   two gaps after a kill that README.md's limits give.
8. A stay without "may have been swapped" is one parcel, and its ranges hold the true times, within
   README.md's limits.
9. Each deposit and pickup that `parcels` doesn't leave out is in exactly one stay. A compartment has
   an unfinished stay exactly if the reading that the watcher goes on from is occupied.
10. `--lag` changes only where ranges begin, and never makes one wider. The lines, their labels and
    their order are the same, in later runs too.
11. Reading the same version again adds no more to the history with `--lag` than without it.
12. However long the controller was down, a reset's ranges hold the true times as well with `--lag` as
    without it.
13. No step of the clock that a watcher noticed makes a stay look longer than it was, within README.md's
    limits.
14. Putting right a clock that started behind costs a stay no more than the time from the last line
    until that start, if its length is counted until after that. This too holds within those limits.

## Other rules
### Reading the status file
- A snapshot is refused whole if it has a malformed line, repeats a compartment, is older than the
  latest, is from an earlier boot and doesn't bring it back, or has the latest's version number and
  other readings. Text after its end line is ignored.
- Refused reads are logged only if they go on for 5 seconds. Then the reason is logged once, and so
  is the recovery. The watcher waits for a status file that's missing or can't be reached. While the
  file is unusable, or inotify can't watch it, it's read at least once a second, whatever `--poll` is.
- The file is also read when a door falls due for its report.

### What's logged
- A change with "no legal explanation" isn't logged as a deposit or a pickup, and counting goes on from
  the new reading.
- A reset is logged for the cabinet, and for each compartment that has changed or been opened since.
- "door left open" is `inferred` if a version was missed while it was timed. "door may have been left
  open" always is, and comes before the compartment's other lines from that read. It's a closed door, a
  moved counter or a reset that shows that an opening may be over.
- A reset ends a door's timing even if that version doesn't list the compartment. So that version's
  date decides whether it "may have been left open", and the one that lists it again adds no report.
- A compartment that's named `*` is printed as `compartment *`, and is chosen by `-c '*'`.

### Boots that come back
- The first of a boot's two versions is refused, and a restart between them may cost one more. Any other
  well-formed version that's read between them, even a refused one, means that they aren't in a row. A
  missing or malformed file doesn't, and nor does a repeat of the first.
- Each compartment goes on from what was known of it in that boot, as after missed versions. One that was
  only listed while the boot was away starts afresh, at its next reading. It gets a "listed" line only if
  the version before didn't list it. That line and "no longer listed" are dated from the version before,
  whichever its boot.
- A return isn't a reset, so it reports no door of the boot that's left. Those doors are timed on if
  their own boot comes back.

### Time ranges and the clock
- A range is wider than usual after a controller hangs, a watcher is killed, or a version is written
  just as a read begins.
- `--lag` counts back from the start of a version's last good read since the watcher was started, unless
  that would be after the new read began. A boot that comes back goes by the last read of its own last
  version. It narrows "listed" and "no longer listed" too, but no line of a reset's version, no door
  report and no step of a compartment that was unlisted.
- If the clock is set while a watcher runs, a range that spans a step back is given by the clock as it's
  now set, and the last read that `--lag` goes by is moved back with it. A step forward moves neither. If
  the step came during a read, the file is read again. Steps of up to 0.1 seconds are ignored until they
  add up, and time in a suspend doesn't count for a door.

### The report on parcels
- The resets and "back to boot" lines come first. Then come the compartments, in the order that the whole
  history first names them, each with its stays and its "several explanations" lines, apart from those in
  which "the contents changed once". Last comes the latest line about the watcher or the status file, if
  it says stopped or unusable.
- After "back to boot b", the report goes on from how it stood when b was left. What was logged in
  between, even the reset, is left out, unless its own boot comes back in turn. But every "back to boot"
  line is printed, and a door report that a reset logged still counts for the boot that it left. A
  compartment that starts afresh is "there before" its first read since.
- Being unlisted doesn't end a stay. An unfinished one says "no longer listed" while the latest version
  lacks its compartment. If it's unlisted at a reset, it "may have been swapped" only once it's listed as
  occupied again.
- A stay is "reopened" if "door opened" and then "door closed" were both logged during it.
- A stay says "door left open", or failing that "door may have been left open", if that was logged during
  it or was the compartment's last line before its deposit. That's any of its own lines in `show`, even a
  listing or a stretch that `parcels` doesn't print, unless it was logged while the boot was away.
- There's no report from a history that can't be read to the end, apart from a torn last entry. The lost
  part might have ended any stay.

### A stay's length
- It runs from the end of the read that first found the stay, until its end's range begins or until now.
  It uses the history's exact times, and is rounded down to minutes only after `--waiting` has compared it.
- It allows for each step of the clock that a watcher noticed, forward or back, even while the stay's boot
  was away. The times that are shown stay as they were logged, so they needn't differ by the length.
- Where the history can't tell whether a step falls within a length, that's the shorter one. With `--lag`,
  a step forward is taken off if it may have come before the last good read, but the length is never
  less than without. One that's noticed just as a version is read is taken off a length that runs until
  that version's date, unless the version would then be older than the one before it, allowing for any
  start between them that was behind.
- A watcher starts behind if "watcher started" is earlier than the line before it, allowing for the steps
  between them. That's the last line that `show` prints, whichever its boot, and it was logged as its read
  ended. The difference is rounded down to a millisecond.
- For a stay that was first read before such a start, later steps forward first make up the difference,
  and only the rest is taken off. The differences of several starts add up. What's left to make up is
  dropped at a start that's later than the line before it by at least that much, and by over 365 days.

### Filters
- Filters choose lines and never change one. `parcels` always keeps its last line about the watcher or the
  file. `-c` also keeps the other lines about the whole cabinet, but `--waiting` keeps nothing else besides
  unfinished stays.
- `--since` and `--until` keep each event whose range touches the period. A stay runs from the beginning of
  its start's range to the end of its end's range, without limit on a side that has no range. If the clock
  was set back so far that those two times are out of order, it still runs between them.

### The history and the watcher
- A history has one watcher at a time. That stops if the history can't be written or has been moved, or
  if its own output is closed. If it's still held up 5 seconds after a signal to stop, the signal kills
  it.
- `show` skips damage that's taken for a crash, and `watch` removes it and says so. Other damage stops
  both, and the file is left as it is. So does garbage in place of the header, even from a power cut as
  that was written.
