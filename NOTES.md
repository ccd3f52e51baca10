# Notes

## Rules that must always hold
1. For each boot, the openings that are logged for a compartment equal its counter's increase
   exactly, including wraparound, however often that boot is left and comes back.
2. A snapshot whose opening and closing version numbers disagree is never used, and nor is any other
   mix of two versions.
3. What the watcher didn't see is labeled as inferred, and carries a time range in which it happened.
4. A guess is never logged as a fact. No deposit or pickup is made up, and a stretch that has several
   explanations says so.
5. Stopping or killing the watcher, or cutting its power, loses no opening and logs none twice.
6. A door that's left open is reported. Within a boot, an opening gets one report at most, in either
   wording, even if that boot is left and comes back.
7. No copy of a version that was already used brings a boot back or adds an opening, apart from the
   two gaps after a kill that README.md's limits give.
8. A stay without "may have been swapped" is one parcel, and its ranges hold the true times, within
   README.md's limits.
9. Each deposit and pickup that `parcels` doesn't leave out is in exactly one stay. A compartment has
   an unfinished stay exactly if the reading that the watcher goes on from is occupied.
10. `--lag` changes only where ranges begin, and never makes one wider. The lines, their labels and
    their order are the same, in later runs too.
11. Reading the same version again adds no more to the history with `--lag` than without it.
12. However long the controller was down, a reset's ranges hold the true times as well with `--lag` as
    without it.
13. No step of the clock that a watcher noticed makes a stay look longer than it was, within README.md's
    limits.
14. Putting right a clock that started behind costs a stay no more than the time from the last line
    until that start, if its length is counted until after that. This too holds within those limits.

## Other rules
### Reading the status file
- A snapshot is refused whole if it has a malformed line, repeats a compartment, is older than the
  latest, is from an earlier boot and doesn't bring it back, or has the latest's version number and
  other readings. Text after its end line is ignored.
- Refused reads are logged only if they go on for 5 seconds. Then the reason is logged once, and so
  is the recovery. The watcher waits for a status file that's missing or can't be reached. While the
  file is unusable, or inotify can't watch it, it's read at least once a second, whatever `--poll` is.

### What's logged
- A change behind a door that wasn't opened is logged as "no legal explanation", and not as a deposit
  or a pickup. Counting goes on from the new reading.
- A reset is logged for the cabinet, and for each compartment that has changed or been opened since.
- A reset ends a door's timing even if that version doesn't list the compartment. So that version's
  date decides whether it "may have been left open", and the one that lists it again adds no report. A
  door that's open after a reset may be in a new opening, and so is reported again.

### Boots that come back
- Any other well-formed version that's read between an earlier boot's two, even a refused one, means
  that they aren't in a row. A missing or malformed file doesn't, and nor does a repeat of the first.
- A compartment that was only listed while the boot was away starts afresh, at its next reading. It
  gets a "listed" line only if the version before didn't list it. That line and "no longer listed" are
  dated from the version before, whichever its boot.
- A return isn't a reset, so it reports no door of the boot that's left. Those doors are timed on if
  their own boot comes back.

### Time ranges and the clock
- A range is wider than usual after a controller hangs, a watcher is killed, or a version is written
  just as a read begins.
- `--lag` narrows "listed" and "no longer listed", unless a reset brings them.
- If the clock is set while a watcher runs, doors keep the time that they've been open. A range that
  spans a step back is given by the clock as it's now set, and the last read that `--lag` goes by is
  moved back with it. A step forward moves neither. If the step came during a read, the file is read
  again. Steps of up to 0.1 seconds are ignored until they add up, and time in a suspend doesn't count
  for a door.

### The report on parcels
- A stay that's unlisted at a reset "may have been swapped" only once it's listed as occupied again.
- A compartment's "last line before its deposit" is any of its own in `show`, even a listing or a
  stretch that `parcels` doesn't print, unless it was logged while the boot was away.
- The compartments are ordered by the whole history, including what's left out. One that starts afresh
  in a boot that comes back is "there before" its first read since.
- `parcels` prints no report from a history that it can't read to the end, apart from a torn last
  entry. The lost part might have ended any stay.

### A stay's length
- Lengths use the history's exact times, and not the whole seconds that are shown. `--waiting` compares
  the length before it's rounded to minutes.
- A step forward that's noticed just as a version is read is taken off a length that runs until that
  version's date, unless the version would then be older than the one before it, allowing for any start
  between them that was behind. With `--lag`, one is taken off if it may have come before the last good
  read, but the length is never less than without.
- "The line before" a start is the last that `show` prints, whichever its boot, and it was logged as its
  read ended. A start's difference is rounded down to a millisecond.

### Filters
- `--since` and `--until` keep each event whose range touches the period. If the clock was set back so
  far that a stay ends before it starts, they take it to run between those two times.
- `--compartment` also keeps the lines about the whole cabinet. `--waiting` drops all of those but the
  last about the watcher or the file, and drops the "several explanations" lines and a parcel that
  vanished.

### The history and the watcher
- A history has one watcher at a time. That stops if the history can't be written or has been moved, or
  if its own output is closed. If it's still held up 5 seconds after a signal to stop, the signal kills
  it.
- `show` skips damage that's taken for a crash, and `watch` removes it and says so. Other damage stops
  both, and the file is left as it is. So does garbage in place of the header, even from a power cut as
  that was written.
