# door-history

Watches the status file that a parcel locker cabinet keeps overwriting, and keeps a history of its
doors: openings, deposits, pickups, doors left open and stretches that have several explanations.
Each event is labeled `seen` or `inferred`, and has the time range in which it happened.

## Running it
It runs on Linux. `stet release -o out/door-history` builds it. Run one watcher for each cabinet.

    door-history watch STATUS HISTORY [--left-open 2m] [--poll 1s]
    door-history show HISTORY [--compartment NAME] [--since TIME] [--until TIME]

`watch` reads STATUS whenever inotify reports a write, when a door has been open for `--left-open`,
and at least every `--poll`. It saves each event in HISTORY and then prints it, until SIGTERM, SIGINT
or SIGHUP. Started again, it infers what it missed. `show` prints a history in local time, even while
it's being written. A TIME looks like `2027-01-07T09:00:00+01:00`. Both exit with 1 if the history
can't be used, and with 2 for a wrong command line or time zone.

To try it, play the cabinet yourself:

```sh
cabinet() { printf 'begin %s boot 7f\nA1 %s\nend %s boot 7f\n' "$1" "$2" "$1" > status; sleep 1; }
cabinet 1 'closed empty 65534'
out/door-history watch status history > /dev/null & sleep 1
cabinet 2 'open empty 65535'
cabinet 4 'closed occupied 65535'
cabinet 13 'closed empty 2'
kill $!; wait
out/door-history show history
```
```text
2027-01-07 09:00:01 CET .. 09:00:02  *     seen      watcher started
2027-01-07 09:00:00 CET .. 09:00:02  A1    seen      listed as closed and empty, with its counter at 65534
2027-01-07 09:00:00 CET .. 09:00:03  A1    seen      door opened
2027-01-07 09:00:02 CET .. 09:00:04  A1    inferred  deposit
2027-01-07 09:00:02 CET .. 09:00:04  A1    inferred  door closed
2027-01-07 09:00:03 CET .. 09:00:05  A1    inferred  several explanations: 3 openings; up to 1 parcel may have gone in and out unseen
2027-01-07 09:00:03 CET .. 09:00:05  A1    inferred  pickup
2027-01-07 09:00:05 CET .. 09:00:06  *     seen      watcher stopped
```
A step is `seen` if it's the compartment's only one between two consecutive versions. Any other step
is `inferred`. A deposit or pickup that follows "several explanations" is part of that stretch, and
certainly happened. A `*` stands for the whole cabinet.

"door left open" means that reads showed a door in one opening for `--left-open`. If a version shows
first that the opening may be over, by a closed door, a moved counter or a reset, and is dated
`--left-open` or more after the timing began, the line is "door may have been left open". That's
always `inferred`, and comes before the compartment's other lines from that read.

One file with a new boot id can't be told from a reset, so it's logged as one, and the boot that's
left becomes an earlier boot. That comes back when the watcher reads two of its versions in a row, the
second newer than the first, and both newer than any that it has used from that boot. The first is
refused, and a restart between them may cost one more. The second logs "back to boot b: the lines
logged since it was left are in doubt". Those lines stay, and each compartment goes on from what was
known of it in that boot, as after missed versions.

## The files
The status file may be overwritten in place, truncated and rewritten, or replaced by a rename.

    begin 1042 boot 7f3a
    A1 closed empty 17
    A2 open occupied 65535
    end 1042 boot 7f3a

The version number goes up by one with each version, and the boot id is a word that's new after each
controller reset. A compartment has a name, `open` or `closed`, `empty` or `occupied`, and its count
of openings, which wraps from 65535 to 0 and is 0 after a reset. Every line ends with a newline.

The history is in JSON Lines, with a checksum on each entry. It's also the watcher's only saved
state, so don't edit or rotate it. It grows by about 500 bytes for each version that changes
something, and a watcher takes under 3 seconds and 3 MB to start on a million of those.

## What's proved, and what's tested
Proved, for all inputs, of each snapshot and the events that are made from it:
- **Openings.** Those in a compartment's new events equal its counter's increase, including
  wraparound, even if it was unlisted for a while. After a reset they equal the new counter.
- **Torn reads.** A snapshot can't be made from opening and closing version numbers or boot ids that
  disagree, and what's parsed is what three reads in a row all gave. That three are enough, and the
  parsing itself, are only tested.
- **Old copies.** A snapshot is refused if it's older than the latest of its boot, or is from any
  boot that the watcher saw end. So is one with the latest's own number and other readings, and no other
  well-formed one. Refusing one changes nothing. A copy from a boot that was never read isn't
  recognized (see NOTES.md).
- **Labels.** A step is `seen` exactly if it's the one step that explains a compartment's change
  between two versions that both list it, of one boot, whose numbers differ by one. Other steps, and
  all stretches and impossible readings, are `inferred`.
- **Time ranges.** Each of those runs from the date of the last version that was read with the
  compartment in it, to the end of the new read. A reset's begins at the last version read before it.
  Getting those times from the file and the clock is only tested.
- **Nothing is made up.** Whatever legal steps really happened between two readings, with no reset
  and fewer than 65,536 openings, the events have the true number of openings, and no step that
  didn't happen. Across a reset, the only step is a deposit or pickup that the contents show. The
  order of the events is only tested.
- **"Up to N parcels".** With no reset, fewer than 65,536 openings and at most one change of contents
  for each, no more than N went in and out besides those that are logged. Some legal order of steps
  does hide N.
- **Doors left open.** Each opening is timed from the first read that shows it, and afresh after a
  reset. The first read that finds it still open `--left-open` later reports it, and no other does.
  The report is `inferred` if a version was missed meanwhile. That the watcher reads on time is only
  tested.
- **Setting the clock.** Following a step of the clock logs nothing, leaves the counting as it was,
  keeps the time that each door has been open, and makes no range start later by either clock.
  Noticing and measuring the step is only tested, and one between two runs isn't noticed.

Proved of the watcher: each update that has an event or changes a compartment is passed to the
history, or else the watcher stops. It prints only after a write to the history and then a sync have
succeeded. While the file is unusable, the wait that it chooses is above zero and at most a second.
The waiting itself, and encoding, restoring and wording the events, are only tested.

Only tested:
- That a stretch is called ambiguous exactly when it is, against a search through every legal order.
- That ranges hold the true times, and that a door is reported once and on time for as long as the
  watcher can see it. The whole program runs against a model cabinet that resets and unlists
  compartments, with drawn `--poll` and `--left-open`, restarts, power cuts, unusable spells and
  steps of the clock.
- That old copies are still refused after a restart. A killed watcher forgets the versions that
  changed nothing, and a copy of one of those adds no false opening.
- The labels and ranges of the lines that aren't about steps, such as "listed", and a reset's label.
- That two versions are never mixed, with a writer and a reader that interleave byte by byte.
- That an entry that a crash tore is dropped, and that earlier damage is refused.
- That no opening is lost or logged twice, through simulated kills, power cuts and disk faults, and
  with the built program on real files of up to 10,000 compartments.

Checked at run time: each entry's checksum, whenever a history is read, and that `--poll` and
`--left-open` are above zero.
