# door-history

Watches the status file that a parcel locker cabinet keeps overwriting, and keeps a history of its
doors: openings, deposits, pickups, doors left open and stretches that have several explanations.
Each event is labeled `seen` or `inferred`, and has the time range in which it happened.

## Running it
It runs on Linux. `stet release -o out/door-history` builds it. Run one watcher for each cabinet.

    door-history watch STATUS HISTORY [--left-open 2m] [--poll 1s] [--lag DURATION]
    door-history show HISTORY [--compartment NAME] [--since TIME] [--until TIME]
    door-history parcels HISTORY [-c NAME] [--since TIME] [--until TIME] [--waiting DURATION]

`watch` reads STATUS whenever inotify reports a write, when a door has been open for `--left-open`,
and at least every `--poll`. It saves each event in HISTORY and then prints it, until SIGTERM, SIGINT
or SIGHUP. Started again, it infers what it missed. `show` prints a history in local time, even while
it's being written, and `parcels` likewise prints a line for each parcel's stay. A TIME looks like
`2027-01-07T09:00:00+01:00`. All three exit with 1 if the history can't be used, and with 2 for a
wrong command line or time zone. `show` and `parcels` also exit with 2, after their usual lines, if no
line of the whole history is about the compartment that `-c` names. Names have to match exactly.

To try it, play the cabinet yourself:

```sh
cabinet() { printf 'begin %s boot 7f\nA1 %s\nend %s boot 7f\n' "$1" "$2" "$1" > status; sleep 1; }
cabinet 1 'closed empty 65534'
out/door-history watch status history > /dev/null & sleep 1
cabinet 2 'open empty 65535'
cabinet 4 'closed occupied 65535'
cabinet 13 'closed empty 2'
kill $!; wait
out/door-history show history
```
```text
2027-01-07 09:00:01 CET .. 09:00:02  *     seen      watcher started
2027-01-07 09:00:00 CET .. 09:00:02  A1    seen      listed as closed and empty, with its counter at 65534
2027-01-07 09:00:00 CET .. 09:00:03  A1    seen      door opened
2027-01-07 09:00:02 CET .. 09:00:04  A1    inferred  deposit
2027-01-07 09:00:02 CET .. 09:00:04  A1    inferred  door closed
2027-01-07 09:00:03 CET .. 09:00:05  A1    inferred  several explanations: 3 openings; up to 1 parcel may have gone in and out unseen
2027-01-07 09:00:03 CET .. 09:00:05  A1    inferred  pickup
2027-01-07 09:00:05 CET .. 09:00:06  *     seen      watcher stopped
```
A step is `seen` if it's the compartment's only one between two consecutive versions. Any other step
is `inferred`. A deposit or pickup that follows "several explanations" is part of that stretch, and
certainly happened. A `*` stands for the whole cabinet. A compartment with that name is printed as
`compartment *`, and is chosen by `-c '*'`.

"door left open" means that reads showed a door in one opening for `--left-open`. If a version shows
first that the opening may be over, by a closed door, a moved counter or a reset, and is dated
`--left-open` or more after the timing began, the line is "door may have been left open". That's
always `inferred`, and comes before the compartment's other lines from that read.

One file with a new boot id can't be told from a reset, so it's logged as one, and the boot that's
left becomes an earlier boot. That comes back when the watcher reads two of its versions in a row, the
second newer than the first, and both newer than any that it has used from that boot. The first is
refused, and a restart between them may cost one more. The second logs "back to boot b: the lines
logged since it was left are in doubt". Those lines stay, and each compartment goes on from what was
known of it in that boot, as after missed versions.

## Choosing `--lag`
A range begins when the version before was written. If a controller only writes when something
changes, six quiet hours give "door opened" a six-hour range. `--lag` is the longest that the
controller takes to write a change. With it, a range begins that long before the start of the last
read that still found the version before, if that's later. With `--lag 2s` and a read each second,
the range is about three seconds. A longer `--poll` widens it, up to that much.

To choose it, take the longest time from a door or a parcel moving until the watcher could read that
in STATUS, and add a margin. Count any batching, copying or network cache on the way, and the time
that the controller may hang and then carry on. **Too long only widens the ranges, but too short
makes them miss the true times,** and `parcels` overstate a stay. The watcher can't tell, since a hung
controller looks like a quiet one. If you know no bound, leave the option out: it has no default. A
controller that writes a version every few seconds anyway doesn't need it. `0s` is allowed. No lag
helps with a version that's already out of date when it's written (see Limits).

Only good reads since the watcher was started count, and none is saved. So the option may differ from
run to run, and what's logged stays as it is. These ranges aren't narrowed:
- Every line that a reset's version brings, since the controller may have been down for any time.
- "door left open" and "door may have been left open".
- The steps of a compartment that's listed again, which may have happened at any time while it wasn't.

A boot that comes back goes by the last read of its own last version, before it was left.

## Parcels
A stay is a run of a compartment's readings that are all occupied. Being unlisted doesn't end it. For
the history above, `parcels` prints:

```text
A1    deposit 2027-01-07 09:00:02 CET .. 09:00:04 (inferred); pickup 2027-01-07 09:00:03 CET .. 09:00:05 (inferred); stayed at least 0h 00m
2027-01-07 09:00:03 CET .. 09:00:05  A1    inferred  several explanations: 3 openings; up to 1 parcel may have gone in and out unseen
2027-01-07 09:00:05 CET .. 09:00:06  *     seen      watcher stopped
```
A stay's line has these parts:
1. Its start: `deposit`, or `appeared` if that had no legal explanation, or `there before` the end of
   the compartment's first read.
2. Its end: `pickup`, or likewise `vanished`, or `no pickup logged for 49h 03m`, counted until now.
3. `may have been swapped`, if it was occupied both before and after a reset, a stretch with several
   explanations, or a change with no legal explanation. Otherwise, if it has ended, `stayed at least
   32h 12m`, counted until its end's range begins.
4. `reopened`, if "door opened" and then "door closed" were both logged during it.
5. `door left open`, or failing that `door may have been left open`, if that was logged during it, or
   was the compartment's last line before its deposit.
6. `no longer listed`, if it hasn't ended and the latest version lacks the compartment.

Lengths count from the end of the read that first found the stay. They're rounded down, and never
negative. They count the time that really passed, by allowing for each step of the clock that a watcher
noticed, forward or back, even while the stay's boot was away. Where the history can't tell whether a
step falls within a length, that's the shorter one. The times that are shown stay as they were logged,
so they needn't differ by the length.

A watcher starts behind if "watcher started" is earlier than the time at which the line before it was
logged, allowing for the steps between them, as when a machine's clock starts in 1970. For a stay that
began before, later steps forward first make up that difference, and only the rest is taken off its
length. The differences of several starts add up. A stay gets nothing from a start before its first
read. What's left to make up is dropped at a start that's later than the line before it by at least that
much, and by over 365 days, since the clock must then have been put right while no watcher ran.

The resets and "back to boot" lines come first. Then come the compartments, in the order that the
history first names them, each with its stays and its "several explanations" lines, apart from those
in which "the contents changed once". Last comes the latest line about the watcher or the status
file, if it says stopped or unusable.

After "back to boot b", the report goes on from how it stood when b was left. What was logged in
between, even the reset, is left out, unless its own boot comes back in turn. But every "back to boot"
line is printed, and a door report that a reset logged still counts for the boot that it left.

Filters choose lines, never change one, and always keep that last line. For `--since` and `--until`,
a stay runs from the beginning of its start's range to the end of its end's range, without limit on a
side that has no range. `--waiting 48h` keeps only the stays that have had no pickup logged for at
least that long.

## The files
The status file may be overwritten in place, truncated and rewritten, or replaced by a rename.

    begin 1042 boot 7f3a
    A1 closed empty 17
    A2 open occupied 65535
    end 1042 boot 7f3a

The version number goes up by one with each version, and the boot id is a word that's new after each
controller reset. A compartment has a name, `open` or `closed`, `empty` or `occupied`, and its count
of openings, which wraps from 65535 to 0 and is 0 after a reset. Every line ends with a newline.

The history is in JSON Lines, with a checksum on each entry. It's also the watcher's only saved
state, so don't edit or rotate it. It grows by about 500 bytes for each version that changes
something, and by about 180 for a run of versions that don't. A watcher takes under 3 seconds and 3 MB
to start on a million entries, however often the clock was set. Each earlier boot adds about 110 bytes
of memory for each compartment. `parcels` takes under 2 seconds and about 65 MB for a million entries
with 170,000 stays, and each earlier boot adds about 240 bytes for each compartment. Each start that's
behind adds about 90 bytes.

## Limits
- After a stray file, no door is watched until the live boot comes back, which takes two new versions.
  Meanwhile `parcels` may show a false pickup, and the only warning is that the file is unusable. If the
  controller resets first, the false lines stay. After a kill or a power cut, versions that change
  nothing may not bring the boot back, however many there are.
- One malformed line blinds the watcher to the whole cabinet, for as long as it's in the file. So does
  one version number that's too high, even after a restart, until the controller passes it or resets.
  The file is reported as unusable.
- A version that's already out of date when it's written can make the next range begin late, whatever
  `--lag` is, since a range never begins before the version before was written.
- Two more open doors get no report. One is unlisted while it's open, and stays so. The other opens
  while no watcher runs, and closes less than `--left-open` after one starts.
- `parcels` can't warn of a watcher that's held up, or of a dead controller, which looks like a quiet one.
- Resets cost memory for good. After 60,000 of 150 compartments, `watch` takes 1 GB and `parcels` more.
- If the status file's folder is missing, `watch` may print "Limits: denied a read of" that folder. It's
  harmless, and the watcher waits for the file.
- Two unread old copies in rising order look like a live boot. They bring their boot back, until the
  live one comes back in turn.
- Of a run of versions that change nothing, only the first and the last are saved. If a watcher is
  killed during one, and that boot is left before anything changes, only versions with other readings
  bring it back. No opening is lost by that.
- After such a kill, copies of the versions that were used and not saved can pass for new, and bring
  their boot back, in two cases. One is that an unread old copy with other readings was first taken
  for the live file. The other is that the watcher was from before boots could come back.
- Only a new boot id shows a reset, so a controller mustn't use an id again. Version numbers mustn't
  wrap, or the file is refused as old until the next reset.
- A counter that drops has wrapped, so one that slips back by 1 logs 65,535 openings. One that
  survived a reset would log false openings.
- Between two reads, each opening is taken to change the contents at most once. A parcel that's
  swapped for another in one opening leaves no trace.
- `seen` means that the file said so, even if the controller has hung. So a door that its last version
  shows open is `seen` left open. Ranges assume that each version reaches the file promptly, and that
  its date comes from a clock that agrees with the watcher's.
- `--lag` is taken on trust within a boot. If a controller hangs for longer, or an old copy of the
  latest version hides a newer one for longer, the next ranges may begin too late. So may those of a
  reset that was logged by an older watcher, which let `--lag` narrow them.
- A door is timed from the first read that shows it open, and afresh after a reset. An opening that
  was never read as open gets no report, and one that stands through frequent resets may get none.
- A clock that's set while no watcher runs isn't noticed. A door may then be reported too soon or not
  at all, and the next ranges may miss the true times. A stay's length is off by that much, unless the
  watcher starts behind and the clock is then put right while one runs.
- Such a length still lacks the time from the last line until that start, since the history can't tell
  how long the machine was down. After a power cut, the last line may be hours old. A length that's
  counted until before the clock was put right lacks the whole difference, as does that of a pickup
  whose range begins in 1970. To avoid both, start the watcher after the clock is set.
- After any other change forward between two runs, a difference may be left though the clock is right.
  A later step forward then makes a stay look longer, by up to the size of that change.
- A running watcher notices a step at its next read, and measures it to about a millisecond. A suspend
  looks like a step forward, so a stay's length lacks that time.
- A version's date follows each step back, but by 18,000 years at most. If the clock is set to 1970 and
  back over 300 times before the next version, a stay that ends then may get far too long a length.
- A killed watcher leaves no "watcher stopped" line, so `parcels` can't warn that nobody is watching.
  "no pickup logged" is still counted until now.
- Unread output or a hung mount pauses the watching, so redirect the output if it isn't wanted.
- Damage at the end of the history is taken for a crash and dropped, unless another entry begins in it
  or after it.
- A history from before boots could come back lacks the versions that changed nothing. If it shows
  that a boot was left during those, that boot too needs other readings to come back. It doesn't show
  those of a killed watcher, or how far the clock was set, so neither a boot that was away nor a
  stay's length allows for that.

## What's proved, and what's tested
The proofs take each version of the status file, its date and the clock at their word. So a stray
file can still log a pickup that never happened, and a range can miss a change that the controller
wrote late, whatever `--lag` is. Limits has the other cases. The code around the rules is only tested:
parsing the file, getting the times, passing on the options, reading on time, restoring a history
after a restart, and wording the lines.

Proved of the events that each version brings:
- **Openings.** Those logged for a compartment equal its counter's increase, including wraparound,
  even if it was unlisted for a while. After a reset they equal the new counter. A compartment's first
  reading logs none. A boot that comes back is counted from its own last readings.
- **Torn reads.** A file is used only if three reads in a row give the same bytes, and the version
  number and boot id that are parsed from its two ends agree.
- **Old copies.** Within a run, a version is refused if it's no newer than the last that was used of
  its boot, however often that boot was left. The current version may be read again, and is refused
  just if its readings have changed. No other well-formed file is refused, unless its boot was left. A
  refused file adds no door event and changes no reading.
- **Coming back.** An earlier boot comes back exactly when two of its versions are read in a row, in
  rising order, and both are newer than the last that was used of it. That's logged as a return, and
  not as a reset. If the history says that versions of that boot may have gone unsaved, both must also
  differ from its last readings. That the history says so when it should is only tested.
- **Labels.** A step is `seen` exactly if it's a compartment's only step between two consecutive
  versions of one boot that both list it. Other steps, and all "several explanations" and "no legal
  explanation" lines, are `inferred`.
- **Time ranges.** The range of each of those lines runs from the date of the last version that was
  used and listed the compartment, to the end of the new read. A reset's range begins at the date of
  the version before it. A boot that comes back goes by its own last version.
- **`--lag`.** Those ranges begin `--lag` before the start of the last good read of that version
  instead, if that's later and isn't after the new read began. A reset, the steps that its version
  brings and the steps of a compartment that was unlisted aren't narrowed. No range gets wider or ends
  at another time, and the other rules here hold whatever the lag. That a new run forgets the reads,
  and that a reset's "listed" and "no longer listed" aren't narrowed, is only tested.
- **No step is made up.** Whatever legal steps led from one reading to the next, with no reset and
  fewer than 65,536 openings, the events have the true number of openings, and no step that didn't
  happen. Across a reset, the only step is a deposit or pickup that the contents show. The order of
  the events is only tested.
- **"Up to N parcels".** No more than N went in and out besides those that are logged, and some legal
  order of steps does hide N. This assumes no reset, fewer than 65,536 openings, and at most one change
  of contents in each.
- **Doors left open.** Each opening is timed from the first read that shows it, and afresh after a
  reset. The first read that finds it still open `--left-open` later reports it, as `inferred` if a
  version was missed meanwhile. If a version shows first that it may be over, it "may have been left
  open" exactly if that version is dated `--left-open` or more after the timing began. Either report
  ends the timing, even if the boot is left and comes back. Nothing else makes a report.
- **Setting the clock.** When the watcher adjusts to a clock that was set, it logs no event and changes
  no count, each door keeps the time that it has been open, and no range starts later for it. An earlier
  boot is adjusted as it comes back, by the sum of the steps that it missed. Noticing that the clock was
  set, and by how much, is only tested, and so is adding up several steps.

Proved of one compartment's stays, if it's given its own events, from the right boot and in order.
That `parcels` does give it those is only tested.
- **Pairing.** There's an unfinished stay exactly if the latest reading is occupied. A deposit starts a
  stay, and a pickup ends the one that was there, each with its own range and label. The times given
  for `appeared`, `vanished` and `there before` are only tested.
- **Swaps.** A stay "may have been swapped" exactly if it was occupied both before and after a reset,
  a stretch with several explanations, or a change with no legal explanation.
- **Lengths.** A length is never negative. It's never overstated if its end's range holds the true
  time, and it's given the time of the stay's first read and the steps of the clock that fall within it.
  Finding those, and the starts that were behind, is only tested. So is that it isn't too short, and so
  that `--waiting` misses no parcel.

Proved of the watcher:
- Each event and each change to a compartment is passed to the history, or else the watcher stops.
- It prints only after a write to the history and then a sync have succeeded.
- Once it has noted that the file is unusable, it chooses a wait above zero and of at most a second.
  Noting that is only tested.

Also only tested:
- That a stretch is called ambiguous exactly when it is, against a search through every legal order.
- That ranges hold the true times, and that a door is reported once and on time for as long as the
  watcher can see it. The whole program runs against a model cabinet that resets and unlists
  compartments, with drawn `--poll`, `--left-open` and `--lag`, restarts, power cuts, unusable spells
  and steps of the clock. The rules alone also run against one whose controller is down before a reset.
- That `--lag` leaves the lines, their labels and their order the same, against a cabinet without it
  that reads the same files, and that reading a version again still adds nothing to the history.
- That old copies are still refused after a restart, and that a history that was locked out recovers.
  A killed watcher forgets most versions that changed nothing, and a copy of one of those adds no false
  opening and doesn't bring its boot back, apart from the two gaps under Limits.
- That each boot's openings, listings and door reports come out once when the files of three model
  cabinets turn up in any order, with old copies, torn reads, kills and steps of the clock.
- When "listed" and "no longer listed" are logged, their labels and ranges, and the labels of a reset
  and a return.
- That a stay without "may have been swapped" is one parcel, and that its ranges hold the true times,
  against the model cabinet.
- That no step of the clock lengthens a stay, and that one between two good reads of a version leaves
  its length as it is, against watchers whose clock is never set, with `--lag` and without. Likewise
  that a clock that falls back between runs and is put right lengthens no stay, and costs none more
  than the time from the last line until the start. Putting it right between runs is tested by examples.
- The whole report of `parcels`, with its wording, order, door reports, boots that come back and
  starts that are behind, against a slow model on drawn histories. Its filters are tested by examples.
- That `-c` is refused just for a name that no line is about, on drawn histories.
- That three reads are enough never to mix two versions, with a writer and a reader that interleave
  byte by byte.
- That all three commands read a history of years within seconds, whichever kinds of entry it has.
- That an entry that a crash tore is dropped, and that earlier damage is refused.
- That no opening is lost or logged twice, through simulated kills, power cuts and disk faults, and
  with the built program on real files of up to 10,000 compartments.

Checked at run time: each entry's checksum, whenever a history is read, that `--poll` and
`--left-open` are above zero, and that `--lag` isn't negative.
