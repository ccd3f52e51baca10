# door-history

A parcel locker cabinet keeps overwriting one status file, which says only how its compartments stand
now. This program watches that file and keeps a history, so that support staff can see when a parcel
went in, when it came out, which doors were left open and which parcels are still waiting.

Some versions of the file are overwritten before anyone can read them. The program works out what it
missed from each door's count of openings, and always says whether it saw an event or inferred it.

## Try it
The program runs on Linux. In this folder, `stet release -o out/door-history` builds it. Then run these
lines in a shell, which plays a cabinet with two compartments while a watcher looks on.

```sh
PATH="$PWD/out:$PATH"; cd "$(mktemp -d)"
cabinet() { printf 'begin %s boot 7f\nA1 %s\nA2 %s\nend %s boot 7f\n' "$1" "$2" "$3" "$1" > status; sleep 1; }
cabinet 1 'closed empty 5' 'closed occupied 8'
door-history watch status history > /dev/null & sleep 1
cabinet 2 'open empty 6' 'closed occupied 8'
cabinet 4 'closed occupied 6' 'closed occupied 8'
cabinet 13 'closed occupied 6' 'closed empty 11'
kill $!; wait
door-history show history
door-history parcels history --waiting 0s
```

`show` prints the history, here with other times than yours. Versions 3 and 5 to 12 were never read.

```text
2027-01-07 09:00:01 CET .. 09:00:02  *     seen      watcher started
2027-01-07 09:00:00 CET .. 09:00:02  A1    seen      listed as closed and empty, with its counter at 5
2027-01-07 09:00:00 CET .. 09:00:02  A2    seen      listed as closed and occupied, with its counter at 8
2027-01-07 09:00:00 CET .. 09:00:03  A1    seen      door opened
2027-01-07 09:00:02 CET .. 09:00:04  A1    inferred  deposit
2027-01-07 09:00:02 CET .. 09:00:04  A1    inferred  door closed
2027-01-07 09:00:03 CET .. 09:00:05  A2    inferred  several explanations: 3 openings; up to 1 parcel may have gone in and out unseen
2027-01-07 09:00:03 CET .. 09:00:05  A2    inferred  pickup
2027-01-07 09:00:05 CET .. 09:00:06  *     seen      watcher stopped
```

`parcels` then finds the parcel that's waiting in A1, and warns that nobody is watching any more.

```text
A1    deposit 2027-01-07 09:00:02 CET .. 09:00:04 (inferred); no pickup logged for 0h 00m
2027-01-07 09:00:05 CET .. 09:00:06  *     seen      watcher stopped
```

## Watch a cabinet
    door-history watch STATUS HISTORY [--left-open 2m] [--poll 1s] [--lag DURATION]

Run one watcher for each cabinet. It saves each event in HISTORY and then prints it, until it gets
SIGTERM, SIGINT or SIGHUP. When you start it again, it infers what it missed. The history is its only
saved state, so don't edit or rotate that file.

The watcher reads STATUS whenever that's written, and at least every `--poll`. It reports a door that
has been open for `--left-open`. You can leave out `--lag`, which is explained below.

## Read its history
    door-history show HISTORY [-c NAME] [--since TIME] [--until TIME]

You can do this while the watcher runs. Each line gives the range of local time in which something
happened, the compartment, and what happened. A `*` stands for the whole cabinet. A step is `seen` if it
was the compartment's only one between two consecutive versions, and any other step is `inferred`.

`-c`, or `--compartment`, chooses a compartment by its exact name. `--since` and `--until` choose a
period, and a TIME looks like `2027-01-07T09:00:00+01:00`. These lines need a word of explanation:

| The line | What it means |
|-|-|
| several explanations | More than one order of steps fits the counter. A deposit or pickup that follows is part of that stretch, and certainly happened. |
| no legal explanation | The compartment changed, though no opening was counted. |
| door left open | Reads showed the door in one opening for `--left-open`. |
| door may have been left open | The opening may have lasted that long, but may have been over when the file was next read. |
| controller reset | The file has a new boot id, so its counters have started again. |
| back to boot b | What looked like a reset may have been a stray file, since boot b is writing again. The lines in between stay in the history, but are in doubt. |
| status file unusable | The watcher can't see the cabinet, for the reason that's given. |

## Find the waiting parcels
    door-history parcels HISTORY [-c NAME] [--since TIME] [--until TIME] [--waiting DURATION]

This prints a line for each parcel's stay, which is a run of readings that show its compartment
occupied. With `--waiting 48h`, it keeps only the stays that have had no pickup logged for at least that
long. It ends with a warning if the watcher has stopped, or can't use the file. A stay's line says:

1. How it started. That's a `deposit`, or `appeared` if it had no legal explanation, or `there before`
   the end of the compartment's first read.
2. How it ended. That's a `pickup`, or likewise `vanished`, or else `no pickup logged for 49h 03m`.
3. That it `may have been swapped`, if the compartment was occupied both before and after a reset, a
   stretch with several explanations, or a change with no legal explanation. Any other stay that has
   ended gives its length, as in `stayed at least 32h 12m`.
4. Whether its door was `reopened` or `left open`, and whether its compartment is `no longer listed`.

All three commands exit with 1 if the history can't be used, and with 2 for a wrong command line or time
zone. `show` and `parcels` also exit with 2, after their usual lines, if no line of the whole history is
about the compartment that `-c` names. NOTES.md has the finer rules.

## Choosing `--lag`
A range runs from when the version before was written until the new one was read. So if a controller
only writes when something changes, six quiet hours give "door opened" a six-hour range. `--lag` is the
longest that the controller takes to write a change. With it, a range begins that long before the last
read that still found the version before, if that's later. With `--lag 2s` and a read each second, the
range is about three seconds. A longer `--poll` widens it, by up to that much.

To choose it, take the longest time from a door or a parcel moving until the watcher could read that in
STATUS, and add a margin. Count any batching, copying or network cache on the way, and the time that the
controller may hang and then carry on. **Too long only widens the ranges, but too short makes them miss
the true times,** and `parcels` overstate a stay. Even a long enough lag doesn't make every range safe,
as the limits on time ranges explain.

If you know no bound, leave the option out, since it has no default. A controller that writes a version
every few seconds anyway doesn't need it. `0s` is allowed, and the option may differ from run to run.

## The files
The controller may overwrite the status file in place, truncate and rewrite it, or replace it by a rename.

    begin 1042 boot 7f3a
    A1 closed empty 17
    A2 open occupied 65535
    end 1042 boot 7f3a

The version number goes up by one with each version, and the boot id is a word that's new after each
controller reset. A compartment has a name, `open` or `closed`, `empty` or `occupied`, and its count of
openings, which wraps from 65535 to 0 and is 0 after a reset. Every line ends with LF or CR LF.

The history is in JSON Lines, with a checksum on each entry.

## What's proved
The proofs take each version of the status file, its date and the clock at their word. So a stray file
can still log a pickup that never happened, and a range can miss a change that was written late.

These are proved of the events that each version brings:
- **A compartment's logged openings equal its counter's increase,** even through wraparound or a time when
  it was unlisted. After a reset they equal the new counter, and a first reading logs none. A boot that
  comes back is counted from its own last readings.
- **A file is used only if three reads in a row give the same bytes,** and the version number and boot id
  that are parsed from its two ends agree.
- **Within a run, a version is refused if it's no newer than the last that was used of its boot,** though
  the current one may be read again if it hasn't changed. No other well-formed file is refused, unless its
  boot was left. A refused file adds no door event and changes no reading.
- **A boot comes back exactly when two of its versions are read in a row,** in rising order, and both are
  newer than the last that was used of it. That's logged as a return and not as a reset. If the history
  says that some of its versions may have gone unsaved, both must also differ from its last readings.
- **No step is made up.** Whatever legal steps led from one reading to the next, with no reset and fewer
  than 65,536 openings, the events have the true number of openings and no step that didn't happen.
  Across a reset, the only step is a deposit or pickup that the contents show.
- **"Up to N parcels" is exact.** No more went in and out unseen, and some legal order of steps does hide
  N. This assumes the same, and at most one change of contents in each opening.
- **A step is `seen` exactly if it's the compartment's only one between two consecutive versions** of one
  boot that both list it. "Several explanations" and "no legal explanation" are always `inferred`.
- **The range of each of those lines runs from the date of the last version that listed the compartment
  to the end of the new read.** A reset's begins at the version before it, and a boot that comes back
  goes by its own last version. `--lag` moves a beginning only as described above, and never that of a
  reset, of the steps that it brings, or of an unlisted compartment's steps. No range gets wider or ends
  at another time, and the other rules here hold whatever the lag.
- **Within a boot, an opening gets one door report at most.** It's timed from the first read that shows
  it, and afresh after a reset. The first read that finds it still open `--left-open` later reports it. If
  a version shows first that it may be over, it "may have been left open" exactly if that version is dated
  `--left-open` or more into the timing. Nothing else makes a report.
- **Adjusting to a clock that was set logs no event and changes no count.** Each door keeps the time that
  it has been open, and no range starts later. An earlier boot is adjusted as it comes back.

These are proved of one compartment's stays, if it's given its own events, in order, from the right boot:
- **There's an unfinished stay exactly if the latest reading is occupied.** A deposit starts a stay, and
  a pickup ends the one that was there, each with its own range and label.
- **A stay "may have been swapped" exactly when the rule above says so.**
- **A length is never negative, and is never overstated.** The second assumes that its end's range holds
  the true time, and that it's given the time of its first read and the steps of the clock within it.

These are proved of the watcher:
- It passes each event and each change of a compartment to the history, or else it stops.
- It prints only after a write to the history and then a sync have succeeded.
- Once it has noted that the file is unusable, it chooses a wait above zero and of at most a second.

## What's only tested
- **The code around those rules.** That covers parsing the file, getting the times, passing on the
  options, reading on time, noting that the file is unusable, restoring a history after a restart,
  opening an older watcher's history, and wording the lines.
- **That ranges hold the true times, and that a door is reported once and on time** while the watcher can
  see it. The whole program runs against a model cabinet, with drawn options, resets, unlisted
  compartments, restarts, power cuts, unusable spells and steps of the clock.
- **That no opening is lost or logged twice through kills, power cuts and disk faults,** also with the
  built program on up to 10,000 compartments.
- **That an entry that a crash tore is dropped,** and that earlier damage is refused.
- **That old copies are still refused after a restart,** and that the history says when versions may have
  gone unsaved. The files of three model cabinets turn up in any order, and each boot's openings, listings
  and door reports must come out once.
- **That three reads never mix two versions,** against a writer that's interleaved byte by byte.
- **The order of the events,** and that a stretch is called ambiguous exactly when it is, against a search
  through every legal order. The "listed" and "no longer listed" lines are only tested too, as are the
  labels of a reset and a return.
- **That `--lag` leaves the lines, their labels and their order the same,** that it adds nothing to the
  history, and that a new run forgets the reads that it goes by.
- **Noticing that the clock was set,** by how much, and adding up the steps.
- **The whole report of `parcels`,** against a slow model. That covers giving each compartment its events,
  and the times of `appeared`, `vanished` and `there before`. That a stay without "may have been swapped"
  is one parcel is tested against the model cabinet. The filters are tested by examples, and `-c` on
  drawn histories too.
- **Finding a stay's first read, its steps of the clock and the starts that were behind,** against
  watchers whose clock is never set. Only those tests show that a length isn't too short, so that
  `--waiting` misses no parcel.
- **That all three commands read a history of years within seconds.**

Each entry's checksum is checked whenever a history is read. The program also checks that `--poll` and
`--left-open` are above zero, and that `--lag` isn't negative.

## Limits
Support staff are likeliest to meet the first of these.

### `parcels` may be out of date
- It can't warn of a watcher that was killed, which leaves no "watcher stopped" line. Nor can it warn of
  one that's held up, or of a dead controller, which looks like a quiet one. "No pickup logged" is still
  counted until now.
- A watcher is held up by a hung mount, or by output that nobody reads. So redirect its output if you
  don't want it.

### What a cabinet doesn't show
- A parcel that's swapped for another in one opening leaves no trace, since each opening is taken to
  change the contents at most once between two reads.
- `seen` means that the file said so, even if the controller has hung. So a door that its last version
  shows open is `seen` left open.

### Open doors that get no report
- A door is timed from the first read that shows it open. So there's no report of an opening that was
  never read as open. Nor is there of a door that opens while no watcher runs, however long ago, and
  closes within `--left-open` of the next start.
- A door that's unlisted while it's open, and stays so, gets no report.
- A reset starts the timing afresh, so a door that stands open through frequent resets may get none.

### A controller's mistakes
- One malformed line blinds the watcher to the whole cabinet, for as long as it's in the file. So does one
  version number that's too high, even after a restart, until the controller passes it or resets. In both
  cases the file is reported as unusable.
- Version numbers mustn't wrap, or the file is refused as old until the next reset. Only a new boot id
  shows a reset, so a controller mustn't use an id again.
- A counter that drops is taken to have wrapped, so one that slips back by 1 logs 65,535 openings. One
  that survives a reset logs false openings.

### Stray files and old copies
- One stray file can't be told from a reset. After it, no door is watched until the live boot comes back,
  which takes two new versions. Meanwhile `parcels` may show a false pickup, and the only warning is that
  the file is unusable. If the controller resets first, the false lines stay in `parcels`.
- Two unread old copies in rising order look like a live boot. They bring their boot back, until the live
  one comes back in turn.
- Of a run of versions that change nothing, only the first and the last are saved. If a kill or a power
  cut ends a watcher during one, and that boot is left before anything changes, only versions with other
  readings bring it back. No opening is lost by that.
- After such a kill, copies of the versions that were used and not saved can pass for new, and bring
  their boot back, in two cases. One is that an unread old copy with other readings was first taken for
  the live file. The other is that the watcher was from before boots could come back.

### Time ranges
- Ranges assume that a version's date comes from a clock that agrees with the watcher's.
- A range never begins before the version before was written. So if that version was already out of date
  when it was written, the range can begin too late, whatever `--lag` is.
- `--lag` is taken on trust within a boot. If a controller hangs for longer, or an old copy of the latest
  version hides a newer one for longer, the next ranges may begin too late. The watcher can't tell.

### The clock
Start the watcher after the machine's clock is set, and you'll avoid most of these.
- A clock that's set while no watcher runs isn't noticed. A door may then be reported too soon or not at
  all, and the next ranges may miss the true times. A stay's length is off by that much, unless the
  watcher starts behind, as in 1970, and the clock is then put right while one runs.
- Such a length still lacks the time from the last line until that start, since the history can't tell how
  long the machine was down. After a power cut, the last line may be hours old. A length that's counted
  until before the clock was put right lacks the whole difference, as does that of a pickup whose range
  begins in 1970.
- A clock that started behind is taken to have been put right between two runs only if the next start is
  over a year after the line before it. After any other change forward between two runs, a later step
  forward can make a stay look longer, by up to the size of that change.
- A running watcher notices a step at its next read, and measures it to about a millisecond. A suspend
  looks like a step forward, so a stay's length lacks that time.
- A version's date follows each step back, but by 18,000 years at most. If the clock is set to 1970 and
  back over 300 times before the next version, a stay that ends then may get far too long a length.

### Running a watcher
- If the status file's folder is missing, `watch` prints "Limits: denied a read of" that folder. The
  message is harmless, and the watcher waits for the file.
- Damage at the end of the history is taken for a crash and dropped, unless another entry begins in it or
  after it.
- The history grows by about 500 bytes for each version that changes something, and by about 180 for a
  run of versions that don't. On a million entries, `watch` takes under 3 seconds and 3 MB to start. With
  170,000 stays in them, `parcels` takes under 2 seconds and about 65 MB.
- Resets cost memory for good, so tens of thousands of them cost a gigabyte in a cabinet with 150
  compartments. Each adds about 110 bytes a compartment to `watch`, and about 215 to `parcels`. Each start
  that's behind adds about 90 bytes to `parcels`.

### Histories from older watchers
- A history from before boots could come back lacks the versions that changed nothing. If it shows that a
  boot was left during those, that boot too needs other readings to come back. It doesn't show those of a
  killed watcher, or how far the clock was set, so neither a boot that was away nor a stay's length allows
  for that.
- Some older watchers let `--lag` narrow a reset, so its ranges may begin too late.
