# Reviews

## 2027-01-07, at b8a028f: no bug found

### Tried
With the built program, apart from the steps of the clock, which were simulated:
- 200 drawn runs with a watcher with `--lag` beside one without, through resets, stray boots, old
  copies, cut files, unlisted compartments, wraparound and kills. The two gave the same lines. Each
  boot's openings and the unfinished stays matched a separate model. In the runs without stray files,
  each step's range held its true time.
- 83,000 versions of 120 compartments, overwritten in pieces, with 40 kills. All 27,916 openings were
  logged once.
- A status file that's renamed over, removed, linked, dated 1969 or 2400, or has CRLF, odd names, the
  largest version number or a second version after its end.
- A history that's cut short, doubled, replaced or removed in use, reached by a link, given as a pipe,
  at its size limit, or made the watcher's own output. Two watchers at once, and a closed or full output.
- Odd lengths of time, times and time zones. The clock set back to 1970 and forward again, with
  `--lag` and a boot that comes back.
- A million entries and 200,000 compartments. No command needed more than about 3 seconds.

### Known gaps, for the owner to decide
README.md, NOTES.md or the ticket allows each of these, but each could mislead support. All were seen.
The likeliest to matter come first. `b1` is version 1 of boot b.

1. **A stray file blinds the watcher to a quiet cabinet.** b1 has `A1 closed occupied 5`, a stray s1 has
   `A1 closed empty 40`, and b2 has `A1 open occupied 6` and stays in the file. A pickup is logged,
   `--waiting` drops the parcel, and the open door isn't reported until the controller writes again. The
   only warning is that the file is "older than version 1 of boot s". If the controller resets first, the
   false pickup and a false deposit stay in `parcels`. Two unread old copies in a row likewise drop a
   real parcel from it, until the live boot comes back.
2. **`--lag` dates a reset's lines too late.** With `--lag 1s`, a parcel is taken at 16:58:52 as the
   controller goes down, and the new boot writes 7 seconds later. The pickup's range is 16:58:57 ..
   16:59:00. A lag that covers a power cut would be too long to narrow much. This is NOTES.md's first
   open question.
3. **Even the right `--lag` can miss the true time.** With `--lag 5s` and a controller that takes 4,
   A2 opens at 16:58:44 and A1 at :45, and they reach the file in two versions, at :48 and :49. A1's
   `seen` range is :48 .. :50, since a range never begins before the version before was written. The
   ticket asks for that, but "Choosing `--lag`" reads as if a long enough lag made ranges safe.
4. **Setting the clock falsifies a stay or a door.** Set forward 48 hours during a 20-second stay, it
   gives "stayed at least 48h 00m", though the watcher noticed the step. Set forward an hour between
   two runs, it gives a `seen` "door left open" for a door that was open for 10 seconds.
5. **`parcels` can be out of date with no warning.** After the watcher is killed, it says "no pickup
   logged" of a parcel that has gone. It does so too, and exits with 0, if the last four entries of the
   history are zeroed. The next `watch` drops all four as "an unfinished entry", and infers one stretch.
6. **A controller's slip is logged as openings.** A counter that goes from 5 to 4 logs 65,535. One that
   survives a reset is logged again. A boot id that's used again is refused until its version numbers
   catch up, and then a counter that went from 5 to 3 logs 65,534.
7. **A parcel that's swapped in one opening is shown as one stay,** marked only "reopened".
8. **A door that stands open gets no report** while resets come more often than `--left-open`.
9. **Resets cost memory for good.** After 60,000 of 150 compartments, which is a week of one every 10
   seconds, `watch` takes 1.0 GB at each start and `parcels` 1.4 GB. The history mustn't be rotated.
10. **One version that omits a compartment undoes `--lag` for it.** After six quiet hours, a pickup while
    it was unlisted for under a second has a six-hour range. This is NOTES.md's second open question.

## 2027-01-07, at a8f3394: one bug found

### Bug: `watch` takes minutes to start on a small history with many resets and clock steps
**Input.** A cabinet lists 150 compartments, all `closed empty 0`. While `watch` runs, the file gets a
new boot id 1,825 times, and after each the clock is set back by 0.15 seconds 24 times. That's five
years of a nightly restart and an hourly correction of a clock that drifts. The history that the
program wrote has 45,600 lines and 9.5 MB. Stop the watcher, and start it again on that history.

**The right answer.** It's watching within a few seconds. README.md says that a watcher takes under 3
seconds to start on a million entries, and gives only a cost in memory for earlier boots. The history
mustn't be rotated, so a user can't avoid this.

**What it did.** It took **89 seconds** to log "watcher started", in a release and in `stet build`'s
program alike. A parcel went in and came out meanwhile, in six versions 10 seconds apart, and all that
was logged was "several explanations: 2 openings". `show` and `parcels` read the same history in about
0.1 seconds, and `watch` starts as fast if the lines with `clock_step` are taken out.

It needn't take five years. 8,640 resets, which is one day of one every 10 seconds, and then 8,760
steps of +0.15 seconds, which is a year of hourly ones, gave a 4 MB history and a start of **163
seconds**.

To repeat it without setting a clock, write the history by a script, with entries like this one for the
steps. With the first input, that gave 2.4 seconds for one year, 29 for three and 86 for five.

    {"crc":"872c0609","entry":{"update":{"mark":{"stamp":{"version":1,"boot":"b1"},"written_at":"2027-01-07T16:35:04.705059Z","previous_boot":"b0","may_be_behind":false},"clock_step":-151,"changes":{}}}}

### Also tried, with no bug found
With a release build, where the review above didn't look:
- Steps of the clock as the built program sees them, by shifting what its system calls return: both
  ways with a door open and `--lag`, and from 1970. Both changes of summer time in Warsaw.
- 60 drawn histories that were written by four earlier versions of the program in turn, and then by
  this one. Apart from the times, `show` and `parcels` gave what they do if this one wrote it all.
- A history that's cut, has a bit flipped or has a newline put in, at each of its 3,782 bytes, with
  names that look like its own framing. 20,000 status files, most of them mutated, with `show` and
  `parcels` running beside the watcher.
- A status file that's written through mmap, whose link is pointed elsewhere, or whose folder is missing
  or replaced. A history whose folder is moved, and the two paths in the wrong order.
- `nohup`, SIGSTOP, closed standard streams, few file descriptors, and `--poll 1ms` for 40 seconds,
  which leaked nothing.

### More known gaps, for the owner to decide
Each was seen, and none is ruled out by README.md or NOTES.md. They go on from the ten above.

11. **After a kill or a power cut, a stray file blinds the watcher even to a controller that keeps
    writing.** b1 to b3 have `A1 closed occupied 5`, and the watcher is killed and restarted. It reads b4,
    and then a stray s1 with `A1 closed empty 40`. b5 to b49 are like b1, and all are refused, so `parcels`
    goes on showing a false pickup. If the watcher was stopped and not killed, b comes back.
12. **One version number that's too high locks the watcher out.** After b10, b9000 and then b11, every
    version is refused as old, even after a restart. The file is reported as unusable, but no door is
    watched until the controller resets or passes 9000.
13. **One line that can't be parsed blinds it to the whole cabinet.** While the file had `A2 jammed empty
    1`, A1 stood open for over three times `--left-open`. The file was reported as unusable, but the door
    never was, in either wording.
14. **Two more open doors get no report.** One is unlisted while it's open, and stays so. The other
    opens while the watcher is down and closes just after it starts, though the first version's date
    shows that it was open for longer than `--left-open`.
15. **`parcels` doesn't warn of a watcher that's running but blind.** With its output in a pipe that
    nobody reads, it says "no pickup logged" of a parcel that has gone. Nor is there any warning of a
    file that has stopped changing, as it would if the controller had died.
16. **A mistyped compartment looks like one with no parcels.** `parcels -c a1` or `-c A01`, for A1, prints
    nothing and exits with 0.
17. **A missing folder prints a message that's meant for a programmer.** `watch a/b/status history` says
    `Limits: denied a read of "a/b", which package.stet doesn't list`, and then rightly waits for the file.
