# Reviews

## 2027-01-07, at b8a028f: no bug found

### Tried
With the built program, apart from the steps of the clock, which were simulated:
- 200 drawn runs with a watcher with `--lag` beside one without, through resets, stray boots, old
  copies, cut files, unlisted compartments, wraparound and kills. The two gave the same lines. Each
  boot's openings and the unfinished stays matched a separate model. In the runs without stray files,
  each step's range held its true time.
- 83,000 versions of 120 compartments, overwritten in pieces, with 40 kills. All 27,916 openings were
  logged once.
- A status file that's renamed over, removed, linked, dated 1969 or 2400, or has CRLF, odd names, the
  largest version number or a second version after its end.
- A history that's cut short, doubled, replaced or removed in use, reached by a link, given as a pipe,
  at its size limit, or made the watcher's own output. Two watchers at once, and a closed or full output.
- Odd lengths of time, times and time zones. The clock set back to 1970 and forward again, with
  `--lag` and a boot that comes back.
- A million entries and 200,000 compartments. No command needed more than about 3 seconds.

### Known gaps, for the owner to decide
README.md, NOTES.md or the ticket allows each of these, but each could mislead support. All were seen.
The likeliest to matter come first. `b1` is version 1 of boot b.

1. **A stray file blinds the watcher to a quiet cabinet.** b1 has `A1 closed occupied 5`, a stray s1 has
   `A1 closed empty 40`, and b2 has `A1 open occupied 6` and stays in the file. A pickup is logged,
   `--waiting` drops the parcel, and the open door isn't reported until the controller writes again. The
   only warning is that the file is "older than version 1 of boot s". If the controller resets first, the
   false pickup and a false deposit stay in `parcels`. Two unread old copies in a row likewise drop a
   real parcel from it, until the live boot comes back.
2. **`--lag` dates a reset's lines too late.** With `--lag 1s`, a parcel is taken at 16:58:52 as the
   controller goes down, and the new boot writes 7 seconds later. The pickup's range is 16:58:57 ..
   16:59:00. A lag that covers a power cut would be too long to narrow much. This is NOTES.md's first
   open question.
3. **Even the right `--lag` can miss the true time.** With `--lag 5s` and a controller that takes 4,
   A2 opens at 16:58:44 and A1 at :45, and they reach the file in two versions, at :48 and :49. A1's
   `seen` range is :48 .. :50, since a range never begins before the version before was written. The
   ticket asks for that, but "Choosing `--lag`" reads as if a long enough lag made ranges safe.
4. **Setting the clock falsifies a stay or a door.** Set forward 48 hours during a 20-second stay, it
   gives "stayed at least 48h 00m", though the watcher noticed the step. Set forward an hour between
   two runs, it gives a `seen` "door left open" for a door that was open for 10 seconds.
5. **`parcels` can be out of date with no warning.** After the watcher is killed, it says "no pickup
   logged" of a parcel that has gone. It does so too, and exits with 0, if the last four entries of the
   history are zeroed. The next `watch` drops all four as "an unfinished entry", and infers one stretch.
6. **A controller's slip is logged as openings.** A counter that goes from 5 to 4 logs 65,535. One that
   survives a reset is logged again. A boot id that's used again is refused until its version numbers
   catch up, and then a counter that went from 5 to 3 logs 65,534.
7. **A parcel that's swapped in one opening is shown as one stay,** marked only "reopened".
8. **A door that stands open gets no report** while resets come more often than `--left-open`.
9. **Resets cost memory for good.** After 60,000 of 150 compartments, which is a week of one every 10
   seconds, `watch` takes 1.0 GB at each start and `parcels` 1.4 GB. The history mustn't be rotated.
10. **One version that omits a compartment undoes `--lag` for it.** After six quiet hours, a pickup while
    it was unlisted for under a second has a six-hour range. This is NOTES.md's second open question.
