# Notes

## Open questions
SPEC.md doesn't give the status file's format, so README.md defines one. These guesses need checking
against a real controller.

- **How does a controller show a reset?** Counters alone can't tell one from a wraparound. So the file
  carries a boot id beside each version number, and a new id means a reset.
- **How wide is a counter, and what does a reset do to it?** It has 16 bits, and a reset sets it to 0.
  If counters in fact survive a reset, each reset would log false openings.
- **What is the legal order of operations?** A door opens, which adds one to its counter, a parcel may
  go in or come out, and the door closes. Between two reads, each spell of an open door is taken to
  change the contents at most once. A parcel that's swapped for another in one opening leaves no trace.
- **When is a door "left open"?** After two minutes, unless `--left-open` says otherwise.

## Rules that must always hold
1. Between controller resets, the openings that are logged for a compartment equal its counter's
   increase exactly, including wraparound.
2. A snapshot whose opening and closing version numbers disagree is never used, and nor is any other
   mix of two versions.
3. What the watcher didn't see is labeled as inferred, and carries a time range in which it happened.
4. A guess is never logged as a fact. No deposit or pickup is made up, and a stretch that has several
   explanations says so.
5. Stopping or killing the watcher, or cutting its power, loses no opening and logs none twice.
6. A door that's left open is reported, once for each opening.
