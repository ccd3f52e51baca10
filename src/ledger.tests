// Works out, from the true versions of each boot, what a watcher has to print when they reach it in
// any order.
import ./model { Locker, Name, Version }

pub type Ledger {
  max_open: Duration,
  boots: Map<Int, Book> = Map(),
  current: Int? = none,
  last_read: Version? = none,  // whether or not it was used
}

// What a watcher has used of one boot.
type Book {
  latest: Version,
  accounts: [Account; 2] = [Account {}, Account {}],
  // These two only go back to the last version that changed something.
  numbers_used: Set<Int> = Set(),
  spans_kill: Bool = false,
}

type Account { counter: Int? = none, opening: Opening? = none }
type Opening { since: Moment, is_reported: Bool = false }

pub fn Ledger.new(max_open: Duration) -> Ledger { Ledger { max_open } }

pub fn Ledger.note_stop(edit self) { @last_read = none }

// The next watcher goes on from the latest version that was saved.
pub fn Ledger.note_kill(edit self, saved_number: Int) {
  edit book = @boots[@current else panic("a version was saved")]
  (book.latest.number, book.spans_kill) = (saved_number, true)
}

pub fn Ledger.set_clock(edit self, step: Duration) {
  for _, edit book in @boots {
    for edit account in book.accounts {
      if edit account.opening is some(opening) { opening.since += step }
    }
  }
}

// The file has held this version from `from` until `to`, and the watcher printed these lines.
pub fn Ledger.check(edit self, version: Version, from: Moment, to: Moment, lines: [Text]) {
  previous = replace(edit @last_read, version)
  left = @current.map(boot => @boots[boot].latest)
  is_reset = left is not none and not @boots.has(version.boot)
  is_back = @is_unused(version)
    and previous is some(first)
    and @is_unused(first)
    and first.boot == version.boot
    and first.number < version.number
    and not (count(lines, "*", "back to") == 0 and (@looks_used(first) or @looks_used(version)))
  is_next = left is some(latest) and latest.boot == version.boot and latest.number <= version.number
  if not (left is none or is_reset or is_back or is_next) {
    expect lines.is_empty()
    return
  }

  expect count(lines, "*", "controller reset") == one_if(is_reset)
  expect count(lines, "*", "inferred back to boot {version.boot}:") == one_if(is_back)
  if not @boots.has(version.boot) { @boots[version.boot] = Book { latest: version } }
  for name in Name.all {
    was_listed = left is some(latest) and latest.locker(name).is_listed
    locker = version.locker(name)
    expect count(lines, name.name, "listed as") == one_if(locker.is_listed and not was_listed)
    expect count(lines, name.name, "no longer listed")
      == one_if(was_listed and not locker.is_listed)

    var account = @boots[version.boot].accounts[Int(name)], doubts = 0
    if is_reset and left is some(latest) {
      // If the boot that's left comes back, its door may still be in the same opening.
      edit ended = @boots[latest.boot].accounts[Int(name)]
      doubts += ended.report(version.file_date - @max_open)
      if ended.counter is not none { account.counter = 0 }
    }

    var openings = 0, reports = 0
    if locker.is_listed {
      if not locker.is_open or account.counter != locker.counter {
        doubts += account.report(version.file_date - @max_open)
        account.opening = none
      }

      openings = account.move_to(locker, from)
      reports = account.report(to - @max_open)
    }

    expect logged_openings(lines, name.name) == openings
    expect count(lines, name.name, "door may have been left open") == doubts
    expect count(lines, name.name, "door left open") == reports
    @boots[version.boot].accounts[Int(name)] = account
  }

  @current = version.boot
  edit book = @boots[version.boot]
  if not version.reads_like(book.latest) { (book.numbers_used, book.spans_kill) = (Set(), false) }
  book.numbers_used.add(version.number)
  book.latest = version
}

// Says that it's from a boot that was left, and is newer than all that was used of that.
fn Ledger.is_unused(self, version: Version) -> Bool {
  book = @boots.get(version.boot) else return false
  version.boot != @current
    and version.number > book.latest.number
    and not book.numbers_used.has(version.number)
}

// Says that a killed watcher could have used it and not saved it, so that it needn't count.
fn Ledger.looks_used(self, version: Version) -> Bool {
  book = @boots[version.boot]
  book.spans_kill and version.reads_like(book.latest)
}

// Returns the counter's increase.
fn Account.move_to(edit self, locker: Locker, now: Moment) -> Int {
  if locker.is_open and @opening is none { @opening = Opening { since: now } }
  before = replace(edit @counter, locker.counter) else locker.counter
  (locker.counter - before).floor_mod(65536)
}

// Returns 1 for an opening that was first read by the given time, but only once.
fn Account.report(edit self, cutoff: Moment) -> Int {
  edit opening = @opening else return 0
  if opening.is_reported or opening.since > cutoff { return 0 }
  opening.is_reported = true
  1
}

fn one_if(condition: Bool) -> Int {
  if condition { 1 } else { 0 }
}

fn count(lines: [Text], name: Str, words: Str) -> Int {
  lines.count(line => line.starts_with("{name} ") and line.contains(words))
}

fn logged_openings(lines: [Text], name: Str) -> Int {
  count(lines, name, "door opened") + lines.sum(line => {
    stretch = line.strip_prefix("{name} inferred several explanations: ") else return 0
    stretch.cut(' ').0.replace(",", "").to_int() else panic("a stretch begins with its openings")
  })
}
