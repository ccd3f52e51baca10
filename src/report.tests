import time
import ./events { Stretch }
import ./lengths { Timing }
import ./updates { Update }

fn at(text: Str) -> Moment {
  time.parse("2027-{text}Z") else panic("a bad time in a test")
}

fn row(from: Str, to: Str, compartment: Text? = "A1") -> Row {
  Row { span: Span.between(at(from), at(to)), compartment, evidence: :inferred, text: "pickup" }
}

fn warsaw() -> Zone {
  zone.parse_posix("CET-1CEST,M3.5.0,M10.5.0/3") else panic("a bad rule")
}

test "a range is shown in local time, and is rounded outward" {
  expect row("01-07T08:00:00.900", "01-07T08:00:02.000001").line(warsaw())
    == "2027-01-07 09:00:00 CET .. 09:00:03  A1    inferred  pickup"
}

test "a range's end is given in full after midnight or a change of the clocks" {
  expect row("01-07T22:59:00", "01-07T23:01:00").line(warsaw())
    == "2027-01-07 23:59:00 CET .. 2027-01-08 00:01:00 CET  A1    inferred  pickup"
  expect row("10-31T00:50:00", "10-31T01:10:00").line(warsaw())
    == "2027-10-31 02:50:00 CEST .. 2027-10-31 02:10:00 CET  A1    inferred  pickup"
}

test "a period keeps each row that may have happened in it" {
  filter = Filter { since: at("01-07T10:00:00"), until: at("01-07T11:00:00") }
  expect filter.keeps(row("01-07T09:00:00", "01-07T10:00:00"))
  expect filter.keeps(row("01-07T09:00:00", "01-07T12:00:00"))
  expect filter.keeps(row("01-07T11:00:00", "01-07T12:00:00"))
  expect not filter.keeps(row("01-07T09:00:00", "01-07T09:59:59"))
  expect not filter.keeps(row("01-07T11:00:01", "01-07T12:00:00"))
}

test "a compartment's report includes what concerns the whole cabinet" {
  name = each<Text?>("A1", "A10", none)
  found = row("01-07T09:00:00", "01-07T09:00:00", name)
  expect Filter { compartment: "A1" }.keeps(found) == (name != "A10")
}

test "each saved event is shown once, with its own compartment, label and range" (update: Update) {
  found = rows(:update(update))
  for name, change in update.changes {
    expect found.filter(each => each.compartment == name).map(each => (each.evidence, each.span))
      == change.events.map(event => (event.evidence, event.span))
  }

  whole = found.filter(each => each.compartment is none).map(each => (each.evidence, each.span))
  spans = [update.reset, update.comeback].filter_map(span => span)
  expect whole == spans.map(span => (Evidence.inferred, span))
}

test "a doubtful stretch says what is and isn't known" {
  reading = Reading { door: :closed, contents: :empty, counter: 1 }
  expect describe(:ambiguous(Stretch { openings: 4, hidden_parcels: 2 }))
    == "several explanations: 4 openings; up to 2 parcels may have gone in and out unseen"
  expect describe(:ambiguous(Stretch { openings: 1, hidden_parcels: 0 }))
    == "several explanations: 1 opening; the contents changed once, but it's unknown when"
  expect describe(:across_reset(reading))
    == "several explanations: 1 opening since a reset, and any number before it; now closed and empty"
  expect describe(:unlisted) == "no longer listed"
  expect describe(:impossible(reading))
    == "no legal explanation: now closed and empty, but no opening was counted"
}

test "a stay's line has its parts in order, with its times as in a row" {
  deposit = Span.between(at("01-07T08:00:02.500"), at("01-07T08:00:03.200"))
  pickup = Span.between(at("01-08T16:12:40"), at("01-08T23:00:01"))
  stay = Stay {
    start: :deposit(deposit, :seen),
    end: :pickup(pickup, :inferred),
    door_use: :reopened,
    door_report: :maybe_left_open,
  }

  length = Timing { first_read_at: deposit.to }.length(stay, now: at("02-01T00:00:00"))
  expect stay_line("A1", stay, length, warsaw())
    == "A1    deposit 2027-01-07 09:00:02 CET .. 09:00:04 (seen); "
      + "pickup 2027-01-08 17:12:40 CET .. 2027-01-09 00:00:01 CET (inferred); "
      + "stayed at least 32h 12m; reopened; door may have been left open"
}

test "a first read's end is rounded up, and a length down" {
  stay = Stay { start: :there_before(at("01-07T08:00:03.200")), may_be_swapped: true }
  length = Timing { first_read_at: at("01-07T08:00:03.200") }.length(stay, at("03-07T08:01:03"))
  expect stay_line("Left-12", stay, length, warsaw())
    == "Left-12  there before 2027-01-07 09:00:04 CET; no pickup logged for 1416h 00m; "
      + "may have been swapped"
}

test "a period keeps each stay that it touches, and a side with no range has no limit" {
  filter = Filter { since: at("01-07T10:00:00"), until: at("01-07T11:00:00") }
  early = Span.between(at("01-07T09:00:00"), at("01-07T09:59:59"))
  late = Span.between(at("01-07T11:00:01"), at("01-07T12:00:00"))
  to_start = Span.between(at("01-07T09:00:00"), at("01-07T10:00:00"))
  from_end = Span.between(at("01-07T11:00:00"), at("01-07T12:00:00"))
  expect filter.keeps_stay("A1", Stay { start: :appeared(early), end: :vanished(to_start) })
  expect filter.keeps_stay("A1", Stay { start: :appeared(from_end), end: :vanished(late) })
  expect filter.keeps_stay("A1", Stay { start: :appeared(early) })
  expect filter.keeps_stay("A1", Stay { start: :there_before(late.to) })
  expect not filter.keeps_stay("A1", Stay { start: :appeared(late) })
  expect not filter.keeps_stay("A1", Stay { start: :there_before(early.to), end: :vanished(early) })

  // The clock was set back during this one.
  expect filter.keeps_stay("A1", Stay { start: :appeared(late), end: :vanished(early) })
}

// Any word may name a compartment, so these are drawn from the pieces of a report's own names.
table Piece | text: Str {
  star      | "*"
  word      | "compartment"
  letter    | "A"
}

type Pieces = List<Piece> where 1 <= it.size <= 2

fn subject(pieces: Pieces?) -> Text? { (try pieces).map(piece => piece.text).join("") }

test "lines about different things never look alike, and a stay is named as its rows are" (
  one: Pieces?,
  other: Pieces?,
) {
  line = row("01-07T09:00:00", "01-07T09:00:00", subject(one)).line(warsaw())
  other_line = row("01-07T09:00:00", "01-07T09:00:00", subject(other)).line(warsaw())
  expect (line == other_line) == (one == other)

  name = subject(one) else return
  stay = Stay { start: :there_before(Moment.epoch()) }
  expect stay_line(name, stay, length: 0s, warsaw()).split_text("  ").first()
    == line.split_text("  ").get(1)
}
