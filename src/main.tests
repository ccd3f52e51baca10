// The tests that run the real main are in scenes/, a file for each subject. Only this module can
// see main, so they start it from here.
import sim
import server/scenarios {
  CommandResult, HostProcess, main_host, power_loss, read_file, run_command, set_disk_fault,
  start_command, wait, write_file,
}
import ./scenes/doors { watch_door_open }
import ./scenes/machine {
  end_of, listed, listed_at_5, machine_time, news_of, parcel_lines, printed_by, publish, range_in,
  range_of, restart, shown, shown_line, start_on_b10, start_watcher, stop,
}
import ./scenes/old_histories { locked_out }
import ./status_samples { status_text }

pub fn on_machine(scene: fn()) {
  scenarios.run(main, autostart: false, files: [("notes", "a\nb\n"), ("new", "")], scene)
}

test "what was seen is kept apart from what must have happened" with scenarios {
  on_machine(() => {
    watcher = start_watcher()
    publish("a1", "A closed empty 65534")
    publish("a2", "A open empty 65535")
    publish("a3", "A open occupied 65535")
    publish("a4", "A closed occupied 65535")
    publish("a7", "A closed empty 0")
    publish("a13", "A closed empty 2")
    publish("b1", "A closed empty 0")
    stop(watcher)

    expect shown("A") == [
      listed,
      "seen door opened",
      "seen deposit",
      "seen door closed",
      "inferred door opened",
      "inferred pickup",
      "inferred door closed",
      "inferred several explanations: 2 openings; up to 1 parcel may have gone in and out unseen",
    ]
    expect shown("*").has("inferred controller reset: openings just before it may be missing")
    expect watcher.stdout() == run_command("show history").stdout
  })
}

test "a write is noticed at once, without waiting for the next poll" with scenarios {
  on_machine(() => {
    publish("a1", "A closed empty 65534")
    watcher = start_watcher("--poll 1h")
    publish("a2", "A open empty 65535")
    publish("a3", "A closed empty 65535")
    expect shown("A") == [listed, "seen door opened", "seen door closed"]
    stop(watcher)
  })
}

test "a torn file and an old copy add no events" with scenarios {
  on_machine(() => {
    watcher = start_watcher()
    publish("a5", "A closed empty 65534")
    write_file("status", "begin 6 boot a\nA open occupied 9\nend 5 boot a\n")
    wait(2s)
    publish("a4", "A closed empty 65533")
    publish("a6", "A open empty 65535")
    stop(watcher)
    expect shown("A") == [listed, "seen door opened"]
    expect shown("*") == ["seen watcher started", "seen watcher stopped"]
  })
}

test "a file that stays unusable is reported once, with the reason" with scenarios {
  (contents, reason) = each(
    (
      "begin 6 boot a\nend 5 boot a\n",
      "it begins as version 6 of boot a and ends as version 5 of boot a",
    ),
    ("begin 6 boot a\nA ajar\nend 6 boot a\n", "line 2 is malformed"),
    (
      "begin 4 boot a\nend 4 boot a\n",
      "it's older than version 5 of boot a, which was already read",
    ),
    ("", "it has no complete end line"),
  )
  on_machine(() => {
    watcher = start_watcher()
    publish("a5", "A closed empty 65534")
    write_file("status", contents)
    wait(20s)
    publish("a7", "A closed empty 65534")
    stop(watcher)
    expect shown("*") == [
      "seen watcher started",
      "seen status file unusable: {reason}",
      "seen status file usable again",
      "seen watcher stopped",
    ]
  })
}

test "a version number that's too high locks the watcher out until the controller passes it"
    with scenarios {
  on_machine(() => {
    watcher = start_on_b10()
    publish("b9000", "A1 closed empty 5")
    publish("b11", "A1 open empty 6", pause: 7s)
    unusable =
      "seen status file unusable: it's older than version 9000 of boot b, which was already read"
    expect shown("*")[1..] == [unusable] and shown("A1") == [listed_at_5]
    expect news_of("b9001", "A1 closed empty 6")
      == ["A1 inferred door opened", "A1 inferred door closed"]
    expect shown("*")[1..] == [unusable, "seen status file usable again"]
    stop(watcher)
  })
}

test "one malformed line hides the whole cabinet, and what was missed is then inferred"
    with scenarios {
  on_machine(() => {
    watcher = start_watcher()
    publish("b1", "A1 closed empty 5\nA2 closed empty 0")
    expect news_of("b2", "A1 open empty 6\nA2 jammed empty 1", pause: 7s).is_empty()
    unusable = "seen status file unusable: line 3 is malformed"
    expect shown("*")[1..] == [unusable]
    expect news_of("b3", "A1 closed occupied 6\nA2 closed empty 1") == [
      "A1 inferred door opened",
      "A1 inferred deposit",
      "A1 inferred door closed",
      "A2 inferred door opened",
      "A2 inferred door closed",
    ]
    expect shown("*")[1..] == [unusable, "seen status file usable again"]
    stop(watcher)
  })
}

test "lines may end with CR LF, and a second version after the end line is ignored" with scenarios {
  on_machine(() => {
    watcher = start_watcher()
    b1 = status_text("b1", "A1 closed empty 5")
    b2 = status_text("b2", "A1 open empty 6")
    b3 = status_text("b3", "A1 open occupied 6")
    for file in [b1, b2 + b3] {
      write_file("status", file.replace("\n", "\r\n"))
      wait(7s)
    }

    expect shown("A1") == [listed_at_5, "seen door opened"]
    expect shown("*") == ["seen watcher started"]
    stop(watcher)
  })
}

test "the watcher waits for a file that's missing" with scenarios {
  on_machine(() => {
    watcher = start_watcher()
    wait(10s)
    publish("a1", "A closed empty 65534")
    stop(watcher)
    expect shown("*").has("seen status file unusable: no such file or folder")
    expect shown("A") == [listed]
  })
}

test "the watcher waits for a file that it can't reach at first" with scenarios {
  on_machine(() => {
    publish("a1", "A closed empty 65534")
    stop(start_watcher())
    main_host().edit_disk(disk => { disk.denied = ["status"] })
    watcher = start_watcher()
    wait(10s)
    main_host().edit_disk(disk => { disk.denied = [] })
    publish("a2", "A open empty 65535")
    stop(watcher)
    expect shown("*").any(line => line.starts_with("seen status file unusable"))
    expect shown("A") == [listed, "seen door opened"]
  })
}

test "a new run catches up from where the last one ended" with scenarios {
  on_machine(() => {
    first = start_watcher()
    publish("a1", "A closed empty 65534")
    first.signal(each(:term, :kill))
    expect first.wait_for_exit(1s) is not none
    publish("a4", "A closed occupied 65535")
    stop(start_watcher())
    stop(start_watcher())
    expect shown("A")
      == [listed, "inferred door opened", "inferred deposit", "inferred door closed"]
  })
}

// Adds up the openings as support staff would, from the report.
fn shown_openings(name: Str) -> Int {
  shown(name).sum(line => {
    if line.ends_with("door opened") { return 1 }
    stretch = line.strip_prefix("inferred several explanations: ") else return 0
    stretch.cut(' ').0.to_int() else panic("a stretch begins with its openings")
  })
}

test "whatever fails, no opening is lost or logged twice" with scenarios {
  on_machine(() => {
    publish("a1", "A closed empty 65534")
    first = start_watcher()
    stop(first)

    var printed = ""
    simulate(() => {
      watcher = start_watcher()
      publish("a2", "A open empty 65535")
      publish("a9", "A closed occupied 1")
      watcher.signal(:term)
      expect watcher.wait_for_exit(1h) is not none
      printed = watcher.stdout()
    })

    publish("a12", "A closed empty 2")
    stop(start_watcher())
    power_loss()
    expect shown_openings("A") == 4
    expect run_command("show history").stdout.contains(printed)
  })
}

test "whatever fails as a history is created, the next run can use it" with scenarios {
  on_machine(() => {
    publish("a1", "A closed empty 65534")
    simulate(() => {
      watcher = start_watcher()
      watcher.signal(:term)
      expect watcher.wait_for_exit(1h) is not none
    })

    publish("a1", "A closed empty 65534")
    stop(start_watcher())
    expect shown("A") == [listed]
  })
}

test "a full disk stops the watcher, and the next run catches up" with scenarios {
  on_machine(() => {
    watcher = start_watcher("--left-open 5s")
    publish("a1", "A open empty 3")
    set_disk_fault(:full)
    expect watcher.wait_for_exit(10s) == 1 and watcher.stderr().starts_with("door-history: history")
    expect not watcher.stdout().contains("left open")

    set_disk_fault(:ok)
    stop(start_watcher("--left-open 5s"))
    expect shown("A").last() == "seen door left open"
  })
}

test "a disk that fills as the watcher stops is still its exit code" with scenarios {
  on_machine(() => {
    watcher = start_watcher()
    set_disk_fault(:full)
    watcher.signal(:term)
    expect watcher.wait_for_exit(1s) == 1
  })
}

test "a watcher reads once more as it stops" with scenarios {
  on_machine(() => {
    main_host().edit_disk(disk => { disk.max_watches = 0 })
    publish("a1", "A closed empty 65534")
    watcher = start_watcher()
    write_file("status", status_text("a2", "A open empty 65535"))
    stop(watcher)
    expect shown("A") == [listed, "seen door opened"]
  })
}

test "a signal or a closed output stops the watcher in good order" with scenarios {
  signal = each<unix.SignalKind?>(:term, :int, :hup, none)
  on_machine(() => {
    watcher = start_watcher()
    if signal is some(kind) { watcher.signal(kind) } else { watcher.close_output() }
    publish("a1", "A closed empty 65534")
    expect watcher.exit_code() == if signal is none { 141 } else { 0 }
    expect shown("*") == ["seen watcher started", "seen watcher stopped"]
  })
}

test "a long poll doesn't leave the watcher blind without its file, or without inotify"
    with scenarios {
  has_inotify = each(true, false)
  on_machine(() => {
    if not has_inotify {
      main_host().edit_disk(disk => { disk.max_watches = 0 })
    }

    watcher = start_watcher("--poll 1h")
    wait(7s)
    expect shown("*").has("seen status file unusable: no such file or folder")
    publish("a1", "A closed empty 65534")
    publish("a2", "A open empty 65535")
    expect shown("A") == [listed, "seen door opened"]
    stop(watcher)
  })
}

test "a second watcher of one history is turned away" with scenarios {
  on_machine(() => {
    watchers = [start_command("watch status history"), start_command("watch status history")]
    publish("a1", "A closed empty 65534")
    expect watchers.filter_map(watcher => watcher.exit_code()) == [1]
    expect watchers.any(watcher => watcher.stderr().contains("another watcher is writing to it"))
    expect shown("A") == [listed]
  })
}

test "watch refuses to write over something else" with scenarios {
  on_machine(() => {
    expect run_command("watch status notes")
      == CommandResult { exit_code: 1, stderr: "door-history: notes: it isn't a door history\n" }
    expect run_command("watch new ./new").exit_code == 2
    expect run_command("watch status history --poll 0s").exit_code == 2
    expect read_file("notes") == "a\nb\n" and read_file("new") == ""
  })
}

test "watch doesn't put its history where the status file is yet to be written" with scenarios {
  on_machine(() => {
    expect start_command("watch status ./status").wait_for_exit(1s) == 2
    expect read_file("status") is none
  })
}

test "show picks by compartment and by time" with scenarios {
  on_machine(() => {
    publish("a1", "A closed empty 0\nB closed empty 0")
    stop(start_watcher())
    only_b = run_command("show history -c B").stdout
    expect only_b.contains("  B ") and only_b.contains("  * ") and not only_b.contains("  A ")
    expect run_command("show history --since 9000-01-01T00:00:00Z") == CommandResult {}
    expect run_command("show history --until 1960-01-01T00:00:00Z") == CommandResult {}
    expect run_command("show history --since 1960-01-01T00:00:00Z --until 9000-01-01T00:00:00Z")
      == run_command("show history")
  })
}

test "show says what's wrong with its file or its options" with scenarios {
  on_machine(() => {
    expect run_command("show new") == CommandResult {}
    expect run_command("show gone")
      == CommandResult { exit_code: 1, stderr: "door-history: gone: no such file or folder\n" }
    expect run_command("show notes")
      == CommandResult { exit_code: 1, stderr: "door-history: notes: it isn't a door history\n" }

    backward = run_command("show new --since 2027-01-02T00:00:00Z --until 2027-01-01T00:00:00Z")
    expect backward.exit_code == 2 and backward.stderr.contains("--since is after --until")
  })
}

// Returns a watcher that saw a parcel go in four seconds ago.
fn watch_deposit() -> HostProcess {
  watcher = start_watcher("--poll 1h")
  publish("b1", "A1 closed empty 5")
  publish("b2", "A1 open empty 6")
  publish("b3", "A1 open occupied 6")
  publish("b4", "A1 closed occupied 6")
  watcher
}

test "a stay has its deposit and its pickup, and a filter keeps it whole or not at all"
    with scenarios {
  on_machine(() => {
    watcher = watch_deposit()
    noon = machine_time() + 3h
    wait(32h + 12m + 30s)
    publish("b5", "A1 open occupied 7")
    publish("b6", "A1 open empty 7")
    publish("b7", "A1 closed empty 7")
    stay = "A1    deposit {range_of("deposit")} (seen); pickup {range_of("pickup")} (seen); "
      + "stayed at least 32h 12m"
    expect parcel_lines() == [stay]
    expect parcel_lines("--since {noon} --until {noon} -c A1") == [stay]
    expect parcel_lines("--since {machine_time() + 1m}").is_empty()
    expect parcel_lines("--waiting 1h").is_empty()
    stop(watcher)
  })
}

test "--waiting keeps a stay that has had no pickup logged for that long" with scenarios {
  on_machine(() => {
    watcher = watch_deposit()
    wait(49h + 3m + 22s)
    expect parcel_lines("--waiting 50h").is_empty()
    expect parcel_lines("--waiting 48h")
      == ["A1    deposit {range_of("deposit")} (seen); no pickup logged for 49h 03m"]
    stop(watcher)
  })
}

test "filters choose among the lines about parcels, and always keep the last notice"
    with scenarios {
  on_machine(() => {
    watcher = start_watcher()
    publish("b1", "A1 closed occupied 5\nA2 closed occupied 5")
    publish("c1", "A1 closed occupied 2\nA2 closed empty 1")
    stop(watcher)
    [controller, a1, a1_stretch, a2, a2_stretch, stopped] = parcel_lines() else panic("six lines")
    expect parcel_lines("-c A2") == [controller, a2, a2_stretch, stopped]
    expect parcel_lines("--compartment A1") == [controller, a1, a1_stretch, stopped]
    expect parcel_lines("--until 1960-01-01T00:00:00Z") == [a1, a2, stopped]
    expect parcel_lines("--since 9000-01-01T00:00:00Z") == [a1, stopped]
    expect parcel_lines("--waiting 0s") == [a1, stopped]
    expect parcel_lines("--waiting 0s -c A2") == [stopped]
  })
}

test "parcels refuses a wrong filter" with scenarios {
  options = each(
    "--waiting soon",
    "--waiting -1h",
    "--since 2027-01-02T00:00:00Z --until 2027-01-01T00:00:00Z",
  )
  on_machine(() => {
    result = run_command("parcels new {options}")
    expect result.exit_code == 2 and result.stdout == ""
  })
}

test "a parcel may have been swapped in a stretch, and compartments keep the history's order"
    with scenarios {
  on_machine(() => {
    watcher = start_watcher()
    publish("b1", "A2 closed occupied 5\nA1 closed empty 0")
    publish("b20", "A2 closed occupied 7\nA1 closed empty 2")
    publish("b23", "A2 closed empty 8\nA1 closed empty 2")
    stretch = "inferred  several explanations: 2 openings; up to 1 parcel may have gone in and out"
    expect parcel_lines() == [
      "A2    there before {end_of(range_of("listed as closed and occupied"))}; "
        + "pickup {range_of("pickup")} (inferred); may have been swapped",
      shown_line("A2    {stretch}"),
      shown_line("A1    {stretch}"),
    ]
    stop(watcher)
  })
}

test "a counter that slips back by one has wrapped, so its parcel may have been swapped"
    with scenarios {
  on_machine(() => {
    watcher = start_watcher()
    publish("b1", "A1 closed occupied 5")
    stretch =
      "several explanations: 65,535 openings; up to 32,767 parcels may have gone in and out unseen"
    expect news_of("b2", "A1 closed occupied 4") == ["A1 inferred {stretch}"]
    expect parcel_lines() == [
      "A1    there before {end_of(range_of("listed"))}; no pickup logged for 0h 00m; "
        + "may have been swapped",
      shown_line(stretch),
    ]
    stop(watcher)
  })
}

test "a stretch that starts or ends a stay is no swap, and is printed if it may hide a parcel"
    with scenarios {
  on_machine(() => {
    watcher = start_watcher()
    publish("b1", "A1 closed empty 5")
    publish("b9", "A1 closed occupied 7")
    publish("b10", "A1 open occupied 8")
    publish("b11", "A1 closed occupied 8")
    publish("b30", "A1 closed empty 11")
    expect parcel_lines() == [
      "A1    deposit {range_of("deposit")} (inferred); pickup {range_of("pickup")} (inferred); "
        + "stayed at least 0h 00m; reopened",
      shown_line(
        "several explanations: 3 openings; up to 1 parcel may have gone in and out unseen"
      ),
    ]
    stop(watcher)
  })
}

test "a parcel that's there on both sides of a reset may have been swapped" with scenarios {
  on_machine(() => {
    watcher = start_watcher()
    publish("b1", "A1 closed occupied {each(5, 0)}\nA2 closed occupied 5")
    publish("c1", "A1 closed occupied 0\nA2 closed empty 1")
    start = "there before {end_of(range_of("A1    seen      listed"))}"
    expect parcel_lines() == [
      shown_line("controller reset"),
      "A1    {start}; no pickup logged for 0h 00m; may have been swapped",
      "A2    {start}; pickup {range_of("pickup")} (inferred); stayed at least 0h 00m",
      shown_line("1 opening since a reset, and any number before it; now closed and empty"),
    ]
    stop(watcher)
  })
}

test "a parcel appears and vanishes behind a door that wasn't opened" with scenarios {
  on_machine(() => {
    watcher = start_watcher()
    publish("b1", "A1 closed empty 5")
    publish("b2", "A1 closed occupied 5")
    publish("b3", "A1 closed empty 5")
    expect parcel_lines() == [
      "A1    appeared {range_of("now closed and occupied")} (inferred); "
        + "vanished {range_of("now closed and empty")} (inferred); stayed at least 0h 00m",
    ]
    stop(watcher)
  })
}

test "the report on parcels goes on from where a boot was left" with scenarios {
  on_machine(() => {
    watcher = start_watcher()
    publish("b1", "A1 closed empty 5")
    publish("b4", "A1 closed occupied 6")
    stray = "A1 closed empty 9000\nZ9 closed occupied 40"
    publish("a700", stray)
    publish("b5", "A1 closed occupied 6")
    publish("b6", "A1 closed occupied 6")
    deposit = "A1    deposit {range_of("deposit")} (inferred)"
    expect parcel_lines()
      == [shown_line("back to boot b"), "{deposit}; no pickup logged for 0h 00m"]

    for version in [701, 702] { publish("a{version}", stray) }
    first_read = range_in(
      printed_by("show history").filter(line => line.contains("Z9    seen      listed"))[0]
    )
    expect parcel_lines() == [
      shown_line("controller reset"),
      shown_line("back to boot b"),
      shown_line("back to boot a"),
      "{deposit}; pickup {range_of("pickup")} (inferred); stayed at least 0h 00m",
      shown_line("9,000 openings since a reset, and any number before it; now closed and empty"),
      "Z9    there before {end_of(first_read)}; no pickup logged for 0h 00m",
    ]
    stop(watcher)
  })
}

test "a stray file hides a waiting parcel until the live boot comes back" with scenarios {
  on_machine(() => {
    watcher = start_watcher()
    publish("b1", "A1 closed occupied 5")
    publish("s1", "A1 closed empty 40")
    publish("b2", "A1 open occupied 6", pause: 7s)
    unusable = "status file unusable: it's older than version 1 of boot s, which was already read"
    expect parcel_lines("--waiting 0s") == [shown_line(unusable)]

    publish("b3", "A1 closed occupied 6")
    expect parcel_lines() == [
      shown_line("back to boot b"),
      "A1    there before {end_of(range_of("listed"))}; no pickup logged for 0h 00m; reopened",
    ]
    stop(watcher)
  })
}

test "a door report that a reset logged counts for the boot that it left" with scenarios {
  contents = each("empty", "occupied")
  on_machine(() => {
    publish("b1", "A1 open {contents} 6")
    stop(start_watcher("--left-open 2s"))
    wait(5s)
    publish("a700", "A1 closed empty 9000")
    watcher = start_watcher("--left-open 2s")
    publish("b2", "A1 closed occupied 6")
    publish("b3", "A1 closed occupied 6")
    [_, stay] = parcel_lines() else panic("a return and a stay")
    expect stay.ends_with("; no pickup logged for 0h 00m; door may have been left open")
    stop(watcher)
  })
}

test "a compartment that a stray file listed first is there before its boot's return"
    with scenarios {
  on_machine(() => {
    watcher = start_on_b10()
    publish("a700", "Z9 closed occupied 40")
    for version in [11, 12] {
      publish("b{version}", "Y1 closed occupied 1\nZ9 closed occupied 2")
    }

    stay = "there before {end_of(range_of("back to boot b"))}; no pickup logged for 0h 00m"
    expect parcel_lines() == [shown_line("back to boot b"), "Z9    {stay}", "Y1    {stay}"]
    stop(watcher)
  })
}

test "a stay tells of its door and its listing, and the report of a stopped watcher"
    with scenarios {
  on_machine(() => {
    watcher = watch_door_open()
    wait(3s)
    publish("a3", "A1 open occupied 6")
    publish("a4", "A1 closed occupied 6")
    publish("a5", "A2 closed empty 0")
    stop(watcher)
    expect parcel_lines() == [
      "A1    deposit {range_of("deposit")} (seen); no pickup logged for 0h 00m; door left open; "
        + "no longer listed",
      shown_line("watcher stopped"),
    ]
    expect parcel_lines("-c A2") == [shown_line("watcher stopped")]
  })
}

test "the report on parcels ends with a notice only while the cabinet isn't seen" with scenarios {
  on_machine(() => {
    watcher = start_watcher()
    wait(10s)
    expect parcel_lines() == [shown_line("status file unusable")]
    publish("a1", "A1 closed empty 5")
    expect parcel_lines().is_empty()
    restart(watcher, :term).signal(:kill)
    expect parcel_lines().is_empty()
  })
}

test "parcels only reads, skips a torn entry, and prints nothing from a damaged history"
    with scenarios {
  on_machine(() => {
    for file in ["new", "gone", "notes"] {
      expect run_command("parcels {file}") == run_command("show {file}")
    }

    publish("a1", "A1 closed occupied 5")
    stop(start_watcher())
    whole = read_file("history") else panic("a watcher has run")
    lines = parcel_lines()
    write_file("history", whole + `{"crc":"12`)
    expect parcel_lines() == lines and read_file("history") == whole + `{"crc":"12`

    write_file("history", whole + "garbage\n" + `{"crc":"12`)
    expect run_command("parcels history")
      == CommandResult { exit_code: 1, stderr: "door-history: history: line 5 is damaged\n" }
  })
}

fn no_such(name: Str) -> Text {
  "door-history: the history has no such compartment: {name}\n"
}

test "a compartment that the history doesn't have is a mistake, and not an unused one"
    with scenarios {
  on_machine(() => {
    publish("a1", "A1 closed occupied 5")
    watcher = start_watcher()
    expect run_command("parcels history -c a1")
      == CommandResult { exit_code: 2, stderr: no_such("a1") }
    started = shown_line("watcher started") + "\n"
    expect run_command("show history -c A01")
      == CommandResult { exit_code: 2, stdout: started, stderr: no_such("A01") }
    stop(watcher)
  })
}

test "the history has a compartment even if all of its lines are left out" with scenarios {
  on_machine(() => {
    watcher = start_watcher()
    lines = "A1 closed empty 0\nA2 closed empty 0"
    publish("b1", lines)
    publish("s1", "Z9 closed occupied 3")
    for version in [2, 3] { publish("b{version}", lines) }
    for name in ["A2", "Z9"] {
      expect parcel_lines("-c {name}") == [shown_line("back to boot b")]
    }

    expect run_command("show history -c A1 --since 9000-01-01T00:00:00Z") == CommandResult {}
    stop(watcher)
  })
}

test "a history that can't be used isn't said to lack a compartment" with scenarios {
  command = each("show", "parcels")
  on_machine(() => {
    write_file("damaged", concat([locked_out, "garbage\n", `{"crc":"12`]))
    for file in ["gone", "notes", "damaged"] {
      result = run_command("{command} {file} -c B7")
      expect result.exit_code == 1 and result.stderr == run_command("{command} {file}").stderr
    }

    expect run_command("{command} new -c B7")
      == CommandResult { exit_code: 2, stderr: no_such("B7") }
  })
}

table Label  | word: Str {
  plain      | "A1"
  lower_case | "a1"
  padded     | "A01"
  longer     | "A10"
}

// A version, by its boot and the compartments that it lists.
type Listing { is_stray: Bool, labels: List<Label> }
type Listings = List<Listing> where it.size <= 5

test "-c succeeds just if some line of the whole history is about that compartment" (
  listings: Listings,
  chosen: Label,
) with scenarios {
  on_machine(() => {
    watcher = start_watcher()
    for version, listing in listings {
      lines = Set.of(listing.labels).map(label => "{label.word} closed occupied 0").join("\n")
      boot = if listing.is_stray { "s" } else { "b" }
      publish("{boot}{version}", lines, pause: 1s)
    }

    stop(watcher)
    outcome = if shown(chosen.word).is_empty() {
      (u8(2), no_such(chosen.word))
    } else {
      (u8(0), "")
    }

    late = "--since 9000-01-01T00:00:00Z"
    for command in ["show", "show {late}", "parcels", "parcels {late}", "parcels --waiting 1h"] {
      result = run_command("{command} history -c {chosen.word}")
      expect (result.exit_code, result.stderr) == outcome
      expect result.stdout.lines()
        == run_command("{command} history").stdout
          .lines()
          .filter(line => { line.contains("  *  ") or line.words().has(chosen.word) })
    }
  })
}

test "a compartment named * doesn't pass for the whole cabinet" with scenarios {
  on_machine(() => {
    watcher = start_watcher()
    for version, reading in ["closed empty 5", "open empty 6", "open occupied 6"] {
      publish("b{version + 1}", "* {reading}\nA1 closed empty 0")
    }

    expect shown_line("door opened").ends_with("  compartment *  seen      door opened")
    expect shown_line("watcher started").ends_with("  *     seen      watcher started")
    expect watcher.stdout() == run_command("show history").stdout
    expect parcel_lines()[0].starts_with("compartment *  deposit ")

    chosen = run_command("show history -c *")
    expect chosen.exit_code == 0
    expect chosen.stdout.lines()
      == watcher.stdout().lines().filter(line => not line.contains("  A1  "))
    stop(watcher)

    // The cabinet's own lines aren't about it.
    write_file("history", locked_out)
    expect run_command("show history -c *").stderr == no_such("compartment *")
  })
}
