// The tests that run the real main are in scenes/, a file for each subject. Only this module can
// see main, so they start it from here.
import sim
import server/scenarios {
  CommandResult, main_host, power_loss, read_file, run_command, set_disk_fault, start_command, wait,
  write_file,
}
import ./scenes/machine {
  listed, listed_at_5, news_of, publish, shown, start_on_b10, start_watcher, stop,
}
import ./status_samples { status_text }

pub fn on_machine(scene: fn()) {
  scenarios.run(main, autostart: false, files: [("notes", "a\nb\n"), ("new", "")], scene)
}

test "what was seen is kept apart from what must have happened" with scenarios {
  on_machine(() => {
    watcher = start_watcher()
    publish("a1", "A closed empty 65534")
    publish("a2", "A open empty 65535")
    publish("a3", "A open occupied 65535")
    publish("a4", "A closed occupied 65535")
    publish("a7", "A closed empty 0")
    publish("a13", "A closed empty 2")
    publish("b1", "A closed empty 0")
    stop(watcher)

    expect shown("A") == [
      listed,
      "seen door opened",
      "seen deposit",
      "seen door closed",
      "inferred door opened",
      "inferred pickup",
      "inferred door closed",
      "inferred several explanations: 2 openings; up to 1 parcel may have gone in and out unseen",
    ]
    expect shown("*").has("inferred controller reset: openings just before it may be missing")
    expect watcher.stdout() == run_command("show history").stdout
  })
}

test "a write is noticed at once, without waiting for the next poll" with scenarios {
  on_machine(() => {
    publish("a1", "A closed empty 65534")
    watcher = start_watcher("--poll 1h")
    publish("a2", "A open empty 65535")
    publish("a3", "A closed empty 65535")
    expect shown("A") == [listed, "seen door opened", "seen door closed"]
    stop(watcher)
  })
}

test "a torn file and an old copy add no events" with scenarios {
  on_machine(() => {
    watcher = start_watcher()
    publish("a5", "A closed empty 65534")
    write_file("status", "begin 6 boot a\nA open occupied 9\nend 5 boot a\n")
    wait(2s)
    publish("a4", "A closed empty 65533")
    publish("a6", "A open empty 65535")
    stop(watcher)
    expect shown("A") == [listed, "seen door opened"]
    expect shown("*") == ["seen watcher started", "seen watcher stopped"]
  })
}

test "a file that stays unusable is reported once, with the reason" with scenarios {
  (contents, reason) = each(
    (
      "begin 6 boot a\nend 5 boot a\n",
      "it begins as version 6 of boot a and ends as version 5 of boot a",
    ),
    ("begin 6 boot a\nA ajar\nend 6 boot a\n", "line 2 is malformed"),
    (
      "begin 4 boot a\nend 4 boot a\n",
      "it's older than version 5 of boot a, which was already read",
    ),
    ("", "it has no complete end line"),
  )
  on_machine(() => {
    watcher = start_watcher()
    publish("a5", "A closed empty 65534")
    write_file("status", contents)
    wait(20s)
    publish("a7", "A closed empty 65534")
    stop(watcher)
    expect shown("*") == [
      "seen watcher started",
      "seen status file unusable: {reason}",
      "seen status file usable again",
      "seen watcher stopped",
    ]
  })
}

test "a version number that's too high locks the watcher out until the controller passes it"
    with scenarios {
  on_machine(() => {
    watcher = start_on_b10()
    publish("b9000", "A1 closed empty 5")
    publish("b11", "A1 open empty 6", pause: 7s)
    unusable =
      "seen status file unusable: it's older than version 9000 of boot b, which was already read"
    expect shown("*")[1..] == [unusable] and shown("A1") == [listed_at_5]
    expect news_of("b9001", "A1 closed empty 6")
      == ["A1 inferred door opened", "A1 inferred door closed"]
    expect shown("*")[1..] == [unusable, "seen status file usable again"]
    stop(watcher)
  })
}

test "one malformed line hides the whole cabinet, and what was missed is then inferred"
    with scenarios {
  on_machine(() => {
    watcher = start_watcher()
    publish("b1", "A1 closed empty 5\nA2 closed empty 0")
    expect news_of("b2", "A1 open empty 6\nA2 jammed empty 1", pause: 7s).is_empty()
    unusable = "seen status file unusable: line 3 is malformed"
    expect shown("*")[1..] == [unusable]
    expect news_of("b3", "A1 closed occupied 6\nA2 closed empty 1") == [
      "A1 inferred door opened",
      "A1 inferred deposit",
      "A1 inferred door closed",
      "A2 inferred door opened",
      "A2 inferred door closed",
    ]
    expect shown("*")[1..] == [unusable, "seen status file usable again"]
    stop(watcher)
  })
}

test "lines may end with CR LF, and a second version after the end line is ignored" with scenarios {
  on_machine(() => {
    watcher = start_watcher()
    b1 = status_text("b1", "A1 closed empty 5")
    b2 = status_text("b2", "A1 open empty 6")
    b3 = status_text("b3", "A1 open occupied 6")
    for file in [b1, b2 + b3] {
      write_file("status", file.replace("\n", "\r\n"))
      wait(7s)
    }

    expect shown("A1") == [listed_at_5, "seen door opened"]
    expect shown("*") == ["seen watcher started"]
    stop(watcher)
  })
}

test "the watcher waits for a file that's missing" with scenarios {
  on_machine(() => {
    watcher = start_watcher()
    wait(10s)
    publish("a1", "A closed empty 65534")
    stop(watcher)
    expect shown("*").has("seen status file unusable: no such file or folder")
    expect shown("A") == [listed]
  })
}

test "the watcher waits for a file that it can't reach at first" with scenarios {
  on_machine(() => {
    publish("a1", "A closed empty 65534")
    stop(start_watcher())
    main_host().edit_disk(disk => { disk.denied = ["status"] })
    watcher = start_watcher()
    wait(10s)
    main_host().edit_disk(disk => { disk.denied = [] })
    publish("a2", "A open empty 65535")
    stop(watcher)
    expect shown("*").any(line => line.starts_with("seen status file unusable"))
    expect shown("A") == [listed, "seen door opened"]
  })
}

test "a new run catches up from where the last one ended" with scenarios {
  on_machine(() => {
    first = start_watcher()
    publish("a1", "A closed empty 65534")
    first.signal(each(:term, :kill))
    expect first.wait_for_exit(1s) is not none
    publish("a4", "A closed occupied 65535")
    stop(start_watcher())
    stop(start_watcher())
    expect shown("A")
      == [listed, "inferred door opened", "inferred deposit", "inferred door closed"]
  })
}

// Adds up the openings as support staff would, from the report.
fn shown_openings(name: Str) -> Int {
  shown(name).sum(line => {
    if line.ends_with("door opened") { return 1 }
    stretch = line.strip_prefix("inferred several explanations: ") else return 0
    stretch.cut(' ').0.to_int() else panic("a stretch begins with its openings")
  })
}

test "whatever fails, no opening is lost or logged twice" with scenarios {
  on_machine(() => {
    publish("a1", "A closed empty 65534")
    first = start_watcher()
    stop(first)

    var printed = ""
    simulate(() => {
      watcher = start_watcher()
      publish("a2", "A open empty 65535")
      publish("a9", "A closed occupied 1")
      watcher.signal(:term)
      expect watcher.wait_for_exit(1h) is not none
      printed = watcher.stdout()
    })

    publish("a12", "A closed empty 2")
    stop(start_watcher())
    power_loss()
    expect shown_openings("A") == 4
    expect run_command("show history").stdout.contains(printed)
  })
}

test "whatever fails as a history is created, the next run can use it" with scenarios {
  on_machine(() => {
    publish("a1", "A closed empty 65534")
    simulate(() => {
      watcher = start_watcher()
      watcher.signal(:term)
      expect watcher.wait_for_exit(1h) is not none
    })

    publish("a1", "A closed empty 65534")
    stop(start_watcher())
    expect shown("A") == [listed]
  })
}

test "a full disk stops the watcher, and the next run catches up" with scenarios {
  on_machine(() => {
    watcher = start_watcher("--left-open 5s")
    publish("a1", "A open empty 3")
    set_disk_fault(:full)
    expect watcher.wait_for_exit(10s) == 1 and watcher.stderr().starts_with("door-history: history")
    expect not watcher.stdout().contains("left open")

    set_disk_fault(:ok)
    stop(start_watcher("--left-open 5s"))
    expect shown("A").last() == "seen door left open"
  })
}

test "a disk that fills as the watcher stops is still its exit code" with scenarios {
  on_machine(() => {
    watcher = start_watcher()
    set_disk_fault(:full)
    watcher.signal(:term)
    expect watcher.wait_for_exit(1s) == 1
  })
}

test "a watcher reads once more as it stops" with scenarios {
  on_machine(() => {
    main_host().edit_disk(disk => { disk.max_watches = 0 })
    publish("a1", "A closed empty 65534")
    watcher = start_watcher()
    write_file("status", status_text("a2", "A open empty 65535"))
    stop(watcher)
    expect shown("A") == [listed, "seen door opened"]
  })
}

test "a signal or a closed output stops the watcher in good order" with scenarios {
  signal = each<unix.SignalKind?>(:term, :int, :hup, none)
  on_machine(() => {
    watcher = start_watcher()
    if signal is some(kind) { watcher.signal(kind) } else { watcher.close_output() }
    publish("a1", "A closed empty 65534")
    expect watcher.exit_code() == if signal is none { 141 } else { 0 }
    expect shown("*") == ["seen watcher started", "seen watcher stopped"]
  })
}

test "a long poll doesn't leave the watcher blind without its file, or without inotify"
    with scenarios {
  has_inotify = each(true, false)
  on_machine(() => {
    if not has_inotify {
      main_host().edit_disk(disk => { disk.max_watches = 0 })
    }

    watcher = start_watcher("--poll 1h")
    wait(7s)
    expect shown("*").has("seen status file unusable: no such file or folder")
    publish("a1", "A closed empty 65534")
    publish("a2", "A open empty 65535")
    expect shown("A") == [listed, "seen door opened"]
    stop(watcher)
  })
}

test "a second watcher of one history is turned away" with scenarios {
  on_machine(() => {
    watchers = [start_command("watch status history"), start_command("watch status history")]
    publish("a1", "A closed empty 65534")
    expect watchers.filter_map(watcher => watcher.exit_code()) == [1]
    expect watchers.any(watcher => watcher.stderr().contains("another watcher is writing to it"))
    expect shown("A") == [listed]
  })
}

test "watch refuses to write over something else" with scenarios {
  on_machine(() => {
    expect run_command("watch status notes")
      == CommandResult { exit_code: 1, stderr: "door-history: notes: it isn't a door history\n" }
    expect run_command("watch new ./new").exit_code == 2
    expect run_command("watch status history --poll 0s").exit_code == 2
    expect read_file("notes") == "a\nb\n" and read_file("new") == ""
  })
}

test "watch doesn't put its history where the status file is yet to be written" with scenarios {
  on_machine(() => {
    expect start_command("watch status ./status").wait_for_exit(1s) == 2
    expect read_file("status") is none
  })
}
