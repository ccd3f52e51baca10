// What `watch` logs, and which files it refuses.
import server/scenarios {
  CommandResult, main_host, read_file, run_command, start_command, wait, write_file,
}
import ../main { on_machine }
import ../status_samples { status_text }
import ./machine { listed, listed_at_5, news_of, publish, shown, start_on_b10, start_watcher, stop }

test "what was seen is kept apart from what must have happened" with scenarios {
  on_machine(() => {
    watcher = start_watcher()
    publish("a1", "A closed empty 65534")
    publish("a2", "A open empty 65535")
    publish("a3", "A open occupied 65535")
    publish("a4", "A closed occupied 65535")
    publish("a7", "A closed empty 0")
    publish("a13", "A closed empty 2")
    publish("b1", "A closed empty 0")
    stop(watcher)

    expect shown("A") == [
      listed,
      "seen door opened",
      "seen deposit",
      "seen door closed",
      "inferred door opened",
      "inferred pickup",
      "inferred door closed",
      "inferred several explanations: 2 openings; up to 1 parcel may have gone in and out unseen",
    ]
    expect shown("*").has("inferred controller reset: openings just before it may be missing")
    expect watcher.stdout() == run_command("show history").stdout
  })
}

test "a write is noticed at once, without waiting for the next poll" with scenarios {
  on_machine(() => {
    publish("a1", "A closed empty 65534")
    watcher = start_watcher("--poll 1h")
    publish("a2", "A open empty 65535")
    publish("a3", "A closed empty 65535")
    expect shown("A") == [listed, "seen door opened", "seen door closed"]
    stop(watcher)
  })
}

test "a torn file and an old copy add no events" with scenarios {
  on_machine(() => {
    watcher = start_watcher()
    publish("a5", "A closed empty 65534")
    write_file("status", "begin 6 boot a\nA open occupied 9\nend 5 boot a\n")
    wait(2s)
    publish("a4", "A closed empty 65533")
    publish("a6", "A open empty 65535")
    stop(watcher)
    expect shown("A") == [listed, "seen door opened"]
    expect shown("*") == ["seen watcher started", "seen watcher stopped"]
  })
}

test "a file that stays unusable is reported once, with the reason" with scenarios {
  (contents, reason) = each(
    (
      "begin 6 boot a\nend 5 boot a\n",
      "it begins as version 6 of boot a and ends as version 5 of boot a",
    ),
    ("begin 6 boot a\nA ajar\nend 6 boot a\n", "line 2 is malformed"),
    (
      "begin 4 boot a\nend 4 boot a\n",
      "it's older than version 5 of boot a, which was already read",
    ),
    ("", "it has no complete end line"),
  )
  on_machine(() => {
    watcher = start_watcher()
    publish("a5", "A closed empty 65534")
    write_file("status", contents)
    wait(20s)
    publish("a7", "A closed empty 65534")
    stop(watcher)
    expect shown("*") == [
      "seen watcher started",
      "seen status file unusable: {reason}",
      "seen status file usable again",
      "seen watcher stopped",
    ]
  })
}

test "a version number that's too high locks the watcher out until the controller passes it"
    with scenarios {
  on_machine(() => {
    watcher = start_on_b10()
    publish("b9000", "A1 closed empty 5")
    publish("b11", "A1 open empty 6", pause: 7s)
    unusable =
      "seen status file unusable: it's older than version 9000 of boot b, which was already read"
    expect shown("*")[1..] == [unusable] and shown("A1") == [listed_at_5]
    expect news_of("b9001", "A1 closed empty 6")
      == ["A1 inferred door opened", "A1 inferred door closed"]
    expect shown("*")[1..] == [unusable, "seen status file usable again"]
    stop(watcher)
  })
}

test "one malformed line hides the whole cabinet, and what was missed is then inferred"
    with scenarios {
  on_machine(() => {
    watcher = start_watcher()
    publish("b1", "A1 closed empty 5\nA2 closed empty 0")
    expect news_of("b2", "A1 open empty 6\nA2 jammed empty 1", pause: 7s).is_empty()
    unusable = "seen status file unusable: line 3 is malformed"
    expect shown("*")[1..] == [unusable]
    expect news_of("b3", "A1 closed occupied 6\nA2 closed empty 1") == [
      "A1 inferred door opened",
      "A1 inferred deposit",
      "A1 inferred door closed",
      "A2 inferred door opened",
      "A2 inferred door closed",
    ]
    expect shown("*")[1..] == [unusable, "seen status file usable again"]
    stop(watcher)
  })
}

test "lines may end with CR LF, and a second version after the end line is ignored" with scenarios {
  on_machine(() => {
    watcher = start_watcher()
    b1 = status_text("b1", "A1 closed empty 5")
    b2 = status_text("b2", "A1 open empty 6")
    b3 = status_text("b3", "A1 open occupied 6")
    for file in [b1, b2 + b3] {
      write_file("status", file.replace("\n", "\r\n"))
      wait(7s)
    }

    expect shown("A1") == [listed_at_5, "seen door opened"]
    expect shown("*") == ["seen watcher started"]
    stop(watcher)
  })
}

test "the watcher waits for a file that's missing" with scenarios {
  on_machine(() => {
    watcher = start_watcher()
    wait(10s)
    publish("a1", "A closed empty 65534")
    stop(watcher)
    expect shown("*").has("seen status file unusable: no such file or folder")
    expect shown("A") == [listed]
  })
}

test "the watcher waits for a file that it can't reach at first" with scenarios {
  on_machine(() => {
    publish("a1", "A closed empty 65534")
    stop(start_watcher())
    main_host().edit_disk(disk => { disk.denied = ["status"] })
    watcher = start_watcher()
    wait(10s)
    main_host().edit_disk(disk => { disk.denied = [] })
    publish("a2", "A open empty 65535")
    stop(watcher)
    expect shown("*").any(line => line.starts_with("seen status file unusable"))
    expect shown("A") == [listed, "seen door opened"]
  })
}

test "a long poll doesn't leave the watcher blind without its file, or without inotify"
    with scenarios {
  has_inotify = each(true, false)
  on_machine(() => {
    if not has_inotify {
      main_host().edit_disk(disk => { disk.max_watches = 0 })
    }

    watcher = start_watcher("--poll 1h")
    wait(7s)
    expect shown("*").has("seen status file unusable: no such file or folder")
    publish("a1", "A closed empty 65534")
    publish("a2", "A open empty 65535")
    expect shown("A") == [listed, "seen door opened"]
    stop(watcher)
  })
}

test "a second watcher of one history is turned away" with scenarios {
  on_machine(() => {
    watchers = [start_command("watch status history"), start_command("watch status history")]
    publish("a1", "A closed empty 65534")
    expect watchers.filter_map(watcher => watcher.exit_code()) == [1]
    expect watchers.any(watcher => watcher.stderr().contains("another watcher is writing to it"))
    expect shown("A") == [listed]
  })
}

test "watch refuses to write over something else" with scenarios {
  on_machine(() => {
    expect run_command("watch status notes")
      == CommandResult { exit_code: 1, stderr: "door-history: notes: it isn't a door history\n" }
    expect run_command("watch new ./new").exit_code == 2
    expect run_command("watch status history --poll 0s").exit_code == 2
    expect read_file("notes") == "a\nb\n" and read_file("new") == ""
  })
}

test "watch doesn't put its history where the status file is yet to be written" with scenarios {
  on_machine(() => {
    expect start_command("watch status ./status").wait_for_exit(1s) == 2
    expect read_file("status") is none
  })
}
