// Stops, kills, power cuts and faults of the disk.
import sim
import unix
import server/scenarios { main_host, power_loss, run_command, set_disk_fault, write_file }
import ../main { on_machine }
import ../status_samples { status_text }
import ./machine { listed, publish, shown, start_watcher, stop }

test "a new run catches up from where the last one ended" with scenarios {
  on_machine(() => {
    first = start_watcher()
    publish("a1", "A closed empty 65534")
    first.signal(each(:term, :kill))
    expect first.wait_for_exit(1s) is not none
    publish("a4", "A closed occupied 65535")
    stop(start_watcher())
    stop(start_watcher())
    expect shown("A")
      == [listed, "inferred door opened", "inferred deposit", "inferred door closed"]
  })
}

// Adds up the openings as support staff would, from the report.
fn shown_openings(name: Str) -> Int {
  shown(name).sum(line => {
    if line.ends_with("door opened") { return 1 }
    stretch = line.strip_prefix("inferred several explanations: ") else return 0
    stretch.cut(' ').0.to_int() else panic("a stretch begins with its openings")
  })
}

test "whatever fails, no opening is lost or logged twice" with scenarios {
  on_machine(() => {
    publish("a1", "A closed empty 65534")
    first = start_watcher()
    stop(first)

    var printed = ""
    simulate(() => {
      watcher = start_watcher()
      publish("a2", "A open empty 65535")
      publish("a9", "A closed occupied 1")
      watcher.signal(:term)
      expect watcher.wait_for_exit(1h) is not none
      printed = watcher.stdout()
    })

    publish("a12", "A closed empty 2")
    stop(start_watcher())
    power_loss()
    expect shown_openings("A") == 4
    expect run_command("show history").stdout.contains(printed)
  })
}

test "whatever fails as a history is created, the next run can use it" with scenarios {
  on_machine(() => {
    publish("a1", "A closed empty 65534")
    simulate(() => {
      watcher = start_watcher()
      watcher.signal(:term)
      expect watcher.wait_for_exit(1h) is not none
    })

    publish("a1", "A closed empty 65534")
    stop(start_watcher())
    expect shown("A") == [listed]
  })
}

test "a full disk stops the watcher, and the next run catches up" with scenarios {
  on_machine(() => {
    watcher = start_watcher("--left-open 5s")
    publish("a1", "A open empty 3")
    set_disk_fault(:full)
    expect watcher.wait_for_exit(10s) == 1 and watcher.stderr().starts_with("door-history: history")
    expect not watcher.stdout().contains("left open")

    set_disk_fault(:ok)
    stop(start_watcher("--left-open 5s"))
    expect shown("A").last() == "seen door left open"
  })
}

test "a disk that fills as the watcher stops is still its exit code" with scenarios {
  on_machine(() => {
    watcher = start_watcher()
    set_disk_fault(:full)
    watcher.signal(:term)
    expect watcher.wait_for_exit(1s) == 1
  })
}

test "a watcher reads once more as it stops" with scenarios {
  on_machine(() => {
    main_host().edit_disk(disk => { disk.max_watches = 0 })
    publish("a1", "A closed empty 65534")
    watcher = start_watcher()
    write_file("status", status_text("a2", "A open empty 65535"))
    stop(watcher)
    expect shown("A") == [listed, "seen door opened"]
  })
}

test "a signal or a closed output stops the watcher in good order" with scenarios {
  signal = each<unix.SignalKind?>(:term, :int, :hup, none)
  on_machine(() => {
    watcher = start_watcher()
    if signal is some(kind) { watcher.signal(kind) } else { watcher.close_output() }
    publish("a1", "A closed empty 65534")
    expect watcher.exit_code() == if signal is none { 141 } else { 0 }
    expect shown("*") == ["seen watcher started", "seen watcher stopped"]
  })
}
