// Doors that are left open.
import server/scenarios { HostProcess, move_clock, wait, write_file }
import ../main { on_machine }
import ../status_samples { status_text }
import ./machine { listed, listed_at_5, publish, shown, start_watcher, stop }

test "a door that's left open is reported once, across restarts" with scenarios {
  on_machine(() => {
    publish("a1", "A open empty 3")
    for reports in [0, 1, 1] {
      watcher = start_watcher("--left-open 30s")
      wait(20s)
      stop(watcher)
      expect shown("A").count(line => line == "seen door left open") == reports
    }
  })
}

test "a door is left open after two minutes, unless an option says otherwise" with scenarios {
  on_machine(() => {
    publish("a1", "A open empty 3")
    watcher = start_watcher()
    wait(119s)
    expect not watcher.stdout().contains("left open")
    wait(2s)
    expect watcher.stdout().contains("left open")
    stop(watcher)
  })
}

const maybe_left_open = "inferred door may have been left open"

// Returns a watcher that has just read A1's door as open.
pub fn watch_door_open() -> HostProcess {
  publish("a1", "A1 closed empty 5")
  watcher = start_watcher("--left-open 2s")
  publish("a2", "A1 open empty 6", pause: 100ms)
  watcher
}

test "a door that closed late while the watcher was stopped may have been left open"
    with scenarios {
  (delay, reports) = each<(Duration, List<Text>)>((4s, [maybe_left_open]), (1s, []))
  on_machine(() => {
    stop(watch_door_open())
    wait(delay)
    publish("a3", "A1 closed empty 6", pause: each(0s, 1h))
    stop(start_watcher("--left-open 2s"))
    expect shown("A1") == [listed_at_5, "seen door opened"] + reports + ["seen door closed"]
  })
}

test "a door that was reported before the watcher stopped isn't reported again" with scenarios {
  on_machine(() => {
    watcher = watch_door_open()
    wait(3s)
    stop(watcher)
    wait(4s)
    publish("a3", "A1 closed empty 6")
    stop(start_watcher("--left-open 2s"))
    expect shown("A1")
      == [listed_at_5, "seen door opened", "seen door left open", "seen door closed"]
  })
}

test "a door that was opened again while the file was torn may have been left open" with scenarios {
  on_machine(() => {
    watcher = watch_door_open()
    write_file("status", "begin 3 boot a\nA1 open empty 6\nend 2 boot a\n")
    wait(4s)
    publish("a6", "A1 open empty 7", pause: 1900ms)
    expect shown("A1")[2..] == [
      maybe_left_open,
      "inferred several explanations: 1 opening; up to 1 parcel may have gone in and out unseen",
    ]
    wait(200ms)
    expect shown("A1")[4..] == ["seen door left open"]
    stop(watcher)
  })
}

test "a door that's unlisted while it's open, and stays so, gets no report" with scenarios {
  on_machine(() => {
    watcher = start_watcher("--left-open 2s")
    publish("b1", "A1 closed empty 5\nA2 closed empty 0")
    publish("b2", "A1 open empty 6\nA2 closed empty 0", pause: 500ms)
    publish("b3", "A2 closed empty 0", pause: 5s)
    stop(watcher)
    expect shown("A1") == [listed_at_5, "seen door opened", "seen no longer listed"]
  })
}

test "a door that's left open between two polls is reported" with scenarios {
  on_machine(() => {
    publish("a1", "A closed empty 65534")
    watcher = start_watcher("--poll 1h --left-open 30s")
    publish("a2", "A open empty 65535")
    wait(29s)
    publish("a3", "A closed empty 65535")
    stop(watcher)
    expect shown("A") == [listed, "seen door opened", "seen door left open", "seen door closed"]
  })
}

test "setting the clock forward doesn't make a door look left open" with scenarios {
  on_machine(() => {
    publish("a1", "A closed empty 65534")
    watcher = start_watcher()
    publish("a2", "A open empty 65535")
    move_clock(1h)
    wait(5s)
    publish("a3", "A closed empty 65535")
    stop(watcher)
    expect shown("A") == [listed, "seen door opened", "seen door closed"]
  })
}

test "setting the clock back doesn't hide a door that was left open" with scenarios {
  on_machine(() => {
    publish("a1", "A closed empty 65534")
    watcher = start_watcher("--left-open 30s")
    publish("a2", "A open empty 65535")
    wait(20s)
    move_clock(-15s)
    wait(15s)
    publish("a3", "A closed empty 65535")
    stop(watcher)
    expect shown("A") == [listed, "seen door opened", "seen door left open", "seen door closed"]
  })
}

test "a door isn't left open because the clock was set while it was being read" with scenarios {
  (delay, step) = (Duration.from_ms(each(0..12)), each(-1h, 1h))
  on_machine(() => {
    publish("a1", "A closed empty 65534")
    watcher = start_watcher()
    write_file("status", status_text("a2", "A open empty 65535"))
    wait(delay)
    move_clock(step)
    wait(5s)
    stop(watcher)
    expect shown("A") == [listed, "seen door opened"]
  })
}
