// How --lag narrows the time ranges.
import sim
import unix
import server/scenarios { HostProcess, move_clock, read_file, remove_file, run_command, write_file }
import ../main { on_machine }
import ./machine {
  listed_at_5, machine_time, moment, parcel_lines, printed_by, publish, range, range_of, shown,
  shown_line, start_watcher, stop, wait_until,
}

// Writes b1 at 03:00:00, and returns a watcher that first reads it then. Its polls don't drift.
fn watch_from_three(options: Str, reading: Str = "closed empty 5") -> HostProcess {
  sim.set_max_delay(0ms)
  move_clock(moment("03:00:00") - machine_time())
  publish("b1", "A1 {reading}", pause: 0s)
  start_watcher(options)
}

test "--lag has a range begin that long before the last read of the version before" with scenarios {
  (lag, from) = each(
    ("--lag 2s", "08:59:58"),
    ("--lag 0s", "09:00:00"),
    ("", "03:00:00"),
    ("--lag 100000000h", "03:00:00"),
  )
  on_machine(() => {
    watcher = watch_from_three("--poll 1h {lag}")
    wait_until("09:00:00.5")
    publish("b2", "A1 open empty 6", pause: 100ms)
    expect shown_line("door opened") == "{range(from, "09:00:01")}  A1    seen      door opened"
    stop(watcher)
  })
}

test "--lag doesn't make a range begin before the version before was written" with scenarios {
  on_machine(() => {
    stop(watch_from_three("--lag 2s"))
    wait_until("08:59:50")
    watcher = start_watcher("--lag 2s")
    wait_until("09:00:00")
    publish("b2", "A1 open empty 6", pause: 100ms)
    wait_until("09:00:01.5")
    publish("b3", "A1 open occupied 6", pause: 100ms)
    expect shown_line("deposit") == "{range("09:00:00", "09:00:02")}  A1    seen      deposit"
    stop(watcher)
  })
}

test "with --lag, a pickup that's inferred after a quiet day shows how long its parcel stayed"
    with scenarios {
  on_machine(() => {
    watcher = watch_from_three("--poll 1m --lag 2s")
    wait_until("09:00:01")
    publish("b2", "A1 open empty 6", pause: 100ms)
    wait_until("09:00:03.5")
    publish("b3", "A1 open occupied 6", pause: 100ms)
    wait_until("09:00:42")
    publish("b4", "A1 closed occupied 6", pause: 100ms)
    wait_until("17:12:42.5", day: 8)
    publish("b7", "A1 closed empty 7", pause: 100ms)
    pickup = range("17:12:40", "17:12:43", day: 8)
    expect printed_by("show history").filter(line => line.contains("inferred"))
      == ["door opened", "pickup", "door closed"].map(step => "{pickup}  A1    inferred  {step}")
    expect parcel_lines() == [
      "A1    deposit {range("09:00:01", "09:00:04")} (seen); pickup {pickup} (inferred); "
        + "stayed at least 32h 12m",
    ]
    stop(watcher)
  })
}

test "a read that's refused or finds no file doesn't count for --lag" with scenarios {
  spoiled = each<Text?>(
    "begin 2 boot b\nA1 closed empty 5\nend 1 boot b\n",
    "begin 1 boot b\nA1 open empty 6\nend 1 boot b\n",
    "begin 0 boot b\nA1 closed empty 5\nend 0 boot b\n",
    none,
  )
  on_machine(() => {
    watcher = watch_from_three("--poll 1h --lag 2s")
    wait_until("10:00:00.5")
    if spoiled is some(file) { write_file("status", file) } else { remove_file("status") }
    wait_until("10:30:00")
    publish("b2", "A1 open empty 6", pause: 100ms)
    stop(watcher)
    expect range_of("door opened") == range("09:59:58", "10:30:01")
  })
}

test "only the reads since the watcher was last started count for --lag" with scenarios {
  (signal, is_back_in_time) = (each<unix.SignalKind>(:term, :kill), each(false, true))
  on_machine(() => {
    first = watch_from_three("--poll 30m --lag 2s")
    wait_until("09:00:00")
    first.signal(signal)
    wait_until("09:30:00")
    var second = if is_back_in_time { some(start_watcher("--poll 30m --lag 2s")) } else { none }
    wait_until("10:00:00.5")
    publish("b2", "A1 open empty 6", pause: 100ms)
    wait_until("11:00:00")
    stop(second.take() else start_watcher("--lag 2s"))
    expect range_of("door opened")
      == if is_back_in_time { range("09:59:58", "10:00:01") } else { range("03:00:00", "11:00:01") }
  })
}

test "--lag leaves the report of a door that's left open as it is" with scenarios {
  on_machine(() => {
    watcher = watch_from_three("--poll 1m --left-open 2m --lag 2s")
    wait_until("09:00:00")
    publish("b2", "A1 open empty 6", pause: 100ms)
    wait_until("09:10:00.5")
    publish("b3", "A1 closed empty 6", pause: 100ms)
    expect range_of("left open") == range("09:00:00", "09:02:01")
    expect range_of("door closed") == range("09:09:58", "09:10:01")
    stop(watcher)
  })
}

test "reading the same version again adds nothing to the history, with --lag too" with scenarios {
  on_machine(() => {
    watcher = watch_from_three("--lag 2s")
    history = read_file("history")
    expect shown("A1") == [listed_at_5]
    wait_until("04:00:01")
    expect read_file("history") == history
    stop(watcher)
  })
}

test "a run without --lag keeps what one with it logged, and doesn't go by its reads"
    with scenarios {
  on_machine(() => {
    first = watch_from_three("--poll 1h --lag 2s")
    wait_until("09:00:00.5")
    publish("b2", "A1 closed occupied 6", pause: 100ms)
    wait_until("10:00:00.7")
    publish("a700", "A1 closed empty 0")
    stop(first)

    second = start_watcher()
    for version in [3, 4] {
      wait_until("10:01:0{version}")
      publish("b{version}", "A1 closed occupied 6", pause: 100ms)
    }

    stop(second)
    expect range_of("deposit") == range("08:59:58", "09:00:01")
    expect range_of("back to boot b") == range("09:00:00", "10:01:05")
  })
}

test "--lag narrows no line of a reset, but does narrow the versions after it" with scenarios {
  on_machine(() => {
    watcher = watch_from_three("--poll 1h --lag 2s", "closed occupied 5")
    wait_until("09:00:00.5")
    publish("c1", "A1 closed empty 0\nA2 closed empty 0", pause: 100ms)
    whole = range("03:00:00", "09:00:01")
    for words in ["controller reset", "several explanations", "pickup", "A2    seen      listed"] {
      expect range_of(words) == whole
    }

    expect parcel_lines()[1].contains("; pickup {whole} (inferred); ")

    // The poll at 10:00:00.5 is the last to find c1.
    wait_until("10:00:00.7")
    publish("c2", "A1 open empty 1\nA2 closed empty 0")
    expect range_of("door opened") == range("09:59:58", "10:00:01")
    stop(watcher)
  })
}

test "watch refuses a wrong --lag" with scenarios {
  on_machine(() => {
    result = run_command("watch status history {each("--lag soon", "--lag=-1s", "--lag")}")
    expect result.exit_code == 2 and result.stderr.contains("--lag")
    expect read_file("history") is none
  })
}
