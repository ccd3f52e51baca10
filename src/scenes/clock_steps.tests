// The clock is set while a watcher runs.
import unix
import server/scenarios { main_host, move_clock, run_command, wait, write_file }
import ../main { on_machine }
import ../status_samples { status_text }
import ./machine {
  machine_time, parcel_lines, publish, range, restart, start_watcher, stop, wait_until,
}
import ./monday { last_length, monday, monday_deposit, tuesday, watch_deposit_on_monday, wednesday }

test "a pickup is found by its time after the clock was set back" with scenarios {
  on_machine(() => {
    publish("a1", "A closed occupied 1")
    first = start_watcher()
    move_clock(-1h)
    wait(2s)
    first.signal(each(:term, :kill))
    expect first.wait_for_exit(1s) is not none

    picked_up_at = machine_time()
    publish("a4", "A closed empty 2")
    stop(start_watcher())
    found = run_command("show history --since {picked_up_at} --until {picked_up_at}")
    expect found.stdout.contains("pickup")
  })
}

test "setting the clock forward doesn't lengthen a stay" with scenarios {
  further_step = each(0s, -5h, 5h)
  on_machine(() => {
    watcher = watch_deposit_on_monday(further_step)
    wait_until("09:05:00", monday)
    move_clock(48h)
    wait_until("09:10:00", wednesday)
    expect parcel_lines() == ["{monday_deposit()}; no pickup logged for 0h 09m"]
    expect parcel_lines("--waiting 48h").is_empty()

    wait_until("09:10:10", wednesday)
    publish("b5", "A1 open occupied 7", pause: 100ms)
    wait_until("09:10:12", wednesday)
    publish("b6", "A1 open empty 7", pause: 100ms)
    move_clock(further_step)
    wait(2m)
    pickup = "pickup {range("09:10:10", "09:10:13", wednesday)} (seen)"
    expect parcel_lines() == ["{monday_deposit()}; {pickup}; stayed at least 0h 10m"]
    stop(watcher)
  })
}

test "setting the clock back doesn't shorten a stay" with scenarios {
  on_machine(() => {
    watcher = watch_deposit_on_monday()
    wait_until("10:00:04", monday)
    move_clock(-24h)
    wait_until("10:03:30", tuesday)
    stay = "{monday_deposit()}; no pickup logged for 49h 03m"
    expect parcel_lines() == [stay] and parcel_lines("--waiting 48h") == [stay]

    // Writing the file has the watcher look at the clock.
    move_clock(24h)
    publish("b4", "A1 closed occupied 6")
    expect parcel_lines() == [stay]
    stop(watcher)
  })
}

test "a step counts for a stay while its boot is away, and in the next run" with scenarios {
  (step, signal) = (each(-5h, 5h), each<unix.SignalKind>(:term, :kill))
  on_machine(() => {
    var watcher = watch_deposit_on_monday()
    wait_until("09:20:30", monday)
    publish("b5", "A1 open occupied 7", pause: 100ms)
    publish("a700", "Z9 closed empty 0")
    move_clock(step)
    wait(10m)
    watcher = restart(watcher, signal)
    is_picked_up = each(false, true)
    for version in [6, 7] {
      publish("b{version}", if is_picked_up { "A1 closed empty 7" } else { "A1 closed occupied 7" })
    }

    stop(watcher)
    expect last_length() == if is_picked_up { "0h 20m" } else { "0h 30m" }
  })
}

test "a version's date shows if it was written before a step that was noticed as it was read"
    with scenarios {
  // A small step could have come first, so it's taken off.
  (step, length) = each((5h, "0h 20m"), (10m, "0h 10m"))
  on_machine(() => {
    main_host().edit_disk(disk => { disk.max_watches = 0 })
    watcher = watch_deposit_on_monday()
    wait_until("09:20:30.5", monday)
    publish("b5", "A1 open occupied 7", pause: 100ms)
    move_clock(step)
    wait(10s)
    publish("b6", "A1 open empty 7")
    expect last_length() == length
    stop(watcher)
  })
}

test "a clock that's corrected from 1970 after a restart leaves later stays as they were"
    with scenarios {
  on_machine(() => {
    stop(watch_deposit_on_monday())
    error = machine_time() - Moment.epoch() - 1m
    move_clock(-error)
    watcher = start_watcher()
    move_clock(error)
    publish("b7", "A1 closed empty 7")
    publish("b10", "A1 closed occupied 8")
    wait(5m)
    move_clock(5h)
    wait(5m)
    publish("b11", "A1 open occupied 9")
    publish("b12", "A1 open empty 9")
    expect last_length() == "0h 10m"
    stop(watcher)
  })
}

test "a stay has its true length, at whichever point of its first read the clock is set"
    with scenarios {
  // The watcher has to save an earlier step before it reads.
  (delay, step, earlier_step) = (Duration.from_ms(each(0..16)), each(-1h, 1h), each(0s, 1m))
  on_machine(() => {
    publish("a1", "A1 open empty 5")
    watcher = start_watcher("--poll 1h --left-open 9h")
    wait(30m)
    move_clock(earlier_step)
    write_file("status", status_text("a2", "A1 open occupied 5"))
    wait(delay)
    move_clock(step)
    wait(10m + 30s)
    stop(watcher)
    expect last_length() == "0h 10m"
  })
}
