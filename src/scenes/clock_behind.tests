// A watcher starts with its clock behind, as in 1970.
import server/scenarios { HostProcess, move_clock, power_loss, wait, write_file }
import ../main { on_machine }
import ./machine {
  machine_time, moment, parcel_lines, publish, range, range_of, restart, shown, start_watcher, stop,
  wait_until,
}
import ./monday {
  last_length, monday, monday_deposit, thursday, watch_deposit_on_monday, wednesday,
}

const empty_a2 = "\nA2 closed empty 0"

// Starts a watcher with the clock at 00:01:00 in 1970, and returns it with how far behind that is.
fn start_in_1970(options: Str = "") -> (HostProcess, Duration) {
  error = machine_time() - Moment.epoch() - 1m
  move_clock(-error)
  (start_watcher("--poll 1m {options}"), error)
}

// Leaves Monday's parcel unwatched from 10:00:04 on Wednesday until 10:10:04.
fn stop_on_wednesday() {
  watcher = watch_deposit_on_monday(others: empty_a2)
  wait_until("10:00:04", wednesday)
  stop(watcher)
  wait_until("10:10:04", wednesday)
}

fn waiting_for(length: Str) -> Text { "{monday_deposit()}; no pickup logged for {length}" }

test "a clock that starts in 1970 costs a stay only the time from the last line until that start"
    with scenarios {
  (excess, day) = each((0s, wednesday), (24h, thursday))
  on_machine(() => {
    stop_on_wednesday()
    (watcher, error) = start_in_1970()
    wait(5m)
    move_clock(error + excess)
    wait_until("12:10:34", day)
    expect parcel_lines() == [waiting_for("51h 00m")]
    expect parcel_lines("--waiting 48h") == [waiting_for("51h 00m")]

    wait_until("12:20:34", day)
    publish("b5", "A1 open occupied 7{empty_a2}", pause: 100ms)
    publish("b6", "A1 open empty 7{empty_a2}", pause: 100ms)
    pickup = "pickup {range("12:20:34", "12:20:35", day)} (seen)"
    expect parcel_lines() == ["{monday_deposit()}; {pickup}; stayed at least 51h 10m"]
    stop(watcher)
  })
}

test "after a clock from 1970 is put right, a stay counts until its end's range begins"
    with scenarios {
  (excess, day) = each((0s, wednesday), (24h, thursday))

  // The range begins on Monday, at the idle version, or 2 seconds before the poll at 12:20:04.
  (options, has_idle_version, length) =
    each(("", false, "0h 00m"), ("", true, "50h 10m"), ("--lag 2s", false, "51h 09m"))
  on_machine(() => {
    stop_on_wednesday()
    (watcher, error) = start_in_1970(options)
    wait(5m)
    move_clock(error + excess)
    wait_until("11:20:34", day)
    if has_idle_version {
      publish("b5", "A1 closed occupied 6{empty_a2}", pause: 100ms)
    }

    wait_until("12:21:02", day)
    publish("b8", "A1 closed empty 7{empty_a2}", pause: 100ms)
    expect last_length() == length
    stop(watcher)
  })
}

test "a power cut that resets both the clock and the controller leaves a parcel waiting"
    with scenarios {
  on_machine(() => {
    _first = watch_deposit_on_monday(others: empty_a2)
    wait_until("08:00:01", wednesday)
    publish("b5", "A1 closed occupied 6\nA2 open empty 1", pause: 100ms)
    wait_until("08:00:03.5", wednesday)
    publish("b6", "A1 closed occupied 6\nA2 closed empty 1", pause: 100ms)
    power_loss()
    wait_until("10:10:04", wednesday)
    publish("c1", "A1 closed occupied 0{empty_a2}", pause: 100ms)
    (watcher, error) = start_in_1970()
    wait(5m)
    move_clock(error)
    wait_until("12:10:34", wednesday)
    expect parcel_lines("--waiting 48h") == [waiting_for("49h 00m; may have been swapped")]
    stop(watcher)
  })
}

// Returns a watcher that started in 1970, and read a deposit in A2 at 10:12:04, three minutes ago.
fn watch_deposit_in_1970() -> (HostProcess, Duration) {
  stop_on_wednesday()
  started = start_in_1970()
  wait(2m)
  publish("b7", "A1 closed occupied 6\nA2 closed occupied 1", pause: 100ms)
  wait(3m)
  started
}

fn a2_waiting_for(length: Str) -> Text {
  "A2    deposit {range_of("A2    inferred  deposit")} (inferred); no pickup logged for {length}"
}

test "a stay that's first read while the clock is behind counts from that read" with scenarios {
  is_restarted = each(false, true)
  on_machine(() => {
    (first, error) = watch_deposit_in_1970()

    // The last line's range ends on Monday, but it was logged in 1970, so this start isn't behind.
    watcher = if is_restarted { restart(first) } else { first }
    move_clock(error)
    wait(1h + 55m + 30s, jumps: 8000)
    expect parcel_lines() == [waiting_for("51h 00m"), a2_waiting_for("1h 58m")]
    expect parcel_lines("--waiting 48h") == [waiting_for("51h 00m")]
    stop(watcher)
  })
}

test "a stay that's first read while the clock is behind gets only a later start's difference"
    with scenarios {
  on_machine(() => {
    (first, error) = watch_deposit_in_1970()
    stop(first)
    wait(10m)
    (second, further_error) = start_in_1970()
    move_clock(error + further_error)
    wait_until("12:10:34", wednesday)
    expect parcel_lines() == [waiting_for("50h 50m"), a2_waiting_for("1h 48m")]
    stop(second)
  })
}

test "a stay counts from its read if the clock is behind the last version but not the last line"
    with scenarios {
  on_machine(() => {
    first = watch_deposit_on_monday(others: empty_a2)
    wait_until("10:00:04", wednesday)
    publish("b5", "A1 closed occupied 6{empty_a2}", pause: 100ms)
    first.signal(:kill)
    expect first.wait_for_exit(1s) is not none
    move_clock(-24h)
    publish("b8", "A1 closed occupied 6\nA2 closed occupied 1", pause: 100ms)
    second = start_watcher("--poll 1m")
    move_clock(24h)
    wait_until("12:10:34", wednesday)
    expect parcel_lines() == [waiting_for("27h 10m"), a2_waiting_for("2h 10m")]
    stop(second)
  })
}

test "the differences of several starts that are behind add up" with scenarios {
  on_machine(() => {
    stop_on_wednesday()
    (first, error) = start_in_1970()
    wait(5m)
    stop(first)
    wait(10m)
    (second, further_error) = start_in_1970()
    wait(5m)
    move_clock(error + further_error)
    wait_until("12:10:34", wednesday)
    expect parcel_lines() == [waiting_for("50h 50m")]
    stop(second)
  })
}

test "a start isn't behind for a step back that was noticed after the last line" with scenarios {
  on_machine(() => {
    first = watch_deposit_on_monday(others: empty_a2)
    wait_until("10:00:04", monday)
    move_clock(-24h)
    wait(1m)
    first.signal(:kill)
    wait(1m)
    second = start_watcher("--poll 1m")
    move_clock(24h)
    wait_until("10:03:30", wednesday)
    expect parcel_lines() == [waiting_for("49h 03m")]
    stop(second)
  })
}

test "a start that's after the last line isn't behind, even if its clock is" with scenarios {
  on_machine(() => {
    stop_on_wednesday()
    move_clock(-(9m + 59s))
    watcher = start_watcher("--poll 1m")
    wait(5m)
    move_clock(9m + 59s)
    wait_until("12:10:34", wednesday)
    expect parcel_lines() == [waiting_for("51h 00m")]
    stop(watcher)
  })
}

test "a step doesn't lengthen a stay after a clock from 1970 was put right between two runs"
    with scenarios {
  on_machine(() => {
    stop_on_wednesday()
    (first, error) = start_in_1970()
    wait(5m)
    stop(first)
    move_clock(error)
    second = start_watcher("--poll 1m")
    wait_until("12:10:34", wednesday)
    expect parcel_lines() == [waiting_for("51h 10m")]
    move_clock(48h)
    wait(1m)
    expect parcel_lines() == [waiting_for("51h 11m")]
    stop(second)
  })
}

test "a step lengthens a stay only if the clock was put right between two runs by under a year"
    with scenarios {
  (wrong_time, length) =
    each((Moment.epoch() + 1m, "51h 10m"), (moment("09:00:04", wednesday), "52h 10m"))
  on_machine(() => {
    stop_on_wednesday()
    error = machine_time() - wrong_time
    move_clock(-error)
    first = start_watcher("--poll 1m")
    wait(5m)
    stop(first)
    move_clock(error)
    wait_until("10:20:04", wednesday)
    second = start_watcher("--poll 1m")
    move_clock(48h)
    wait_until("12:10:34", wednesday + 2)
    expect parcel_lines() == [waiting_for(length)]
    stop(second)
  })
}

test "a difference stays open through a pause between two runs, even one that's longer than it"
    with scenarios {
  error = each(1h, 499_000h)
  on_machine(() => {
    stop_on_wednesday()
    move_clock(-error)
    stop(start_watcher())
    wait(1h + 30m)
    watcher = start_watcher("--poll 1m")
    move_clock(error)
    wait_until("12:10:34", wednesday)
    expect parcel_lines() == [waiting_for("51h 00m")]
    stop(watcher)
  })
}

test "a step during a read that fails doesn't make the next start look behind" with scenarios {
  (delay, step) = (Duration.from_ms(each(0..16)), each(-1h, 1h))
  on_machine(() => {
    publish("a1", "A1 closed occupied 5")
    first = start_watcher()

    // Each write wakes the watcher, and the last has it log that the file is unusable.
    for pause in [4500ms, 700ms, delay] {
      write_file("status", "begin 2 boot a\nend 1 boot a\n")
      wait(pause)
    }

    move_clock(step)
    wait(2s)
    expect shown("*").last()?.starts_with("seen status file unusable") == true
    second = restart(first)
    move_clock(1h)
    wait(10m)
    expect last_length() == "0h 10m"
    stop(second)
  })
}
