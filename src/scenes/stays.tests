// What `parcels` says of each stay.
import server/scenarios { CommandResult, HostProcess, read_file, run_command, wait, write_file }
import ../main { on_machine }
import ./doors { watch_door_open }
import ./machine {
  end_of, machine_time, news_of, parcel_lines, printed_by, publish, range_in, range_of, restart,
  shown_line, start_on_b10, start_watcher, stop,
}

// Returns a watcher that saw a parcel go in four seconds ago.
fn watch_deposit() -> HostProcess {
  watcher = start_watcher("--poll 1h")
  publish("b1", "A1 closed empty 5")
  publish("b2", "A1 open empty 6")
  publish("b3", "A1 open occupied 6")
  publish("b4", "A1 closed occupied 6")
  watcher
}

test "a stay has its deposit and its pickup, and a filter keeps it whole or not at all"
    with scenarios {
  on_machine(() => {
    watcher = watch_deposit()
    noon = machine_time() + 3h
    wait(32h + 12m + 30s)
    publish("b5", "A1 open occupied 7")
    publish("b6", "A1 open empty 7")
    publish("b7", "A1 closed empty 7")
    stay = "A1    deposit {range_of("deposit")} (seen); pickup {range_of("pickup")} (seen); "
      + "stayed at least 32h 12m"
    expect parcel_lines() == [stay]
    expect parcel_lines("--since {noon} --until {noon} -c A1") == [stay]
    expect parcel_lines("--since {machine_time() + 1m}").is_empty()
    expect parcel_lines("--waiting 1h").is_empty()
    stop(watcher)
  })
}

test "--waiting keeps a stay that has had no pickup logged for that long" with scenarios {
  on_machine(() => {
    watcher = watch_deposit()
    wait(49h + 3m + 22s)
    expect parcel_lines("--waiting 50h").is_empty()
    expect parcel_lines("--waiting 48h")
      == ["A1    deposit {range_of("deposit")} (seen); no pickup logged for 49h 03m"]
    stop(watcher)
  })
}

test "a parcel may have been swapped in a stretch, and compartments keep the history's order"
    with scenarios {
  on_machine(() => {
    watcher = start_watcher()
    publish("b1", "A2 closed occupied 5\nA1 closed empty 0")
    publish("b20", "A2 closed occupied 7\nA1 closed empty 2")
    publish("b23", "A2 closed empty 8\nA1 closed empty 2")
    stretch = "inferred  several explanations: 2 openings; up to 1 parcel may have gone in and out"
    expect parcel_lines() == [
      "A2    there before {end_of(range_of("listed as closed and occupied"))}; "
        + "pickup {range_of("pickup")} (inferred); may have been swapped",
      shown_line("A2    {stretch}"),
      shown_line("A1    {stretch}"),
    ]
    stop(watcher)
  })
}

test "a counter that slips back by one has wrapped, so its parcel may have been swapped"
    with scenarios {
  on_machine(() => {
    watcher = start_watcher()
    publish("b1", "A1 closed occupied 5")
    stretch =
      "several explanations: 65,535 openings; up to 32,767 parcels may have gone in and out unseen"
    expect news_of("b2", "A1 closed occupied 4") == ["A1 inferred {stretch}"]
    expect parcel_lines() == [
      "A1    there before {end_of(range_of("listed"))}; no pickup logged for 0h 00m; "
        + "may have been swapped",
      shown_line(stretch),
    ]
    stop(watcher)
  })
}

test "a stretch that starts or ends a stay is no swap, and is printed if it may hide a parcel"
    with scenarios {
  on_machine(() => {
    watcher = start_watcher()
    publish("b1", "A1 closed empty 5")
    publish("b9", "A1 closed occupied 7")
    publish("b10", "A1 open occupied 8")
    publish("b11", "A1 closed occupied 8")
    publish("b30", "A1 closed empty 11")
    expect parcel_lines() == [
      "A1    deposit {range_of("deposit")} (inferred); pickup {range_of("pickup")} (inferred); "
        + "stayed at least 0h 00m; reopened",
      shown_line(
        "several explanations: 3 openings; up to 1 parcel may have gone in and out unseen"
      ),
    ]
    stop(watcher)
  })
}

test "a parcel that's there on both sides of a reset may have been swapped" with scenarios {
  on_machine(() => {
    watcher = start_watcher()
    publish("b1", "A1 closed occupied {each(5, 0)}\nA2 closed occupied 5")
    publish("c1", "A1 closed occupied 0\nA2 closed empty 1")
    start = "there before {end_of(range_of("A1    seen      listed"))}"
    expect parcel_lines() == [
      shown_line("controller reset"),
      "A1    {start}; no pickup logged for 0h 00m; may have been swapped",
      "A2    {start}; pickup {range_of("pickup")} (inferred); stayed at least 0h 00m",
      shown_line("1 opening since a reset, and any number before it; now closed and empty"),
    ]
    stop(watcher)
  })
}

test "a parcel appears and vanishes behind a door that wasn't opened" with scenarios {
  on_machine(() => {
    watcher = start_watcher()
    publish("b1", "A1 closed empty 5")
    publish("b2", "A1 closed occupied 5")
    publish("b3", "A1 closed empty 5")
    expect parcel_lines() == [
      "A1    appeared {range_of("now closed and occupied")} (inferred); "
        + "vanished {range_of("now closed and empty")} (inferred); stayed at least 0h 00m",
    ]
    stop(watcher)
  })
}

test "the report on parcels goes on from where a boot was left" with scenarios {
  on_machine(() => {
    watcher = start_watcher()
    publish("b1", "A1 closed empty 5")
    publish("b4", "A1 closed occupied 6")
    stray = "A1 closed empty 9000\nZ9 closed occupied 40"
    publish("a700", stray)
    publish("b5", "A1 closed occupied 6")
    publish("b6", "A1 closed occupied 6")
    deposit = "A1    deposit {range_of("deposit")} (inferred)"
    expect parcel_lines()
      == [shown_line("back to boot b"), "{deposit}; no pickup logged for 0h 00m"]

    for version in [701, 702] { publish("a{version}", stray) }
    first_read = range_in(
      printed_by("show history").filter(line => line.contains("Z9    seen      listed"))[0]
    )
    expect parcel_lines() == [
      shown_line("controller reset"),
      shown_line("back to boot b"),
      shown_line("back to boot a"),
      "{deposit}; pickup {range_of("pickup")} (inferred); stayed at least 0h 00m",
      shown_line("9,000 openings since a reset, and any number before it; now closed and empty"),
      "Z9    there before {end_of(first_read)}; no pickup logged for 0h 00m",
    ]
    stop(watcher)
  })
}

test "a stray file hides a waiting parcel until the live boot comes back" with scenarios {
  on_machine(() => {
    watcher = start_watcher()
    publish("b1", "A1 closed occupied 5")
    publish("s1", "A1 closed empty 40")
    publish("b2", "A1 open occupied 6", pause: 7s)
    unusable = "status file unusable: it's older than version 1 of boot s, which was already read"
    expect parcel_lines("--waiting 0s") == [shown_line(unusable)]

    publish("b3", "A1 closed occupied 6")
    expect parcel_lines() == [
      shown_line("back to boot b"),
      "A1    there before {end_of(range_of("listed"))}; no pickup logged for 0h 00m; reopened",
    ]
    stop(watcher)
  })
}

test "a door report that a reset logged counts for the boot that it left" with scenarios {
  contents = each("empty", "occupied")
  on_machine(() => {
    publish("b1", "A1 open {contents} 6")
    stop(start_watcher("--left-open 2s"))
    wait(5s)
    publish("a700", "A1 closed empty 9000")
    watcher = start_watcher("--left-open 2s")
    publish("b2", "A1 closed occupied 6")
    publish("b3", "A1 closed occupied 6")
    [_, stay] = parcel_lines() else panic("a return and a stay")
    expect stay.ends_with("; no pickup logged for 0h 00m; door may have been left open")
    stop(watcher)
  })
}

test "a compartment that a stray file listed first is there before its boot's return"
    with scenarios {
  on_machine(() => {
    watcher = start_on_b10()
    publish("a700", "Z9 closed occupied 40")
    for version in [11, 12] {
      publish("b{version}", "Y1 closed occupied 1\nZ9 closed occupied 2")
    }

    stay = "there before {end_of(range_of("back to boot b"))}; no pickup logged for 0h 00m"
    expect parcel_lines() == [shown_line("back to boot b"), "Z9    {stay}", "Y1    {stay}"]
    stop(watcher)
  })
}

test "a stay tells of its door and its listing, and the report of a stopped watcher"
    with scenarios {
  on_machine(() => {
    watcher = watch_door_open()
    wait(3s)
    publish("a3", "A1 open occupied 6")
    publish("a4", "A1 closed occupied 6")
    publish("a5", "A2 closed empty 0")
    stop(watcher)
    expect parcel_lines() == [
      "A1    deposit {range_of("deposit")} (seen); no pickup logged for 0h 00m; door left open; "
        + "no longer listed",
      shown_line("watcher stopped"),
    ]
    expect parcel_lines("-c A2") == [shown_line("watcher stopped")]
  })
}

test "the report on parcels ends with a notice only while the cabinet isn't seen" with scenarios {
  on_machine(() => {
    watcher = start_watcher()
    wait(10s)
    expect parcel_lines() == [shown_line("status file unusable")]
    publish("a1", "A1 closed empty 5")
    expect parcel_lines().is_empty()
    restart(watcher, :term).signal(:kill)
    expect parcel_lines().is_empty()
  })
}

test "parcels only reads, skips a torn entry, and prints nothing from a damaged history"
    with scenarios {
  on_machine(() => {
    for file in ["new", "gone", "notes"] {
      expect run_command("parcels {file}") == run_command("show {file}")
    }

    publish("a1", "A1 closed occupied 5")
    stop(start_watcher())
    whole = read_file("history") else panic("a watcher has run")
    lines = parcel_lines()
    write_file("history", whole + `{"crc":"12`)
    expect parcel_lines() == lines and read_file("history") == whole + `{"crc":"12`

    write_file("history", whole + "garbage\n" + `{"crc":"12`)
    expect run_command("parcels history")
      == CommandResult { exit_code: 1, stderr: "door-history: history: line 5 is damaged\n" }
  })
}
