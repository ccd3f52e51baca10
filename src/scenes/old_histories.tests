// Histories that older watchers wrote.
import server/scenarios { move_clock, write_file }
import ../main { on_machine }
import ./boots { expect_return_to_b }
import ./machine {
  back_to, machine_time, moment, news_of, parcel_lines, publish, range, range_of, shown_line,
  start_watcher, stop,
}

// A watcher that let no boot come back wrote this, from b10 with `A1 closed empty 5` and then a700.
pub const locked_out: [u8] = embed "../samples/locked_out.history"

test "a history that a stray file had locked out recovers" with scenarios {
  on_machine(() => {
    write_file("history", locked_out)
    watcher = start_watcher()
    expect_return_to_b()
    expect news_of("b13", "A1 closed occupied 6") == ["A1 seen door closed"]
    stop(watcher)
  })
}

test "an older watcher's history has its stays too" with scenarios {
  on_machine(() => {
    write_file("history", locked_out)
    [first, stretch, stay] = parcel_lines() else panic("a reset, a stretch and a stay")
    expect first == shown_line("controller reset") and stretch == shown_line("9,000 openings")
    expect stay.starts_with("A1    deposit {range_of("deposit")} (inferred); no pickup logged for ")

    watcher = start_watcher()
    publish("b11", "A1 closed empty 5")
    publish("b12", "A1 closed empty 5")
    expect parcel_lines() == [shown_line("back to boot b")]
    stop(watcher)
  })
}

// A watcher that let --lag narrow a reset wrote this, from b1 at 03:00 and c1 at 09:00.
const narrowed_reset: [u8] = embed "../samples/narrowed_reset.history"

test "a history keeps a reset that was narrowed, and the boot that it left can come back"
    with scenarios {
  on_machine(() => {
    move_clock(moment("10:00:00") - machine_time())
    write_file("history", narrowed_reset)
    watcher = start_watcher()
    expect news_of("b2", "A1 closed occupied 5").is_empty()
    expect news_of("b3", "A1 closed occupied 5") == [back_to("b"), "A2 seen no longer listed"]
    expect range_of("controller reset") == range("08:59:58", "09:00:01")
    expect range_of("back to boot b").starts_with(range("03:00:00", "10:00"))
    stop(watcher)
  })
}
