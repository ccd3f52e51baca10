// Resets, stray files, old copies and boots that come back.
import unix
import server/scenarios { HostProcess, read_file }
import ../main { on_machine }
import ./machine {
  back_to, listed, news_of, publish, reset, restart, shown, start_on_b10, start_watcher, stop,
}

test "a new run refuses a copy from two resets ago" with scenarios {
  on_machine(() => {
    first = start_watcher()
    publish("a5", "A closed empty 65534")
    for boot in ["b", "c"] { publish("{boot}1", "A closed empty 0") }
    first.signal(each(:term, :kill))
    expect first.wait_for_exit(1s) is not none

    second = start_watcher()
    publish("a5", "A closed empty 65534")
    publish("c2", "A open empty 1")
    stop(second)
    expect shown("A") == [listed, "seen door opened"]
  })
}

pub fn expect_return_to_b() {
  expect news_of("b11", "A1 open empty 6").is_empty()
  expect news_of("b12", "A1 open occupied 6")
    == [back_to("b"), "A1 inferred door opened", "A1 inferred deposit"]
}

test "the live boot comes back after a stray file, which can then come back too" with scenarios {
  is_killed = each(false, true)
  on_machine(() => {
    var watcher = start_on_b10()
    expect news_of("a700", "A1 closed occupied 9000") == [
      reset,
      "A1 inferred several explanations: 9,000 openings since a reset, and any number before it; "
        + "now closed and occupied",
      "A1 inferred deposit",
    ]
    if is_killed { watcher = restart(watcher) }
    expect_return_to_b()
    if is_killed { watcher = restart(watcher) }
    expect news_of("b13", "A1 closed occupied 6") == ["A1 seen door closed"]

    expect news_of("a700", "A1 closed occupied 9000").is_empty()
    expect news_of("a701", "A1 open occupied 9001").is_empty()
    expect news_of("a702", "A1 closed occupied 9001")
      == [back_to("a"), "A1 inferred door opened", "A1 inferred door closed"]
    stop(watcher)
  })
}

test "old copies don't bring a boot back, and nor do new versions that aren't in a row"
    with scenarios {
  on_machine(() => {
    watcher = start_on_b10()
    expect news_of("c1", "A1 closed empty 0") == [reset]
    expect news_of("b9", "A1 closed empty 5").is_empty()
    expect news_of("b10", "A1 closed empty 5").is_empty()
    expect news_of("b11", "A1 open empty 6", pause: 5m).is_empty()
    expect news_of("c2", "A1 open empty 1") == ["A1 seen door opened"]
    expect news_of("b12", "A1 open occupied 6").is_empty()
    expect news_of("c3", "A1 closed empty 1") == ["A1 seen door closed"]
    stop(watcher)
  })
}

const unchanged = "A1 closed empty 5"

fn start_on_quiet_b12() -> HostProcess {
  watcher = start_on_b10()
  for version in [11, 12] { publish("b{version}", unchanged) }
  watcher
}

test "versions that changed nothing were still used, in the next run too" with scenarios {
  signal = each<unix.SignalKind>(:term, :kill)
  on_machine(() => {
    first = start_on_quiet_b12()
    publish("a700", "A1 closed empty 0")
    second = restart(first, signal)
    for stamp in ["b11", "b12", "b13"] { expect news_of(stamp, unchanged).is_empty() }
    expect news_of("b14", unchanged) == [back_to("b")]
    stop(second)
  })
}

test "versions that a killed watcher forgot don't bring their boot back" with scenarios {
  on_machine(() => {
    first = start_on_quiet_b12()
    publish("b13", unchanged)
    first.signal(:kill)
    publish(each("b11", "b13"), unchanged)
    if each(false, true) { stop(start_watcher()) }
    publish("a700", "A1 closed empty 0")
    second = start_watcher()
    for stamp in ["b11", "b12", "b13"] { expect news_of(stamp, unchanged).is_empty() }
    expect news_of("b14", "A1 open empty 6").is_empty()
    expect news_of("b15", "A1 open empty 6") == [back_to("b"), "A1 inferred door opened"]
    stop(second)
  })
}

test "a kill that forgot nothing doesn't keep a quiet boot from coming back" with scenarios {
  on_machine(() => {
    watcher = restart(start_on_b10())
    publish("a700", "A1 closed empty 0")
    expect news_of("b11", unchanged).is_empty()
    expect news_of("b12", unchanged) == [back_to("b")]
    stop(watcher)
  })
}

test "a run of versions that change nothing doesn't swell the history" with scenarios {
  on_machine(() => {
    watcher = start_on_quiet_b12()
    history = read_file("history")
    for version in 13..40 { publish("b{version}", unchanged) }
    expect read_file("history") == history
    stop(watcher)
  })
}

test "what's listed follows the file when a boot comes back" with scenarios {
  on_machine(() => {
    watcher = start_on_b10()
    publish("a700", "Z9 closed empty 40")
    expect news_of("b15", "A1 closed empty 7").is_empty()
    expect news_of("b16", "A1 closed empty 7") == [
      back_to("b"),
      "A1 inferred several explanations: 2 openings; up to 1 parcel may have gone in and out unseen",
      "A1 seen listed as closed and empty, with its counter at 7",
      "Z9 seen no longer listed",
    ]
    stop(watcher)
  })
}
